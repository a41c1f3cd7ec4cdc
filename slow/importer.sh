#!/bin/sh
# A program that adds the package proves its `proved require` lines again, with all that they rest
# on, and that can fail where the package's own proof passes. Run this from the project's top.
set -e
package=$(pwd)
folder=$(mktemp -d)
trap 'rm -r "$folder"' EXIT
stet new "$folder/office" tool empty
cd "$folder/office"
stet add "$package" tax/sumcheck

# Makes the README's first or second example the program.
use_example() {
  awk -v n="$1" '/^```$/ { on = 0 } on { print } /^```stet/ { on = (++seen == n) }' \
    "$package/README.md" > src/main.stet
}

# A client with no folder needs no other grant.
echo '  may use Random' >> package.stet
use_example 1
test "$(stet run src/main.stet)" = 'the total is 10075'
stet prove --fresh

sed 's/may use Random/may use Random, files/' package.stet > edited && mv edited package.stet
use_example 2
stet needs --fix
test "$(stet run src/main.stet -- stream)" = 'saved 4 entries'
test "$(stet run src/main.stet)" = 'check 1: 10075'
test "$(stet run src/main.stet)" = 'check 2: 10075'
stet prove --fresh
