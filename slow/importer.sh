#!/bin/sh
# A program that adds the package proves its `proved require` lines again, with all that they rest
# on, and that can fail where the package's own proof passes. Run this from the project's top.
set -e
package=$(pwd)
folder=$(mktemp -d)
trap 'rm -r "$folder"' EXIT
stet new "$folder/office" tool empty
cd "$folder/office"
stet add "$package" tax/sumcheck
echo '  may use Random' >> package.stet

# The program is the README's example.
sed -n '/^```stet/,/^```$/p' "$package/README.md" | grep -v '```' > src/main.stet
test "$(stet run src/main.stet)" = 'the total is 10075'
stet prove --fresh
