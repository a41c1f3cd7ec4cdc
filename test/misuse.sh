#!/bin/sh
# A program that could reuse a checksum, or read a secret point, must not build.
set -e
mkdir -p tmp/misuse
trap 'rm -r tmp/misuse' EXIT

build() {
  cat > tmp/misuse/main.stet <<PROGRAM
import grants
import sumcheck { Bounds, Client }
import sumcheck/disk { DiskClient }

fn main() {
  var client = Client.new(Bounds.new(8, 100), 2)
  var check = client.ask(:sum, 0, 0)
  var kept = DiskClient.open(grants.writable("office"))
  kept.add([1])
  $1
  Console.print("{client.size} {check.round} {kept.size()}")
}
PROGRAM
  stet build tmp/misuse/main.stet --dev -o tmp/misuse/main > tmp/misuse/log 2>&1
}

refuse() {
  if build "$2"; then
    echo "this was built: $2"
    exit 1
  fi
  grep -q "error: $1" tmp/misuse/log || { cat tmp/misuse/log; exit 1; }
}

build ''
refuse unmet-trait 'var twin = copy client; twin.add([1])'
refuse use-after-move 'var twin = client; twin.add([1])'
refuse unmet-trait 'twins = [copy check]; Console.print("{twins.size}")'
refuse private-field 'Console.print("{client.fresh[0].point()[0].low}")'
refuse private-field 'Console.print("{check.checksum.point()[0].low}")'
refuse proof-only-function 'Console.print("{check.point()[0].low}")'
refuse not-printable 'Console.print("{client}")'
refuse private-field 'check.round = 1'
refuse private-field 'check.owner = client.owner'
refuse not-public 'Console.print("{client.snapshot().checks_asked}")'
refuse unmet-trait 'var twin = copy kept; twin.add([1])'
refuse private-field '_ = kept.client.ask(:sum, 0, 0)'
refuse not-printable 'Console.print("{kept}")'
