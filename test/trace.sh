#!/bin/sh
# `trace` prints private fields too, so a debugging line could put the client's secrets in a log.
set -e
mkdir -p tmp/trace
trap 'rm -r tmp/trace' EXIT

cat > tmp/trace/main.stet <<'PROGRAM'
import sumcheck { Bounds, Client }

fn main() {
  client = Client.new(Bounds.new(8, 100), 2)
  trace(client)
}
PROGRAM
stet build tmp/trace/main.stet --dev -o tmp/trace/main

tmp/trace/main 2> tmp/trace/first
grep -q '^client = ' tmp/trace/first
if grep '^client = .*Element *{' tmp/trace/first; then
  echo "a trace of the client shows its secrets"
  exit 1
fi
