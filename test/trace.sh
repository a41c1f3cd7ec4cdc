#!/bin/sh
# `trace` prints private fields too, so a debugging line could put the client's secrets in a log.
set -e
mkdir -p tmp/trace
trap 'rm -r tmp/trace' EXIT

cat > tmp/trace/main.stet <<'PROGRAM'
import grants
import io
import sumcheck { Bounds, Client, Kind, Prover, Reply }
import sumcheck/disk { DiskClient }

fn trace_disk_client() {
  folder: Path = "tmp/trace/office"
  io.make_folders(folder)
  _ = DiskClient.set_up(grants.writable(folder), Bounds.new(512, 100), 5)
  var kept = DiskClient.open(grants.writable(folder))
  kept.add([7, 7, 7])
  trace(kept.ask(:sum, 0, 3))
  trace(kept)
  var given_up = kept.ask(:sum, 0, 3)
  kept.cancel(edit given_up)
  trace(given_up)
  trace(kept)
  io.remove_tree(folder)
}

fn main() {
  trace_disk_client()

  var client = Client.new(Bounds.new(512, 100), 5)
  trace(client)
  for size in [3, 300] {
    client.add(List.filled(size, 7))
    trace(client)
  }

  // A server of zeros gives the same polynomial whatever the challenges are. It's accepted for the
  // empty range, and rejected in the last round for the other.
  zeros = List.filled(client.size, 0)
  for kind in Kind.all {
    for end in [1, 200] {
      var check = client.ask(kind, 1, end)
      reply = Prover.new(zeros, check.query).reply
      trace(client)
      trace(check)
      while check.receive(Reply { ..reply, round: check.round }) is :challenge(_) {
        trace(check.receive(reply))
        trace(check)
      }
      if check.round != 9 { panic("the check reaches its last round") }
      trace(check)
    }
  }
}
PROGRAM
stet build tmp/trace/main.stet --dev -o tmp/trace/main

tmp/trace/main 2> tmp/trace/first
grep -q '^client = ' tmp/trace/first
grep -q '^kept = ' tmp/trace/first
if grep '^client = .*Element *{' tmp/trace/first; then
  echo "a trace of the client shows its secrets"
  exit 1
fi

# Two runs differ only in their secrets, so nothing that's shown at any stage may differ.
tmp/trace/main 2> tmp/trace/second
cmp tmp/trace/first tmp/trace/second
