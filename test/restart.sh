#!/bin/sh
# Keeps a client on a real disk, for real programs that share it and are killed.
set -e
mkdir -p tmp/restart
top=$(pwd)
holder=
trap '[ -z "$holder" ] || kill -9 "$holder" || true; rm -r "$top/tmp/restart"' EXIT

cat > tmp/restart/main.stet <<'PROGRAM'
import grants
import io
import sumcheck { Bounds, Prover }
import sumcheck/disk { DiskClient }

fn open() -> DiskClient { DiskClient.open(grants.writable("office")) }

// Streams the numbers from 1 to a million, and prints the folder's size after each save.
fn stream() {
  bounds = Bounds.new(1_000_000_000, 1_000_000_000)
  var client = DiskClient.set_up(grants.writable("office"), bounds, 500)
  for first in 1..=1_000_000 by 10_000 {
    client.add(List.filled_by(10_000, i => first + i))
    client.save()
    Console.print("{io.list("office").sum(entry => entry.stat.size)}")
  }
}

fn check_total() {
  var client = open()
  var check = client.ask(:sum, 0, client.size())
  entries = List.filled_by(1_000_000, i => i + 1)
  var prover = Prover.new(entries, check.query)
  while check.receive(prover.reply) is :challenge(challenge) { prover.halve(challenge) }
  :accepted(total) = check.receive(prover.reply) else panic("it's honest")
  Console.print("check {check.query.check_number}: {total}")
}

// Gives up every checksum's check, saves, and prints how many are fresh.
fn give_up() {
  var client = open()
  var checks = List.filled_by(client.fresh_checksums(), _ => client.ask(:sum, 0, 1))
  for edit check in checks { client.cancel(edit check) }
  client.save()
  Console.print("{client.fresh_checksums()}")
}

// Asks a query, adds an entry that's never saved, and waits to be killed.
fn hold() {
  var client = open()
  _ = client.ask(:sum, 0, 1)
  client.add([1])
  io.save("holding", "")
  _ = Timer.sleep(60s)
  Console.print("{client.size()}")
}

fn main() {
  job = Env.args()[0].text()
  match job {
    "stream" => stream()
    "hold" => hold()
    "give-up" => give_up()
    else => check_total() catch e { Console.print("{e}") }
  }
}
PROGRAM
stet build tmp/restart/main.stet -o tmp/restart/main

expect() {
  [ "$1" = "$2" ] || { echo "expected '$2', and got '$1'"; exit 1; }
}

cd tmp/restart
umask 000
expect "$(./main check)" "the folder holds no client"
./main stream 2>&1 | grep -q 'the disk failed'
mkdir office
expect "$(./main check)" "the folder holds no client"

# The folder has one size after all hundred saves.
./main stream > sizes
expect "$(wc -l < sizes) $(sort -u sizes | wc -l)" "100 1"
test "$(head -1 sizes)" -lt 300000
expect "$(./main check)" "check 1: 500000500000"
expect "$(ls -A office | tr '\n' ' ')" "client lock "
expect "$(ls -l office/* | cut -c1-10 | sort -u)" "-rw-------"

# Another program is kept out until the first is killed.
./main hold &
holder=$!
until [ -e holding ]; do
  kill -0 "$holder"
  sleep 0.1
done
expect "$(./main check)" "the folder's client is in use"
kill -9 "$holder"
wait "$holder" || true
holder=
expect "$(./main check)" "check 3: 500000500000"

# Checksums that have come back serve the next program, and their checks' numbers stay used.
expect "$(./main give-up)" 497
expect "$(./main check)" "check 501: 500000500000"

# A file that's longer than any memory is refused like any other. This one takes no room on disk.
truncate -s 1T office/client
expect "$(./main check)" "the folder's client is damaged"
