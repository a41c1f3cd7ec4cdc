#!/bin/sh
# Changes links, folders and locks under real programs on a real disk, and kills them as they save.
set -e
mkdir -p tmp/folders
top=$(pwd)
running=
trap '[ -z "$running" ] || kill -9 "$running" || true; rm -r "$top/tmp/folders"' EXIT

cat > tmp/folders/main.stet <<'PROGRAM'
import grants
import io
import sumcheck { Bounds }
import sumcheck/disk { DiskClient }
import tasks

// Takes a folder, and then does each line of its input and answers with a line.
fn main() {
  path: Path = "{Env.args()[0]}"
  if Env.args().has("set-up") {
    _ = DiskClient.set_up(grants.writable(path), Bounds.new(8, 10_000), 1000)
    return
  }

  var client = DiskClient.open(grants.writable(path))
  io.each_stdin_line(line => {
    answer: Text = if line == "ask".bytes {
      "check {client.ask(:sum, 0, 0).query.check_number}" catch e { "{e}" }
    } else if line == "save-until-killed".bytes {
      _ = tasks.map_index(4, _ => for _ in 0..20_000 { client.save() })
      "not killed"
    } else {
      "{client.checks_asked()} asked"
    }

    io.write_stdout("{answer}\n")
  })
}
PROGRAM
stet build tmp/folders/main.stet -o tmp/folders/main

expect() {
  [ "$1" = "$2" ] || { echo "expected '$2', and got '$1'"; exit 1; }
}

# Runs a program that stays open, and expects its answer to a line.
start() {
  ./main "$1" < commands > answers &
  running=$!
  exec 3> commands 4< answers
}

tell() {
  echo "$1" >&3
  read -r answer <&4
  expect "$answer" "$2"
}

stop() {
  kill -9 "$running"
  wait "$running" || true
  running=
  exec 3>&- 4<&-
}

cd tmp/folders
refused="the path no longer leads to the client's folder, or its lock is lost"
mkfifo commands answers
mkdir 2026 2027
./main 2026 set-up
./main 2027 set-up
other=$(cksum < 2027/client)

# Only the folder that was opened will do, under any name.
ln -s 2026 link
start link
tell count "0 asked"
cp -R 2026 copy
for target in 2027 copy nothing link; do
  ln -sfn "$target" link
  tell ask "$refused"
done
mv 2026 2026-old
ln -sfn 2026-old link
tell ask "check 1"
mv 2026-old 2026
ln -sfn 2026 link

# A lost lock is noticed, though a real disk is quick to give a deleted file's inode to the next.
rm 2026/lock
tell ask "$refused"
expect "$(echo ask | ./main 2026)" "check 2"
tell ask "$refused"
stop

# So is a folder that's deleted and made again.
mkdir 2028
./main 2028 set-up
start 2028
tell ask "check 1"
rm -r 2028
mkdir 2028
./main 2028 set-up
tell ask "$refused"
stop
expect "$(echo count | ./main 2028)" "0 asked"
expect "$(cksum < 2027/client)" "$other"

# A kill doesn't always leave two copies, so this may take a few.
echo notes > 2026/notes.txt
echo mine > 2026/.client.bak
for _ in $(seq 100); do
  start 2026
  tell count "2 asked"
  echo save-until-killed >&3
  sleep 0.05
  stop
  copies=$(ls -A 2026 | grep -c 'saving~$' || true)
  [ "$copies" -lt 2 ] || break
done
test "$copies" -ge 2
expect "$(echo ask | ./main 2026)" "check 3"
expect "$(LC_ALL=C ls -A 2026 | tr '\n' ' ')" ".client.bak client lock notes.txt "
expect "$(cat 2026/notes.txt 2026/.client.bak | tr '\n' ' ')" "notes mine "
