// A client that's kept on disk, when the machine stops or the disk fails in the middle of a write.
import sim
import sumcheck { Element, Prover }
import system { FakeDisk }
import tasks
import sumcheck/disk { DiskClient, SaveRefused, SetUpRefused }
import ../helpers/office {
  counts, disk_client_of, expect_sum_is_check, leave_saved, ledger, open, set_up,
}
import ../helpers/wire { finish }

with Fs, Disk, FileInfo, FileControl = FakeDisk.new(), Server = WatchfulServer {}

// More than a set-up, a save and two queries make. The tests see that this is enough.
const most_changes = 40

// Counts the set-up, the save and the queries that return.
fn make_four_writes(edit returned: Int) {
  var client = set_up()
  returned += 1
  client.add(ledger[..2])
  client.save()
  returned += 1
  client.add(ledger[2..])
  for _ in 0..2 {
    _ = client.ask(:sum, 1, 4)
    returned += 1
  }
}

test "a power cut at any step leaves one whole save, and none that returned is lost" {
  changes = each(0..=most_changes)
  Disk.garbles_torn_writes = true
  Disk.power_loss_after = changes
  var returned = 0
  make_four_writes(edit returned) catch SetUpRefused.disk_failed(_) | SaveRefused.disk_failed(_) {}
  if changes == most_changes { expect returned == 4 }
  Disk.restart(each(0..8))

  var client = open() catch :no_client {
    expect returned == 0
    set_up()
  }

  // The write that was cut off may have been made.
  saves = [(0, 4), (2, 4), (4, 3), (4, 2)]
  save = saves.find(counts(client)) else panic("it's one of the four saves")
  expect save == returned - 1 or save == returned
  client.add(ledger[client.size()..])
  expect_sum_is_check([1, 1, 2, 3][save], edit client)
}

test "a write that fails at any step leaves the client unchanged, and can be tried again" {
  var client = disk_client_of(ledger)
  calls = each(0..=most_changes)
  Disk.failing_calls = [calls]
  asked = client.ask(:sum, 1, 4).query.check_number catch :disk_failed(_) { 0 }
  if calls == most_changes { expect not Disk.failing_calls.is_empty() }
  Disk.failing_calls = []
  expect counts(client) == (4, 4 - asked) and client.checks_asked() == asked

  expect_sum_is_check(asked + 1, edit client)
  _ = take client
  Disk.restart(each(0..3))
  expect counts(open()) == (4, 3 - asked)
}

test "writes that are cut off don't pile up in the folder" {
  leave_saved(ledger)
  for changes in 0..10 {
    client = open()
    Disk.power_loss_after = changes
    client.save() catch :disk_failed(_) {}
    Disk.restart(changes + 1)
    expect Fs.files.size <= 3
  }

  open().save()
  expect Fs.files.keys().sorted() == ["client", "lock"]
}

// The server outlives the office's crashes, and remembers how each check began.
port Server {
  note(number: Int, first_challenge: Element)
}

shared data WatchfulServer { numbers: List<Int> = [], first_challenges: List<Element> = [] }

WatchfulServer is Server {
  fn note(edit self, number: Int, first_challenge: Element) {
    @numbers.push(number)
    @first_challenges.push(first_challenge)
  }
}

// Streams what's missing, and then checks the sum from 1 up to 4.
fn ask_server(edit client: DiskClient) {
  client.add(ledger[client.size()..])
  var check = client.ask(:sum, 1, 4), prover = Prover.new(ledger, check.query)
  :challenge(challenge) = check.receive(prover.reply) else panic("it's honest")
  Server.note(check.query.check_number, challenge.coordinate)
  prover.halve(challenge)
  expect finish(edit check, edit prover) == :accepted(10_075)
}

// Uses up the checksums that remain, on a disk that works.
fn ask_the_rest() {
  var client = open()
  while client.fresh_checksums() > 0 { ask_server(edit client) }
  expect client.checks_asked() == 4
}

fn has_no_repeats<T: Equal>(items: [T]) -> Bool {
  items.all(item => items.count(other => other == item) == 1)
}

test "whatever fails, no checksum or number goes to two checks" {
  leave_saved(ledger[..2])
  simulate(() => sim.with_crashes(() => {
    // One of the faults is a lock that's busy, as if another program had it.
    var client = open() catch :disk_failed(_) | :in_use { return }
    for _ in 0..2 {
      ask_server(edit client) catch :disk_failed(_) | :no_fresh_checksum {}
      client.save() catch :disk_failed(_) {}
    }
  }))

  Disk.restart(Sim.below(9))
  ask_the_rest()
  expect has_no_repeats(Server.numbers) and has_no_repeats(Server.first_challenges)
}

test "whatever fails, a checksum that has come back goes to just one more check" {
  leave_saved(ledger)
  simulate(() => sim.with_crashes(() => {
    var client = open() catch :disk_failed(_) | :in_use { return }
    var given_up = client.ask(:sum, 0, 4) catch :disk_failed(_) | :no_fresh_checksum { return }
    client.cancel(edit given_up)
    client.save() catch :disk_failed(_) {}
    ask_server(edit client) catch :disk_failed(_) {}
    expect not Server.numbers.has(given_up.query.check_number)
  }))

  Disk.restart(Sim.below(9))
  var client = open()
  while client.fresh_checksums() > 0 { ask_server(edit client) }
  expect Server.numbers.size <= 4
  expect has_no_repeats(Server.numbers) and has_no_repeats(Server.first_challenges)
}

test "of several programs that start at once, one sets up, and they take turns to ask" {
  made = simulate(only: [], () => tasks.map_index(3, _ => {
    is_maker = (set_up().size() == 0) catch :already_set_up | :in_use { false }
    var client = open() catch :in_use | :no_client { return is_maker }
    ask_server(edit client)
    is_maker
  }))

  expect made.count(is_maker => is_maker) == 1 and not Server.numbers.is_empty()
  ask_the_rest()
  expect Server.numbers == [1, 2, 3, 4] and has_no_repeats(Server.first_challenges)
}
