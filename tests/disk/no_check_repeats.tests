// No checksum or number is used twice, whatever fails and however many programs start at once.
import sim
import sumcheck { Element, Prover }
import system { FakeDisk }
import tasks
import sumcheck/disk { DiskClient }
import ../helpers/office { leave_saved, ledger, open, set_up }
import ../helpers/wire { finish }

with Fs, Disk, FileInfo, FileControl = FakeDisk.new(), Server = WatchfulServer {}

// The server outlives the office's crashes, and remembers how each check began.
port Server {
  note(number: Int, first_challenge: Element)
}

shared data WatchfulServer { numbers: List<Int> = [], first_challenges: List<Element> = [] }

WatchfulServer is Server {
  fn note(edit self, number: Int, first_challenge: Element) {
    @numbers.push(number)
    @first_challenges.push(first_challenge)
  }
}

// Streams what's missing, and then checks the sum from 1 up to 4.
fn ask_server(edit client: DiskClient) {
  client.add(ledger[client.size()..])
  var check = client.ask(:sum, 1, 4), prover = Prover.new(ledger, check.query)
  :challenge(challenge) = check.receive(prover.reply) else panic("it's honest")
  Server.note(check.query.check_number, challenge.coordinate)
  prover.halve(challenge)
  expect finish(edit check, edit prover) == :accepted(10_075)
}

// Uses up the checksums that remain, on a disk that works.
fn ask_the_rest() {
  var client = open()
  while client.fresh_checksums() > 0 { ask_server(edit client) }
  expect client.checks_asked() == 4
}

fn has_no_repeats<T: Equal>(items: [T]) -> Bool {
  items.all(item => items.count(other => other == item) == 1)
}

// All kinds together, and then the main ones alone, since one search can't try every fault.
fn each_choice_of_faults() -> List<sim.FaultKind> {
  choices: List<List<sim.FaultKind>> = [copy sim.FaultKind.all[..], [:crash], [:error], [:slow]]
  choices[each(0..choices.size)]
}

test "whatever fails, no checksum or number goes to two checks" {
  leave_saved(ledger[..2])
  simulate(only: each_choice_of_faults(), () => sim.with_crashes(() => {
    // One of the faults is a lock that's busy, as if another program had it.
    var client = open() catch :disk_failed(_) | :in_use { return }
    for _ in 0..2 {
      ask_server(edit client) catch :disk_failed(_) | :no_fresh_checksum {}
      client.save() catch :disk_failed(_) {}
    }
  }))

  Disk.restart(Sim.below(9))
  ask_the_rest()
  expect has_no_repeats(Server.numbers) and has_no_repeats(Server.first_challenges)
}

test "whatever fails, a checksum that has come back goes to just one more check" {
  leave_saved(ledger)
  simulate(only: each_choice_of_faults(), () => sim.with_crashes(() => {
    var client = open() catch :disk_failed(_) | :in_use { return }
    var given_up = client.ask(:sum, 0, 4) catch :disk_failed(_) | :no_fresh_checksum { return }
    client.cancel(edit given_up)
    client.save() catch :disk_failed(_) {}
    ask_server(edit client) catch :disk_failed(_) {}
    expect not Server.numbers.has(given_up.query.check_number)
  }))

  Disk.restart(Sim.below(9))
  var client = open()
  while client.fresh_checksums() > 0 { ask_server(edit client) }
  expect Server.numbers.size <= 4
  expect has_no_repeats(Server.numbers) and has_no_repeats(Server.first_challenges)
}

test "of several programs that start at once, one sets up, and they take turns to ask" {
  made = simulate(only: [], () => tasks.map_index(3, _ => {
    is_maker = (set_up().size() == 0) catch :already_set_up | :in_use { false }
    var client = open() catch :in_use | :no_client { return is_maker }
    ask_server(edit client)
    is_maker
  }))

  expect made.count(is_maker => is_maker) == 1 and not Server.numbers.is_empty()
  ask_the_rest()
  expect Server.numbers == [1, 2, 3, 4] and has_no_repeats(Server.first_challenges)
}
