// Cancelling among adds, replies, saves and restarts in any order, against a plain model.
import grants
import sumcheck { Bounds, CancelRefused, Challenge, Check, Prover }
import system { FakeDisk }
import sumcheck/disk { DiskClient }
import ../helpers/office { open }

with Fs, Disk, FileInfo, FileControl = FakeDisk.new()

const checksums = 6
const max_entries = 8
const rounds = 3

// A u8 picks one of the latest three checks.
type Step = add(i8) | ask | reply(u8) | cancel(u8) | ask_and_cancel | save | restart

// What the model knows of the client, and of each check.
data Holdings { entries: List<Int> = [], fresh: Int = checksums }

data Asked {
  run: Int,
  entries: List<Int>,
  challenges: List<Challenge> = [],
  has_verdict: Bool = false,
  is_cancelled: Bool = false,
}

type Office {
  checks: List<Check> = [],
  asked: List<Asked> = [],
  run: Int = 0,
  now: Holdings = Holdings {},
  saved: Holdings = Holdings {},
}

fn Office.pick(self, choice: u8) -> Size? { Size.of(@asked.size - 1 - choice % 3) }

fn Office.ask(edit self, edit client: DiskClient) {
  if @now.fresh == 0 {
    expect client.ask(:sum, 0, 0) fails :no_fresh_checksum
    return
  }

  check = client.ask(:sum, 0, @now.entries.size)
  expect check.query.check_number == @asked.size + 1
  @checks.push(check)
  @asked.push(Asked { run: @run, entries: @now.entries })
  @now.fresh -= 1
  @saved = @now
}

// Delivers an honest server's next reply.
fn Office.reply(edit self, at: Size) {
  edit asked = @asked[at]
  var prover = Prover.new(asked.entries, @checks[at].query)
  for challenge in asked.challenges { prover.halve(challenge) }
  outcome = @checks[at].receive(prover.reply)
  if asked.is_cancelled {
    expect outcome == :out_of_turn
  } else if asked.challenges.size < rounds - 1 {
    :challenge(challenge) = outcome else panic("it's honest")
    asked.challenges.push(challenge)
  } else {
    expect outcome == :accepted(asked.entries.sum())
    asked.has_verdict = true
  }
}

fn Office.refusal(self, asked: Asked) -> CancelRefused? {
  if asked.run != @run { return :another_client }
  if asked.has_verdict { return :has_verdict }
  if asked.is_cancelled { return :already_cancelled }
  if not asked.challenges.is_empty() { return :point_revealed }
  if asked.entries != @now.entries { :entries_added } else { none }
}

fn Office.cancel(edit self, edit client: DiskClient, at: Size) {
  expected = @refusal(@asked[at])
  client.cancel(edit @checks[at]) catch reason {
    expect reason == expected
    return
  }

  expect expected is none
  @asked[at].is_cancelled = true
  @now.fresh += 1
}

test "a client agrees with the model, and never reveals a coordinate twice" (steps: List<Step>) {
  var client = DiskClient.set_up(grants.writable("."), Bounds.new(max_entries, 128), checksums)
  var office = Office {}
  for step in steps {
    match step {
      :add(entry) => if client.size() < max_entries {
        client.add([Int(entry)])
        office.now.entries.push(entry)
      }
      :ask => office.ask(edit client)
      :reply(choice) => if office.pick(choice) is some(at) { office.reply(at) }
      :cancel(choice) => if office.pick(choice) is some(at) { office.cancel(edit client, at) }
      :ask_and_cancel => {
        office.ask(edit client)
        if office.pick(0) is some(at) { office.cancel(edit client, at) }
      }
      :save => {
        client.save()
        office.saved = office.now
      }
      :restart => {
        _ = take client
        client = open()
        office.now = office.saved
        office.run += 1
      }
    }

    expect client.size() == office.now.entries.size
    expect client.fresh_checksums() == office.now.fresh <= checksums
  }

  // Every checksum that's left is put to use, and every check is seen through.
  while client.fresh_checksums() > 0 { office.ask(edit client) }
  for at in 0..office.asked.size {
    for _ in 0..rounds { office.reply(at) }
  }

  revealed = office.asked.flat_map(asked => asked.challenges.map(each => each.coordinate))
  expect revealed.all(coordinate => revealed.count(other => other == coordinate) == 1)
}
