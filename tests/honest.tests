// The package's client and server together, as a user would run them.
import sumcheck { Bounds, Challenge, Check, Client, InvalidBounds, Kind, Prover }
import ../algebra/plain
import ./helpers/plain_server { plain_total }
import ./helpers/wire { finish, sent, verdict_on }

fn expect_exact_total(bounds: Bounds, entries: [Int], kind: Kind, start: Int, end: Int) {
  var client = Client.new(bounds, 1)
  client.add(entries)
  check = client.ask(kind, start, end)
  expect verdict_on(check, entries) == :accepted(plain_total(kind, entries[start..end]))
}

test "totals are exact at the very edge of the bounds" {
  (size, max_amount) = each(
    (1, Int.max_value()),
    (2, 6_521_908_912_666_391_106),
    (1024, (1 << 58) - 1),
    (65_536, (1 << 55) - 1),
  )

  expect Bounds.new(size + 1, max_amount) fails InvalidBounds {}
  (even, odd) = (each(max_amount, -max_amount), each(max_amount, -max_amount))
  entries = List.filled_by(size, i => if i % 2 == 0 { even } else { odd })
  expect_exact_total(Bounds.new(size, max_amount), entries, each(Kind.all), 0, size)
}

test "a range that the server divides among its cores is exact" {
  entries = plain.sample_entries(1, 140_001, 1 << 50)
  expect_exact_total(Bounds.new(200_000, 1 << 50), entries, each(Kind.all), 301, 139_999)
}

test "a few entries can be checked under the largest max_entries" {
  expect_exact_total(Bounds.new(1 << 56, 1 << 34), [5, -7, 1 << 34], each(Kind.all), 1, 3)
}

test "an empty table has a total of 0" {
  expect_exact_total(Bounds.new(each(1, 1000), 0), [], each(Kind.all), 0, 0)
}

type Step = add(List<i32>) | ask(Kind, u8, u8) | finish(u8)
type Steps = List<Step> where it.size <= 16
type Open { check: Check, total: i128 }

// Checks overlap with each other and with new entries, so the server is often ahead of a query.
test "a client agrees with a plain list" (steps: Steps) {
  var client = Client.new(Bounds.new(200, 1 << 31), 4)
  var entries = List<Int>(), asked = 0, open = List<Open>()
  for step in steps {
    match step {
      :add(amounts) => {
        batch = amounts.map(amount => Int(amount))
        if entries.size + batch.size > 200 {
          expect client.add(batch) fails :too_many_entries
        } else {
          client.add(batch)
          entries.extend(batch)
        }
      }
      :ask(kind, a, b) => {
        end = Int(a) % (entries.size + 1)
        start = Int(b) % (end + 1)
        if asked == 4 {
          expect client.ask(kind, start, end) fails :no_fresh_checksum
        } else {
          total = plain_total(kind, entries[start..end])
          open.push(Open { check: client.ask(kind, start, end), total })
          asked += 1
        }
      }
      :finish(pick) => if not open.is_empty() {
        picked = open.remove(Int(pick) % open.size)
        expect verdict_on(take picked.check, entries) == :accepted(picked.total)
      }
    }

    expect client.size == entries.size and client.fresh_checksums() == 4 - asked
  }

  for left in take open {
    expect verdict_on(take left.check, entries) == :accepted(left.total)
  }
}

test "a server that's lost partway catches up from the query and the challenges so far" {
  entries = plain.sample_entries(2, 1000, 99)
  var client = Client.new(Bounds.new(1024, 99), 1)
  client.add(entries)
  kind = each(Kind.all)
  var check = client.ask(kind, 5, 900), so_far = List<Challenge>()
  loop {
    // Each reply comes from a new server.
    var prover = Prover.new(entries, check.query)
    for challenge in so_far { prover.halve(challenge) }
    outcome = check.receive(prover.reply)
    :challenge(challenge) = outcome else {
      expect outcome == :accepted(plain_total(kind, entries[5..900]))
      return
    }

    so_far.push(challenge)
  }
}

test "a server that's lost partway is out of turn if it's sent only the query again" {
  var client = Client.new(Bounds.new(8, 10), 1)
  client.add([1, 2, 3])
  var check = client.ask(each(Kind.all), 0, 3)
  expect check.receive(Prover.new([1, 2, 3], check.query).reply) is :challenge(_)
  var restarted = Prover.new([1, 2, 3], sent(check.query))
  expect finish(edit check, edit restarted) == :out_of_turn and check.round == 2
}

test "no challenge is ever revealed twice" {
  var client = Client.new(Bounds.new(64, 10), 5), revealed = Set<(u64, u64)>()
  client.add([1, 2, 3])
  while client.fresh_checksums() > 0 {
    var check = client.ask(:sum, 0, 3), prover = Prover.new([1, 2, 3], check.query)
    while check.receive(prover.reply) is :challenge(challenge) {
      revealed.add((challenge.coordinate.high, challenge.coordinate.low))
      prover.halve(challenge)
    }
  }

  // The last of the six coordinates is never sent.
  expect revealed.size == 5 * 5
}
