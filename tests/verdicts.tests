// What the client makes of honest servers and of liars.
import sumcheck { Bounds, Check, Client, Kind, Outcome, Reason, Rejection, Reply }
import ../algebra/field
import ./helpers/plain_server { PlainServer, plain_total }

const eleven_entries: List<Int> = [120, -45, 0, 999, -1000, 7, 1000, 13, 13, -1, 640]
const rounds = 4

fn new_check(kind: Kind, start: Int, end: Int) -> Check {
  var client = Client.new(Bounds.new(1 << rounds, 1000), 1)
  client.add(eleven_entries)
  client.ask(kind, start, end)
}

// Runs a check against the textbook's server, and lets `tamper` change each round's reply.
fn tampered_verdict(edit check: Check, entries: [Int], tamper: fn(Int, edit Reply)) -> Outcome {
  var server = PlainServer.new(entries, check.query)
  loop {
    var reply = server.reply()
    tamper(check.round, edit reply)
    outcome = check.receive(reply)
    :challenge(challenge) = outcome else return outcome
    server.halve(challenge)
  }
}

fn plain_verdict(edit check: Check, entries: [Int]) -> Outcome {
  tampered_verdict(edit check, entries, (_, edit _) => {})
}

fn rejected(round: Int, reason: Reason) -> Outcome { :rejected(Rejection { round, reason }) }

test "an honest total of any range is accepted" {
  kind = each(Kind.all)
  start = each(0..=eleven_entries.size)
  for end in start..=eleven_entries.size {
    var check = new_check(kind, start, end)
    expect plain_verdict(edit check, eleven_entries)
      == :accepted(plain_total(kind, eleven_entries[start..end]))
  }
}

test "a false total with honest polynomials fails in round 1" {
  var check = new_check(each(Kind.all), 2, 9)
  expect tampered_verdict(edit check, eleven_entries, (_, edit reply) => { reply.total += 1 })
    == rejected(1, :wrong_sum)
}

test "a damaged reply fails in its own round" {
  var check = new_check(each(Kind.all), 2, 9)
  (bad_round, k) = (each(1..=rounds), each(0..4))
  verdict = tampered_verdict(edit check, eleven_entries, (round, edit reply) => {
    edit coefficient = reply.polynomial.coefficients[k]
    if round == bad_round { coefficient = coefficient.plus(field.one) }
  })

  expect verdict == rejected(bad_round, :wrong_sum)
}

test "a lie that adds up in every round is caught by the checksum" {
  var check = new_check(each(Kind.all), 2, 9)

  // A constant counts twice in a reply's sum, so the error can be halved each round.
  verdict = tampered_verdict(edit check, eleven_entries, (round, edit reply) => {
    reply.total += 1 << rounds
    edit constant = reply.polynomial.coefficients[0]
    constant = constant.plus(field.of(1 << (rounds - round)))
  })

  expect verdict == rejected(rounds, :checksum_mismatch)
}

test "a server with one wrong entry is caught, even outside the range" {
  var check = new_check(each(Kind.all), 2, 9), altered = copy eleven_entries
  altered[each(0..eleven_entries.size)] -= 1
  expect plain_verdict(edit check, altered) == rejected(rounds, :checksum_mismatch)
}

test "an empty range's total of 0 is accepted whatever the server holds, and no other is" {
  var client = Client.new(Bounds.new(2, 10), 2)
  client.add([1, 2])
  kind = each(Kind.all)
  var check = client.ask(kind, 1, 1)
  expect plain_verdict(edit check, [4, 4]) == :accepted(0)

  check = client.ask(kind, 1, 1)
  expect tampered_verdict(edit check, [4, 4], (_, edit reply) => { reply.total = 1 })
    == rejected(1, :total_out_of_bounds)
}

test "a server with every sign flipped has the right sum of squares, but is caught on a sum" {
  flipped = eleven_entries.map(entry => -entry)
  var check = new_check(:sum_of_squares, 2, 9)
  expect plain_verdict(edit check, flipped)
    == :accepted(plain_total(:sum_of_squares, eleven_entries[2..9]))

  check = new_check(:sum, 2, 9)
  expect plain_verdict(edit check, flipped) == rejected(rounds, :checksum_mismatch)
}

test "a total that's right only modulo the prime is rejected" {
  var check = new_check(each(Kind.all), 2, 9)
  expect tampered_verdict(edit check, eleven_entries, (_, edit reply) => {
    reply.total -= field.prime
  }) == rejected(1, :total_out_of_bounds)
}

test "a total at the end of an i128 is rejected" {
  var check = new_check(each(Kind.all), 2, 9)
  total = each(i128.min_value(), i128.max_value())
  expect tampered_verdict(edit check, eleven_entries, (_, edit reply) => { reply.total = total })
    == rejected(1, :total_out_of_bounds)
}

test "the total can't change after round 1" {
  var check = new_check(each(Kind.all), 2, 9)
  bad_round = each(2..=rounds)
  verdict = tampered_verdict(edit check, eleven_entries, (round, edit reply) => {
    if round >= bad_round { reply.total += 1 }
  })

  expect verdict == rejected(bad_round, :total_changed)
}

test "a reply that's repeated is out of turn" {
  var check = new_check(each(Kind.all), 2, 9)
  reply = PlainServer.new(eleven_entries, check.query).reply()
  expect check.receive(reply) is :challenge(_)
  expect check.receive(reply) == :out_of_turn

  // It's only judged as the next round's if the server says that it is.
  expect check.receive(Reply { ..reply, round: 2 }) == rejected(2, :wrong_sum)
}

// An honest reply that's out of turn would pass if it were judged, and a damaged one would fail.
test "a server can't try a reply out by sending it out of turn" (labels: List<(i8, i8)>) {
  var check = new_check(:sum, 2, 9), server = PlainServer.new(eleven_entries, check.query)
  for round in 1..=rounds {
    honest = server.reply()
    for (check_number, other_round) in labels {
      if check_number == 1 and other_round == round { continue }
      for total in [honest.total, honest.total + 1, i128.max_value()] {
        trial = Reply { ..honest, check_number, round: other_round, total }
        expect check.receive(trial) == :out_of_turn and check.round == round
      }
    }

    if check.receive(honest) is :challenge(challenge) { server.halve(challenge) }
  }

  expect check.receive(server.reply()) == :accepted(plain_total(:sum, eleven_entries[2..9]))
}

test "a rejected server gets no second try" {
  var check = new_check(:sum, 2, 9)
  verdict = tampered_verdict(edit check, eleven_entries, (_, edit reply) => { reply.total += 1 })
  expect plain_verdict(edit check, eleven_entries) == verdict
}

test "a rejection names its round" {
  expect "{Rejection { round: 3, reason: :total_changed }}"
    == "round 3 failed: the server changed its total"
}
