// The package's server, beside the textbook's.
import sumcheck { Bounds, Challenge, Element, Kind, NoRoundsLeft, Prover, Query }
import ../algebra/field
import ../algebra/plain
import ./helpers/plain_server { PlainServer }

fn expect_plain_replies(entries: [Int], query: Query, point: [Element]) {
  var prover = Prover.new(entries, query), server = PlainServer.new(entries, query)
  expect prover.reply == server.reply()
  (check_number, rounds) = (query.check_number, query.bounds.rounds())
  for round in 1..rounds {
    challenge = Challenge { check_number, round, coordinate: point[round - 1] }
    prover.halve(challenge)
    server.halve(challenge)
    expect prover.reply == server.reply()
  }

  last = Challenge { check_number, round: rounds, coordinate: field.one }
  expect prover.halve(last) fails NoRoundsLeft {}
}

test "its replies are the textbook's for every range of every small table" {
  entries = plain.sample_entries(3, 8, 1 << 61)
  (kind, size) = (each(Kind.all), each(0..=8))
  for start in 0..=size {
    for end in start..=size {
      query = Query { check_number: 7, bounds: Bounds.new(8, 1 << 61), size, kind, start, end }
      expect_plain_replies(entries, query, plain.sample_point(5, 3))
    }
  }
}

test "its replies are the textbook's at challenges that cancel cells out" {
  query = Query {
    check_number: 7,
    bounds: Bounds.new(16, 99),
    size: 13,
    kind: each(Kind.all),
    start: 3,
    end: 11,
  }

  point = List.filled(4, field.of(each(0, 1, -1, 1 << 126)))
  expect_plain_replies(plain.sample_entries(3, 13, 99), query, point)
}

test "its replies are the textbook's for ranges that start and end around blocks" {
  kind = each(Kind.all)
  (size, start, end) = each(
    (1024, 0, 1024),
    (1024, 256, 768),
    (1024, 255, 769),
    (1024, 257, 767),
    (1024, 512, 512),
    (1000, 300, 310),
    (1000, 500, 520),
    (1000, 256, 300),
    (999, 1, 999),
    (999, 800, 999),
    (999, 999, 999),
    (513, 0, 513),
    (0, 0, 0),
  )

  query = Query { check_number: 7, bounds: Bounds.new(1024, 1 << 57), size, kind, start, end }
  expect_plain_replies(plain.sample_entries(8, 1024, 1 << 57), query, plain.sample_point(6, 10))
}

test "its replies are the textbook's for generated queries" (
  seed: u16,
  kind: Kind,
  picks: [u16; 4],
) {
  max_entries = 1 + Int(picks[0]) % 1100
  size = max_entries - Int(picks[1]) % (max_entries + 1)
  end = size - Int(picks[2]) % (size + 1)
  start = Int(picks[3]) % (end + 1)
  query = Query {
    check_number: 7,
    bounds: Bounds.new(max_entries, 1 << 57),
    size,
    kind,
    start,
    end,
  }

  expect_plain_replies(
    plain.sample_entries(seed, size, 1 << 57),
    query,
    plain.sample_point(seed, 11),
  )
}

test "entries that the client can't have seen are refused" {
  query = Query {
    check_number: 7,
    bounds: Bounds.new(8, 10),
    size: 4,
    kind: :sum,
    start: 1,
    end: 3,
  }

  expect Prover.new([1, 2, 3], query) fails :too_few_entries
  expect Prover.new([1, 2, each(11, Int.min_value()), 4], query) fails :amount_out_of_bounds(2)
}
