fn query_of_three(kind: Kind) -> Query {
  Query { check_number: 1, bounds: Bounds.new(100, 10), size: 8, kind, start: 2, end: 5 }
}

test "a total is allowed only as far as the range's entries could reach" {
  expect [-31, -30, 30, 31].map(n => query_of_three(:sum).allows(n)) == [false, true, true, false]
  expect [-1, 0, 300, 301].map(n => query_of_three(:sum_of_squares).allows(n))
    == [false, true, true, false]
}

test "messages come back from their bytes" (query: Query, reply: Reply, challenge: Challenge) {
  expect bytes.try_decode<Query>(bytes.encode(query)) == query
  expect bytes.try_decode<Reply>(bytes.encode(reply)) == reply
  expect bytes.try_decode<Challenge>(bytes.encode(challenge)) == challenge
}

test "no message's bytes can be read as another kind's" (
  query: Query,
  reply: Reply,
  challenge: Challenge,
) {
  for message in [bytes.encode(reply), bytes.encode(challenge)] {
    expect bytes.try_decode<Query>(message) is none
  }

  for message in [bytes.encode(query), bytes.encode(challenge)] {
    expect bytes.try_decode<Reply>(message) is none
  }

  for message in [bytes.encode(query), bytes.encode(reply)] {
    expect bytes.try_decode<Challenge>(message) is none
  }
}

data LooseBounds { max_entries: Int, max_amount: Int }

data LooseQuery {
  check_number: Int,
  bounds: LooseBounds,
  size: Int,
  kind: Kind,
  start: Int,
  end: Int,
}

LooseQuery is Bytes

test "bytes with an impossible number, range or bounds aren't a query" {
  bounds = LooseBounds { max_entries: 100, max_amount: 10 }
  valid = LooseQuery { check_number: 1, bounds, size: 8, kind: :sum, start: 2, end: 5 }
  expect bytes.try_decode<Query>(bytes.encode(valid)) == query_of_three(:sum)
  invalid = each(
    LooseQuery { ..valid, check_number: 0 },
    LooseQuery { ..valid, start: -1 },
    LooseQuery { ..valid, start: 6 },
    LooseQuery { ..valid, end: 9 },
    LooseQuery { ..valid, size: 101 },
    LooseQuery { ..valid, bounds: LooseBounds { ..bounds, max_amount: Int.max_value() } },
  )

  expect bytes.try_decode<Query>(bytes.encode(invalid)) is none
}
