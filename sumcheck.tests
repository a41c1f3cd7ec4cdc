import tasks
import ./algebra/plain

test "each checksum is the table's polynomial at its point" (batches: List<List<i32>>) {
  var client = Client.new(Bounds.new(100_000, 1 << 31), 2), entries = List<Int>()
  for batch in batches {
    amounts = batch.map(amount => Int(amount))
    client.add(amounts)
    entries.extend(amounts)
  }

  expect client.size == entries.size
  for checksum in client.fresh {
    expect checksum.value() == plain.table_value(checksum.point(), 0, entries)
  }
}

test "no two coordinates are the same, within a client or between two" {
  var words = Set<u64>()
  for _ in 0..2 {
    client = Client.new(Bounds.new(1024, 5), 3)
    for checksum in client.fresh {
      for coordinate in checksum.point() { words.extend([coordinate.high, coordinate.low]) }
    }
  }

  expect words.size == 2 * 3 * 10 * 2
}

// A point that was drawn from fewer bits would pass every proof, and be easier to guess.
test "each of a coordinate's 127 bits is set about half of the time" {
  client = Client.new(Bounds.new(1 << 50, 1), 20)
  coordinates = client.fresh.flat_map(checksum => checksum.point())
  expect coordinates.size == 1000
  for bit in 0..127 {
    expect 380 < coordinates.count(coordinate => coordinate.bits().shr(bit).low & 1 == 1) < 620
  }
}

test "a client streams 800 KB of entries in 64 KB of memory" {
  size = tasks.isolated(limits: tasks.Limits { memory: 64 << 10 }, () => {
    var client = Client.new(Bounds.new(1_000_000, 100), 2)
    batch = plain.sample_entries(1, 1000, 100)
    for _ in 0..100 { client.add(batch) }
    client.size
  })

  expect size == 100_000
}

test "a batch outside the bounds is refused whole" {
  var client = Client.new(Bounds.new(4, 100), 1)
  client.add([100, -100])
  before = client.fresh[0].value()
  expect client.add([1, 101]) fails :amount_out_of_bounds(1)
  expect client.add([1, 2, 3]) fails :too_many_entries
  expect client.size == 2 and client.fresh[0].value() == before
  expect client.add([1, 2]) succeeds
}

test "a checksum for up to a million entries is 21 numbers" {
  var client = Client.new(Bounds.new(1_000_000, 100), 2)
  client.add(plain.sample_entries(1, 5000, 100))
  expect client.fresh.map(checksum => checksum.point().size + 1) == [21, 21]
}

test "each query takes one checksum, even if it's abandoned, until none remains" {
  var client = Client.new(Bounds.new(4, 100), 2)
  client.add([1, 2, 3])
  for left in [1, 0] {
    _ = client.ask(:sum, 0, 3)
    expect client.fresh_checksums() == left
  }

  expect client.ask(each(Kind.all), 0, 3) fails :no_fresh_checksum
}

test "a range outside the entries is refused, and costs no checksum" {
  var client = Client.new(Bounds.new(8, 100), 1)
  client.add([1, 2, 3])
  (start, end) = each((-1, 2), (2, 1), (0, 4), (Int.min_value(), Int.max_value()))
  expect client.ask(:sum, start, end) fails :invalid_range
  expect client.fresh_checksums() == 1
}

test "an invalid range is refused for that, even if no checksum remains" {
  var client = Client.new(Bounds.new(8, 100), 0)
  expect client.ask(:sum, 0, 1) fails :invalid_range
}

test "a checksum only comes back if a check number is left for it" {
  var client = Client.new(Bounds.new(8, 100), 1)
  client.checks_asked = (1 << 56) - 2
  var check = client.ask(:sum, 0, 0)
  client.cancel(edit check)

  check = client.ask(:sum, 0, 0)
  expect check.query.check_number == 1 << 56
  expect client.cancel(edit check) fails :no_numbers_left
  expect client.fresh_checksums() == 0
}
