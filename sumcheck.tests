import ./algebra/plain

test "each checksum is the table's polynomial at its point" (batches: List<List<i32>>) {
  var client = Client.new(Bounds.new(100_000, 1 << 31), 2), entries = List<Int>()
  for batch in batches {
    amounts = batch.map(amount => Int(amount))
    client.add(amounts)
    entries.extend(amounts)
  }

  expect client.size == entries.size
  for checksum in client.fresh {
    expect checksum.value == plain.table_value(checksum.point, 0, entries)
  }
}

test "no two coordinates are the same, within a client or between two" {
  var words = Set<u64>()
  for _ in 0..2 {
    client = Client.new(Bounds.new(1024, 5), 3)
    for checksum in client.fresh {
      for coordinate in checksum.point { words.extend([coordinate.high, coordinate.low]) }
    }
  }

  expect words.size == 2 * 3 * 10 * 2
}

test "a batch outside the bounds is refused whole" {
  var client = Client.new(Bounds.new(4, 100), 1)
  client.add([100, -100])
  before = client.fresh[0].value
  expect client.add([1, 101]) fails :amount_out_of_bounds(1)
  expect client.add([1, 2, 3]) fails :too_many_entries
  expect client.size == 2 and client.fresh[0].value == before
  expect client.add([1, 2]) succeeds
}

test "a checksum for up to a million entries is 21 numbers" {
  var client = Client.new(Bounds.new(1_000_000, 100), 2)
  client.add(plain.sample_entries(1, 5000, 100))
  expect client.fresh.map(checksum => checksum.point.size + 1) == [21, 21]
}
