import ./plain

test "at the bits of a cell, the polynomial is that cell" {
  entries = [7, -3, 0, Int.min_value(), Int.max_value()]
  for cell in 0..8 {
    point = List.filled_by(3, bit => field.of((cell >> bit) & 1))
    expect evaluate(point, 0, entries).signed() == (entries.get(cell) else 0)
  }
}

test "it agrees with the definition" (seed: u16, start: u32, entries: List<Int>) {
  point = plain.sample_point(seed, 33)
  expect evaluate(point, start, entries) == plain.table_value(point, start, entries)
}

test "the last cells of the largest table are reached" {
  point = plain.sample_point(1, 56)
  start = (1 << 56) - 3
  expect evaluate(point, start, [4, 5, 6]) == plain.table_value(point, start, [4, 5, 6])
}

test "it agrees with the definition on either side of a block's ends" {
  point = plain.sample_point(4, 11)
  start = each(0, 1, 255, 256, 700)
  entries = plain.sample_entries(9, each(255, 256, 257, 1025), Int.max_value())
  expect evaluate(point, start, entries) == plain.table_value(point, start, entries)
}
