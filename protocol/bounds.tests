test "bounds are accepted up to the last sum of squares that's exact" {
  expect Bounds.new(1 << 40, (1 << 43) - 1) succeeds
  expect Bounds.new((1 << 40) - 1, 1 << 43) succeeds
  expect Bounds.new(1 << 40, 1 << 43) fails InvalidBounds {}
  expect Bounds.new(1, Int.max_value()) succeeds
  expect Bounds.new(2, Int.max_value()) fails InvalidBounds {}
}

test "bounds that no table could meet are refused" {
  expect Bounds.new(0, 5) fails InvalidBounds {}
  expect Bounds.new(5, each(-1, Int.min_value())) fails InvalidBounds {}
}

test "a max_entries from a setting is refused if no table could have that size" {
  max_entries = each("-1", "72057594037927937", "9223372036854775807").to_int() else panic("an Int")
  expect Bounds.new(max_entries, 1_000_000_000) fails InvalidBounds {}
}

fn rounds_for(max_entries: Size) -> Int { Bounds.new(max_entries, 1).rounds() }

test rounds_for {
  1       => 1
  2       => 1
  3       => 2
  1024    => 10
  1025    => 11
  1 << 56 => 56
}

test "an entry is admitted up to either limit" {
  bounds = Bounds.new(10, 100)
  expect bounds.admits(each(-100, 0, 100))
  expect not bounds.admits(each(-101, 101, Int.min_value()))
}
