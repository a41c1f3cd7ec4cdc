import ./plain

test "every window, halved to one cell, is the polynomial of its ones and zeros" {
  point = plain.sample_point(7, 4)
  for start in 0..=16 {
    for end in start..=16 {
      var window = Window.new(start, end)
      for challenge in point { window = window.halved(Factor.new(challenge)) }
      expect window.weight(0) == plain.table_value(point, start, List.filled(end - start, 1))
    }
  }
}
