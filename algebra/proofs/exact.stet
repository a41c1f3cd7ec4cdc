part of exact

pub proof fn cell_is_halved(entries: [Int], point: [Element], x: Element, first: Int) {
  claim cell(entries, point + [x], first)
    == line_at(x, cell(entries, point, first), cell(entries, point, first + pow2(point.size)))
}

pub proof fn weight_is_halved(start: Int, end: Int, point: [Element], x: Element, first: Int) {
  claim range_weight(start, end, point + [x], first) == line_at(
    x,
    range_weight(start, end, point, first),
    range_weight(start, end, point, first + pow2(point.size)),
  )
}

pub proof fn range_is_a_difference(start: Int, end: Int, point: [Element], first: Int) {
  require 0 <= start <= end
  decreases point.size
  claim range_weight(start, end, point, first)
    == range_weight(0, end, point, first) - range_weight(0, start, point, first)

  if point.size > 0 {
    rest = point[..point.size - 1]
    range_is_a_difference(start, end, rest, first)
    range_is_a_difference(start, end, rest, first + pow2(rest.size))
  }
}

// A cell depends only on the entries that it covers.
pub proof fn cells_agree(a: [Int], a_first: Int, b: [Int], b_first: Int, point: [Element]) {
  require every at in a_first..a_first + pow2(point.size) {
    entry(a, at) == entry(b, at - a_first + b_first)
  }

  claim cell(a, point, a_first) == cell(b, point, b_first)
}

// Halving is linear.
pub proof fn cells_add(
  sum: [Int],
  first: Int,
  a: [Int],
  a_first: Int,
  b: [Int],
  b_first: Int,
  point: [Element],
) {
  require every at in first..first + pow2(point.size) {
    entry(sum, at) == entry(a, at - first + a_first) + entry(b, at - first + b_first)
  }

  decreases point.size
  claim cell(sum, point, first) == cell(a, point, a_first) + cell(b, point, b_first)

  if point.size > 0 {
    rest = point[..point.size - 1]
    half = pow2(rest.size)
    cells_add(sum, first, a, a_first, b, b_first, rest)
    cells_add(sum, first + half, a, a_first + half, b, b_first + half, rest)
  }
}
