part of exact

pub proof fn weight_is_halved(start: Int, end: Int, point: [Element], x: Element, first: Int) {
  claim range_weight(start, end, point + [x], first) == line_at(
    x,
    range_weight(start, end, point, first),
    range_weight(start, end, point, first + pow2(point.size)),
  )

  prove (point + [x])[..point.size] == point
}

pub proof fn range_is_a_difference(start: Int, end: Int, point: [Element], first: Int) {
  require 0 <= start <= end
  decreases point.size
  claim range_weight(start, end, point, first)
    == range_weight(0, end, point, first) - range_weight(0, start, point, first)

  if point.size > 0 {
    rest = point[..point.size - 1]
    range_is_a_difference(start, end, rest, first)
    range_is_a_difference(start, end, rest, first + pow2(rest.size))
  }
}

pub proof fn cells_are_in_order(a: Int, b: Int, width: Int) {
  require width > 0
  claim if a < b { a * width + width <= b * width } else { a * width >= b * width }
}
