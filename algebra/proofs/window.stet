part of window

pub proof fn weight_stands(window: Window, start: Int, end: Int, point: [Element], cell: Int) {
  require window.is_for(start, end, point), 0 <= cell <= Int.max_value()
  claim window.weight(cell).stands_for(range_weight(start, end, point, cell * pow2(point.size)))

  first = cell * pow2(point.size)
  exact.range_is_a_difference(start, end, point, first)
  field.minus_stands(
    window.end.weight(cell),
    range_weight(0, end, point, first),
    window.start.weight(cell),
    range_weight(0, start, point, first),
  )
}

pub proof fn ends_are_in_their_pairs(window: Window, start: Int, end: Int, point: [Element]) {
  (first_pair, last_pair) = (window.end_pairs().0, window.end_pairs().1)
  spec width = 2 * pow2(point.size)

  require window.is_for(start, end, point)

  claim first_pair <= last_pair
  claim 0 <= start - first_pair * width < width and 0 <= end - last_pair * width < width
}

pub proof fn halving_extends_the_point(
  window: Window,
  start: Int,
  end: Int,
  point: [Element],
  challenge: Factor,
) {
  require window.is_for(start, end, point)
  claim window.halved(challenge).is_for(start, end, point + [challenge.element()])

  // The same argument covers both edges.
  edge_is_halved(window.start, start, point, challenge)
  edge_is_halved(window.end, end, point, challenge)
}

proof fn edge_is_halved(edge: Edge, end: Int, point: [Element], challenge: Factor) {
  require edge.is_for(end, point)
  claim edge.halved(challenge).is_for(end, point + [challenge.element()])

  (pair, width, x) = (edge.cell / 2, pow2(point.size), challenge.element())
  prove pow2((point + [x]).size) == 2 * width
  field.lines_are_congruent(
    x,
    edge.weight(2 * pair).value(),
    range_weight(0, end, point, 2 * pair * width),
    edge.weight(2 * pair + 1).value(),
    range_weight(0, end, point, 2 * pair * width + width),
  )
}
