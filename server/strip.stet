// A run of cells in the server's table, which is halved each round.
part proofs/halving, proofs/pairs, proofs/polynomial

import parallel
import ../algebra/block { Weights }
import ../algebra/cubic { Cubic }
import ../algebra/exact
import ../algebra/field { Element, Factor }
import ../algebra/window { Window, ends_are_in_their_pairs, weight_stands }
import ../protocol/honest
import ../protocol/messages { Kind, Query }
import ./run { Run }

// `first` is the position of its first cell in the table, and is even until the last halving.
pub type Strip {
  first: Size,
  cells: List<Element>,
  pub readonly run: ProofOnly<Run>,
  pub readonly challenges: ProofOnly<List<Element>>,
}
  claim is_halved_run(@first, @cells, @run, @challenges)

pub spec fn runs(strips: [Strip]) -> [Run] { strips.map(each_strip => each_strip.run) }

pub spec fn is_halved_run(first: Int, cells: [Element], run: Run, challenges: [Element]) -> Bool {
  width = pow2(challenges.size)
  run.first == first * width
    and 0 <= cells.size * width - run.entries.size < width
    and every i in 0..cells.size { is_cell(cells[i], run.entries, challenges, i) }
}

pub spec fn is_cell(cell: Element, entries: [Int], challenges: [Element], position: Int) -> Bool {
  opaque
  cell.stands_for(exact.cell(entries, challenges, position * pow2(challenges.size)))
}

pub fn Strip.new(
  first: Size,
  take cells: List<Element>,
  run: ProofOnly<Run>,
  challenges: ProofOnly<List<Element>>,
) -> Strip {
  proved require is_halved_run(first, cells, run, challenges)
  claim result.run == run and result.challenges == challenges

  Strip { first, cells, run, challenges }
}

pub fn Strip.of_entries(first: Size, entries: [Int]) -> Strip {
  claim result.run == Run { first, entries } and result.challenges.size == 0

  Strip.new(
    first,
    entries.map(entry => field.of(entry)),
    proof_only(Run { first, entries }),
    proof_only([]),
  )
}

// Returns the whole table as it is after these challenges, which leave one cell for each block.
pub fn Strip.of_blocks(challenges: [Element], entries: [Int]) -> Strip {
  require challenges.size == block.bits
  claim result.run == Run { first: 0, entries } and result.challenges == challenges

  weights = Weights.new(challenges)
  cells =
    parallel.filled_by(entries.size.ceil_div(block.size), i => { block_cell(weights, entries, i) })

  proof pow2_is_shift(block.bits)
  Strip.new(0, cells, proof_only(Run { first: 0, entries }), proof_only(challenges))
}

inline fn block_cell(weights: Weights, entries: [Int], position: Size) -> Element {
  claim is_cell(result, entries, weights.point, position)

  in_block = entries[position * block.size..].first_items(block.size)
  proof {
    pow2_is_shift(block.bits)
    exact.cells_agree(in_block, 0, entries, position * block.size, weights.point)
  }

  weights.evaluate(0, in_block)
}

// Blends each pair of cells into one.
pub fn Strip.halve(edit self, challenge: Factor) {
  require @first % 2 == 0
  claim @run == old @run and @challenges == old @challenges + [challenge.element()]

  spec before = self
  if @cells.size % 2 == 1 { @cells.push(field.zero) }
  blend_pairs(edit @cells, challenge)
  @cells.truncate(@cells.size / 2)
  proof blends_are_the_halved_run(before, challenge.element(), @cells)
  @first /= 2
  @challenges = proof_only(@challenges + [challenge.element()])
}

// Writes the results over the first half.
fn blend_pairs(edit cells: [Element], challenge: Factor) {
  spec x = challenge.element()
  claim every i in 0..cells.size / 2 {
    is_blend(cells[i], x, (old cells)[2 * i], (old cells)[2 * i + 1])
  }

  for i in 0..cells.size / 2 { cells[i] = challenge.blend(cells[2 * i], cells[2 * i + 1]) }
}

// Says whether its cells pair up as the table's do, and the window has been halved as they have.
spec fn Strip.goes_with(self, query: Query, window: Window) -> Bool {
  @first % 2 == 0 and window.is_for(query.start, query.end, @challenges)
}

// Says whether it starts with a pair, and has no cell left over unless the range ends there.
pub spec fn Strip.has_whole_pairs(self, query: Query) -> Bool {
  @first % 2 == 0 and (@cells.size % 2 == 0 or @run.end() >= query.end)
}

// Returns what these cells add to the round's polynomial.
pub fn Strip.polynomial(self, query: Query, window: Window) -> Cubic {
  require @first % 2 == 0
  proved require window.is_for(query.start, query.end, @challenges) and @has_whole_pairs(query)
  claim never panics
  claim @run.has_polynomial(result, query, @challenges)

  (ends, middle) = (@end_pairs(query, window), @middle_pairs(query, window))
  proof ends_and_middle_add(self, query, window, ends, middle)
  ends.plus(middle)
}

// Returns what's added by the pairs that hold the range's two ends.
fn Strip.end_pairs(self, query: Query, window: Window) -> Cubic {
  claim if @goes_with(query, window) { @ends_give(result, query, window) }

  (first_pair, last_pair) = window.end_pairs()
  at_start = @weighted_pair(query, window, first_pair)
  if last_pair == first_pair { return at_start }

  at_end = @weighted_pair(query, window, last_pair)
  proof both_ends_add(self, query, window, at_start, at_end)
  at_start.plus(at_end)
}

// Returns what's added by the pairs between those two, whose weights are all 1.
fn Strip.middle_pairs(self, query: Query, window: Window) -> Cubic {
  proved require @goes_with(query, window) and @has_whole_pairs(query)
  claim never panics
  claim @middle_gives(result, query, window)

  (first_pair, last_pair) = window.end_pairs()
  from = max(2 * (first_pair + 1) - @first, 0)
  to = min(2 * last_pair - @first, @cells.size)
  proof leftover_cell_is_past_the_middle(self, query, window)
  sum = if from < to { sum_of_pairs(query.kind, @cells[from..to]) } else { cubic.zero }
  proof middle_is_between(self, query, window, from, to, sum)
  sum
}

fn Strip.weighted_pair(self, query: Query, window: Window, pair: Size) -> Cubic {
  claim if @goes_with(query, window) { @pair_gives(result, query, pair) }

  unweighted = sum_of_pairs(query.kind, [@cell(2 * pair), @cell(2 * pair + 1)])
  proof weights_multiply_the_pair(self, query, window, pair, unweighted)
  unweighted.times_line(window.weight(2 * pair), window.weight(2 * pair + 1))
}

// A cell outside the strip is past the table's end, or is another strip's to count.
fn Strip.cell(self, position: Int) -> Element { @cells.get(position - @first) else field.zero }

// Adds up the line through each pair of cells, or its square.
fn sum_of_pairs(kind: Kind, cells: [Element]) -> Cubic {
  require cells.size % 2 == 0
  claim is_sum_of_pairs(result, kind, cells) and result.coefficients[3] == field.zero

  match kind {
    :sum => sum_of_lines(cells)
    :sum_of_squares => sum_of_parabolas(cells)
  }
}

fn sum_of_lines(cells: [Element]) -> Cubic {
  claim is_sum_of_pairs(result, :sum, cells)

  var left = field.zero, right = field.zero
  for i in 0..cells.size / 2 {
    invariant are_sums_of_sides(left, right, cells, i)

    proof pair_is_added(left, right, cells, i)
    (left, right) = (left.plus(cells[2 * i]), right.plus(cells[2 * i + 1]))
  }

  proof sums_give_the_line(cells, left, right)
  cubic.line(left, right)
}

fn sum_of_parabolas(cells: [Element]) -> Cubic {
  claim is_sum_of_pairs(result, :sum_of_squares, cells)

  lefts = field.sum_of_squares(cells, (left, _) => left)
  rights = field.sum_of_squares(cells, (_, right) => right)
  slopes = field.sum_of_squares(cells, (left, right) => right.minus(left))
  proof squares_give_the_parabola(cells, lefts, rights, slopes)
  cubic.parabola(lefts, rights, slopes)
}
