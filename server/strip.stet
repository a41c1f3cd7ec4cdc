// A run of cells in the server's table, which is halved each round.
part proofs/strip

import parallel
import ../algebra/block { Weights }
import ../algebra/cubic { Cubic }
import ../algebra/exact
import ../algebra/field { Element, Factor }
import ../algebra/window { Window }
import ../protocol/messages { Kind }
import ./run { Run }

// `first` is the position of its first cell in the table, and is even until the last halving.
pub type Strip {
  first: Size,
  cells: List<Element>,
  pub readonly run: ProofOnly<Run>,
  pub readonly challenges: ProofOnly<List<Element>>,
}
  claim is_halved_run(@first, @cells, @run, @challenges)

pub spec fn is_halved_run(first: Int, cells: [Element], run: Run, challenges: [Element]) -> Bool {
  width = pow2(challenges.size)
  run.first == first * width
    and 0 <= cells.size * width - run.entries.size < width
    and every i in 0..cells.size { is_cell(cells[i], run.entries, challenges, i) }
}

pub spec fn is_cell(cell: Element, entries: [Int], challenges: [Element], position: Int) -> Bool {
  opaque
  cell.stands_for(exact.cell(entries, challenges, position * pow2(challenges.size)))
}

pub fn Strip.new(
  first: Size,
  take cells: List<Element>,
  run: ProofOnly<Run>,
  challenges: ProofOnly<List<Element>>,
) -> Strip {
  proved require is_halved_run(first, cells, run, challenges)
  claim result.run == run and result.challenges == challenges

  Strip { first, cells, run, challenges }
}

pub fn Strip.of_entries(first: Size, entries: [Int]) -> Strip {
  claim result.run == Run { first, entries } and result.challenges.size == 0

  Strip.new(
    first,
    entries.map(entry => field.of(entry)),
    proof_only(Run { first, entries }),
    proof_only([]),
  )
}

// Returns the whole table as it is after these challenges, which leave one cell for each block.
pub fn Strip.of_blocks(challenges: [Element], entries: [Int]) -> Strip {
  require challenges.size == block.bits
  claim result.run == Run { first: 0, entries } and result.challenges == challenges

  weights = Weights.new(challenges)
  cells =
    parallel.filled_by(entries.size.ceil_div(block.size), i => { block_cell(weights, entries, i) })

  proof pow2_is_shift(block.bits)
  Strip.new(0, cells, proof_only(Run { first: 0, entries }), proof_only(challenges))
}

inline fn block_cell(weights: Weights, entries: [Int], position: Size) -> Element {
  claim is_cell(result, entries, weights.point, position)

  in_block = entries[position * block.size..].first_items(block.size)
  proof {
    pow2_is_shift(block.bits)
    exact.cells_agree(in_block, 0, entries, position * block.size, weights.point)
  }

  weights.evaluate(0, in_block)
}

// Blends each pair of cells into one.
pub fn Strip.halve(edit self, challenge: Factor) {
  require @first % 2 == 0
  claim @run == old @run and @challenges == old @challenges + [challenge.element()]

  spec before = self
  if @cells.size % 2 == 1 { @cells.push(field.zero) }
  blend_pairs(edit @cells, challenge)
  @cells.truncate(@cells.size / 2)
  proof blends_are_the_halved_run(before, challenge.element(), @cells)
  @first /= 2
  @challenges = proof_only(@challenges + [challenge.element()])
}

// Writes the results over the first half.
fn blend_pairs(edit cells: [Element], challenge: Factor) {
  spec x = challenge.element()
  claim every i in 0..cells.size / 2 {
    is_blend(cells[i], x, (old cells)[2 * i], (old cells)[2 * i + 1])
  }

  for i in 0..cells.size / 2 {
    invariant every k in 0..i {
      is_blend(cells[k], x, (old cells)[2 * k], (old cells)[2 * k + 1])
    }

    invariant every k in i..cells.size { cells[k] == (old cells)[k] }

    cells[i] = challenge.blend(cells[2 * i], cells[2 * i + 1])
  }
}

// Returns what these cells add to the round's polynomial.
pub fn Strip.polynomial(self, kind: Kind, window: Window) -> Cubic {
  require @first % 2 == 0

  (first_pair, last_pair) = window.end_pairs()
  var sum = @weighted_pair(kind, window, first_pair)
  if last_pair > first_pair { sum = sum.plus(@weighted_pair(kind, window, last_pair)) }

  // These are the strip's cells that lie between the two.
  from = max(2 * (first_pair + 1) - @first, 0)
  to = min(2 * last_pair - @first, @cells.size)
  if from < to { sum.plus(sum_of_pairs(kind, @cells[from..to])) } else { sum }
}

fn Strip.weighted_pair(self, kind: Kind, window: Window, pair: Size) -> Cubic {
  sum_of_pairs(kind, [@cell(2 * pair), @cell(2 * pair + 1)])
    .times_line(window.weight(2 * pair), window.weight(2 * pair + 1))
}

// A cell outside the strip is past the table's end, or is another strip's to count.
fn Strip.cell(self, position: Int) -> Element { @cells.get(position - @first) else field.zero }

// Adds up the line through each pair of cells, or its square.
fn sum_of_pairs(kind: Kind, cells: [Element]) -> Cubic {
  require cells.size % 2 == 0

  match kind {
    :sum => {
      var left = field.zero, right = field.zero
      for i in 0..cells.size / 2 {
        (left, right) = (left.plus(cells[2 * i]), right.plus(cells[2 * i + 1]))
      }

      cubic.line(left, right)
    }
    :sum_of_squares => cubic.parabola(
      field.sum_of_squares(cells, (left, _) => left),
      field.sum_of_squares(cells, (_, right) => right),
      field.sum_of_squares(cells, (left, right) => right.minus(left)),
    )
  }
}
