// A run of cells in the server's table, which is halved each round.
import parallel
import ../algebra/block { Weights }
import ../algebra/cubic { Cubic }
import ../algebra/field { Element, Factor }
import ../algebra/window { Window }
import ../protocol/messages { Kind }

// `first` is the position of its first cell in the table, and is even until the last halving.
pub data Strip { first: Size, cells: List<Element> }

// Returns the whole table as it is after these challenges, which leave one cell for each block.
pub fn Strip.of_blocks(challenges: [Element], entries: [Int]) -> Strip {
  require challenges.size == block.bits

  weights = Weights.new(challenges)
  cells = parallel.filled_by(entries.size.ceil_div(block.size), i => {
    weights.evaluate(0, entries[i * block.size..].first_items(block.size))
  })

  Strip { first: 0, cells }
}

// Blends each pair of cells into one.
pub fn Strip.halve(edit self, challenge: Factor) {
  require @first % 2 == 0

  if @cells.size % 2 == 1 { @cells.push(field.zero) }
  blend_pairs(edit @cells, challenge)
  @cells.truncate(@cells.size / 2)
  @first /= 2
}

// Writes the results over the first half.
fn blend_pairs(edit cells: [Element], challenge: Factor) {
  for i in 0..cells.size / 2 { cells[i] = challenge.blend(cells[2 * i], cells[2 * i + 1]) }
}

// Returns what these cells add to the round's polynomial.
pub fn Strip.polynomial(self, kind: Kind, window: Window) -> Cubic {
  require @first % 2 == 0

  (first_pair, last_pair) = window.end_pairs()
  var sum = @weighted_pair(kind, window, first_pair)
  if last_pair > first_pair { sum = sum.plus(@weighted_pair(kind, window, last_pair)) }

  // These are the strip's cells that lie between the two.
  from = max(2 * (first_pair + 1) - @first, 0)
  to = min(2 * last_pair - @first, @cells.size)
  if from < to { sum.plus(sum_of_pairs(kind, @cells[from..to])) } else { sum }
}

fn Strip.weighted_pair(self, kind: Kind, window: Window, pair: Size) -> Cubic {
  sum_of_pairs(kind, [@cell(2 * pair), @cell(2 * pair + 1)])
    .times_line(window.weight(2 * pair), window.weight(2 * pair + 1))
}

// A cell outside the strip is past the table's end, or is another strip's to count.
fn Strip.cell(self, position: Int) -> Element { @cells.get(position - @first) else field.zero }

// Adds up the line through each pair of cells, or its square.
fn sum_of_pairs(kind: Kind, cells: [Element]) -> Cubic {
  require cells.size % 2 == 0

  match kind {
    :sum => {
      var left = field.zero, right = field.zero
      for i in 0..cells.size / 2 {
        (left, right) = (left.plus(cells[2 * i]), right.plus(cells[2 * i + 1]))
      }

      cubic.line(left, right)
    }
    :sum_of_squares => cubic.parabola(
      field.sum_of_squares(cells, (left, _) => left),
      field.sum_of_squares(cells, (_, right) => right),
      field.sum_of_squares(cells, (left, right) => right.minus(left)),
    )
  }
}
