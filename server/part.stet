// A run of the server's entries, before any halving.
part proofs/part

import ../algebra/block
import ../algebra/cubic { Cubic }
import ../algebra/exact
import ../algebra/field { Element }
import ./run { Run }
import ./strip { Strip }

// Each core takes this many entries at a time.
const max_size = 256 * block.size

// `first` is the position of its first entry in the table, and is where a block starts.
pub type Part { first: Size, entries: [Int] } where first % block.size == 0

pub spec fn Part.run(self) -> Run { Run { first: @first, entries: @entries } }

// Divides the blocks that a range touches into those that it only partly covers, at its ends, and
// the whole ones inside it.
pub fn divide(entries: [Int], start: Size, end: Size) -> (List<Part>, List<Part>) {
  require start <= end <= entries.size

  outer_end = min(end.round_up(block.size), entries.size)
  inner_start = min(start.round_up(block.size), outer_end)
  inner_end = max(end.round_down(block.size), inner_start)
  ends =
    parts(entries, start.round_down(block.size), inner_start) + parts(entries, inner_end, outer_end)
  (ends, parts(entries, inner_start, inner_end))
}

fn parts(entries: [Int], start: Size, end: Size) -> List<Part> {
  var found = List<Part>()
  for first in start..end by max_size {
    found.push(Part { first, entries: entries[first..end].first_items(max_size) })
  }

  found
}

pub fn Part.cells(self) -> Strip { Strip.of_entries(@first, @entries) }

// Adds up whole blocks inside the range. Halving is linear, so for a plain sum, this one block
// gives the same replies as they would.
pub fn Part.column_sums(self) -> Strip {
  // Bounds with room for k blocks keep each entry below 2^63 / sqrt(256 k), so a column of up to
  // 256 of them fits.
  var sums = [0; block.size]
  for row in @entries.chunks(block.size) {
    for column, entry in row { sums[column] += entry }
  }

  Strip.of_entries(@first, sums)
}

// Returns what whole blocks inside the range add to round 1 of a sum of squares. The bounds keep
// each of these sums exact.
pub fn Part.first_parabola(self) -> Cubic {
  var left: i128 = 0, right: i128 = 0, mixed: i128 = 0
  for i in 0..@entries.size / 2 {
    (a, b) = (@entries[2 * i], @entries[2 * i + 1])
    left += i128(a) * a
    right += i128(b) * b
    mixed += i128(a) * b
  }

  cubic.parabola(field.of(left), field.of(right), field.of(left + right - 2 * mixed))
}

// Returns the cells that whole blocks have after the first challenge.
pub fn Part.halved(self, challenge: Element) -> Strip {
  require @entries.size % 2 == 0
  claim result.run == @run() and result.challenges == [challenge]

  // The two weights add up to 1, so the bias is counted once.
  (complement, correction) = (field.one.minus(challenge), field.of(-i128(field.bias)))
  cells = List.filled_by(@entries.size / 2, i => {
    (a, b) = (field.biased(@entries[2 * i]), field.biased(@entries[2 * i + 1]))
    field.combine(a, complement, b, challenge, correction)
  })

  prove every i in 0..cells.size { strip.is_cell(cells[i], @entries, [challenge], i) } by {
    biased_pair_is_blended(@entries, challenge, i)
  }

  Strip.new(@first / 2, cells, proof_only(@run()), proof_only([challenge]))
}
