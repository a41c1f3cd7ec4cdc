// A run of the server's entries, before any halving.
part proofs/part

import ../algebra/block
import ../algebra/cubic { Cubic }
import ../algebra/exact
import ../algebra/field { Element }
import ../protocol/honest
import ../protocol/messages { Query }
import ./run { Run, are_equivalent }
import ./strip { Strip }

// Each core takes this many entries at a time.
const max_size = 256 * block.size

// `first` is the position of its first entry in the table, and is where a block starts.
pub type Part { first: Size, entries: [Int] } where first % block.size == 0

pub spec fn Part.run(self) -> Run { Run { first: @first, entries: @entries } }
pub spec fn runs(list: [Part]) -> [Run] { list.map(each_part => each_part.run()) }

// Says whether it's a stretch of the table between these positions, which stops between two blocks
// unless it reaches the end.
pub spec fn Part.is_between(self, entries: [Int], start: Int, end: Int) -> Bool {
  stop = @run().end()
  start <= @first < stop <= end <= entries.size
    and @entries == entries[@first..stop]
    and @entries.size <= max_size
    and (stop % block.size == 0 or stop == end)
}

// Says whether it's whole blocks inside a query's range, and within that query's bounds.
pub spec fn Part.is_inside(self, query: Query) -> Bool {
  @run().is_whole_blocks_inside(query)
    and @entries.size <= max_size
    and every entry in @entries { -query.bounds.max_amount <= entry <= query.bounds.max_amount }
}

// Divides the blocks that a range touches into those that it only partly covers, at its ends, and
// the whole ones inside it.
pub fn divide(entries: [Int], query: Query) -> (List<Part>, List<Part>) {
  require query.end <= entries.size
  claim are_equivalent(runs(result.0) + runs(result.1), [Run { first: 0, entries }], query)
  claim every end_part in result.0 { end_part.is_between(entries, 0, entries.size) }
  claim every inner in result.1 {
    inner.is_between(entries, query.start, query.end) and inner.run().is_whole_blocks_inside(query)
  }

  outer_start = query.start.round_down(block.size)
  outer_end = min(query.end.round_up(block.size), entries.size)
  inner_start = min(query.start.round_up(block.size), outer_end)
  inner_end = max(query.end.round_down(block.size), inner_start)
  lower = parts(entries, outer_start, inner_start)
  inside = parts(entries, inner_start, inner_end)
  upper = parts(entries, inner_end, outer_end)
  proof {
    tiles_join(query, entries, lower, outer_start, inner_start)
    tiles_join(query, entries, inside, inner_start, inner_end)
    tiles_join(query, entries, upper, inner_end, outer_end)
    run.neighbors_join(query, entries, outer_start, inner_start, outer_end)
    run.neighbors_join(query, entries, inner_start, inner_end, outer_end)
    run.only_the_range_counts(query, entries, outer_start, outer_end)
  }

  (lower + upper, inside)
}

fn parts(entries: [Int], start: Size, end: Size) -> List<Part> {
  require start <= end <= entries.size
  claim are_tiles(result, entries, start, end)
  claim every found in result { found.is_between(entries, start, end) }

  var found = List<Part>()
  for i in 0..(end - start).ceil_div(max_size) {
    invariant found.size == i
      and every k in 0..i { found[k].is_tile(entries, start + k * max_size, end) }

    first = start + i * max_size
    found.push(Part { first, entries: entries[first..min(first + max_size, end)] })
  }

  found
}

pub fn Part.cells(self) -> Strip { Strip.of_entries(@first, @entries) }

// Adds up whole blocks inside the range. Halving is linear, so for a plain sum, this one block
// gives the same replies as they would.
pub fn Part.column_sums(self, query: ProofOnly<Query>) -> Strip {
  proved require @is_inside(query)
  claim never panics
  claim result.run.first == @first and result.challenges.size == 0
  claim run.are_column_sums(result.run.entries, @entries, @entries.size / block.size)

  // Bounds with room for k blocks keep each entry below 2^63 / sqrt(256 k), so a column of up to
  // 256 of them fits.
  var sums = [0; block.size]
  for row in 0..@entries.size / block.size {
    invariant run.are_column_sums(sums, @entries, row)

    for column, entry in @entries[row * block.size..(row + 1) * block.size] {
      proof column_sum_fits(self, query, column, row + 1)
      sums[column] += entry
    }
  }

  Strip.of_entries(@first, sums)
}

// Returns what whole blocks inside the range add to round 1 of a sum of squares. The bounds keep
// each of these sums exact.
pub fn Part.first_parabola(self, query: ProofOnly<Query>) -> Cubic {
  proved require query.kind is :sum_of_squares and @is_inside(query)
  claim never panics
  claim @run().has_polynomial(result, query, [])

  var left: i128 = 0, right: i128 = 0, mixed: i128 = 0
  for i in 0..@entries.size / 2 {
    invariant left == products(@entries, 0, 0, i) and right == products(@entries, 1, 1, i)
    invariant mixed == products(@entries, 0, 1, i)

    proof products_fit(self, query, i + 1)
    (a, b) = (@entries[2 * i], @entries[2 * i + 1])
    left += i128(a) * a
    right += i128(b) * b
    mixed += i128(a) * b
  }

  proof products_fit(self, query, @entries.size / 2)
  (lefts, rights, slopes) = (field.of(left), field.of(right), field.of(left + right - 2 * mixed))
  proof products_give_the_parabola(query, @run(), lefts, rights, slopes)
  cubic.parabola(lefts, rights, slopes)
}

// Returns the cells that whole blocks have after the first challenge.
pub fn Part.halved(self, challenge: Element) -> Strip {
  require @entries.size % 2 == 0
  claim result.run == @run() and result.challenges == [challenge]

  // The two weights add up to 1, so the bias is counted once.
  (complement, correction) = (field.one.minus(challenge), field.of(-i128(field.bias)))
  cells = List.filled_by(@entries.size / 2, i => {
    (a, b) = (field.biased(@entries[2 * i]), field.biased(@entries[2 * i + 1]))
    field.combine(a, complement, b, challenge, correction)
  })

  prove every i in 0..cells.size { strip.is_cell(cells[i], @entries, [challenge], i) } by {
    biased_pair_is_blended(@entries, challenge, i)
  }

  Strip.new(@first / 2, cells, proof_only(@run()), proof_only([challenge]))
}
