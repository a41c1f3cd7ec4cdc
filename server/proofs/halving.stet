// Why blending a strip's pairs gives the next round's cells.
part of strip

spec fn is_blend(blend: Element, x: Element, left: Element, right: Element) -> Bool {
  opaque
  blend.stands_for(field.line_at(x, left.value(), right.value()))
}

// Unlike `cell`, this counts from the strip's own start.
spec fn Strip.padded(self, i: Int) -> Element {
  if 0 <= i < @cells.size { @cells[i] } else { field.zero }
}

proof fn line_gives_the_next_cell(strip: Strip, x: Element, pair: Int) {
  (left, right) = (strip.padded(2 * pair).value(), strip.padded(2 * pair + 1).value())
  (entries, width) = (strip.run.entries, pow2(strip.challenges.size))
  claim field.congruent(
    field.line_at(x, left, right),
    exact.cell(entries, strip.challenges + [x], 2 * pair * width),
  )

  at = 2 * pair * width
  field.lines_are_congruent(
    x,
    left,
    exact.cell(entries, strip.challenges, at),
    right,
    exact.cell(entries, strip.challenges, at + width),
  )
}

proof fn blends_are_the_halved_run(strip: Strip, x: Element, blends: [Element]) {
  require strip.first % 2 == 0, blends.size == (strip.cells.size + 1) / 2
  require every i in 0..blends.size {
    is_blend(blends[i], x, strip.padded(2 * i), strip.padded(2 * i + 1))
  }

  claim is_halved_run(strip.first / 2, blends, strip.run, strip.challenges + [x])

  width = pow2(strip.challenges.size)
  prove pow2(strip.challenges.size + 1) == 2 * width
  prove every i in 0..blends.size {
    is_cell(blends[i], strip.run.entries, strip.challenges + [x], i)
  } by {
    line_gives_the_next_cell(strip, x, i)
  }
}

pub proof fn aligned_run_has_whole_pairs(strip: Strip, query: Query) {
  require strip.run.is_aligned(query)
  require strip.challenges.size < block.bits
    or (strip.run.first == 0 and strip.run.end() >= query.end)
  claim strip.has_whole_pairs(query)

  if strip.challenges.size < block.bits {
    blocks_have_even_cells(strip.cells.size, strip.run.entries.size, strip.challenges.size)
  }
}

proof fn blocks_have_even_cells(cells: Int, entries: Int, halvings: Int) {
  width = pow2(halvings)

  require 0 <= halvings < block.bits, 0 <= cells * width - entries < width

  claim if entries % block.size == 0 { cells % 2 == 0 } by {
    pairs = entries / block.size * run.cells_in_block(halvings + 1)
    prove 2 * pairs * width == entries
  }
}
