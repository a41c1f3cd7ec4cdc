// A range of a table, as a second table that has 1 inside the range and 0 outside it.
//
// However often that table is halved, only the two cells at the range's ends are anything but 0 or
// 1, so those are all that's stored.
part proofs/window

import ./exact { range_weight }
import ./field { Element, Factor }

pub type Window { start: Edge, end: Edge }

// A table that has 1 before `cell`, `share` at it, and 0 after it.
type Edge { cell: Size, share: Element }

// The range includes `start`, and stops before `end`.
pub fn Window.new(start: Size, end: Size) -> Window {
  claim if start <= end { result.is_for(start, end, []) }

  Window {
    start: Edge { cell: start, share: field.zero },
    end: Edge { cell: end, share: field.zero },
  }
}

pub fn Window.weight(self, cell: Int) -> Element { @end.weight(cell).minus(@start.weight(cell)) }

// Returns the pairs of cells that hold its two ends, which may be the same pair. Every cell in the
// pairs between them has a weight of 1, and every cell outside them has 0.
pub fn Window.end_pairs(self) -> (Size, Size) { (@start.cell / 2, @end.cell / 2) }

// Returns the window with each pair of cells blended into one.
pub fn Window.halved(self, challenge: Factor) -> Window {
  Window { start: @start.halved(challenge), end: @end.halved(challenge) }
}

fn Edge.weight(self, cell: Int) -> Element {
  if cell < @cell { field.one } else if cell == @cell { @share } else { field.zero }
}

fn Edge.halved(self, challenge: Factor) -> Edge {
  pair = @cell / 2
  Edge { cell: pair, share: challenge.blend(@weight(2 * pair), @weight(2 * pair + 1)) }
}

// Says whether it's this range's window, halved at each coordinate of the point.
pub spec fn Window.is_for(self, start: Int, end: Int, point: [Element]) -> Bool {
  opaque
  0 <= start <= end and @start.is_for(start, point) and @end.is_for(end, point)
}

spec fn Edge.is_for(self, end: Int, point: [Element]) -> Bool {
  first = @cell * pow2(point.size)
  0 <= end - first < pow2(point.size) and @share.stands_for(range_weight(0, end, point, first))
}
