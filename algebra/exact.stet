// What a table's polynomial means, in plain integers that are never reduced. Only claims use these
// definitions, and they share no code with what they judge.
part proofs/exact

import ./field { Element, line_at }

// What's left of the 2^n entries from `first` on, once they've been halved at each of a point's n
// coordinates. The table has zeros before and after its entries.
pub spec fn cell(entries: [Int], point: [Element], first: Int) -> Int {
  decreases point.size
  claim if entries.size == 0 or first >= entries.size or first + pow2(point.size) <= 0 {
    result == 0
  }

  if point.size == 0 { return entry(entries, first) }
  rest = point[..point.size - 1]
  line_at(
    point[rest.size],
    cell(entries, rest, first),
    cell(entries, rest, first + pow2(rest.size)),
  )
}

pub spec fn entry(entries: [Int], at: Int) -> Int {
  if 0 <= at < entries.size { entries[at] } else { 0 }
}

// The same as `cell`, for a table that has 1 from `start` up to `end`, and 0 elsewhere.
pub spec fn range_weight(start: Int, end: Int, point: [Element], first: Int) -> Int {
  decreases point.size
  claim if first >= end or first + pow2(point.size) <= start { result == 0 }
  claim if start <= first and first + pow2(point.size) <= end { result == 1 }

  if point.size == 0 {
    return if start <= first < end { 1 } else { 0 }
  }

  rest = point[..point.size - 1]
  line_at(
    point[rest.size],
    range_weight(start, end, rest, first),
    range_weight(start, end, rest, first + pow2(rest.size)),
  )
}
