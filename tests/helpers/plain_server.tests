// The textbook's server. It writes out the whole table and the range's ones and zeros, and shares
// only the field's arithmetic with the package.
import sumcheck { Challenge, Cubic, Kind, Query, Reply }
import ../../algebra/field { Element }

pub type PlainServer {
  check_number: Int,
  round: Int,
  kind: Kind,
  pub total: i128,
  cells: List<Element>,
  weights: List<Element>,
}

pub fn PlainServer.new(entries: [Int], query: Query) -> PlainServer {
  size = 1 << query.bounds.rounds()
  PlainServer {
    check_number: query.check_number,
    round: 1,
    kind: query.kind,
    total: plain_total(query.kind, entries[query.start..query.end]),
    cells: List.filled_by(size, i => field.of(if i < query.size { entries[i] } else { 0 })),
    weights: List.filled_by(size, i => field.of(Int(query.start <= i < query.end))),
  }
}

pub fn plain_total(kind: Kind, entries: [Int]) -> i128 {
  var total: i128 = 0
  for entry in entries {
    total += if kind is :sum { i128(entry) } else { i128(entry) * entry }
  }

  total
}

pub fn PlainServer.reply(self) -> Reply {
  var sum = [field.zero; 4]
  for i in 0..@cells.size by 2 {
    var term = times_line([field.one, field.zero, field.zero, field.zero], @weights[i..i + 2])
    term = times_line(term, @cells[i..i + 2])
    if @kind is :sum_of_squares { term = times_line(term, @cells[i..i + 2]) }
    for k in 0..4 { sum[k] = sum[k].plus(term[k]) }
  }

  polynomial = Cubic { coefficients: sum }
  Reply { check_number: @check_number, round: @round, total: @total, polynomial }
}

// Multiplies by the line that has these values at 0 and 1.
fn times_line(polynomial: [Element; 4], ends: [Element]) -> [Element; 4] {
  var product = polynomial
  for edit coefficient in product { coefficient = coefficient.times(ends[0]) }
  for k in 1..4 {
    product[k] = product[k].plus(polynomial[k - 1].times(ends[1].minus(ends[0])))
  }

  product
}

pub fn PlainServer.halve(edit self, challenge: Challenge) {
  if (challenge.check_number, challenge.round) != (@check_number, @round) { return }
  @round += 1
  @cells = halved(@cells, challenge.coordinate)
  @weights = halved(@weights, challenge.coordinate)
}

fn halved(cells: [Element], x: Element) -> List<Element> {
  cells.chunks(2).map(pair => pair[0].times(field.one.minus(x)).plus(pair[1].times(x)))
}
