// A secret random point, and the value there of the table's polynomial.
import u128 { U128 }
import ../algebra/field { Element }
import ../algebra/multilinear

// It's unique, so that no copy can outlive the check that reveals its point.
pub unique type Checksum { pub readonly point: List<Element>, pub readonly value: Element }

// Returns the checksum of an empty table, at a new random point.
pub fn Checksum.draw(rounds: Size) -> Checksum {
  claim result.point.size == rounds

  Checksum { point: List.filled_by(rounds, _ => random_element()), value: field.zero }
}

// No element's chance is above 3 in 2^128.
fn random_element() -> Element {
  noise = Random.bytes(16)
  field.reduce(U128 { high: noise.load_le64(0), low: noise.load_le64(8) })
}

// Folds in the entries that the table has from `start` on.
pub fn Checksum.add(edit self, start: Size, entries: [Int]) {
  claim @point == old @point

  @value = @value.plus(multilinear.evaluate(@point, start, entries))
}
