// A secret random point, and the value there of the table's polynomial.
import u128 { U128 }
import ../algebra/exact
import ../algebra/field { Element }
import ../algebra/multilinear

// It's unique, so that no copy can outlive the check that reveals its point.
pub unique type Checksum {
  pub readonly point: List<Element>,
  pub readonly value: Element,
  // All that has been folded in. Only proofs have this list, so it takes no memory.
  pub readonly entries: ProofOnly<List<Int>>,
}
  claim @value.stands_for(exact.cell(@entries, @point, 0))

// Returns the checksum of an empty table, at a new random point.
pub fn Checksum.draw(rounds: Size) -> Checksum {
  claim result.point.size == rounds and result.entries.size == 0

  Checksum {
    point: List.filled_by(rounds, _ => random_element()),
    value: field.zero,
    entries: proof_only([]),
  }
}

// No element's chance is above 3 in 2^128.
fn random_element() -> Element {
  noise = Random.bytes(16)
  field.reduce(U128 { high: noise.load_le64(0), low: noise.load_le64(8) })
}

// Folds in the table's next entries, which it has from `start` on.
pub fn Checksum.add(edit self, start: Size, batch: [Int]) {
  proved require start == @entries.size
  claim @point == old @point and @entries == old @entries + batch

  added = multilinear.evaluate(@point, start, batch)
  proof {
    exact.cells_add(@entries + batch, 0, @entries, 0, batch, -start, @point)
    field.plus_stands(
      @value,
      exact.cell(@entries, @point, 0),
      added,
      exact.cell(batch, @point, -start),
    )
  }

  @value = @value.plus(added)
  @entries = proof_only(@entries + batch)
}
