// A secret random point, and the value there of the table's polynomial.
import u128 { U128 }
import ../algebra/exact
import ../algebra/field { Element }
import ../algebra/multilinear
import ./snapshot { SavedChecksum }

// `trace` prints private fields, but not what's sealed.
sealed Hidden

// It's unique, so that no copy can outlive the check that reveals its point.
pub unique type Checksum { hidden_point: Hidden<List<Element>>, hidden_value: Hidden<Element> }

pub fn Checksum.point(self) -> [Element] { reveal @hidden_point }
pub fn Checksum.value(self) -> Element { reveal @hidden_value }

// Says whether its value is this table's polynomial at its point.
pub spec fn Checksum.is_of(self, entries: [Int]) -> Bool {
  @value().stands_for(exact.cell(entries, @point(), 0))
}

// Returns the checksum of an empty table, at a new random point.
pub fn Checksum.draw(rounds: Size) -> Checksum {
  claim result.point().size == rounds and result.is_of([])

  Checksum { hidden_point: Hidden(random_point(rounds)), hidden_value: Hidden(field.zero) }
}

pub spec fn Checksum.is_saved_as(self, saved: SavedChecksum) -> Bool {
  @point() == saved.point and @value() == saved.value()
}

pub fn Checksum.saved(self) -> SavedChecksum {
  claim @is_saved_as(result)

  SavedChecksum.new(@point(), @value())
}

pub fn Checksum.restore(saved: SavedChecksum) -> Checksum {
  claim result.is_saved_as(saved)

  Checksum { hidden_point: Hidden(copy saved.point), hidden_value: Hidden(saved.value()) }
}

pub fn random_point(rounds: Size) -> List<Element> {
  // Each coordinate has random bytes of its own, so the revealed ones say nothing about the rest.
  claim result.size == rounds and Random.bytes.calls.size == rounds
  claim every i in 0..rounds {
    Random.bytes.calls[i].result is some(noise) and is_made_of(result[i], noise)
  }

  List.filled_by(rounds, _ => random_element())
}

// Says whether it's the remainder of these 16 bytes, read as one number.
spec fn is_made_of(element: Element, noise: [u8]) -> Bool {
  noise.size == 16 and element.stands_for(Int(noise.load_le64(0)) * (1 << 64) + noise.load_le64(8))
}

// No element's chance is above 3 in 2^128.
fn random_element() -> Element {
  noise = Random.bytes(16)
  field.reduce(U128 { high: noise.load_le64(0), low: noise.load_le64(8) })
}

// Folds in the table's next entries, which it has from `start` on.
pub fn Checksum.add(edit self, start: Size, batch: [Int]) {
  claim @point() == (old self).point()
  claim every entries: [Int] {
    if entries.size == start and (old self).is_of(entries) { @is_of(entries + batch) }
  }

  added = multilinear.evaluate(@point(), start, batch)
  prove every entries: [Int] {
    if entries.size == start and @is_of(entries) {
      @value().plus(added).stands_for(exact.cell(entries + batch, @point(), 0))
    }
  } by {
    exact.cells_add(entries + batch, 0, entries, 0, batch, -start, @point())
    field.plus_stands(
      @value(),
      exact.cell(entries, @point(), 0),
      added,
      exact.cell(batch, @point(), -start),
    )
  }

  @hidden_value = Hidden(@value().plus(added))
}
