// Slow definitions from the textbook, for the other tests to compare with.
import random
import u128 { U128 }
import ./field { Element }

// The polynomial that's 1 at the bits of `cell`, and 0 at the bits of every other cell.
pub fn weight(point: [Element], cell: Int) -> Element {
  var product = field.one
  for bit, x in point {
    product = product.times(if ((cell >> bit) & 1) == 1 { x } else { field.one.minus(x) })
  }

  product
}

pub fn table_value(point: [Element], start: Int, entries: [Int]) -> Element {
  var sum = field.zero
  for i, entry in entries {
    sum = sum.plus(field.of(entry).times(weight(point, start + i)))
  }

  sum
}

// Returns a point whose coordinates use all of their bits.
pub fn sample_point(seed: u16, size: Size) -> List<Element> {
  var rng = random.new(seed)
  List.filled_by(size, _ => field.reduce(U128 {
    high: sample_word(edit rng),
    low: sample_word(edit rng),
  }))
}

// Returns entries from -max_amount to max_amount.
pub fn sample_entries(seed: u16, size: Size, max_amount: Int) -> List<Int> {
  var rng = random.new(seed)
  List.filled_by(
    size,
    _ => Int(i128(sample_word(edit rng)) % (2 * i128(max_amount) + 1) - max_amount),
  )
}

fn sample_word(edit rng: random.Rng) -> u64 {
  (u64(rng.below(1 << 32)) << 32) | u64(rng.below(1 << 32))
}
