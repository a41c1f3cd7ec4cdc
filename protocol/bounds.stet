// The limits that a client declares for its table, which keep every total exact.
import bytes { Bytes }
import ../algebra/field

// A table has at most `max_entries` entries, each from -max_amount to max_amount.
pub type Bounds { pub readonly max_entries: Size, pub readonly max_amount: Int }
  where are_exact(max_entries, max_amount)

pub Bounds is Bytes, Equal

pub data InvalidBounds {}

pub InvalidBounds is Shown {
  fn text(self) -> Text {
    "bounds need 1 <= max_entries <= 2^56, max_amount >= 0 and max_entries * max_amount^2 < 2^126"
  }
}

// Fails if no table has that size, or a sum of squares could be too large to tell from another one.
pub fn Bounds.new(max_entries: Int, max_amount: Int) -> Bounds fails InvalidBounds {
  claim succeeds
    == (1 <= max_entries <= 1 << 56
      and max_amount >= 0
      and max_entries * max_amount * max_amount < 1 << 126)

  claim if succeeds {
    result.max_entries == max_entries and result.max_amount == max_amount
  }

  size = Size.of(max_entries) else fail InvalidBounds {}
  if not are_exact(size, max_amount) { fail InvalidBounds {} }
  Bounds { max_entries: size, max_amount }
}

fn are_exact(max_entries: Size, max_amount: Int) -> Bool {
  max_entries >= 1
    and max_amount >= 0
    and i128(max_amount) * max_amount <= field.largest_exact / max_entries
}

// Returns the number of rounds in a check, which is how often a full table has to be halved to
// leave one cell. Even the smallest table has one round.
pub fn Bounds.rounds(self) -> Int {
  claim 1 <= result <= 56
  claim @max_entries <= 1 << result
  claim result == 1 or @max_entries > 1 << (result - 1)

  max((@max_entries - 1).bit_width(), 1)
}

pub fn Bounds.admits(self, entry: Int) -> Bool { (-@max_amount <= entry) & (entry <= @max_amount) }

// Says whether this is the position of the first entry that's beyond max_amount.
pub spec fn Bounds.is_first_outlier(self, entries: [Int], at: Int) -> Bool {
  0 <= at < entries.size
    and not (-@max_amount <= entries[at] <= @max_amount)
    and every i in 0..at { -@max_amount <= entries[i] <= @max_amount }
}
