// The limits that a client declares for its table, which keep every total exact.
import bytes { Bytes }
import ../algebra/field

// A table has at most `max_entries` entries, each from -max_amount to max_amount.
pub type Bounds { pub readonly max_entries: Size, pub readonly max_amount: Int }
  where are_exact(max_entries, max_amount)

pub Bounds is Bytes, Equal

pub data InvalidBounds {}

pub InvalidBounds is Shown {
  fn text(self) -> Text {
    "bounds need max_entries >= 1, max_amount >= 0 and max_entries * max_amount^2 < 2^126"
  }
}

// Fails if a sum of squares could be too large to tell from another one.
pub fn Bounds.new(max_entries: Size, max_amount: Int) -> Bounds fails InvalidBounds {
  claim succeeds
    == (max_entries >= 1 and max_amount >= 0 and max_entries * max_amount * max_amount < 1 << 126)

  claim if succeeds {
    result.max_entries == max_entries and result.max_amount == max_amount
  }

  if not are_exact(max_entries, max_amount) { fail InvalidBounds {} }
  Bounds { max_entries, max_amount }
}

fn are_exact(max_entries: Size, max_amount: Int) -> Bool {
  max_entries >= 1
    and max_amount >= 0
    and i128(max_amount) * max_amount <= field.largest_exact / max_entries
}

// Returns the number of rounds in a check, which is how often a full table has to be halved to
// leave one cell. Even the smallest table has one round.
pub fn Bounds.rounds(self) -> Int {
  claim 1 <= result <= 56

  max((@max_entries - 1).bit_width(), 1)
}

// Returns the position of the first entry that's too far from zero.
pub fn Bounds.find_outlier(self, entries: [Int]) -> Int? {
  claim (result is none) == every entry in entries { -@max_amount <= entry <= @max_amount }
  claim if result is some(at) {
    0 <= at < entries.size and not (-@max_amount <= entries[at] <= @max_amount)
  }

  entries.find_where(entry => (entry < -@max_amount) | (entry > @max_amount))
}
