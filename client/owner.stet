// Tells a client's own checks from those of any other, without saving or drawing anything more.
import ../algebra/field { Element }
import ./checksum { Checksum }

sealed Hidden

// One client, from when it's made or opened until it's dropped.
pub type Owner {
  // Two clients' points differ, so this is the last coordinate of one, which no check reveals.
  mark: Hidden<Element>,
  // A client that's opened again has the same points, but starts after all of its earlier checks.
  pub readonly checks_before: Size,
}

// A client that has no checksums gives out no checks, so it needs no mark of its own.
pub fn Owner.new(checks_before: Size, fresh: [Checksum]) -> Owner {
  mark = fresh.first()?.point().last() else field.zero
  Owner { mark: Hidden(mark), checks_before }
}

pub fn Owner.is_same_as(self, other: Owner) -> Bool {
  @checks_before == other.checks_before and (reveal @mark) == (reveal other.mark)
}
