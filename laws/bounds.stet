// Declaring a table's bounds.
import ../sumcheck { Bounds }

// Whatever two numbers a user declares, they're either the bounds or refused, and never a crash.
// This can't be a claim of `Bounds.new`, which wouldn't cover the guards in its caller. If a
// parameter there were narrowed to a Size, a negative number would panic before the call began.
pub fn any_bounds_are_answered(max_entries: Int, max_amount: Int) -> Bounds {
  claim never panics
  claim if succeeds {
    result.max_entries == max_entries and result.max_amount == max_amount
  }

  Bounds.new(max_entries, max_amount)
}
