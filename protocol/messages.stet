// What the client and the server send each other. Each message says which check it's for, and a
// reply or a challenge says which round, so one that's repeated or late isn't taken for another.
import bytes { Bytes }
import ../algebra/cubic { Cubic }
import ../algebra/field { Element }
import ./bounds { Bounds }

// A client counts its checks in a Size, and this is the largest one. It keeps a number for each of
// its fresh checksums, so that no query is refused for want of one. Only a cancel can be.
pub const max_check_number = 1 << 56

pub type Kind = sum | sum_of_squares

// Asks for a total of the entries from `start` up to but not including `end`. `size` is how many
// entries the client has seen, so that a server which has more can leave those out.
pub data Query { check_number: Int, bounds: Bounds, size: Size, kind: Kind, start: Size, end: Size }
  where check_number >= 1 and start <= end and end <= size and size <= bounds.max_entries

pub Query is Bytes

// The server's message in each round. `total` is what it claims, and is the same every time.
// `polynomial` is what's left of that sum, as a function of this round's variable.
pub data Reply { check_number: Int, round: Int, total: i128, polynomial: Cubic }

pub Reply is Bytes

// The client's answer to the reply of this round: the value that the round's variable is fixed at.
pub data Challenge { check_number: Int, round: Int, coordinate: Element }

pub Challenge is Bytes

// Says whether the bounds leave room for this total. The rounds only confirm a total modulo the
// prime, so it's this test that makes it exact.
pub fn Query.allows(self, total: i128) -> Bool {
  spec count = @end - @start
  spec largest_square = @bounds.max_amount * @bounds.max_amount

  claim never panics
  claim if result { -field.largest_exact <= total <= field.largest_exact }
  claim result == match @kind {
    :sum => max(total, -total) <= count * @bounds.max_amount
    :sum_of_squares => 0 <= total <= count * largest_square
  }

  prove @bounds.max_entries * largest_square <= field.largest_exact
  prove count * largest_square <= @bounds.max_entries * largest_square

  largest_sum = i128(@end - @start) * @bounds.max_amount
  match @kind {
    :sum => -largest_sum <= total <= largest_sum
    :sum_of_squares => 0 <= total <= largest_sum * @bounds.max_amount
  }
}
