// The client's side of one run of the protocol.
//
// Each reply has to add up to what the server has claimed so far. The client then reveals one
// coordinate of its point, and the reply's value there becomes the next claim, which is about a
// table of half the size. The last claim is about one cell, which the client has: its checksum.
part proofs/check

import ../algebra/exact
import ../algebra/field { Element, Factor }
import ../algebra/window { Window, halving_extends_the_point, weight_stands }
import ../protocol/bounds { Bounds }
import ../protocol/honest
import ../protocol/messages { Challenge, Query, Reply }
import ./checksum { Checksum }
import ./owner { Owner }

// It's unique, since a copy would let a server answer a round again after seeing its challenge.
pub unique type Check {
  // Send this to the server first.
  pub readonly query: Query,
  // The round whose reply is due, from 1. Once there's a verdict, it's the round that decided it.
  pub readonly round: Int,
  owner: Owner,
  // It's none once the check is cancelled.
  checksum: Checksum?,
  // The total that the server claimed in round 1, and what its next reply has to add up to.
  claimed: Claimed?,
  // It's `:accepted` or `:rejected`, once the check has ended.
  verdict: Outcome?,
}
  claim 1 <= @round <= @query.bounds.rounds() and (@round == 1) == (@claimed is none)
  claim @owner.checks_before < @query.check_number
  claim if @checksum is some(checksum) { checksum.point().size == @query.bounds.rounds() }

  // A check that has given its checksum back has never judged a reply or revealed a coordinate.
  claim if @checksum is none { @round == 1 and @verdict is none }

  // Nothing can start a check over, change its question or take back its verdict, since the server
  // would then answer with coordinates that it has seen.
  claim every pub method {
    @round >= old @round
      and @query == old @query
      and identical(@checksum, old @checksum)
      and identical(@owner, old @owner)
  }
  claim every pub method {
    if not (old self).is_open() { identical(self, old self) }
  }

data Claimed { total: i128, remainder: Element }

// A challenge goes to the server, which replies again. `out_of_turn` says nothing against the
// server: the reply was for another check or round, or a cancelled check, and wasn't judged. The
// other two end the check.
pub type Outcome = challenge(Challenge) | out_of_turn | accepted(i128) | rejected(Rejection)

// A server that keeps its lie consistent is only caught by the checksum, in the last round.
pub data Rejection { round: Int, reason: Reason }

pub table Reason      | explanation: Str {
  total_out_of_bounds | "no entries within the bounds have that total"
  total_changed       | "the server changed its total"
  wrong_sum           | "the reply doesn't add up to what the server had claimed"
  checksum_mismatch   | "the reply doesn't match the checksum"
}

pub Rejection is Shown {
  fn text(self) -> Text { "round {@round} failed: {@reason.explanation}" }
}

pub table CancelRefused | explanation: Str {
  another_client        | "the check is another client's"
  has_verdict           | "the check has a verdict"
  already_cancelled     | "the check is cancelled already"
  point_revealed        | "the check has given out a challenge, which is part of its secret point"
  entries_added         | "the check's checksum lacks the entries that were added after it"
  no_numbers_left       | "no check number would be left for the checksum"
}

pub CancelRefused is Shown {
  fn text(self) -> Text { @explanation }
}

pub fn begin(query: Query, owner: Owner, take checksum: Checksum) -> Check {
  proved require checksum.point().size == query.bounds.rounds()
  proved require owner.checks_before < query.check_number

  Check { query, round: 1, owner, checksum, claimed: none, verdict: none }
}

// These three are for `Client.cancel_refusal`. As methods, they'd be offered to callers too.
pub fn has_owner(check: Check, owner: Owner) -> Bool { check.owner.is_same_as(owner) }
pub fn has_verdict(check: Check) -> Bool { check.verdict is not none }
pub fn has_checksum(check: Check) -> Bool { check.checksum is not none }

// Ends the check. This isn't a method, or the package's callers could take the checksum too.
pub fn give_back(edit check: Check) -> Checksum {
  proved require check.is_new()

  check.checksum.take() else panic("a new check has its checksum")
}

// Judges the server's reply for this round, and goes on waiting if it's given any other. After a
// verdict, it only repeats that verdict, so a server never gets a second try.
pub fn Check.receive(edit self, reply: Reply) -> Outcome {
  spec is_open = (old self).is_open()
  spec is_due = (old self).is_due(reply)
  spec is_last = old @round == (old self).point().size

  claim never panics
  claim never allocates
  claim @query == old @query and identical(@checksum, old @checksum)
  claim if old @verdict is some(verdict) { result == verdict and identical(self, old self) }
  claim if (old self).is_cancelled() { result is :out_of_turn and identical(self, old self) }
  claim if is_open {
    (result is :out_of_turn) == not is_due
      and (result is :rejected(_)) == (is_due and not (old self).is_passed_by(reply))
  }

  claim if is_open {
    match result {
      // Each coordinate is revealed in turn, and only once the reply that it tests has come.
      :challenge(challenge) => not is_last
        and challenge.check_number == @query.check_number
        and challenge.round == old @round
        and challenge.coordinate == @point()[old @round - 1]
        and @round == old @round + 1
        and @verdict is none
        and @claimed
          == Claimed { total: reply.total, remainder: reply.polynomial.at(challenge.coordinate) }
      :out_of_turn => identical(self, old self)
      :accepted(total) => is_last and total == reply.total and @verdict == result
      :rejected(rejection) => rejection.round == old @round
        and (old self).has_fault(reply, rejection.reason)
        and @verdict == result
    }
  }

  // An honest reply passes, and leaves the server with a true claim to defend.
  claim every entries: [Int] {
    if is_open
        and (old self).is_about(entries)
        and (old self).may_give(reply.total)
        and (old self).is_true(entries, reply.total)
        and (old self).is_honest(entries, reply) {
      result is not :rejected(_) and @is_true(entries, reply.total)
    }
  } by {
    honest_reply_passes(old self, entries, reply)
  }

  // Without luck, a false claim is never accepted, and only leads to another one.
  claim every entries: [Int] {
    if is_open
        and (old self).is_about(entries)
        and not (old self).is_true(entries, reply.total)
        and not (old self).is_lucky(entries, reply) {
      result is not :accepted(_) and not @is_true(entries, reply.total)
    }
  } by {
    false_claim_stays_false(old self, entries, reply)
  }

  if @verdict is some(verdict) { return verdict }
  checksum = @checksum else return :out_of_turn

  prove @point()[..@round] == @challenges() + [@secret()]

  if reply.check_number != @query.check_number or reply.round != @round { return :out_of_turn }
  if @fault_in(reply, checksum) is some(reason) {
    return @end(:rejected(Rejection { round: @round, reason }))
  }

  if @round == checksum.point().size { return @end(:accepted(reply.total)) }

  coordinate = checksum.point()[@round - 1]
  @claimed = Claimed { total: reply.total, remainder: reply.polynomial.at(coordinate) }
  @round += 1
  :challenge(Challenge { check_number: reply.check_number, round: reply.round, coordinate })
}

fn Check.end(edit self, verdict: Outcome) -> Outcome {
  proved require @is_open()

  @verdict = verdict
  verdict
}

fn Check.fault_in(self, reply: Reply, checksum: Checksum) -> Reason? {
  proved require checksum.point().size == @query.bounds.rounds()

  if not @query.allows(reply.total) { return :total_out_of_bounds }
  claimed = @claimed else Claimed { total: reply.total, remainder: field.of(reply.total) }
  if reply.total != claimed.total { return :total_changed }
  if reply.polynomial.sum_over_bit() != claimed.remainder { return :wrong_sum }

  is_last = @round == checksum.point().size
  if is_last and reply.polynomial.at(checksum.point()[@round - 1]) != last_term(@query, checksum) {
    return :checksum_mismatch
  }

  none
}

// Returns the one term that's left of the sum when every variable has been fixed.
fn last_term(query: Query, checksum: Checksum) -> Element {
  proved require checksum.point().size == query.bounds.rounds()
  claim every entries: [Int] {
    if honest.is_about(query, entries) and checksum.is_of(entries) {
      result.stands_for(honest.remainder(query, entries, checksum.point()))
    }
  }

  var window = Window.new(query.start, query.end)
  for done, challenge in checksum.point() {
    // The window has been halved at the coordinates so far.
    invariant window.is_for(query.start, query.end, checksum.point()[..done])

    proof halving_extends_the_point(
      window,
      query.start,
      query.end,
      checksum.point()[..done],
      Factor.new(challenge),
    )
    window = window.halved(Factor.new(challenge))
  }

  proof one_cell_remains(query, checksum, window)
  term = window.weight(0).times(checksum.value())
  match query.kind {
    :sum => term
    :sum_of_squares => term.times(checksum.value())
  }
}

// The claims are written in terms of these definitions, which are never compiled.

pub spec fn Check.point(self) -> List<Element> {
  if @checksum is some(checksum) { checksum.point() } else { [] }
}

pub spec fn Check.is_new(self) -> Bool { @round == 1 and @claimed is none and @is_open() }
pub spec fn Check.is_open(self) -> Bool { @verdict is none and not @is_cancelled() }
pub spec fn Check.is_cancelled(self) -> Bool { @checksum is none }

pub spec fn is_owned_by(check: Check, owner: Owner) -> Bool { identical(check.owner, owner) }

// The coordinates that have been revealed, and the one that will test this round's reply.
pub spec fn Check.challenges(self) -> [Element] { @point()[..@round - 1] }
spec fn Check.secret(self) -> Element { @point()[@round - 1] }

// Says whether its query and its checksum are both about this table.
pub spec fn Check.is_about(self, entries: [Int]) -> Bool {
  honest.is_about(@query, entries) and @checksum is some(checksum) and checksum.is_of(entries)
}

// Says whether the reply is for this check, and for the round that it's waiting for.
pub spec fn Check.is_due(self, reply: Reply) -> Bool {
  reply.check_number == @query.check_number and reply.round == @round
}

pub spec fn Check.is_honest(self, entries: [Int], reply: Reply) -> Bool {
  honest.is_reply(reply, @query, entries, @challenges())
}

// Says whether what the server has to defend in this round is true. At first, that's its total.
pub spec fn Check.is_true(self, entries: [Int], total: i128) -> Bool {
  require entries.size == @query.size

  if @claimed is some(claimed) {
    claimed.remainder.stands_for(honest.remainder(@query, entries, @challenges()))
  } else {
    total == honest.total(@query, entries)
  }
}

// Says whether the server may still give this total, having given no other.
pub spec fn Check.may_give(self, total: i128) -> Bool {
  if @claimed is some(claimed) { claimed.total == total } else { true }
}

// A lucky reply isn't the honest one, and yet agrees with it at a coordinate that's still secret.
// Only one that's due counts, or a server could try its luck as often as it liked.
pub spec fn Check.is_lucky(self, entries: [Int], reply: Reply) -> Bool {
  @is_due(reply)
    and @is_right_at(entries, @secret(), reply)
    and not (@is_right_at(entries, field.zero, reply) and @is_right_at(entries, field.one, reply))
}

spec fn Check.is_right_at(self, entries: [Int], x: Element, reply: Reply) -> Bool {
  honest.is_right_at(x, reply.polynomial, @query, entries, @challenges())
}

// Says whether this would be a true reason to give for rejecting the reply.
spec fn Check.has_fault(self, reply: Reply, reason: Reason) -> Bool {
  sum = reply.polynomial.sum_over_bit()
  match reason {
    :total_out_of_bounds => not @query.allows(reply.total)
    :total_changed => not @may_give(reply.total)
    // The first reply has to add up to the total exactly, and not only modulo the prime.
    :wrong_sum => if @claimed is some(claimed) {
      sum != claimed.remainder
    } else {
      sum.signed() != reply.total
    }
    :checksum_mismatch => @checksum is some(checksum)
      and @round == @point().size
      and reply.polynomial.at(@secret()) != last_term(@query, checksum)
  }
}

spec fn Check.is_passed_by(self, reply: Reply) -> Bool {
  not @has_fault(reply, :total_out_of_bounds)
    and not @has_fault(reply, :total_changed)
    and not @has_fault(reply, :wrong_sum)
    and not @has_fault(reply, :checksum_mismatch)
}
