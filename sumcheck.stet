// Lets a small client verify a server's totals over a huge table, with the sum-check protocol.

pub module

import ./algebra/cubic
import ./algebra/field
import ./client/check { begin, give_back, has_checksum, has_owner, has_verdict, is_owned_by }
import ./client/checksum { Checksum, random_point }
import ./client/owner { Owner }
import ./client/snapshot { Snapshot }
import ./protocol/bounds
import ./protocol/messages { max_check_number }
import ./server/prover

// A number modulo 2^127 - 1, which is what challenges and replies are made of.
pub type Element = field.Element

pub type Bounds = bounds.Bounds
pub type InvalidBounds = bounds.InvalidBounds

pub type Kind = messages.Kind
pub type Query = messages.Query
pub type Reply = messages.Reply
pub type Challenge = messages.Challenge
pub type Cubic = cubic.Cubic

pub type Check = check.Check
pub type Outcome = check.Outcome
pub type Rejection = check.Rejection
pub type Reason = check.Reason
pub type CancelRefused = check.CancelRefused

pub type Prover = prover.Prover
pub type CannotProve = prover.CannotProve
pub type OutOfTurn = prover.OutOfTurn
pub type NoRoundsLeft = prover.NoRoundsLeft

// The small machine's side: it watches the entries go by, and keeps only checksums of them.
//
// It's unique and a caller can't save it, since a copy would have the same secret points, and could
// use one that the original had revealed. disk.stet has a client that survives a restart.
pub unique type Client {
  pub readonly bounds: Bounds,
  // The number of entries so far.
  pub readonly size: Size,
  // Checks are numbered from 1, so this is also the latest one's number.
  pub readonly checks_asked: Size,
  fresh: List<Checksum>,
  owner: Owner,
}
  claim @size <= @bounds.max_entries
  claim @checks_asked + @fresh.size <= max_check_number and @owner.checks_before <= @checks_asked
  claim every checksum in @fresh { checksum.point().size == @bounds.rounds() }

  // A point that has gone to a check can only come back by cancelling that.
  claim every pub method except [cancel] { (old self).points().starts_with(@points()) }

  // A number is never given out again, or one check's messages could pass for another's.
  claim every pub method { @checks_asked >= old @checks_asked }

  // A check stays its client's, whatever else the client does.
  claim every pub method { identical(@owner, old @owner) }

// `amount_out_of_bounds` has the entry's position in its batch.
pub type BatchRefused = too_many_entries | amount_out_of_bounds(Int)

pub BatchRefused is Shown {
  fn text(self) -> Text {
    match self {
      :too_many_entries => "the batch would take the table past max_entries"
      :amount_out_of_bounds(at) => "entry {at} of the batch is beyond max_amount"
    }
  }
}

pub type QueryRefused = invalid_range | no_fresh_checksum

pub QueryRefused is Shown {
  fn text(self) -> Text {
    match self {
      :invalid_range => "the range isn't within the entries that the client has seen"
      :no_fresh_checksum => "no fresh checksum remains"
    }
  }
}

// Each query uses up one checksum, and none can be added once entries have gone by.
pub fn Client.new(bounds: Bounds, checksums: Size) -> Client uses Random {
  claim result.bounds == bounds and result.size == 0 and result.fresh_checksums() == checksums
  claim result.checks_asked == 0 and result.has_seen([])

  // Each point is drawn by itself, so one that's been revealed says nothing about another.
  claim random_point.calls.size == checksums
  claim every i in 0..checksums {
    random_point.calls[i].result is some(drawn) and result.points()[i] == drawn
  }

  fresh = List.filled_by(checksums, _ => Checksum.draw(bounds.rounds()))
  owner = Owner.new(0, fresh)
  Client { bounds, size: 0, checks_asked: 0, fresh, owner }
}

// Returns the number of queries that can still be made.
pub fn Client.fresh_checksums(self) -> Size { @fresh.size }

// Folds the table's next entries into every fresh checksum. If it fails, it has added none of them.
pub fn Client.add(edit self, batch: [Int]) fails BatchRefused {
  claim never panics except ["deep recursion"]
  claim never allocates
  claim terminates
  claim succeeds
    == (old @size + batch.size <= @bounds.max_entries
      and every entry in batch { -@bounds.max_amount <= entry <= @bounds.max_amount })

  claim if succeeds { @size == old @size + batch.size } else { identical(self, old self) }
  claim every entries: [Int] {
    if succeeds and (old self).has_seen(entries) { @has_seen(entries + batch) }
  }

  claim (fails :too_many_entries) == (old @size + batch.size > @bounds.max_entries)
  claim if fails :amount_out_of_bounds(at) { @bounds.is_first_outlier(batch, at) }
  claim @bounds == old @bounds
    and @checks_asked == old @checks_asked
    and @points() == (old self).points()

  if batch.size > @bounds.max_entries - @size { fail :too_many_entries }
  if batch.find_where(entry => not @bounds.admits(entry)) is some(at) {
    fail :amount_out_of_bounds(at)
  }

  for edit checksum in @fresh { checksum.add(@size, batch) }
  @size += batch.size
}

// Begins to check a total of the entries from `start` up to but not including `end`. The checksum
// moves into the Check, so it's gone unless that's cancelled. The client can go on adding entries,
// and begin other checks.
pub fn Client.ask(edit self, kind: Kind, start: Int, end: Int) -> Check fails QueryRefused {
  claim never panics
  claim never allocates
  claim succeeds == (0 <= start <= end <= @size and (old self).fresh_checksums() > 0)
  claim if fails { identical(self, old self) }
  claim (fails :invalid_range) == not (0 <= start <= end <= @size)
  claim if succeeds {
    (old self).points() == @points() + [result.point()]
      and @checks_asked == old @checks_asked + 1
      and result.query
        == Query { check_number: @checks_asked, bounds: @bounds, size: @size, kind, start, end }
      and result.is_new()
      and @owns(result)
  }

  claim @bounds == old @bounds and @size == old @size
  claim every entries: [Int] {
    if succeeds and (old self).has_seen(entries) { @has_seen(entries) and result.is_about(entries) }
  }

  if @query_refusal(start, end) is some(reason) { fail reason }
  checksum = @fresh.pop() else panic("a checksum remains")
  @checks_asked += 1
  query = Query { check_number: @checks_asked, bounds: @bounds, size: @size, kind, start, end }
  begin(query, @owner, checksum)
}

fn Client.query_refusal(self, start: Int, end: Int) -> QueryRefused? {
  if not (0 <= start <= end <= @size) { return :invalid_range }
  if @fresh.is_empty() { :no_fresh_checksum } else { none }
}

// Gives up a check that this client asked, and makes its checksum fresh again. Its number stays
// used. That has to come before the check's first challenge, and before any more entries.
pub fn Client.cancel(edit self, edit check: Check) fails CancelRefused {
  spec is_own = (old self).owns(old check)
  spec is_unused = is_own and (old check).is_open() and old check.round == 1
  spec is_current = is_unused and old check.query.size == old @size

  claim never panics
  claim succeeds
    == (is_current and old @checks_asked + (old self).fresh_checksums() < max_check_number)
  claim if fails { identical(self, old self) and identical(check, old check) }
  claim (fails :another_client) == not is_own
  claim (fails :has_verdict)
    == (is_own and not (old check).is_open() and not (old check).is_cancelled())
  claim (fails :already_cancelled) == (is_own and (old check).is_cancelled())
  claim (fails :point_revealed) == (is_own and (old check).is_open() and old check.round > 1)
  claim (fails :entries_added) == (is_unused and not is_current)

  // Just its own checksum comes back, and the server has seen nothing of that.
  claim if succeeds {
    @points() == (old self).points() + [(old check).point()]
      and (old check).challenges().is_empty()
      and check.is_cancelled()
      and check.query == old check.query
  }

  claim @bounds == old @bounds and @size == old @size and @checks_asked == old @checks_asked
  claim every entries: [Int] {
    if (old self).has_seen(entries) and (old check).is_about(entries) { @has_seen(entries) }
  }

  if @cancel_refusal(check) is some(reason) { fail reason }
  @fresh.push(give_back(edit check))
}

// Returns the first reason that applies. README.md promises this order.
fn Client.cancel_refusal(self, check: Check) -> CancelRefused? {
  if not has_owner(check, @owner) or check.query.bounds != @bounds { return :another_client }
  if has_verdict(check) { return :has_verdict }
  if not has_checksum(check) { return :already_cancelled }

  // A server that knows even one coordinate can get a false total accepted at that point.
  if check.round > 1 { return :point_revealed }

  // A checksum that has missed an entry would get an honest server rejected.
  if check.query.size != @size { return :entries_added }
  if @checks_asked + @fresh.size == max_check_number { :no_numbers_left } else { none }
}

// Works like `ask`, but first saves the client as that will leave it. So a check never exists until
// its checksum and its number are spent on disk, and a save that fails has nothing to undo.
internal fn Client.save_then_ask<E>(
  edit self,
  kind: Kind,
  start: Int,
  end: Int,
  save: fn(Snapshot) fails E,
) -> Check fails QueryRefused | E {
  if @query_refusal(start, end) is some(reason) { fail reason }
  save(@snapshot().after_query())
  @ask(kind, start, end)
}

// This and `restore` are `internal`, since together they'd copy a client.
internal fn Client.snapshot(self) -> Snapshot {
  claim @is_saved_as(result) and result.points() == @points()

  Snapshot.new(@bounds, @size, @checks_asked, @fresh.map(checksum => checksum.saved()))
}

internal fn Client.restore(saved: Snapshot) -> Client {
  claim never panics
  claim result.is_saved_as(saved) and result.owns_no_earlier_check()
  claim result.points() == saved.points()

  fresh = saved.fresh.map(checksum => Checksum.restore(checksum))
  owner = Owner.new(saved.checks_asked, fresh)
  Client {
    bounds: saved.bounds,
    size: saved.entry_count(),
    checks_asked: saved.checks_asked,
    fresh,
    owner,
  }
}

// The secret points of the checksums that remain.
pub spec fn Client.points(self) -> [List<Element>] { @fresh.map(checksum => checksum.point()) }

// Says whether it's just as it would be if these entries had streamed past. The laws hold for any
// table that this is true of, however the client came by its checksums.
pub spec fn Client.has_seen(self, entries: [Int]) -> Bool {
  entries.size == @size
    and every entry in entries { -@bounds.max_amount <= entry <= @bounds.max_amount }
    and every checksum in @fresh { checksum.is_of(entries) }
}

// Says whether it takes the check for one that it has asked since it was made or opened.
pub spec fn Client.owns(self, check: Check) -> Bool {
  is_owned_by(check, @owner) and check.query.bounds == @bounds
}

internal spec fn Client.owns_no_earlier_check(self) -> Bool {
  every check: Check {
    if check.query.check_number <= @checks_asked { not @owns(check) }
  }
}

internal spec fn Client.is_saved_as(self, saved: Snapshot) -> Bool {
  @bounds == saved.bounds
    and saved.has_entry_count(@size)
    and @checks_asked == saved.checks_asked
    and @fresh.size == saved.fresh.size
    and every i in 0..@fresh.size { @fresh[i].is_saved_as(saved.fresh[i]) }
}
