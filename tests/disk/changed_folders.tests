// An open client whose path comes to lead somewhere else, or whose lock is lost, between its calls.
import file_details
import io
import sumcheck { Element, Prover }
import system { FakeDisk }
import sumcheck/disk { DiskClient }
import ../helpers/office { counts, expect_sum_is_check, leave_saved, ledger, open, refusal_of }
import ../helpers/wire { verdict_on }
import ../helpers/years { leave_other_client_in, open_by_link, point_link_at }

with Fs, Disk, FileInfo, FileControl = FakeDisk.new()

// Expects a save and a query to be refused, and to change neither the disk nor the client.
fn expect_refused(edit client: DiskClient) {
  (files, changes) = (copy Fs.files, Disk.changes_tried)
  before = (counts(client), client.checks_asked())
  expect client.save() fails :folder_changed
  expect client.ask(:sum, 1, 4) fails :folder_changed
  expect Fs.files == files and Disk.changes_tried == changes
  expect (counts(client), client.checks_asked()) == before
}

test "a link to another client's folder is refused, until it leads back" {
  var client = open_by_link()
  point_link_at("2027")
  expect_refused(edit client)
  other = open("2027")
  expect_refused(edit client)
  expect counts(client) == (4, 4)

  point_link_at("2026")
  expect_sum_is_check(1, edit client)
  _ = (take client, take other)
  expect counts(open("2026")) == (4, 3) and counts(open("2027")) == (2, 9)
}

test "an empty folder, a copy and nothing are refused, and a new name isn't" {
  var client = open_by_link()
  for folder in ["empty", "copy", "twin"] { io.make_folders("./{folder}") }
  for name in ["client", "lock"] {
    io.copy_file("2026/{name}", "copy/{name}")
    file_details.make_hard_link("2026/{name}", "twin/{name}")
  }

  // The twin has the very same lock. The last three are a file, a name below one, and a loop.
  targets: List<Path> = ["empty", "copy", "nothing", "twin", "copy/lock", "copy/lock/x", "link"]
  for target in targets {
    point_link_at(target)
    expect_refused(edit client)
    expect client.ask(:sum, 0, 5) fails :invalid_range
  }

  expect io.list_names("empty").is_empty()
  io.rename("2026", "2026-old")
  point_link_at("2026-old")
  expect_sum_is_check(1, edit client)
}

test "a folder that's moved into the client's place is left alone" {
  leave_saved(ledger, "2026")
  leave_other_client_in("2027")
  var client = open("2026")
  io.rename("2026", "away")
  expect_refused(edit client)
  io.rename("2027", "2026")
  expect_refused(edit client)
  expect counts(open("2026")) == (2, 9)
}

test "a client that's set up in a deleted folder's place is left alone" {
  leave_saved(ledger, "2026")
  var client = open("2026")
  io.remove_tree("2026")
  leave_other_client_in("2026")
  expect_refused(edit client)
  expect counts(open("2026")) == (2, 9)
}

test "a client that a link further up the path comes to lead to is left alone" {
  leave_saved(ledger, "2026/office")
  leave_other_client_in("2027/office")
  point_link_at("2026")
  var client = open("link/office")
  point_link_at("2027")
  expect_refused(edit client)
  expect counts(open("link/office")) == (2, 9)

  point_link_at("2027/office/lock")
  expect_refused(edit client)
}

test "adding, cancelling and open checks carry on meanwhile" {
  var client = open_by_link()
  var first = client.ask(:sum, 1, 4), second = client.ask(:sum_of_squares, 0, 2)
  point_link_at("2027")
  client.cancel(edit second)
  expect verdict_on(first, ledger) == :accepted(10_075)
  client.add([25])
  expect_refused(edit client)

  point_link_at("2026")
  third = client.ask(:sum, 0, 5)
  expect third.query.check_number == 3
  expect verdict_on(third, ledger + [25]) == :accepted(11_350)
  _ = take client
  client = open("2026")
  expect counts(client) == (5, 2) and client.checks_asked() == 3
}

test "want of a checksum is still refused for that first" {
  var client = open_by_link()
  for number in 1..=4 { expect_sum_is_check(number, edit client) }
  point_link_at("2027")
  expect client.ask(:sum, 1, 4) fails :no_fresh_checksum
}

test "a client that has lost its lock is refused until it's opened again" {
  leave_saved(ledger, "2026")
  var first = open("2026")
  io.remove("2026/lock")
  expect_refused(edit first)

  var second = open("2026")
  revealed = challenges_of_sum(1, edit second)
  expect_refused(edit first)
  _ = take second
  expect_refused(edit first)

  _ = take first
  first = open("2026")
  expect counts(first) == (4, 3)
  expect not challenges_of_sum(2, edit first).any(coordinate => revealed.has(coordinate))
}

// This is a limit, and the reason that README.md says never to put a lock back.
test "a lock that's moved away and put back counts as never lost" {
  leave_saved(ledger, "2026")
  var client = open("2026")
  io.rename("2026/lock", "lock")
  expect refusal_of(() => client.save())
    == "the path no longer leads to the client's folder, or its lock is lost"
  io.rename("lock", "2026/lock")
  expect_sum_is_check(1, edit client)
}

// Asks for the sum, expects an honest server to be accepted, and returns what that was shown.
fn challenges_of_sum(number: Int, edit client: DiskClient) -> List<Element> {
  var check = client.ask(:sum, 1, 4), prover = Prover.new(ledger, check.query)
  var coordinates = List<Element>()
  while check.receive(prover.reply) is :challenge(challenge) {
    coordinates.push(challenge.coordinate)
    prover.halve(challenge)
  }

  expect check.query.check_number == number and check.receive(prover.reply) == :accepted(10_075)
  coordinates
}
