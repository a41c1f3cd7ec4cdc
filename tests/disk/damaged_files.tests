// A client's file that's damaged, deleted or from an earlier release.
import codec
import io
import system { FakeDisk }
import ../helpers/office {
  counts, expect_sum_is_check, leave_saved, ledger, open, refusal_of, set_up,
}

with Fs, Disk, FileInfo, FileControl = FakeDisk.new()

fn expect_refused_as_damaged(take damaged: List<u8>) {
  Fs.write_file("client", damaged)
  before = copy Fs.files
  expect open() fails :damaged
  expect set_up() fails :already_set_up
  expect Fs.files == before and Fs.files["client"] == damaged
}

test "a save that's changed, cut short or lengthened is refused, and left as it is" {
  leave_saved(ledger)
  saved = copy Fs.files["client"]
  for at in 0..saved.size {
    var changed = copy saved
    changed[at] ^= u8(1) << (at % 8)
    expect_refused_as_damaged(changed)
    expect_refused_as_damaged(copy saved[..at])
  }

  expect_refused_as_damaged(saved + [0])
  expect_refused_as_damaged(saved + saved)

  Fs.write_file("client", saved)
  expect counts(open()) == (4, 4)
}

test "an open client whose file is deleted keeps its folder, and its next query writes another" {
  leave_saved(ledger)
  var client = open()
  io.remove("client")
  expect refusal_of(() => { _ = open() }) == "the folder holds no client"
  expect refusal_of(() => { _ = set_up() }) == "the folder is in use"
  expect_sum_is_check(1, edit client)

  _ = take client
  client = open()
  expect counts(client) == (4, 3) and client.checks_asked() == 1
}

test "an open client whose file is emptied keeps its folder, and its next save writes another" {
  leave_saved(ledger)
  client = open()
  Fs.write_file("client", "")
  expect open() fails :in_use
  expect refusal_of(() => { _ = set_up() }) == "the folder already holds a client"
  client.save()

  _ = take client
  expect counts(open()) == (4, 4)
}

// An office can't make its file again, and saved/ doesn't record the size and the CRC around it.
test "a file that the first release wrote still opens" {
  hex = concat([
    "820000000000000084f53b07685e97fcfa01a103d0253f742084482b0af21448e50e4ca302d02520",
    "841f09024f288fd6a59f1f26c11990ee1349741f2a663a6c899847ae1fa18b258517ddc4201f18b8",
    "7f20ee37ec091f44154c5845942a6f485a693ed15820cb1e8235324b460819102748020000000000",
    "0000487ccdfbbcd86f21",
  ])
  Fs.write_file("client", codec.from_hex(hex) else panic("it's hex"))
  var client = open()
  expect counts(client) == (2, 1)
  client.add(ledger[2..])
  expect_sum_is_check(2, edit client)
}
