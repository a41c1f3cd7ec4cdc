// Which files open as a client, and which are refused as damaged.
import codec
import system { FakeDisk }
import ../helpers/office { counts, expect_sum_is_check, leave_saved, ledger, open, set_up }

with Fs, Disk, FileInfo, FileControl = FakeDisk.new()

fn expect_refused_as_damaged(take damaged: List<u8>) {
  Fs.write_file("client", damaged)
  before = copy Fs.files
  expect open() fails :damaged
  expect set_up() fails :already_set_up
  expect Fs.files == before and Fs.files["client"] == damaged
}

test "a save that's changed, cut short or lengthened is refused, and left as it is" {
  leave_saved(ledger)
  saved = copy Fs.files["client"]
  for at in 0..saved.size {
    var changed = copy saved
    changed[at] ^= u8(1) << (at % 8)
    expect_refused_as_damaged(changed)
    expect_refused_as_damaged(copy saved[..at])
  }

  expect_refused_as_damaged(saved + [0])
  expect_refused_as_damaged(saved + saved)

  Fs.write_file("client", saved)
  expect counts(open()) == (4, 4)
}

// An office can't make its file again, and saved/ doesn't record the size and the CRC around it.
test "a file that the first release wrote still opens" {
  hex = concat([
    "820000000000000084f53b07685e97fcfa01a103d0253f742084482b0af21448e50e4ca302d02520",
    "841f09024f288fd6a59f1f26c11990ee1349741f2a663a6c899847ae1fa18b258517ddc4201f18b8",
    "7f20ee37ec091f44154c5845942a6f485a693ed15820cb1e8235324b460819102748020000000000",
    "0000487ccdfbbcd86f21",
  ])
  Fs.write_file("client", codec.from_hex(hex) else panic("it's hex"))
  var client = open()
  expect counts(client) == (2, 1)
  client.add(ledger[2..])
  expect_sum_is_check(2, edit client)
}
