import ../sumcheck { Client }

fn sample() -> Snapshot {
  var client = Client.new(Bounds.new(8, 10_000), 2)
  client.add([1250, -300])
  client.snapshot()
}

// Frames a body as `encode` does, so that nothing but the body can be wrong.
fn file_around(body: [u8]) -> List<u8> {
  start = concat([u64(body.size + 16).le_bytes(), body])
  concat([start, crc.crc64(0, start).le_bytes()])
}

test "a client comes back from its file" (entries: List<i32>, checksums: u8, asks: Bool) {
  var client = Client.new(Bounds.new(100_000, 1 << 31), Int(checksums) % 4 + 1)
  client.add(entries.map(entry => Int(entry)))
  if asks { _ = client.ask(:sum, 0, 0) }

  restored = Client.restore(decode(encode(client.snapshot())) else panic("it's undamaged"))
  expect restored.bounds == client.bounds and restored.size == entries.size
  expect restored.checks_asked == Int(asks)
  expect restored.snapshot() == client.snapshot()
}

test "the file has the same size however many entries there are" {
  var client = Client.new(Bounds.new(100_000, 100), 3)
  size = encode(client.snapshot()).size
  for count in [1, 300, 70_000] {
    client.add(List.filled(count, 7))
    expect encode(client.snapshot()).size == size
  }
}

test "a file with the right CRC is still refused if no client could have written it" {
  // These have a Snapshot's fields, and not its `where`.
  good = sample()
  loose = Loose { bounds: good.bounds, size: good.size, checks_asked: 0, fresh: good.fresh }
  expect decode(file_around(bytes.encode(loose))) == good

  bad = each(
    Loose { ..loose, size: u64(9).le_bytes() },
    Loose { ..loose, checks_asked: -1 },
    Loose { ..loose, checks_asked: 1 << 56 },
    Loose { ..loose, bounds: Bounds.new(9, 10_000) },
  )
  expect decode(file_around(bytes.encode(bad))) is none
}

data Loose { bounds: Bounds, size: Word, checks_asked: Int, fresh: List<SavedChecksum> }

Loose is Bytes

test "other bytes are no snapshot, with or without a frame" (body: List<u8>) {
  expect decode(body) is none and decode(file_around(body)) is none
}
