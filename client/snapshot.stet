// All that a client has to remember, and the bytes of the file that holds it.
//
// The file has a header that gives its size, then the snapshot, and then a CRC-64 of all that.
import bytes { Bytes }
import crc
import u128 { U128 }
import ../algebra/field { Element }
import ../protocol/bounds { Bounds }
import ../protocol/messages { max_check_number }

pub const header_size = 8
const crc_size = 8
const frame_size = header_size + crc_size

// It holds the secret points, and can be copied, so no caller of the package may ever get one.
pub data Snapshot { bounds: Bounds, size: Word, checks_asked: Size, fresh: List<SavedChecksum> }
  where size.load_le64(0) <= bounds.max_entries
    and checks_asked + fresh.size <= max_check_number
    and fresh.all(checksum => checksum.point.size == bounds.rounds())

pub Snapshot is Bytes

pub data SavedChecksum { point: List<Element>, high: Word, low: Word }

// A number that changes as entries stream past. As a u64, it would take more room as it grew.
pub type Word = [u8; 8]

pub fn SavedChecksum.new(point: [Element], value: Element) -> SavedChecksum {
  claim result.point == point and result.value() == value

  SavedChecksum { point, high: value.high.le_bytes(), low: value.low.le_bytes() }
}

pub fn SavedChecksum.value(self) -> Element {
  field.reduce(U128 { high: @high.load_le64(0), low: @low.load_le64(0) })
}

pub fn Snapshot.new(
  bounds: Bounds,
  entry_count: Size,
  checks_asked: Size,
  take fresh: List<SavedChecksum>,
) -> Snapshot {
  Snapshot { bounds, size: u64(entry_count).le_bytes(), checks_asked, fresh }
}

pub fn Snapshot.entry_count(self) -> Size { Size(@size.load_le64(0)) }

// Claims use this and not `entry_count`, so that they don't share a slip with the code.
pub spec fn Snapshot.has_entry_count(self, count: Int) -> Bool { @size.load_le64(0) == count }

pub spec fn Snapshot.points(self) -> [List<Element>] { @fresh.map(checksum => checksum.point) }

// Returns what's left once a query has taken the last checksum and the next number.
pub fn Snapshot.after_query(self) -> Snapshot {
  require not @fresh.is_empty()
  claim result.points() == @points()[..@fresh.size - 1]

  Snapshot { ..self, checks_asked: @checks_asked + 1, fresh: @fresh[..@fresh.size - 1] }
}

pub fn encode(snapshot: Snapshot) -> List<u8> {
  claim holds(result, snapshot)

  body = bytes.encode(snapshot)
  var file = List<u8>()
  file.put_le64(u64(body.size + frame_size))
  file.extend(body)
  file.put_le64(crc.crc64(0, file))
  file
}

// Returns none if the file is damaged.
pub fn decode(file: [u8]) -> Snapshot? {
  claim never panics
  claim if not is_intact(file) { result is none }
  claim every snapshot: Snapshot {
    if holds(file, snapshot) { result == snapshot }
  }

  if file.size < frame_size or not begins_file_of(file, file.size) { return none }
  end = file.size - crc_size
  if file.load_le64(end) != crc.crc64(0, file[..end]) { return none }
  bytes.try_decode<Snapshot>(file[header_size..end])
}

// Says whether a file that begins with this header should have this size.
pub fn begins_file_of(start: [u8], size: Size) -> Bool { start.le64(0) == u64(size) }

pub spec fn holds(file: [u8], snapshot: Snapshot) -> Bool {
  is_intact(file) and bytes.spells(file[header_size..file.size - crc_size], snapshot)
}

pub spec fn is_intact(file: [u8]) -> Bool {
  file.size >= frame_size
    and file.load_le64(0) == file.size
    and file.load_le64(file.size - crc_size) == crc.crc64_of(0, file[..file.size - crc_size])
}

pub proof fn another_size_is_noticed(file: [u8], size: Int, added: [u8]) {
  require is_intact(file), 0 <= size < file.size, added.size > 0
  claim not is_intact(file[..size]) and not is_intact(file + added)
}

pub proof fn changed_byte_is_noticed(file: [u8], at: Int, byte: u8) {
  require is_intact(file), 0 <= at < file.size, byte != file[at]
  claim not is_intact(file.with_item_at(at, byte))

  end = file.size - crc_size
  if at < end { crc.crc64_shows_change(0, file[..end], at, byte) }
}
