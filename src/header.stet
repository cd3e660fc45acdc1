// The header of a saved file, which says where the latest save is.
//
// A file is two pages that each start with a copy of the header, and then records, padded to a
// whole page. A copy is the signature, the fields of a Header in order, and the XXH64 of all that.
// Its numbers are little-endian u64s.
//
// src/file_start.stet reads the copies, and src/appending.stet has the order in which they change.
import cursor
import xxh
import ./records { Location, OpenError }

// A power cut can garble all of a page that's being written, so nothing that has to survive one
// shares a page with what's written later.
const page_size = 4096
pub const records_start = 2 * page_size

const signature = "splice volume 1\0"
pub const copy_size = signature.size + 3 * 8 + records.location_size + 8

// A random number that tells one save from every other.
pub type Stamp = distinct u64

pub data Header {
  // Counts the copies that have been written, and wraps. They go in the two pages by turns.
  turn: u64 = 0,
  stamp: Stamp,

  // The file's size. Any bytes past that are from an unfinished save.
  end: Size,
  catalog: Location,
}

pub fn Header.is_same_save(self, other: Header) -> Bool {
  Header { ..self, turn: other.turn } == other
}

pub fn Header.offset(self) -> Size { Int(@turn % 2) * page_size }

pub fn Header.encoded(self) -> List<u8> {
  var out = copy signature.bytes
  out.put_le64(@turn)
  out.put_le64(u64(@stamp))
  out.put_le64(u64(@end))
  @catalog.encode_to(edit out)
  out.put_le64(xxh.xxh64(out))
  out
}

// Reads the copy in one of the two pages.
fn decode_copy(start: [u8], offset: Size) -> Header fails OpenError {
  if start.size < offset { fail :not_a_volume }
  var input = cursor.new(start[offset..].strip_prefix(signature) else fail :not_a_volume)
  turn = records.next_u64(edit input)
  stamp = Stamp(records.next_u64(edit input))
  end = records.next_size(edit input)
  header = Header { turn, stamp, end, catalog: records.next_location(edit input) }
  if header.offset() != offset or not header.is_copy_in(start) { fail :damaged }
  header
}

// Returns the newer of the copies that are whole. Here and below, `start` is a file's bytes up to
// `records_start`, or all of them if it's shorter.
pub fn decode(start: [u8]) -> Header fails OpenError {
  var newest: Header? = none, problem = OpenError.not_a_volume
  for offset in [0, page_size] {
    header = decode_copy(start, offset) catch reason {
      if reason is :damaged { problem = reason }
      continue
    }

    if newest is not some(other) or header.turn -% other.turn < 1 << 63 { newest = header }
  }

  newest else fail problem
}

pub fn Header.is_latest_in(self, start: [u8]) -> Bool {
  decode(start).is_same_save(self) catch _ { false }
}

// Whether this very copy is in its page.
pub fn Header.is_copy_in(self, start: [u8]) -> Bool {
  start.size >= @offset() and start[@offset()..].starts_with(@encoded())
}

// Returns the size of a file whose records end here.
pub fn padded(end: Size) -> Size { end.round_up(page_size) }

// Returns a new file's bytes up to `records_start`.
pub fn Header.pages(self) -> List<u8> {
  var out = List<u8>()
  for turn in 0..2 {
    out.extend(Header { ..self, turn: u64(turn) }.encoded())
    out.grow_by(page_size - copy_size, 0)
  }

  out
}
