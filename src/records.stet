// Records, which are runs of bytes in a saved file.
//
// A record has no frame of its own. Whatever refers to it holds its Location, checksum and all, so
// the header's checksum covers everything that can be reached from the header.
import cursor { Cursor }
import io
import xxh

pub type OpenError = missing | unreadable(io.Error) | not_a_volume | damaged

pub OpenError is Shown {
  fn text(self) -> Text {
    match self {
      :missing => "there's no such file"
      :unreadable(cause) => "the file can't be read: {cause}"
      :not_a_volume => "the file isn't a saved volume"
      :damaged => "the file is damaged"
    }
  }
}

// Its fields are saved in this order, as little-endian u64s.
pub data Location { offset: Size, length: Size, checksum: u64 }

pub const location_size = 24

pub fn Location.encode_to(self, edit out: List<u8>) {
  out.put_le64(u64(@offset))
  out.put_le64(u64(@length))
  out.put_le64(@checksum)
}

pub fn next_location(edit input: Cursor) -> Location fails OpenError {
  offset = next_size(edit input)
  length = next_size(edit input)
  Location { offset, length, checksum: next_u64(edit input) }
}

pub fn next_size(edit input: Cursor) -> Size fails OpenError {
  Size.of(next_u64(edit input)) else fail :damaged
}

pub fn next_u64(edit input: Cursor) -> u64 fails OpenError {
  input.le64() catch _ { fail :damaged }
}

// Adds some bytes to a file, after those that it was last given.
pub type Put = fn([u8]) fails io.Error

// Passes all of a save's bytes to a Put, in order and in pieces, so they needn't be held at once.
pub type Fill = fn(Put) fails io.Error

// Passes a record to `put`, whose bytes go in the file at `end`.
pub fn add(record: [u8], edit end: Size, put: Put) -> Location fails io.Error {
  offset = end
  put(record)
  end += record.size
  Location { offset, length: record.size, checksum: xxh.xxh64(record) }
}

// Reads the records that lie from `start` up to `end`.
//
// A save refers to each record once. Holding a file to that many bytes keeps a forged one from
// taking far more time or memory than its size, by referring to the same records again and again.
pub type Reader { file: read io.File, start: Size, end: Size, bytes_read: Size = 0 }

pub fn Reader.new(file: io.File, start: Size, end: Size) -> Reader { Reader { file, start, end } }

pub fn Reader.read(edit self, location: Location) -> List<u8> fails OpenError | io.Error {
  if location.offset < @start or location.length > @end - location.offset { fail OpenError.damaged }
  if location.length > @end - @start - @bytes_read { fail OpenError.damaged }
  @bytes_read += location.length

  record = @file.read_exact(location.offset, location.length) else fail OpenError.damaged
  if xxh.xxh64(record) != location.checksum { fail OpenError.damaged }
  record
}
