// The header of a saved file, which says where the latest save is.
//
// A file is two pages that each start with a copy of the header, and then records, padded to a
// whole page. A copy is the signature, the fields of a Header in order, and the XXH64 of all that.
// Its numbers are little-endian u64s.
import cursor
import file_changes { Writer }
import io
import xxh
import ./records { Location, OpenError }

// A power cut can garble all of a page that's being written, so nothing that has to survive one
// shares a page with what's written later.
const page_size = 4096
pub const records_start = 2 * page_size

const signature = "splice volume 1\0"
const copy_size = signature.size + 3 * 8 + records.location_size + 8

// A random number that tells one save from every other.
pub type Stamp = distinct u64

pub data Header {
  // Counts the copies that have been written, and wraps. They go in the two pages by turns.
  turn: u64,
  stamp: Stamp,

  // The file's size. Any bytes past that are from an unfinished save.
  end: Size,
  catalog: Location,
}

fn Header.offset(self) -> Size { Int(@turn % 2) * page_size }

fn Header.encoded(self) -> List<u8> {
  var out = copy signature.bytes
  out.put_le64(@turn)
  out.put_le64(u64(@stamp))
  out.put_le64(u64(@end))
  @catalog.put(edit out)
  out.put_le64(xxh.xxh64(out))
  out
}

// Reads the copy in one of the two pages.
fn read_copy(file: io.File, offset: Size) -> Header fails OpenError | io.Error {
  var page = List.filled(copy_size, u8(0))
  found = page[..file.read_at(offset, edit page)]
  var input = cursor.new(found.strip_prefix(signature) else fail OpenError.not_a_volume)
  turn = records.next_u64(edit input)
  stamp = Stamp(records.next_u64(edit input))
  end = records.next_size(edit input)
  header = Header { turn, stamp, end, catalog: records.next_location(edit input) }
  if header.encoded() != found or header.offset() != offset { fail OpenError.damaged }
  header
}

// Returns the newer of the copies that are whole.
pub fn read(file: io.File) -> Header fails OpenError | io.Error {
  var newest: Header? = none, problem = OpenError.not_a_volume
  for offset in [0, page_size] {
    header = read_copy(file, offset) catch OpenError(reason) {
      if reason is :damaged { problem = reason }
      continue
    }

    if newest is not some(other) or header.turn -% other.turn < 1 << 63 { newest = header }
  }

  newest else fail problem
}

// Returns the size of a file whose records end here.
pub fn padded(size: Size) -> Size { size.round_up(page_size) }

// Writes a whole file, in place of any that's there, and returns how many bytes it wrote. `fill`
// adds the records, and returns the catalog's location.
pub fn write_file(
  path: Path,
  stamp: Stamp,
  fill: fn(edit Writer) -> Location fails io.Error,
) -> Size fails io.Error {
  var written = 0
  file_changes.save_by_writer(path, (edit out) => {
    out.add(List.filled(records_start, u8(0)))
    catalog = fill(edit out)
    end = pad(edit out)
    for turn in 0..2 {
      header = Header { turn: u64(turn), stamp, end, catalog }
      out.rewrite(header.offset(), header.encoded())
    }

    written = end + 2 * copy_size
  })

  written
}

// Returns the file's new size.
fn pad(edit out: Writer) -> Size fails io.Error {
  out.add(List.filled(padded(out.position()) - out.position(), u8(0)))
  out.position()
}
