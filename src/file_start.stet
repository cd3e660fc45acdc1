// Reads the start of a file, which has the two copies of its header. A short file gives just the
// bytes that it has, and src/header.stet says what those amount to.
//
// There are two ways, since a file can be moved or replaced while it's open. `by_name` reads
// whichever file has the name now, and `by_handle` reads the open one, wherever that has gone.
import grants
import io
import ./header { Header }

pub fn by_name(folder: grants.Readable, name: Str) -> List<u8> fails io.Error {
  folder.read_bytes_at(name, 0, header.records_start)
}

// This takes the open file's `read_at`, since files that are open to read and to write differ in
// type.
pub fn by_handle(read_at: fn(Int, edit [u8]) -> Int fails io.Error) -> List<u8> fails io.Error {
  var start = List.filled(header.records_start, u8(0))
  start.truncate(read_at(0, edit start))
  start
}

// Whether there's a file with this name, whose latest save is the expected one.
pub fn has_save(folder: grants.Readable, name: Str, expected: Header) -> Bool fails io.Error {
  start = by_name(folder, name) catch io.Error { reason: :missing, .. } { return false }
  expected.is_latest_in(start)
}
