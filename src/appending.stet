// The order of writes by which a save is added to a file, so that the file survives a crash.
//
// A save only adds records. Once they're durable it changes one copy of the header, and then the
// other. So an interruption leaves at least one copy whole, and after a save that has finished,
// damage to either copy can't bring back an older one.
import io
import ./header { Header }
import ./locked_file { LockedFile }
import ./records { Fill }

// `fill` adds everything from the end of the previous save on.
pub fn append(file: LockedFile, next: Header, fill: Fill) fails io.Error {
  previous = file.previous

  // An interrupted save may not have made the file's name durable.
  file.sync_name()

  // Writing over an unfinished save wouldn't do. A page whose sync failed can stay lost until it's
  // cut off.
  file.resize(previous.end)

  // This also syncs a copy of the header that a killed save had just written, before the other is
  // touched.
  file.write_records_and_sync(fill)

  // The older copy is mended first. If it were torn, and the sync of its new contents failed, it
  // would read back as the newest and yet be garbage on the disk. A later save would then overwrite
  // the only good one.
  mended = Header { ..previous, turn: previous.turn -% 1 }
  file.write_copy_and_sync(mended, other: previous)

  // From here on, the file opens as the new save.
  first = Header { ..next, turn: previous.turn +% 1 }
  file.write_copy_and_sync(first, other: previous)

  second = Header { ..next, turn: previous.turn +% 2 }
  file.write_copy_and_sync(second, other: first)
}

// Returns how many bytes `append` writes, which are the records and three copies of a header.
pub fn bytes_written(previous: Header, next: Header) -> Size {
  next.end - previous.end + 3 * header.copy_size
}
