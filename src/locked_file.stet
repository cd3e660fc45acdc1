// Changes a file that has an earlier save, while other saves are kept out.
import grants
import io
import ./header { Header }
import ./known_files { SaveError }

// How much is gathered for each write.
const buffer_size = 1 << 20

// An open file whose latest save is `previous`.
pub type LockedFile {
  folder: read grants.Writable,
  name: Str,
  file: read grants.File,
  pub readonly previous: Header,
}

// Passes a file to `change`, unless it's being saved to or has been since `previous`. The system
// drops the lock when the file is closed, so a killed save doesn't keep it.
pub fn with_lock<T: Owned>(
  folder: grants.Writable,
  name: Str,
  previous: Header,
  change: fn(LockedFile) -> T fails SaveError | io.Error,
) -> T fails SaveError | io.Error {
  // Opening the file also makes its name durable, which an interrupted save may not have done.
  folder.with_open(name, file => {
    file.lock(:exclusive)

    // This goes by the name, since a rewrite that has just ended has put another file there.
    if not header.is_at(folder.readable, name, previous) { fail SaveError.not_ours }
    change(LockedFile { folder, name, file, previous })
  })
}

// Whether the file still reaches to the end of its save.
pub fn LockedFile.has_end(self) -> Bool fails io.Error { @file.size() >= @previous.end }

// Puts another file in this one's place. `fill` adds all of it.
pub fn LockedFile.rewrite(self, fill: fn(fn([u8]) fails io.Error) fails io.Error) fails io.Error {
  @folder.save_with(@name, fill)
}

// Adds a save, and returns how many bytes that wrote. `fill` adds everything from the end of the
// previous one on.
pub fn LockedFile.append(
  self,
  next: Header,
  fill: fn(fn([u8]) fails io.Error) fails io.Error,
) -> Size fails io.Error {
  // Writing over an unfinished save wouldn't do. A page whose sync failed can stay lost until it's
  // cut off.
  @file.resize(@previous.end)
  @write_from(@previous.end, fill)

  // This also syncs a copy of the header that a killed save had just written, before the other is
  // touched.
  @file.sync()

  copies = header.copies_to_write(@previous, next)
  for each_copy in copies {
    @file.write_at(each_copy.offset(), each_copy.encoded())
    @file.sync()
  }

  next.end - @previous.end + copies.size * header.copy_size
}

fn LockedFile.write_from(self, start: Size, fill: fn(fn([u8]) fails io.Error) fails io.Error)
    fails io.Error {
  var at = start, buffer = List<u8>()
  fill(bytes => {
    if buffer.size >= buffer_size {
      @file.write_at(at, buffer)
      at += buffer.size
      buffer.clear()
    }

    buffer.extend(bytes)
  })

  @file.write_at(at, buffer)
}
