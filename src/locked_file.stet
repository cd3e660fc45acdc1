// Changes a file that has an earlier save, while other saves are kept out.
//
// The lock means nothing to a program such as mv or cp. So before each change, and after the last,
// a save checks that the name still leads to its file.
import grants
import io
import ./file_start
import ./header { Header }
import ./records { Fill }

// How much is gathered for each write.
const buffer_size = 1 << 20

// `save_with` writes out all that it has gathered when it's given this much at once. std doesn't
// document that, and `rewrite` rests on it. The test that guards it is in tests/intruders.tests:
// "a file that's moved to the name during a save is left alone, until a rewrite is all written".
const flush_size = 1 << 18

// An open file whose latest save is `previous`. `found` is what had its name when it was opened.
pub type LockedFile {
  folder: read grants.Writable,
  name: Str,
  file: read grants.File,
  found: io.Stat,
  pub readonly previous: Header,
}

// Passes a file to `change`, unless it's being saved to or has been since `previous`. The system
// drops the lock when the file is closed, so a killed save doesn't keep it.
pub fn with_lock<T: Owned, E>(
  folder: grants.Writable,
  name: Str,
  previous: Header,
  change: fn(LockedFile) -> T fails E | io.Error,
) -> T fails E | io.Error {
  found = find(folder.readable, name, previous)
  with_existing(folder, name, file => {
    file.lock(:exclusive)
    locked = LockedFile { folder, name, file, found, previous }
    locked.check(previous)
    change(locked) catch cause {
      locked.give_room_back() catch _ {}  // The caller needs the first failure.
      fail cause
    }
  })
}

// A handle can't open a file to write without making it if it's missing. So if one that had a save
// a moment ago is empty, it has been moved, and this has made another.
fn with_existing<T: Owned, E>(
  folder: grants.Writable,
  name: Str,
  use: fn(grants.File) -> T fails E | io.Error,
) -> T fails E | io.Error {
  folder.with_open(name, durable: false, file => {
    if file.size() == 0 {
      if folder.readable.stat(name)?.size == 0 { as_cleanup(() => folder.remove(name)) }
      fail file.error(:busy)
    }

    use(file)
  })
}

// Returns what has this name, which has to hold the expected save.
fn find(folder: grants.Readable, name: Str, expected: Header) -> io.Stat fails io.Error {
  if file_start.has_save(folder, name, expected) and folder.stat(name) is some(found) {
    return found
  }

  fail io.Error { path: name, reason: :busy }
}

// Fails unless the name still leads to this file, and that holds the expected save. A copy won't
// do, since it isn't locked and wouldn't get what's written.
fn LockedFile.check(self, expected: Header) fails io.Error {
  if not find(@folder.readable, @name, expected).is_same_file(@found) { fail @file.error(:busy) }
}

fn LockedFile.give_room_back(self) fails io.Error {
  cut_off_unfinished(@file, @previous) catch _ {
    // Once its sync has failed, an open file takes no more changes. It still has the lock.
    @check(@previous)
    with_existing(@folder, @name, again => cut_off_unfinished(again, @previous))
  }
}

// Cuts off what follows a save, unless the header has moved on to a later one.
fn cut_off_unfinished(file: grants.File, saved: Header) fails io.Error {
  if file.size() > saved.end and saved.is_latest_in(start_of(file)) {
    file.resize(saved.end)
    file.sync()
  }
}

fn start_of(file: grants.File) -> List<u8> fails io.Error {
  file_start.by_handle((at, edit into) => file.read_at(at, edit into))
}

// Whether the file still reaches to the end of its save.
pub fn LockedFile.has_end(self) -> Bool fails io.Error { @file.size() >= @previous.end }

// Puts another file in this one's place. `fill` adds all `size` bytes of it.
//
// Only `save_with` can give the new file this one's permissions, and it allows no check between its
// sync and its rename. So the last bytes are held back until they can be written at once, which
// leaves just those two steps after the check.
pub fn LockedFile.rewrite(self, size: Size, fill: Fill) fails io.Error {
  // A killed save may have left this file holding the room that the new one needs.
  cut_off_unfinished(@file, @previous)

  @folder.save_with(@name, put => {
    var before_tail = max(size - flush_size, 0), tail = List<u8>()
    fill(bytes => {
      count = min(before_tail, bytes.size)
      put(bytes[..count])
      tail.extend(bytes[count..])
      before_tail -= count
    })

    put(tail)
    @check(@previous)
  })
}

// The rest are the steps of an append, which src/appending.stet puts in order.

pub fn LockedFile.sync_name(self) fails io.Error { @folder.sync_parent(@name) }

pub fn LockedFile.resize(self, size: Size) fails io.Error {
  @check(@previous)
  @file.resize(size)
}

// Writes what `fill` adds, from the end of the previous save on.
pub fn LockedFile.write_records_and_sync(self, fill: Fill) fails io.Error {
  var at = @previous.end, buffer = List<u8>()
  fill(bytes => {
    if buffer.size >= buffer_size {
      @check(@previous)
      @file.write_at(at, buffer)
      at += buffer.size
      buffer.clear()
    }

    buffer.extend(bytes)
  })

  @check(@previous)
  @file.write_at(at, buffer)
  @file.sync()
  @check(@previous)
}

// Writes a copy of the header, while the other page has to go on holding `other`. The step before
// this one has just checked the file.
pub fn LockedFile.write_copy_and_sync(self, written: Header, other: Header) fails io.Error {
  @file.write_at(written.offset(), written.encoded())
  @file.sync()

  // If the file was written over just now, the copy that we've put in it could pass the check.
  if not other.is_copy_in(start_of(@file)) { fail @file.error(:busy) }
  @check(written)
}
