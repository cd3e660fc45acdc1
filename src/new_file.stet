// Makes a file whole, and only if its name is still free once it's written.
import grants
import io
import xxh
import ./address
import ./file_start
import ./header { Header }
import ./known_files { SaveError }
import ./records { Fill }

// `fill` adds all of the file, whose header is `planned`.
//
// It's written under a hidden name, and then renamed. All saves of one name share the hidden one,
// so that each clears away what a killed one left. One of them may thus rename or remove another's
// file, and it's the header that says which has won.
pub fn create(folder: grants.Writable, name: Str, planned: Header, fill: Fill)
    fails SaveError | io.Error {
  hidden = hidden_name(name)
  folder.remove(hidden, durable: false) catch io.Error(cause) {
    if cause.reason is :denied { return create_from_memory(folder, name, fill) }
    fail io.Error { ..cause, path: name }
  }

  is_renamed = {
    folder.save_with(hidden, fill)
    rename_if_free(folder, hidden, name)
  } catch cause {
    discard(folder, hidden, planned)
    fail io.Error { ..cause, path: name }
  }

  if not is_renamed { return settle_without_rename(folder, hidden, name, planned) }

  // The file that we renamed may have been another save's, or have been moved since.
  if not file_start.has_save(folder.readable, name, planned) {
    fail io.Error { path: name, reason: :busy }
  }
}

// Ends a save whose rename found that the name was taken, or that the hidden file had gone.
fn settle_without_rename(folder: grants.Writable, hidden: Str, name: Str, planned: Header)
    fails SaveError | io.Error {
  discard(folder, hidden, planned)
  if file_start.has_save(folder.readable, name, planned) {
    // Another save renamed our file for us, but may not have made the name durable yet.
    folder.sync_parent(name)
  } else if folder.readable.exists(name) {
    // Somebody else got the name first.
    fail SaveError.not_ours
  } else {
    // Another save cleared our file away, and hasn't taken the name yet.
    fail io.Error { path: name, reason: :busy }
  }
}

// A hash keeps this short enough, however long the name is.
fn hidden_name(name: Str) -> Text {
  (_, last) = address.split(name)
  "{name.trim_suffix(last)}.splice-{xxh.xxh64(last).hex(16)}"
}

fn rename_if_free(folder: grants.Writable, hidden: Str, name: Str) -> Bool fails io.Error {
  folder.rename_new(hidden, name) catch io.Error { reason: :exists | :missing, .. } { return false }
  true
}

// If this fails too, the file stays as a killed save's would.
fn discard(folder: grants.Writable, hidden: Str, planned: Header) {
  as_cleanup(() => if file_start.has_save(folder.readable, hidden, planned) {
    folder.remove(hidden)
  }) catch _ {}
}

// This is for a handle that doesn't allow the hidden name. Its one call that won't replace a file
// takes all of the bytes at once.
fn create_from_memory(folder: grants.Writable, name: Str, fill: Fill) fails SaveError | io.Error {
  var bytes = List<u8>()
  fill(piece => bytes.extend(piece))
  folder.save_new(name, bytes) catch io.Error { reason: :exists, .. } { fail SaveError.not_ours }
}
