// Makes a file whole, and only if its name is still free once it's written.
import grants
import io
import xxh
import ./address
import ./file_start
import ./header { Header }
import ./known_files { SaveError }
import ./records { Fill }

// `fill` adds all of the file, whose header is `planned`.
//
// It's written under a hidden name, and then renamed. All saves of one name share the hidden one,
// so that each clears away what a killed one left. One of them may thus rename or remove another's
// file, and it's the header that says which has won.
pub fn create(folder: grants.Writable, name: Str, planned: Header, fill: Fill)
    fails SaveError | io.Error {
  hidden = hidden_name(name)
  folder.remove(hidden, durable: false) catch io.Error(cause) {
    if cause.reason is :denied { return create_from_memory(folder, name, fill) }
    fail io.Error { ..cause, path: name }
  }

  is_renamed = {
    folder.save_with(hidden, fill)
    rename_if_free(folder, hidden, name)
  } catch cause {
    discard(folder, hidden, planned)
    fail io.Error { ..cause, path: name }
  }

  if not is_renamed { discard(folder, hidden, planned) }
  if file_start.has_save(folder.readable, name, planned) {
    if not is_renamed { folder.sync_parent(name) }
  } else if not is_renamed and folder.readable.exists(name) {
    fail SaveError.not_ours
  } else {
    fail io.Error { path: name, reason: :busy }
  }
}

// A hash keeps this short enough, however long the name is.
fn hidden_name(name: Str) -> Text {
  (_, last) = address.split(name)
  "{name.trim_suffix(last)}.splice-{xxh.xxh64(last).hex(16)}"
}

fn rename_if_free(folder: grants.Writable, hidden: Str, name: Str) -> Bool fails io.Error {
  folder.rename_new(hidden, name) catch io.Error { reason: :exists | :missing, .. } { return false }
  true
}

// If this fails too, the file stays as a killed save's would.
fn discard(folder: grants.Writable, hidden: Str, planned: Header) {
  as_cleanup(() => if file_start.has_save(folder.readable, hidden, planned) {
    folder.remove(hidden)
  }) catch _ {}
}

// This is for a handle that doesn't allow the hidden name. Its one call that won't replace a file
// takes all of the bytes at once.
fn create_from_memory(folder: grants.Writable, name: Str, fill: Fill) fails SaveError | io.Error {
  var bytes = List<u8>()
  fill(piece => bytes.extend(piece))
  folder.save_new(name, bytes) catch io.Error { reason: :exists, .. } { fail SaveError.not_ours }
}
