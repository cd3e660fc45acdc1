// The files that a volume has opened or written, which are the only ones that it may save over.
import grants
import io
import ./address { Address }
import ./file_start
import ./header { Header, Stamp }

pub type SaveError = not_ours | failed(io.Error)

pub SaveError is Shown {
  fn text(self) -> Text {
    match self {
      :not_ours => "the file holds somebody else's work"
      :failed(cause) => "the file can't be saved: {cause}"
    }
  }
}

// A stamp says that nobody else has saved to a file. It doesn't tell the file from a copy of it,
// such as a backup, or say that the rest of the header is true. So each is kept with those.
pub type KnownFiles {
  saves: Map<Stamp, KnownSave> = Map(),

  // The save that the disk's locations are from, and any that have since failed to be added to it.
  // A file with one of these stamps has the blocks at those locations.
  latest: List<Stamp> = [],
}

type KnownSave { header: Header, address: Address }

pub fn KnownFiles.new() -> KnownFiles { KnownFiles {} }

pub fn KnownFiles.add(edit self, saved: Header, take address: Address) {
  @saves[saved.stamp] = KnownSave { header: saved, address }
}

// Notes a save that's about to be appended to the latest one.
pub fn KnownFiles.add_after(edit self, next: Header, previous: Stamp) {
  @add(next, @saves[previous].address)
  @latest.push(next.stamp)
}

// Notes that the disk's locations are now those of this save, which took the place of `previous`.
pub fn KnownFiles.set_latest(edit self, stamp: Stamp, previous: Stamp?) {
  if previous is some(replaced) { _ = @saves.swap_remove(replaced) }
  @latest = [stamp]
}

pub fn KnownFiles.is_latest(self, stamp: Stamp) -> Bool { @latest.has(stamp) }

// Returns the header of the file at an address in this folder, or none if there's no file. It fails
// unless that's a save that this volume opened or wrote there.
pub fn KnownFiles.header_at(self, folder: grants.Readable, address: Address) -> Header?
    fails SaveError | io.Error {
  found = folder.stat(address.name) else return none
  if found.kind is not :file | :link { fail SaveError.not_ours }

  start = file_start.by_name(folder, address.name)
  latest = header.decode(start) catch _ { fail SaveError.not_ours }
  known = @saves.get(latest.stamp) else fail SaveError.not_ours
  if not (known.header.is_same_save(latest) and known.address.is_same(address)) {
    fail SaveError.not_ours
  }

  latest
}
