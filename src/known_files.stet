// The files that a volume has opened or written, which are the only ones that it may save over.
import grants
import io
import ./address { Address }
import ./file_start
import ./header { Header, Stamp }

pub type SaveError = not_ours | failed(io.Error)

pub SaveError is Shown {
  fn text(self) -> Text {
    match self {
      :not_ours => "the file holds somebody else's work"
      :failed(cause) => "the file can't be saved: {cause}"
    }
  }
}

// A stamp says that nobody else has saved to a file. It doesn't tell the file from a copy of it,
// such as a backup, or say that the rest of the header is true. So each is kept with those.
pub type KnownFiles {
  saves: Map<Stamp, KnownSave> = Map(),

  // The save that the disk's locations are from, and any that have since failed to be added to it.
  // A file with one of these stamps has the blocks at those locations.
  latest: List<Stamp> = [],
}

type KnownSave { header: Header, address: Address }

// How a save reaches its file. The last two hold the header that the file has beforehand.
pub type Way = create | rewrite(Header) | append(Header)

// A save that's under way. Only `begin` makes one, and `finish` needs it.
pub type Attempt { way: Way, stamp: Stamp }

pub fn KnownFiles.new() -> KnownFiles { KnownFiles {} }

// Knows just the file that a volume has been loaded from.
pub fn KnownFiles.of_opened(opened: Header, take address: Address) -> KnownFiles {
  var files = KnownFiles { latest: [opened.stamp] }
  files.saves[opened.stamp] = KnownSave { header: opened, address }
  files
}

// Notes a save before any of it is written. One that fails may still have reached the file, which
// mustn't stop it being tried again.
pub fn KnownFiles.begin(edit self, way: Way, planned: Header, address: Address) -> Attempt {
  if way is :append(previous) {
    @saves[planned.stamp] = KnownSave { ..@saves[previous.stamp], header: planned }
    @latest.push(planned.stamp)
  } else {
    @saves[planned.stamp] = KnownSave { header: planned, address }
  }

  Attempt { way, stamp: planned.stamp }
}

// Notes that a save is in its file, and is the one that the disk's locations will now be from.
pub fn KnownFiles.finish(edit self, attempt: Attempt, folder: grants.Readable) fails io.Error {
  match attempt.way {
    :create => {
      // The folder behind a link can only be found once the file is in it.
      edit known = @saves[attempt.stamp]
      known.address = Address.of(folder, known.address.name)
    }
    :rewrite(previous) | :append(previous) => { _ = @saves.swap_remove(previous.stamp) }
  }

  @latest = [attempt.stamp]
}

pub fn KnownFiles.is_latest(self, stamp: Stamp) -> Bool { @latest.has(stamp) }

// Returns the header of the file at an address in this folder, or none if there's no file. It fails
// unless that's a save that this volume opened or wrote there.
pub fn KnownFiles.header_at(self, folder: grants.Readable, address: Address) -> Header?
    fails SaveError | io.Error {
  found = folder.stat(address.name) else return none
  if found.kind is not :file | :link { fail SaveError.not_ours }

  start = file_start.by_name(folder, address.name)
  latest = header.decode(start) catch _ { fail SaveError.not_ours }
  known = @saves.get(latest.stamp) else fail SaveError.not_ours
  if not (known.header.is_same_save(latest) and known.address.is_same(address)) {
    fail SaveError.not_ours
  }

  latest
}
