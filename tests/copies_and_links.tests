// Which files a volume may save over, while they're copied, moved, linked and removed at random.
import file_details
import grants
import io
import random
import system { FakeDisk }
import ../splice { Volume }
import ./samples { folder, open }

with Fs, Disk, FileInfo, FileControl = FakeDisk.new()

table Spot  | folder: Str | file: Str {
  day       | "week"      | "day"
  backup    | "week"      | "backup"
  other_day | "other"     | "day"
}

fn Spot.name_from_top(self) -> Text { "{@folder}/{@file}" }

fn Spot.path(self) -> Path { "./{@folder}/{@file}" }

fn Spot.contents(self) -> List<u8>? {
  io.read(@path()) catch io.Error { reason: :missing, .. } { none }
}

// The ways to reach a folder. Each has a symbolic link to it, such as to_week.
type Route = from_top | own_handle | link_in_name | handle_of_link

// This is README.md's limit on a link in a name, and ownership.tests has what happens past it.
fn can_follow_links() -> Bool {
  not (io.stat("week/day") is some(a) and io.stat("other/day") is some(b) and a.is_same_file(b))
}

fn Spot.name_by_link(self) -> Text {
  if can_follow_links() { "to_{@name_from_top()}" } else { @name_from_top() }
}

fn save_by(route: Route, spot: Spot, edit volume: Volume) {
  _ = match route {
    :from_top => volume.save(folder(), spot.name_from_top())
    :own_handle => volume.save(grants.writable("./{spot.folder}"), spot.file)
    :link_in_name => volume.save(folder(), spot.name_by_link())
    :handle_of_link => volume.save(grants.writable("to_{spot.folder}"), spot.file)
  }
}

type Chore = duplicate | move | link | remove

// Each of these takes the place of any file at `to`.
fn do_chore(chore: Chore, from: Spot, to: Spot) {
  match chore {
    :duplicate => io.copy_file(from.path(), to.path())
    :move => io.rename(from.path(), to.path())
    :remove => io.remove(to.path())
    :link => if from != to {
      io.remove(to.path())
      file_details.make_hard_link(from.path(), to.path())
    }
  }
}

test "a volume saves over just what it opened or saved under that name in that folder" (seed: Int) {
  for name in ["week", "other"] { io.make_folders("./{name}") }
  file_details.make_symlink("week", "to_week")
  file_details.make_symlink("other", "to_other")

  // `own` has the bytes that the volume found or left at each spot, and hasn't saved over since.
  var rng = random.new(seed), volume = Volume.new(10), own = List<(Spot, List<u8>)>()
  for _ in 0..60 {
    (spot, other) = (Spot.all[rng.below(3)], Spot.all[rng.below(3)])
    before = spot.contents()
    if before is some(bytes) and rng.chance(0.1) {
      volume = open(if rng.chance(0.5) { spot.name_by_link() } else { spot.name_from_top() })
      own = [(spot, bytes)]
    } else if before is not none and rng.chance(0.5) {
      do_chore(Chore.all[rng.below(4)], spot, other)
    } else if before is some(bytes) and not own.has((spot, bytes)) {
      files = copy Fs.files
      expect save_by(Route.all[rng.below(4)], spot, edit volume) fails splice.SaveError.not_ours
      expect Fs.files == files
    } else {
      save_by(Route.all[rng.below(4)], spot, edit volume)
      own.retain(known => known.0 != spot or known.1 != before)
      own.push((spot, io.read(spot.path())))
    }
  }
}
