// The three kinds of save, and how a test gets the one that it wants.
import io
import system { FakeDisk }
import ../splice { Volume }
import ./samples { folder, size_of_new_file, with_text }

with Fs, Disk, FileInfo, FileControl = FakeDisk.new()

pub type Kind = first | append | rewrite

// Makes the volume's next save to this name be of this kind. No file may have the name yet.
pub fn ready_for(kind: Kind, edit volume: Volume, name: Str) {
  if kind != :first { _ = volume.save(folder(), name) }
  if kind == :rewrite { force_rewrite(edit volume) }
}

// A volume only knows where its blocks are in the file that it last opened or saved. So once it has
// saved to another name, it has to rewrite any earlier file that it goes back to.
pub fn force_rewrite(edit volume: Volume) {
  _ = volume.save(folder(), "elsewhere")
  io.remove("elsewhere")
}

test "a volume that's ready for a kind of save makes one of that kind" {
  kind = each(Kind.all)
  var volume = with_text("tweet")
  ready_for(kind, edit volume, "day")
  expect Fs.files.keys() == if kind == :first { [] } else { ["day"] }

  is_whole = volume.save(folder(), "day") == size_of_new_file(volume)
  expect is_whole == (kind != :append)
}
