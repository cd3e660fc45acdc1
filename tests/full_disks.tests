// Saves that run out of room.
import io
import system { FakeDisk }
import ../splice { Volume }
import ./samples { folder, open, record, sounds_of }

with Fs, Disk, FileInfo, FileControl = FakeDisk.new()

test "a save that fills the disk gives the room back, so that smaller ones fit" {
  Fs.free_bytes = 7_000_000
  var volume = Volume.new(10_000)
  record(edit volume, "tape", 3_000_000)
  _ = volume.save(folder(), "day")

  room = Fs.free_bytes
  volume.append("tape", List.filled(5_000_000, u8(5)))
  expect volume.save(folder(), "day") fails :failed(io.Error { reason: :full, .. })
  expect Fs.free_bytes == room and open("day").size("tape") == 3_000_000

  _ = volume.cut("tape", 250_000, 7_750_000)
  for name in ["day", "new"] {
    _ = volume.save(folder(), name)
    expect sounds_of(open(name)) == sounds_of(volume) and volume.size("tape") == 500_000
  }
}
