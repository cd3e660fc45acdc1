// Saves that run out of room.
import io
import system { FakeDisk }
import ../splice { Volume }
import ./kinds { Kind, force_rewrite, ready_for }
import ./samples { edit_tape, folder, labeled_tape, open, record, state_of, try_save }

with Fs, Disk, FileInfo, FileControl = FakeDisk.new()

test "a save to a full disk says so, and works once there's room" {
  Fs.garbles_torn_writes = true
  var volume = labeled_tape()
  ready_for(each(Kind.all), edit volume, "tape")
  edit_tape(edit volume, 1)
  Fs.free_bytes = each(0, 3000)
  expect volume.save(folder(), "tape") fails :failed(io.Error { reason: :full, .. })

  Fs.free_bytes = 1_000_000
  edit_tape(edit volume, 99)
  _ = volume.save(folder(), "tape")
  Fs.restart(0)
  expect state_of(open("tape")) == state_of(volume)
}

test "a save that fills the disk gives the room back, so that smaller ones fit" {
  Fs.free_bytes = 7_000_000
  var volume = Volume.new(10_000)
  record(edit volume, "tape", 3_000_000)
  _ = volume.save(folder(), "day")

  room = Fs.free_bytes
  volume.append("tape", List.filled(5_000_000, u8(5)))
  expect volume.save(folder(), "day") fails :failed(io.Error { reason: :full, .. })
  expect Fs.free_bytes == room and open("day").size("tape") == 3_000_000

  _ = volume.cut("tape", 250_000, 7_750_000)
  for name in ["day", "new"] {
    _ = volume.save(folder(), name)
    expect state_of(open(name)) == state_of(volume) and volume.size("tape") == 500_000
  }
}

// Returns a volume with much more to save, whose next save to day is of this kind.
fn grown_volume(kind: Kind) -> Volume {
  var volume = Volume.new(10_000)
  record(edit volume, "tape", 10_000)
  ready_for(kind, edit volume, "day")
  record(edit volume, "more", 1_200_000)
  volume
}

test "however much room there is, a save succeeds or leaves the disk as it was" (room: u32) {
  set_time_limit(120s)
  var volume = grown_volume(each(Kind.all))
  Fs.free_bytes = room % 1_400_000
  before = (copy Fs.files, Fs.free_bytes)
  _ = volume.save(folder(), "day") catch :failed(io.Error { reason: :full, .. }) {
    expect (Fs.files, Fs.free_bytes) == before
    return
  }

  expect state_of(open("day")) == state_of(volume)
}

// Some disks only find that they're full at a sync or a rename.
test "whichever change fails, a save that isn't in the file takes no room, even after a power cut" {
  var volume = grown_volume(each(Kind.all))
  before = Fs.files.map((name, bytes) => (name, bytes.size))
  changes = each(0..=20)
  Fs.failing_changes = [changes]
  outcome = try_save(edit volume, folder(), "day")
  Fs.failing_changes = []
  expect outcome == :saved or changes < 20
  if io.exists("day") and state_of(open("day")) == state_of(volume) { return }

  expect Fs.files.map((name, bytes) => (name, bytes.size)) == before
  Fs.restart(0)
  expect Fs.files.get("day")?.size == before.first_where(file => file.0 == "day")?.1
}

test "what a killed save left doesn't stop a later one from fitting" {
  kind = each(Kind.all)
  var volume = grown_volume(kind), room = Fs.free_bytes
  Fs.power_loss_after = each(0..12)
  _ = try_save(edit volume, folder(), "day")
  Fs.power_loss_after = -1
  Fs.kill_process()
  if io.exists("day") and open("day").has("more") { return }

  // The disk has just the room that a whole file would have needed before the kill.
  _ = volume.delete("more")
  if kind == :append { force_rewrite(edit volume) }
  Fs.free_bytes -= room - 30_000
  expect volume.save(folder(), "day") succeeds
}
