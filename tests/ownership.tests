// Which files a volume may save over.
import file_details
import grants
import io
import system { FakeDisk }
import ../splice { Volume }
import ./samples { dawn_and_dusk, folder, open, save_dawn_and_late, save_text, text_of }

with Fs, Disk, FileInfo, FileControl = FakeDisk.new()

fn texts_in(name: Str) -> List<Text> { ["dawn", "late"].map(each => text_of(open(name), each)) }

fn expect_refused(edit volume: Volume, name: Str) {
  before = copy Fs.files
  expect volume.save(folder(), name) fails :not_ours
  expect Fs.files == before
}

test "of two volumes that opened a file, only the first to save to it may" {
  save_dawn_and_late("birds")
  var first = open("birds"), second = open("birds")
  _ = first.cut("dawn", 0, 1)
  _ = first.save(folder(), "birds")
  second.append("late", "!")
  expect_refused(edit second, "birds")
  expect texts_in("birds") == ["weet.", "trill"]

  _ = second.save(folder(), "others")
  expect texts_in("others") == ["tweet.", "trill!"]
  expect_refused(edit second, "birds")
}

test "another's save counts even if it changed nothing, or came from a copy of the volume" {
  var volume = dawn_and_dusk()
  _ = volume.save(folder(), "birds")
  var other = if each(true, false) { open("birds") } else { copy volume }
  _ = other.save(folder(), "birds")
  expect_refused(edit volume, "birds")
}

test "a file that isn't this volume's is left alone" {
  Fs.files["notes"] = copy each("a wren at dawn", "").bytes
  save_dawn_and_late("birds")
  io.make_folders("week")
  var volume = Volume.new(10)
  expect_refused(edit volume, each("notes", "birds", "week"))
}

test "a file that was ours is left alone once it has been replaced" {
  var volume = dawn_and_dusk(), twin = dawn_and_dusk()
  _ = volume.save(folder(), "birds")
  io.remove("birds")
  _ = twin.save(folder(), "birds")
  expect_refused(edit volume, "birds")

  io.remove("birds")
  _ = volume.save(folder(), "birds")
  expect_refused(edit twin, "birds")
}

test "a volume can go back to any file that it wrote, even after a save that failed" {
  var volume = dawn_and_dusk()
  for name in ["a", "b"] { _ = volume.save(folder(), name) }
  volume.append("dusk", "hoot")
  _ = volume.save(folder(), "a")
  expect text_of(open("a"), "dusk") == "hoot" and text_of(open("b"), "dusk") == ""

  volume.append("dusk", "!")
  expect volume.save(folder(), "nowhere/a") fails :failed(io.Error { reason: :missing, .. })
  for name in ["a", "b"] {
    _ = volume.save(folder(), name)
    expect text_of(open(name), "dusk") == "hoot!"
  }
}

test "a backup isn't the file that it was copied from, even by the same name" {
  var volume = dawn_and_dusk()
  _ = volume.save(folder(), "birds")
  io.make_folders("backups")
  io.copy_file("birds", "backups/birds")
  expect_refused(edit volume, "backups/birds")
  expect volume.save(grants.writable("backups"), "birds") fails :not_ours
}

test "a file is ours only under a name that we opened or saved it by, and not a link or a new one" {
  var volume = save_text("tweet", "a")
  if each(true, false) { volume = open("a") }
  io.rename("a", "b")
  expect_refused(edit volume, "b")

  volume = open("b")
  expect volume.save(folder(), "b") succeeds
  file_details.make_hard_link("b", "c")
  file_details.make_symlink("b", "d")
  expect_refused(edit volume, each("c", "d"))
}

test "a file is still ours by way of another folder" {
  io.make_folders("week")
  var volume = save_text("tweet", "week/monday")
  if each(true, false) { volume = open("week/monday") }
  expect volume.save(grants.writable("week"), "monday") succeeds
  expect volume.save(folder(), "week/monday") succeeds
}

test "a link to a folder doesn't make a copy of that folder ours" {
  for name in ["week", "backups"] { io.make_folders("./{name}") }
  file_details.make_symlink("week", "current")
  var volume = save_text("tweet", "current/day")
  io.copy_file("week/day", "backups/day")
  io.remove("current")
  file_details.make_symlink("backups", "current")
  expect_refused(edit volume, "current/day")
}

test "a file whose folder can't be told is still ours by the name that reached it" {
  for name in ["week", "other"] { io.make_folders("./{name}") }
  file_details.make_symlink("week", "current")
  var volume = save_text("tweet", "week/day")
  expect volume.save(folder().restrict_to(["week/day"]), "week/day") succeeds

  file_details.make_hard_link("week/day", "other/day")
  volume = open("current/day")
  expect volume.save(folder(), "current/day") succeeds
  expect_refused(edit volume, each("week/day", "other/day"))
}

test "a backup is left alone once the file that it was copied from is replaced or deleted" {
  var volume = save_text("tweet", "day")
  _ = volume.cut("a", 0, 5)
  io.copy_file("day", "t")
  if each(true, false) {
    io.rename("t", "day")
    io.copy_file("day", "backup")
  } else {
    io.remove("day")
    io.copy_file("t", "backup")
  }

  expect_refused(edit volume, "backup")
  _ = volume.save(folder(), "day")
  expect text_of(open("backup"), "a") == "tweet" and text_of(open("day"), "a") == ""
}

test "a file that was opened by a symbolic link can be added to by it" {
  _ = save_text("tweet", "day")
  file_details.make_symlink("day", "latest")
  var volume = open("latest")
  volume.append("a", "!")
  _ = volume.save(folder(), "latest")
  expect text_of(open("day"), "a") == "tweet!"
}
