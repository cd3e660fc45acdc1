// What happens at the limits of saving that README.md lists.
import file_details
import io
import system { FakeDisk }
import ../splice { Volume }
import ./samples { folder, open, record, save_text, text_of }

with Fs, Disk, FileInfo, FileControl = FakeDisk.new()

fn save_long_day() -> Volume {
  var volume = Volume.new(10_000)
  record(edit volume, "a", 8_000_000)
  _ = volume.save(folder(), "day")
  volume
}

test "overwritten sound stays in a file until that's written whole" {
  var volume = save_text("tweetVOICE", "day")
  volume.overwrite("a", 5, ".....")
  _ = volume.save(folder(), "day")
  expect text_of(open("day"), "a") == "tweet....." and Fs.files["day"].contains("VOICE")

  for name in ["new", "day"] {
    _ = volume.save(folder(), name)
    expect text_of(open(name), "a") == "tweet....." and not Fs.files[name].contains("VOICE")
  }
}

test "on a nearly full disk, a cut can be saved unless it makes a rewrite due" {
  var volume = save_long_day()
  Fs.free_bytes = 900_000
  if each(true, false) {
    _ = volume.cut("a", 0, 4_000_000)
    _ = volume.save(folder(), "day")
    expect open("day").size("a") == 4_000_000
  } else {
    _ = volume.cut("a", 0, 6_000_000)
    expect volume.save(folder(), "day") fails :failed(io.Error { reason: :full, .. })
    expect Fs.free_bytes == 900_000 and open("day").size("a") == 8_000_000
  }
}

test "a file that was opened by a symbolic link can't be rewritten, but its volume can be saved" {
  _ = save_long_day()
  file_details.make_symlink("day", "latest")
  var volume = open("latest")
  _ = volume.cut("a", 0, 7_000_000)
  expect volume.save(folder(), "latest") fails :failed(io.Error { reason: :denied, .. })
  expect volume.save(folder(), "day") fails :not_ours
  expect open("day").size("a") == 8_000_000

  _ = volume.save(folder(), "new")
  expect open("new").size("a") == 1_000_000
}

test "a symbolic link that's pointed at a copy of the file lets a save change the copy" {
  _ = save_text("tweet", "day")
  file_details.make_symlink("day", "latest")
  var volume = open("latest")
  io.copy_file("day", "backup")
  io.remove("latest")
  file_details.make_symlink("backup", "latest")

  volume.append("a", "!")
  _ = volume.save(folder(), "latest")
  expect text_of(open("backup"), "a") == "tweet!" and text_of(open("day"), "a") == "tweet"
}

test "a hard link changes with the file until that's rewritten" {
  var volume = save_text("tweet", "day")
  file_details.make_hard_link("day", "twin")
  volume.append("a", "!")
  _ = volume.save(folder(), "day")
  expect text_of(open("twin"), "a") == "tweet!"

  _ = volume.save(folder(), "other")
  volume.append("a", "?")
  _ = volume.save(folder(), "day")
  expect text_of(open("day"), "a") == "tweet!?" and text_of(open("twin"), "a") == "tweet!"
}

test "a save that appends doesn't mend a damaged file, and one to a new name is whole" {
  var volume = save_text("tweet", "day")
  expect Fs.files["day"][8192] == 't'
  Fs.files["day"][8192] = 's'
  volume.create("b")
  _ = volume.save(folder(), "day")
  expect open("day") fails :damaged

  _ = volume.save(folder(), "new")
  expect text_of(open("new"), "a") == "tweet" and text_of(open("new"), "b") == ""
}

test "a file whose header is put back opens as the earlier save, and is no longer ours" {
  var volume = save_text("tweet", "day")
  earlier = copy Fs.files["day"][..8192]
  volume.append("a", "!")
  _ = volume.save(folder(), "day")
  Fs.files["day"] = earlier + Fs.files["day"][8192..]
  expect text_of(open("day"), "a") == "tweet"
  expect volume.save(folder(), "day") fails :not_ours
}
