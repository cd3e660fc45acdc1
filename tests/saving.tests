// Examples of saving and opening, as a user of the package sees them.
import io
import system { FakeDisk }
import ../splice { Volume }
import ./samples { dawn_and_dusk, folder, open, text_of }

with Fs, Disk, FileInfo, FileControl = FakeDisk.new()

fn place_of(volume: Volume, number: Int) -> Text {
  match volume.look_up_label(number) {
    :found(mark) => "{mark.text} at {mark.recording} {mark.position}"
    :removed => "removed"
    :never_made => "never made"
  }
}

test "an opened volume has the recordings, labels and numbers that were saved" {
  var saved = dawn_and_dusk()
  _ = saved.save(folder(), "birds")

  var volume = open("birds")
  expect volume.names() == ["dawn", "dusk"]
  expect text_of(volume, "dawn") == "tweet.trill" and text_of(volume, "dusk") == ""
  expect volume.labels_in("dawn", 6, 7).map(mark => mark.text) == ["wren", "loud"]
  expect volume.labels_in("dawn", 0, 11) == saved.labels_in("dawn", 0, 11)
  expect List.filled_by(5, number => place_of(volume, number))
    == ["never made", "wren at dawn 6", "removed", "loud at dawn 6", "never made"]
  expect volume.usage()
    == splice.Usage { used_blocks: 1, free_blocks: 999, data_writes: 0, node_writes: 0 }
  expect volume.add_label("dawn", 0, "next").number == 4
}

test "edits reach the file only by a save, and a label that's held still works" {
  var volume = dawn_and_dusk()
  _ = volume.save(folder(), "birds")
  before = copy Fs.files["birds"]
  volume = open("birds")
  volume.insert("dawn", 0, "xx")
  volume = open("birds")
  expect text_of(volume, "dawn") == "tweet.trill" and Fs.files["birds"] == before

  :found(wren) = volume.look_up_label(1) else panic("wren was saved")
  volume.split("dawn", 6, "late")
  _ = volume.save(folder(), "birds")
  volume = open("birds")
  expect text_of(volume, "dawn") == "tweet." and text_of(volume, "late") == "trill"
  expect volume.find_label(wren.label) == splice.Mark { ..wren, recording: "late", position: 0 }
}

test "the number of a removed label isn't given out again, even if it was the last" {
  var saved = dawn_and_dusk()
  _ = saved.delete("dawn")
  _ = saved.save(folder(), "birds")

  var volume = open("birds")
  volume.append("dusk", "hoot")
  expect place_of(volume, 3) == "removed" and volume.add_label("dusk", 0, "owl").number == 4
}

test "any text is saved as a recording's name or a label's text" {
  names: List<Text> = ["", "a/b", "wren é"]
  var saved = Volume.new(10_000)
  for name in names {
    saved.create(name)
    saved.append(name, "tweet")
  }

  _ = saved.add_label("", 0, "")
  _ = saved.add_label("a/b", 4, "two\nlines")
  _ = saved.save(folder(), "day")

  volume = open("day")
  expect volume.names() == names and names.all(name => text_of(volume, name) == "tweet")
  expect place_of(volume, 1) == " at  0" and place_of(volume, 2) == "two\nlines at a/b 4"
}

test "a new file has only what's in use" {
  var volume = Volume.new(1 << 32, each(4096, 1 << 24))
  volume.create("tape")
  volume.append("tape", List.filled(500_000, u8(1)) + "chiffchaff".bytes)
  _ = volume.cut("tape", 0, 500_000)
  expect volume.save(folder(), "birds") < 100_000 and Fs.files["birds"].size < 100_000

  opened = open("birds")
  expect text_of(opened, "tape") == "chiffchaff" and opened.usage().free_blocks == (1 << 32) - 1
}

test "a full disk is saved and opened, and can then be cut" {
  var saved = Volume.new(50, 40), bytes = List<u8>()
  saved.create("tape")
  loop {
    byte = u8(bytes.size % 251)
    saved.append("tape", [byte]) catch :disk_full { break }
    bytes.push(byte)
  }

  _ = saved.save(folder(), "birds")
  var volume = open("birds")
  expect volume.read("tape", 0, volume.size("tape")) == bytes
  middle = bytes.size / 2
  _ = volume.cut("tape", middle, middle + 7)
  expect volume.read("tape", 0, volume.size("tape")) == bytes[..middle] + bytes[middle + 7..]
}

test "a disk of no blocks is saved and opened" {
  var saved = Volume.new(0)
  _ = saved.save(folder(), "birds")
  expect open("birds").usage() == saved.usage()
}

test "opening says whether a file is missing, unreadable or not a volume" {
  Fs.files["notes"] = copy "a wren at dawn\n".repeat(each(0, 1, 1000)).bytes
  expect open("notes") fails :not_a_volume
  expect open("birds") fails :missing
  expect open("notes/birds") fails :missing

  io.make_folders("week")
  Fs.denied = ["notes"]
  expect open("notes") fails :unreadable(io.Error { reason: :denied, .. })
  expect open("week") fails :unreadable(io.Error { reason: :is_folder, .. })
}

test "every kind of save works with the longest name, and through a handle that has limits" {
  name = "n".repeat(255)
  handle = if each(true, false) {
    folder().restrict_to([name, "b"])
  } else {
    folder().with_max_file_size(20_000)
  }

  var volume = dawn_and_dusk()
  for target in [name[..], name[..], "b", name[..]] {
    volume.append("dusk", "hoot")
    _ = volume.save(handle, target)
    expect text_of(open(target), "dusk") == text_of(volume, "dusk")
  }
}

test "a save that fails names the file as its caller did" {
  var volume = dawn_and_dusk()
  name = each("nowhere/day", "/day", "../day")
  var path: Text = ""
  _ = volume.save(folder(), name) catch :failed(cause) { path = cause.path }
  expect path == name
}
