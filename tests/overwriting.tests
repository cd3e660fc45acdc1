// Examples of overwriting, as a user of the package sees them.
import ../splice { Mark, Volume }
import ./samples { text_of }

// Dawn read "tweet.hello.trill", until the voice was blanked.
fn blanked_dawn() -> Volume {
  var volume = Volume.new(1000)
  volume.create("dawn")
  volume.append("dawn", "tweet.hello.trill")
  for (at, text) in [(0, "wren"), (8, "voice"), (8, "loud"), (12, "robin")] {
    _ = volume.add_label("dawn", at, text)
  }

  volume.overwrite("dawn", 6, ".....")
  volume
}

fn listed(marks: [Mark]) -> List<Text> {
  marks.map(mark => "{mark.label.number} {mark.text} at {mark.recording} {mark.position}")
}

// Overwrites part of "tape", and returns how many data blocks that wrote.
fn writes_for(edit volume: Volume, at: Int, bytes: [u8]) -> Int {
  before = volume.usage()
  volume.overwrite("tape", at, bytes)
  expect volume.usage().used_blocks <= before.used_blocks
  volume.usage().data_writes - before.data_writes
}

test "an overwrite keeps the size, and every label with its number" {
  var volume = blanked_dawn()
  expect text_of(volume, "dawn") == "tweet.......trill" and volume.size("dawn") == 17
  expect listed(volume.labels_in("dawn", 0, 17))
    == ["1 wren at dawn 0", "2 voice at dawn 8", "3 loud at dawn 8", "4 robin at dawn 12"]
  expect volume.add_label("dawn", 0, "next").number == 5
}

test "an overwrite can reach either end of a recording, but not past it" {
  var volume = blanked_dawn()
  volume.overwrite("dawn", 0, "T")
  volume.overwrite("dawn", 12, "TRILL")
  expect text_of(volume, "dawn") == "Tweet.......TRILL"

  before = volume.usage()
  expect volume.overwrite("dawn", 13, "trill") fails :out_of_range
  expect volume.overwrite("dawn", 0, "x".repeat(18)) fails :out_of_range
  for at in [17, -1, Int.max_value(), Int.min_value()] {
    expect volume.overwrite("dawn", at, "x") fails :out_of_range
  }

  for at in [-1, 18] { expect volume.overwrite("dawn", at, "") fails :out_of_range }
  for at in 0..=17 { volume.overwrite("dawn", at, "") }
  expect volume.overwrite("noon", -1, "x") fails :no_such_recording("noon")
  expect text_of(volume, "dawn") == "Tweet.......TRILL" and volume.usage() == before
}

test "an empty recording can be overwritten only with nothing" {
  var volume = Volume.new(0)
  volume.create("tape")
  expect writes_for(edit volume, 0, "") == 0
  expect volume.overwrite("tape", 0, "x") fails :out_of_range
}

test "labels on an overwritten byte follow it, and are reported when it's cut" {
  var volume = blanked_dawn()
  volume.split("dawn", 6, "late")
  volume.overwrite("late", 2, "!")
  expect text_of(volume, "dawn") == "tweet." and text_of(volume, "late") == "..!...trill"
  for number in [2, 3] {
    expect volume.look_up_label(number) is :found(Mark { recording: "late", position: 2, .. })
  }

  expect listed(volume.cut("late", 2, 3)) == ["2 voice at late 2", "3 loud at late 2"]
}

test "an overwrite writes only the blocks that its stretch lies in" {
  var volume = Volume.new(1000, 40)
  volume.create("tape")
  volume.append("tape", "a".repeat(120))
  _ = volume.cut("tape", 50, 60)
  expect volume.block_sizes("tape") == [40, 30, 40]

  expect writes_for(edit volume, 39, "b".repeat(32)) <= 3
  expect text_of(volume, "tape") == "a".repeat(39) + "b".repeat(32) + "a".repeat(39)
  expect writes_for(edit volume, 40, "c".repeat(30)) <= 1
  expect text_of(volume, "tape") == "a".repeat(39) + "b" + "c".repeat(30) + "b" + "a".repeat(39)
}

test "an overwrite works on a full disk" {
  var volume = Volume.new(50, 40)
  volume.create("tape")
  loop {
    volume.append("tape", "a") catch :disk_full { break }
  }

  expect volume.usage().free_blocks == 0

  size = volume.size("tape")
  volume.overwrite("tape", 301, "b".repeat(500))
  expect text_of(volume, "tape") == "a".repeat(301) + "b".repeat(500) + "a".repeat(size - 801)
  volume.overwrite("tape", 0, "c".repeat(size))
  expect text_of(volume, "tape") == "c".repeat(size)
}

test "a second in the middle of an hour is overwritten in 24 blocks" {
  (hour, middle, second) = (345_600_000, 172_800_000, 96_000)
  var volume = Volume.new(100_000, 4096)
  volume.create("tape")
  volume.append("tape", List.filled(hour, u8(1)))
  song = volume.add_label("tape", middle, "song")

  expect writes_for(edit volume, middle, List.filled(second, u8(2))) <= 24
  expect volume.find_label(song)?.position == middle and volume.size("tape") == hour
  side = List.filled(second, u8(1))
  expect volume.read("tape", middle - second, middle + 2 * second)
    == side + List.filled(second, u8(2)) + side
}
