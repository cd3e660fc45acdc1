// Examples of each edit, as a user of the package sees them.
import ../splice { Volume }

fn volume_with(text: Str) -> Volume {
  var volume = Volume.new(1000, 40)
  volume.create("tape")
  volume.append("tape", text)
  volume
}

fn text_of(volume: Volume, name: Str) -> Text {
  volume.read(name, 0, volume.size(name)).utf8_lossy()
}

test "bytes are inserted at the start, in the middle and at the end" {
  var volume = volume_with("ce")
  volume.insert("tape", 1, "d")
  volume.insert("tape", 0, "ab")
  volume.insert("tape", 5, "f")
  expect text_of(volume, "tape") == "abcdef" and volume.read("tape", 2, 4) == "cd".bytes
}

test "a recording that's written in small pieces has full blocks" {
  var volume = volume_with("")
  for _ in 0..10 { volume.append("tape", "x".repeat(21)) }
  expect volume.block_sizes("tape") == [40, 40, 40, 40, 40, 10]
}

test "a range outside the recording is refused" {
  var volume = volume_with("abc")
  outside = each(Int.min_value(), -1, 4, Int.max_value())
  expect volume.read("tape", 0, outside) fails :out_of_range
  expect volume.read("tape", outside, 3) fails :out_of_range
  expect volume.read("tape", 2, 1) fails :out_of_range
  expect volume.insert("tape", outside, "x") fails :out_of_range
}

test "a name has to be there to be used, and free to be given" {
  var volume = volume_with("abc")
  expect volume.size("reel") fails :no_such_recording("reel")
  expect volume.create("tape") fails :name_taken("tape")
  expect text_of(volume, "tape") == "abc"
}

test "the last block of the disk can be used" {
  var volume = Volume.new(4, 40)
  volume.create("tape")
  expect volume.append("tape", "x".repeat(121)) fails :disk_full
  volume.append("tape", "x".repeat(119))
  volume.insert("tape", 100, "y")
  expect volume.usage().free_blocks == 0 and volume.size("tape") == 120
}
