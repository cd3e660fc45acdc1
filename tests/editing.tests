// Examples of each edit, as a user of the package sees them.
import ../splice { Refusal, Volume }
import ./samples { text_of }

fn volume_with(text: Str) -> Volume {
  var volume = Volume.new(1000, 40)
  volume.create("tape")
  volume.append("tape", text)
  volume
}

test "bytes are inserted at the start, in the middle and at the end" {
  var volume = volume_with("ce")
  volume.insert("tape", 1, "d")
  volume.insert("tape", 0, "ab")
  volume.insert("tape", 5, "f")
  expect text_of(volume, "tape") == "abcdef" and volume.read("tape", 2, 4) == "cd".bytes
}

test "a recording that's written in small pieces has full blocks" {
  var volume = volume_with("")
  for _ in 0..10 { volume.append("tape", "x".repeat(21)) }
  expect volume.block_sizes("tape") == [40, 40, 40, 40, 40, 10]
}

test "a range outside the recording is refused" {
  var volume = volume_with("abc")
  outside = each(Int.min_value(), -1, 4, Int.max_value())
  expect volume.read("tape", 0, outside) fails :out_of_range
  expect volume.read("tape", outside, 3) fails :out_of_range
  expect volume.read("tape", 2, 1) fails :out_of_range
  expect volume.insert("tape", outside, "x") fails :out_of_range
}

test "a name has to be there to be used, and free to be given" {
  var volume = volume_with("abc")
  expect volume.size("reel") fails :no_such_recording("reel")
  expect volume.create("tape") fails :name_taken("tape")
  expect text_of(volume, "tape") == "abc"
}

test "a refusal says what was wrong" {
  expect "{Refusal.no_such_recording("reel")}" == "there's no recording named reel"
  expect "{Refusal.disk_full}" == "the disk is full"
}

test "the last block of the disk can be used" {
  var volume = Volume.new(4, 40)
  volume.create("tape")
  expect volume.append("tape", "x".repeat(121)) fails :disk_full
  volume.append("tape", "x".repeat(119))
  volume.insert("tape", 100, "y")
  expect volume.usage().free_blocks == 0 and volume.size("tape") == 120
}

test "a move may need one free block that it doesn't keep" {
  free = each(0, 1)
  var volume = Volume.new(10 + free, 128)
  volume.create("tape")
  for size in [128, 128, 128, 5, 128, 128, 128, 128, 5] {
    volume.create("piece")
    volume.append("piece", "x".repeat(size))
    volume.join("tape", "piece")
  }

  // The first two seams each take a block, before the third gives two back.
  if free == 0 {
    expect volume.move("tape", 192, 390, 900) fails :disk_full
  } else {
    volume.move("tape", 192, 390, 900)
  }

  expect volume.usage().used_blocks == 10
}

test "a cut closes the gap" {
  var volume = volume_with("tweet........tweet")
  _ = volume.cut("tape", 5, 12)
  expect text_of(volume, "tape") == "tweet.tweet"
  expect volume.cut("tape", 5, 12) fails :out_of_range
}

test "what's left on the two sides of a cut is merged if it fits in one block" {
  var volume = volume_with("x".repeat(200))
  _ = volume.cut("tape", 55, 135)
  expect volume.block_sizes("tape") == [40, 40, 40]
  _ = volume.cut("tape", 5, 40)
  expect volume.block_sizes("tape") == [5, 40, 40]

  // The middle block keeps 35 bytes, which now fit in the one before it.
  _ = volume.cut("tape", 20, 25)
  expect volume.block_sizes("tape") == [40, 40]
}

test "cutting whole blocks writes no data" {
  var volume = volume_with("x".repeat(4000))
  writes = volume.usage().data_writes
  _ = volume.cut("tape", 400, 3600)
  expect volume.usage().data_writes == writes
}

test "a deleted recording gives back its name and all of its blocks" {
  var volume = volume_with("x".repeat(4000))
  _ = volume.delete("tape")
  expect volume.names().is_empty() and volume.usage().free_blocks == 1000
  expect volume.delete("tape") fails :no_such_recording("tape")
}

test "a recording is split, and joined the other way around" {
  var volume = volume_with("chiffchaff")
  volume.split("tape", 5, "reel")
  expect text_of(volume, "tape") == "chiff" and text_of(volume, "reel") == "chaff"
  volume.join("reel", "tape")
  expect volume.names() == ["reel"] and text_of(volume, "reel") == "chaffchiff"
  expect volume.block_sizes("reel") == [10]
}

test "a split at either end leaves an empty recording" {
  var volume = volume_with("wren")
  volume.split("tape", 4, "end")
  volume.split("tape", 0, "all")
  expect volume.names().map(name => text_of(volume, name)) == ["wren", "", ""]
}

test "a split can't replace a recording, and a join can't double one" {
  var volume = volume_with("wren")
  expect volume.split("tape", 2, "tape") fails :name_taken("tape")
  expect volume.join("tape", "tape") fails :into_itself
}

test "a range moves to before the byte that's named, in either direction" {
  var volume = volume_with("abcdefg")
  volume.move("tape", 1, 3, 6)
  expect text_of(volume, "tape") == "adefbcg"
  volume.move("tape", 4, 7, 0)
  expect text_of(volume, "tape") == "bcgadef"
  volume.move("tape", 0, 3, 7)
  expect text_of(volume, "tape") == "adefbcg"
  expect volume.move("tape", 1, 3, 2) fails :into_itself
  expect volume.move("tape", 1, 3, 8) fails :out_of_range
}

test "an empty edit, or a move to the same place, writes nothing" {
  var volume = volume_with("x".repeat(200))
  before = volume.usage()
  volume.insert("tape", 7, "")
  _ = volume.cut("tape", 7, 7)
  volume.move("tape", 7, 7, 100)
  volume.move("tape", 7, 50, each(7, 50))
  expect volume.usage() == before
}
