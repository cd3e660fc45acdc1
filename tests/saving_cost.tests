// How much a save writes, and how large it lets a file grow.
import random
import system { FakeDisk }
import ../splice { Volume }
import ./samples { folder, open, size_of_new_file, with_text }

with Fs, Disk, FileInfo, FileControl = FakeDisk.new()

fn tape_of(size: Int, block_size: Int = 4096) -> Volume {
  var volume = Volume.new(1 << 20, block_size), rng = random.new(size)
  volume.create("tape")
  volume.append("tape", rng.bytes(size))
  volume
}

fn bytes_of(volume: Volume) -> List<u8> { volume.read("tape", 0, volume.size("tape")) }

test "a save writes about as much as the edits since did, however long the recording is" {
  var volume = tape_of(each(100_000, 3_000_000), 512)
  _ = volume.save(folder(), "tape")
  if each(true, false) { volume = open("tape") }
  for round in 0..3 {
    before = volume.usage()
    _ = volume.cut("tape", 1000, 9000 + round)
    volume.move("tape", 20_000, 50_000, volume.size("tape") - 700)
    volume.insert("tape", 30_000, List.filled(2000, u8(round)))
    data_blocks = volume.usage().data_writes - before.data_writes
    nodes = volume.usage().node_writes - before.node_writes

    // A link takes 32 bytes in the file and 12 on the disk, and a save is padded to 4096.
    expect volume.save(folder(), "tape") < 512 * (data_blocks + 3 * nodes) + 4500
    expect volume.save(folder(), "tape") < 4500
  }

  expect bytes_of(open("tape")) == bytes_of(volume)
}

test "a save after an overwrite has the new bytes, and writes little else" {
  var volume = tape_of(3_000_000, 512)
  _ = volume.save(folder(), "tape")
  if each(true, false) { volume = open("tape") }

  // The last block is partly filled, and isn't padded if it was opened.
  at = each(0, 1_500_000, 2_999_000)
  var expected = bytes_of(volume)
  expected[at..at + 1000].fill(7)
  volume.overwrite("tape", at, expected[at..at + 1000])
  expect volume.save(folder(), "tape") < 13_000
  expect bytes_of(open("tape")) == expected
}

test "a save returns how many bytes it wrote" {
  var volume = tape_of(10_000)
  first = volume.save(folder(), "tape")
  volume.append("tape", List.filled(each(0, 2_500_000), u8(1)))
  second = volume.save(folder(), "tape")
  expect first + second == Disk.write_at.calls.sum(call => call.args.data.size)
  expect bytes_of(open("tape")) == bytes_of(volume)
}

test "a save with no edits writes a page and three copies of the header" {
  var volume = with_text("tweet")
  expect volume.save(folder(), "day") == 12_288
  expect volume.save(folder(), "day") == 4312 and Fs.files["day"].size == 16_384
}

test "a file is rewritten just when it would pass twice the size of a new one, plus 1 MB" {
  var volume = tape_of(60_000, 512), rewrites = 0
  _ = volume.save(folder(), "tape")
  for round in 0..40 {
    before = Fs.files["tape"].size
    _ = volume.cut("tape", 0, 59_000)
    volume.append("tape", List.filled(59_000, u8(round)))
    written = volume.save(folder(), "tape")
    (size, new) = (Fs.files["tape"].size, size_of_new_file(volume))
    expect size <= 2 * new + 1_000_000
    if size < before {
      expect size == new and before + written > 2 * new + 1_000_000
      rewrites += 1
    }
  }

  expect rewrites == 2 and bytes_of(open("tape")) == bytes_of(volume)
}

test "a file shrinks when its sound is deleted" {
  var volume = tape_of(2_000_000)
  _ = volume.save(folder(), "tape")
  _ = volume.delete("tape")
  expect volume.save(folder(), "tape") == 12_288 and Fs.files["tape"].size == 12_288
}

test "a failed save to another file leaves the next one cheap" {
  var volume = tape_of(100_000)
  _ = volume.save(folder(), "tape")
  volume.append("tape", "!")
  Fs.failing_syncs = 1
  expect volume.save(folder(), "other") fails :failed(_)
  expect volume.save(folder(), "tape") < 10_000 and bytes_of(open("tape")) == bytes_of(volume)
}

test "a file that has lost its end is rewritten whole" {
  var volume = tape_of(100_000)
  size = volume.save(folder(), "tape")
  Fs.files["tape"].truncate(50_000)
  expect volume.save(folder(), "tape") == size and bytes_of(open("tape")) == bytes_of(volume)
}
