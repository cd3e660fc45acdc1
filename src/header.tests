import io
import system { FakeDisk }
import ./records { Reader }

with Fs, Disk, FileInfo, FileControl = FakeDisk.new()

fn write_sample() {
  var end: Size = records_start
  catalog = records.add("song", edit end, _ => {})
  Fs.files["tape"] = Header { stamp: Stamp(7), end, catalog }.pages() + "song".bytes
}

fn read_catalog() -> Text {
  file = io.open("tape")
  header = decode(Fs.files["tape"])
  var reader = Reader.new(file, records_start, header.end)
  reader.read(header.catalog).utf8_lossy()
}

test "a file has the layout that's documented" {
  write_sample()
  bytes = Fs.files["tape"]
  expect bytes[8192..] == "song".bytes
  turn = each(0, 1)
  page = bytes[4096 * turn..]
  expect page[..16] == "splice volume 1\0".bytes
  expect List.filled_by(7, field => page.load_le64(16 + 8 * field))
    == [u64(turn), 7, 8196, 8192, 4, xxh.xxh64("song"), xxh.xxh64(page[..64])]
}

test "either copy of the header is enough" {
  write_sample()
  at = each(0..copy_size)
  first = each(0, page_size)
  Fs.files["tape"][first + at] ^= 1
  expect read_catalog() == "song"

  Fs.files["tape"][page_size - first + at] ^= 1
  if at < signature.size {
    expect read_catalog() fails OpenError.not_a_volume
  } else {
    expect read_catalog() fails OpenError.damaged
  }
}

test "a copy isn't in a file that ends before the copy does" {
  write_sample()
  second = decode(Fs.files["tape"])
  size = each(0, page_size - 1, page_size, page_size + copy_size - 1, page_size + copy_size)
  expect second.is_copy_in(Fs.files["tape"][..size]) == (size == page_size + copy_size)
}

test "a record is refused if it's changed, out of bounds or read more than the file could hold" {
  write_sample()
  file = io.open("tape")
  song = decode(Fs.files["tape"]).catalog
  (start, end) = each((8193, 8200), (8190, 8195))
  var reader = Reader.new(file, start, end)
  expect reader.read(song) fails OpenError.damaged

  reader = Reader.new(file, 8192, 8199)
  expect reader.read(song) == "song".bytes
  expect reader.read(song) fails OpenError.damaged

  Fs.files["tape"][8195] = 'k'
  expect read_catalog() fails OpenError.damaged
}
