// Saves to files whose headers have false contents and true checksums.
import system { FakeDisk }
import xxh
import ../splice { Volume }
import ./samples { folder, open, save_text, text_of }

with Fs, Disk, FileInfo, FileControl = FakeDisk.new()

// In the order that a copy of the header has them.
type Field = turn | stamp | end | catalog_offset | catalog_length | catalog_checksum

fn forge(page: Int, field: Field, value: u64) {
  edit header = Fs.files["day"][4096 * page..]
  header.store_le64(16 + 8 * Int(field), value)
  header.store_le64(64, xxh.xxh64(header[..64]))
}

fn expect_refused_or_saved(edit volume: Volume) {
  before = copy Fs.files
  _ = volume.save(folder(), "day") catch :not_ours {
    expect Fs.files == before
    return
  }

  expect text_of(open("day"), "a") == text_of(volume, "a")
}

test "a save to a file whose length is forged is refused, or opens as saved" {
  var volume = save_text("tweet", "day")
  end: u64 = each(0, 1, 8192, 1 << 56)
  for page in 0..2 { forge(page, :end, end) }
  expect_refused_or_saved(edit volume)
}
