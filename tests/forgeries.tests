// Saves to files whose headers have false contents and true checksums.
import system { FakeDisk }
import xxh
import ../splice { Volume }
import ./samples { folder, open, save_text, text_of }

with Fs, Disk, FileInfo, FileControl = FakeDisk.new()

// In the order that a copy of the header has them.
type Field = turn | stamp | end | catalog_offset | catalog_length | catalog_checksum

fn forge(page: Page, field: Field, value: u64) {
  edit header = Fs.files["day"][4096 * page..]
  header.store_le64(16 + 8 * Int(field), value)
  header.store_le64(64, xxh.xxh64(header[..64]))
}

fn expect_refused_or_saved(edit volume: Volume) {
  before = copy Fs.files
  _ = volume.save(folder(), "day") catch :not_ours {
    expect Fs.files == before
    return
  }

  expect text_of(open("day"), "a") == text_of(volume, "a")
}

test "a save to a file whose length is forged is refused, or opens as saved" {
  var volume = save_text("tweet", "day")
  end: u64 = each(0, 1, 8192, 1 << 56)
  for page in 0..2 { forge(page, :end, end) }
  expect_refused_or_saved(edit volume)
}

// A value that's near the true one gets further than one that's anything at all.
type Value = exactly(u64) | off_by(i16)
type Page = Int where 0 <= it <= 1
type Forgery { pages: List<Page>, field: Field, value: Value }

test "whatever a header says, a save is refused or opens as saved" (
  forgeries: List<Forgery>,
  is_opened_after: Bool,
) {
  var volume = save_text("tweet", "day")
  Fs.files["day"].grow_by(20_000, 0)
  for forgery in forgeries.first_items(3) {
    for page in forgery.pages {
      was = Fs.files["day"].load_le64(4096 * page + 16 + 8 * Int(forgery.field))
      forge(page, forgery.field, match forgery.value {
        :exactly(value) => value
        :off_by(change) => was +% u64.wrap(change)
      })
    }
  }

  if is_opened_after {
    volume = open("day") catch :damaged { return }
  }

  volume.append("a", "!")
  expect_refused_or_saved(edit volume)
}
