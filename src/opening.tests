// Files that were made by hand, with true checksums and false contents.
import system { FakeDisk }
import ../splice { Volume }
import ./catalog { Recording, SavedLabel }
import ./header { Header, Stamp }
import ./saved_tree { Link }

with Fs, system.Disk, FileInfo, FileControl = FakeDisk.new()

fn label(number: Int, position: Size, recording: Size = 0) -> SavedLabel {
  SavedLabel { number, text: "", recording, position }
}

// Both recordings read "song".
fn sample() -> Catalog {
  Catalog {
    block_size: 40,
    block_count: 2,
    recordings: [Recording { name: "a", height: 0 }, Recording { name: "b", height: 0 }],
    labels: [label(1, 3), label(3, 0, recording: 1), label(4, 3)],
    labels_made: 5,
  }
}

// Opens a file with this catalog, whose record `change` can alter before its checksum is taken.
fn open_forged(forged: Catalog, change: fn(edit List<u8>)) -> Volume fails OpenError | io.Error {
  var end: Size = header.records_start, body = List<u8>(), record = forged.encoded()
  for _ in 0..2 {
    location = records.add("song", edit end, bytes => body.extend(bytes))
    Link { location, size: 4 }.encode_to(edit record)
  }

  change(edit record)
  location = records.add(record, edit end, bytes => body.extend(bytes))
  io.save("forged", Header { stamp: Stamp(1), end, catalog: location }.pages() + body)
  Volume.open(grants.readable("."), "forged")
}

test "a catalog that breaks a rule is refused" {
  expect open_forged(sample(), (edit _) => {}).labels_in("a", 3, 4).map(mark => mark.label.number)
    == [1, 4]

  a = Recording { name: "a", height: 0 }
  forged = each(
    Catalog { ..sample(), block_count: 1 },
    Catalog { ..sample(), recordings: [a, a] },
    Catalog { ..sample(), recordings: [a], labels: [] },
    Catalog { ..sample(), labels_made: 3 },
    Catalog { ..sample(), labels: [label(0, 0)] },
    Catalog { ..sample(), labels: [label(1, 0), label(1, 1)] },
    Catalog { ..sample(), labels: [label(2, 0), label(1, 0)] },
    Catalog { ..sample(), labels: [label(1, 4)] },
    Catalog { ..sample(), labels: [label(1, 0, recording: 2)] },
  )
  expect open_forged(forged, (edit _) => {}) fails OpenError.damaged
}

test "a huge count of labels takes no memory, and isn't saved once it couldn't be opened" {
  most = 1 << 62
  var volume =
    open_forged(Catalog { ..sample(), labels: [label(most, 0)], labels_made: most }, (edit _) => {})
  expect volume.add_label("a", 0, "").number == most + 1
  expect volume.save(grants.fake_folder(), "forged") fails :failed(io.Error {
    reason: :too_large,
    ..,
  })
}

test "whatever a catalog's bytes are, it's refused or gives a volume that works" (
  changes: List<(u8, u8)>,
) {
  var volume = open_forged(
    sample(),
    (edit record) => for (at, byte) in changes.first_items(3) { record[at % record.size] = byte },
  ) catch OpenError(reason) {
    expect reason == :damaged
    return
  }

  for name in volume.names() {
    for mark in volume.labels_in(name, 0, volume.size(name)) {
      expect volume.look_up_label(mark.label.number) == :found(mark)
    }

    expect volume.read(name, 0, volume.size(name)).size == volume.size(name)
    _ = volume.cut(name, 0, volume.size(name) / 2)
  }

  _ = volume.save(grants.fake_folder(), "forged")
  expect Volume.open(grants.readable("."), "forged").names() == volume.names()
}
