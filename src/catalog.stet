// The record that ends each save. It's a Catalog in Stet's binary format, and then a link to each
// recording's root.
import bytes { Bytes }
import ./disk { BlockCount, BlockSize, Disk }
import ./labels { Labels }
import ./records { OpenError }
import ./saved_tree { Height, Link }
import ./tree { Tree }

// A forged count near the largest Int would make `add_label` overflow. Reaching this one honestly
// would take over a century, at a label each nanosecond.
type LabelCount = Int where 0 <= it <= 1 << 62

pub data Catalog {
  block_size: BlockSize,
  block_count: BlockCount,
  recordings: List<Recording>,

  // These are in order of number.
  labels: List<SavedLabel>,
  labels_made: LabelCount,
}

Catalog is Bytes { is_saved = true }

pub data Recording { name: Text, height: Height }

// `recording` is an index in the catalog's list.
pub data SavedLabel { number: Int, text: Text, recording: Size, position: Size }

// Lists the recordings in the order that the map has them. Returns none if the labels' count is
// more than a file may have.
pub fn Catalog.of(disk: Disk, trees: Map<Text, Tree>, labels: Labels) -> Catalog? {
  proved require labels.is_valid()

  labels_made = try LabelCount.of(labels.issued)
  var recordings = List<Recording>(), saved = List<SavedLabel>()
  for name, stored in trees {
    for mark in labels.within(name, 0, stored.size()) {
      saved.push(SavedLabel {
        number: mark.label.number,
        text: mark.text,
        recording: recordings.size,
        position: mark.position,
      })
    }

    recordings.push(Recording { name, height: stored.height })
  }

  saved.sort_by_int(label => label.number)
  Catalog {
    block_size: disk.block_size,
    block_count: disk.block_count,
    recordings,
    labels: saved,
    labels_made,
  }
}

// Returns the record's start. The links go after it.
pub fn Catalog.encoded(self) -> List<u8> { bytes.encode(self) }

pub fn Catalog.decode(record: [u8]) -> (Catalog, List<Link>) fails OpenError {
  var at = 0
  catalog = bytes.try_decode_at<Catalog>(record, edit at) else fail :damaged
  roots = saved_tree.decode_links(record[at..])
  if roots.size != catalog.recordings.size { fail :damaged }
  (catalog, roots)
}
