// Saves a volume's recordings and labels to a file.
import grants
import io
import ./catalog { Catalog }
import ./disk { Disk }
import ./header { Header, Stamp }
import ./known_files { Address, KnownFiles, SaveError }
import ./labels { Labels }
import ./records { Location }
import ./saved_tree { Writer }
import ./tree { Tree }

// What a save writes. `listing` is its encoded Catalog.
type Contents { disk: read Disk, trees: read Map<Text, Tree>, listing: List<u8> }

// Where its records go.
type Layout { catalog: Location, end: Size }

// Returns how many bytes it wrote.
pub fn save(
  folder: grants.Writable,
  name: Str,
  disk: Disk,
  trees: Map<Text, Tree>,
  labels: Labels,
  edit files: KnownFiles,
) -> Size fails SaveError | io.Error {
  proved require labels.is_valid()

  address = Address.of(folder.readable, name)
  previous = files.header_at(folder.readable, address)
  listing = Catalog.of(disk, trees, labels) else fail io.Error { path: name, reason: :too_large }
  contents = Contents { disk, trees, listing: listing.encoded() }

  // The header comes first and covers the rest, so it takes a trial run to work it out.
  start = Writer { end: header.records_start }
  layout = contents.write(start, _ => {})

  // A save that fails may still have reached the file, which mustn't stop it being tried again.
  stamp = Stamp(Random.bytes(8).load_le64(0))
  files.add(stamp, address)
  header.write_file(
    folder,
    name,
    Header { stamp, end: layout.end, catalog: layout.catalog },
    put => { _ = contents.write(start, put) },
  )

  files.add(stamp, Address.of(folder.readable, name))
  if previous is some(replaced) { files.forget(replaced.stamp) }
  layout.end
}

// Passes the trees' records to `put`, then the catalog, and then zeros to the end of the page.
fn Contents.write(self, take writer: Writer, put: fn([u8]) fails io.Error) -> Layout
    fails io.Error {
  var record = copy @listing
  for _, recording in @trees {
    writer.add_tree(recording, @disk, put).encode_to(edit record)
  }

  catalog = records.add(record, edit writer.end, put)
  end = header.padded(writer.end)
  put(List.filled(end - writer.end, u8(0)))
  Layout { catalog, end }
}
