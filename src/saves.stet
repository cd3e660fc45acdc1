// Saves a volume's recordings and labels, by appending to a file or by writing it whole.
import grants
import io
import ./address { Address }
import ./appending
import ./catalog { Catalog }
import ./disk { Disk }
import ./header { Header, Stamp }
import ./known_files { KnownFiles, SaveError }
import ./labels { Labels }
import ./locked_file { LockedFile }
import ./new_file
import ./records { Put }
import ./saved_tree { Placed, Writer }
import ./tree { Tree }

// How much larger than twice a new file's size a file may grow.
const slack = 1_000_000

// What a save writes. `listing` is its encoded Catalog.
type Save { stamp: Stamp, disk: read Disk, trees: read Map<Text, Tree>, listing: List<u8> }

// Returns how many bytes it wrote.
pub fn save(
  folder: grants.Writable,
  name: Str,
  edit disk: Disk,
  trees: Map<Text, Tree>,
  labels: Labels,
  edit files: KnownFiles,
) -> Size fails SaveError | io.Error {
  proved require labels.is_valid()
  claim disk.has_blocks_of(old disk)

  address = Address.of(folder.readable, name)
  previous = files.header_at(folder.readable, address)
  listing = Catalog.of(disk, trees, labels) else fail io.Error { path: name, reason: :too_large }
  stamp = Stamp(Random.bytes(8).load_le64(0))
  next = Save { stamp, disk, trees, listing: listing.encoded() }

  (written, placed) = if previous is some(last) {
    locked_file.with_lock(folder, name, last, file => {
      if files.is_latest(last.stamp) and file.has_end() and next.plan_after(last) is some(planned) {
        next.append(file, planned, edit files)
      } else {
        next.rewrite(file, address, edit files)
      }
    })
  } else {
    next.create(folder, address, edit files)
  }

  files.set_latest(stamp, previous?.stamp)
  disk.set_locations(placed)
  written
}

// These three return how many bytes they wrote, and where they put each block that they wrote. Each
// notes its header first. A save that fails may still have reached the file, which mustn't stop it
// being tried again.

fn Save.create(
  self,
  folder: grants.Writable,
  address: Address,
  edit files: KnownFiles,
) -> (Size, Placed) fails SaveError | io.Error {
  var writer = Writer { end: header.records_start }
  planned = @plan(writer)
  files.add(planned, address)
  new_file.create(folder, address.name, planned, put => @write_whole(planned, edit writer, put))

  // The folder behind a link can only be found once the file is in it.
  files.add(planned, Address.of(folder.readable, address.name))
  (planned.end, writer.placed)
}

fn Save.rewrite(self, file: LockedFile, address: Address, edit files: KnownFiles) -> (Size, Placed)
    fails io.Error {
  var writer = Writer { end: header.records_start }
  planned = @plan(writer)
  files.add(planned, address)
  file.rewrite(planned.end, put => @write_whole(planned, edit writer, put))
  (planned.end, writer.placed)
}

fn Save.append(self, file: LockedFile, planned: Header, edit files: KnownFiles) -> (Size, Placed)
    fails io.Error {
  var writer = Writer { end: file.previous.end, is_appending: true }
  files.add_after(planned, file.previous.stamp)
  appending.append(file, planned, put => { _ = @write(edit writer, put) })
  (appending.bytes_written(file.previous, planned), writer.placed)
}

// Returns the header for appending this save, or none if that would make the file too large.
fn Save.plan_after(self, previous: Header) -> Header? fails io.Error {
  limit = 2 * @size_of_new_file() + slack

  // A forged file can open, and yet be so long that adding to its length would overflow.
  if previous.end > limit { return none }
  planned = @plan(Writer { end: previous.end, is_appending: true })
  if planned.end <= limit { planned } else { none }
}

// A header covers all of the records, so it takes a trial run to work one out.
fn Save.plan(self, take writer: Writer) -> Header fails io.Error {
  @write(edit writer, _ => {})
}

// Each block has one link to it, and so does each empty recording.
fn Save.size_of_new_file(self) -> Size {
  links = @disk.used_blocks() + @trees.count((_, recording) => recording.root is none)
  var end = header.records_start + @listing.size + links * saved_tree.link_size
  for _, recording in @trees { end += recording.size() }
  header.padded(end)
}

fn Save.write_whole(self, planned: Header, edit writer: Writer, put: Put) fails io.Error {
  put(planned.pages())
  _ = @write(edit writer, put)
}

// Passes the trees' records to `put`, then the catalog, and then zeros to the end of the page.
fn Save.write(self, edit writer: Writer, put: Put) -> Header fails io.Error {
  var record = copy @listing
  for _, recording in @trees {
    writer.add_tree(recording, @disk, put).encode_to(edit record)
  }

  catalog = records.add(record, edit writer.end, put)
  end = header.padded(writer.end)
  put(List.filled(end - writer.end, u8(0)))
  Header { stamp: @stamp, end, catalog }
}
