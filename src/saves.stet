// Saves a volume's recordings and labels, by appending to a file or by writing it whole.
import grants
import io
import ./address { Address }
import ./appending
import ./catalog { Catalog }
import ./disk { Disk }
import ./header { Header, Stamp }
import ./known_files { Attempt, KnownFiles, SaveError, Way }
import ./labels { Labels }
import ./locked_file { LockedFile }
import ./new_file
import ./records { Put }
import ./saved_tree { Placed, Writer }
import ./tree { Tree }

// How much larger than twice a new file's size a file may grow.
const slack = 1_000_000

// What a save writes.
type Save { stamp: Stamp, disk: read Disk, trees: read Map<Text, Tree>, encoded_catalog: List<u8> }

// How a save will reach its file, and the header that it will have there.
type SavePlan { way: Way, header: Header }

// A save that has reached its file: how many bytes that took, and where each block was put.
type Written { attempt: Attempt, size: Size, placed: Placed }

// Returns how many bytes it wrote.
pub fn save(
  folder: grants.Writable,
  name: Str,
  edit disk: Disk,
  trees: Map<Text, Tree>,
  labels: Labels,
  edit files: KnownFiles,
) -> Size fails SaveError | io.Error {
  proved require labels.is_valid()
  claim disk.has_blocks_of(old disk)

  address = Address.of(folder.readable, name)
  found = files.header_at(folder.readable, address)
  catalog = Catalog.of(disk, trees, labels) else fail io.Error { path: name, reason: :too_large }
  stamp = Stamp(Random.bytes(8).load_le64(0))
  next = Save { stamp, disk, trees, encoded_catalog: catalog.encoded() }

  written = if found is some(previous) {
    locked_file.with_lock(folder, name, previous, file => {
      next.carry_out(folder, address, file, edit files)
    })
  } else {
    next.carry_out(folder, address, none, edit files)
  }

  // Even closing the file can fail, so these wait until that's done, and then change together.
  files.finish(written.attempt, folder.readable)
  disk.set_locations(written.placed)
  written.size
}

// Writes the save to the file that's at the address, or makes one if `existing` is none.
fn Save.carry_out(
  self,
  folder: grants.Writable,
  address: Address,
  existing: read LockedFile?,
  edit files: KnownFiles,
) -> Written fails SaveError | io.Error {
  plan = if existing is some(file) { @plan_over(file, files) } else { @plan(:create) }
  attempt = files.begin(plan.way, plan.header, address)
  var writer = writer_for(plan.way)
  match existing {
    none => new_file.create(folder, address.name, plan.header, put => @fill(plan, edit writer, put))
    some(file) if plan.way is :append(_) =>
      appending.append(file, plan.header, put => @fill(plan, edit writer, put))
    some(file) => file.rewrite(plan.header.end, put => @fill(plan, edit writer, put))
  }

  Written { attempt, size: plan.bytes_written(), placed: writer.placed }
}

// Chooses between appending to a file and rewriting it.
fn Save.plan_over(self, file: LockedFile, files: KnownFiles) -> SavePlan fails io.Error {
  can_append = files.is_latest(file.previous.stamp) and file.has_end()
  if can_append and @plan_append(file.previous) is some(plan) { return plan }
  @plan(:rewrite(file.previous))
}

// Returns none if appending would make the file too large.
fn Save.plan_append(self, previous: Header) -> SavePlan? fails io.Error {
  limit = 2 * @size_of_new_file() + slack

  // A forged file can open, and yet be so long that adding to its length would overflow.
  if previous.end > limit { return none }
  plan = @plan(:append(previous))
  if plan.header.end <= limit { plan } else { none }
}

// A header covers all of the records, so it takes a trial run to work one out.
fn Save.plan(self, way: Way) -> SavePlan fails io.Error {
  var writer = writer_for(way)
  SavePlan { way, header: @write_records(edit writer, _ => {}) }
}

fn writer_for(way: Way) -> Writer {
  match way {
    :create | :rewrite(_) => Writer { end: header.records_start }
    :append(previous) => Writer { end: previous.end, is_appending: true }
  }
}

fn SavePlan.bytes_written(self) -> Size {
  match @way {
    :create | :rewrite(_) => @header.end
    :append(previous) => appending.bytes_written(previous, @header)
  }
}

// Each block has one link to it, and so does each empty recording.
fn Save.size_of_new_file(self) -> Size {
  links = @disk.used_blocks() + @trees.count((_, recording) => recording.root is none)
  var end = header.records_start + @encoded_catalog.size + links * saved_tree.link_size
  for _, recording in @trees { end += recording.size() }
  header.padded(end)
}

// Passes the save's records to `put`, after the header's pages if it writes the whole file.
fn Save.fill(self, plan: SavePlan, edit writer: Writer, put: Put) fails io.Error {
  if plan.way is not :append(_) { put(plan.header.pages()) }
  _ = @write_records(edit writer, put)
}

// Passes the trees' records to `put`, then the catalog, and then zeros to the end of the page.
fn Save.write_records(self, edit writer: Writer, put: Put) -> Header fails io.Error {
  var record = copy @encoded_catalog
  for _, recording in @trees {
    writer.add_tree(recording, @disk, put).encode_to(edit record)
  }

  catalog = records.add(record, edit writer.end, put)
  end = header.padded(writer.end)
  put(List.filled(end - writer.end, u8(0)))
  Header { stamp: @stamp, end, catalog }
}
