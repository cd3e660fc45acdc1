// Loads the latest save in a file.
import grants
import io
import ./address { Address }
import ./catalog { Catalog }
import ./disk { Cell, Disk }
import ./file_start
import ./header
import ./known_files { KnownFiles }
import ./labels { Label, Labels }
import ./records { OpenError, Reader }
import ./saved_tree
import ./tree { Tree }
import ./proofs/shapes { total_blocks, total_count }

// The parts of a Volume, whose claims `load` proves of them.
pub data Loaded { disk: Disk, trees: Map<Text, Tree>, labels: Labels, files: KnownFiles }

pub fn load(take folder: grants.Readable, name: Str) -> Loaded fails OpenError | io.Error {
  claim if succeeds { are_all_of(result.trees, result.disk) }
  claim if succeeds {
    result.labels.is_valid() and are_on_bytes(result.labels, result.trees)
  }

  file = folder.open(name)
  address = Address.of(folder, name)
  latest = header.decode(file_start.by_handle((at, edit into) => file.read_at(at, edit into)))
  if file.size() < latest.end { fail OpenError.damaged }
  var reader = Reader.new(file, header.records_start, latest.end)
  (catalog, roots) = Catalog.decode(reader.read(latest.catalog))

  var disk = Disk.new(catalog.block_count, catalog.block_size), trees = Map<Text, Tree>()
  for index, recording in catalog.recordings {
    invariant are_all_of(trees, disk)

    if trees.has(recording.name) { fail OpenError.damaged }
    trees[recording.name] = saved_tree.load(roots[index], recording.height, edit reader, edit disk)
  }

  labels = labels_of(catalog, trees)
  Loaded { disk, trees, labels, files: KnownFiles.of_opened(latest, address) }
}

// Adds the labels in order of number, as they were first added.
fn labels_of(catalog: Catalog, trees: Map<Text, Tree>) -> Labels fails OpenError {
  claim if succeeds { result.is_valid() and are_on_bytes(result, trees) }

  var labels = Labels.new()
  for saved in catalog.labels {
    invariant labels.is_valid() and are_on_bytes(labels, trees)

    recording = catalog.recordings.get(saved.recording) else fail :damaged
    if saved.position >= trees[recording.name].size() { fail :damaged }
    if not labels.issued < saved.number <= catalog.labels_made { fail :damaged }
    labels.skip_through(saved.number - 1)
    _ = labels.add(recording.name, saved.position, saved.text)
  }

  labels.skip_through(catalog.labels_made)
  labels
}

// Whether the trees are packed, and are all that has been put on the disk.
pub spec fn are_all_of(trees: Map<Text, Tree>, disk: Disk) -> Bool {
  (every cell: Cell { total_count(trees, cell) == disk.count(cell) })
    and total_blocks(trees) + disk.free() == disk.block_count
    and (every _, recording in trees { recording.is_packed(disk) })
    and disk.data_writes == 0
    and disk.node_writes == 0
}

pub spec fn are_on_bytes(labels: Labels, trees: Map<Text, Tree>) -> Bool {
  every label: Label {
    if labels.place(label) is some(at) {
      trees.get(at.recording) is some(recording) and 0 <= at.position < recording.sound().size
    }
  }
}
