// A recording's tree as records in a file, one for each block.
//
// A data block's record has just the bytes that were in use when it was saved. A node's record is a
// link to each of its children. The file has no block numbers, so blocks get new ones as they're
// loaded, and a file needs no room for those that are free.
import cursor { Cursor }
import io
import ./disk { Block, Disk }
import ./records { Location, OpenError, Put, Reader }
import ./runs { Run }
import ./tree { Entry, Tree }
import ./proofs/seams
import ./proofs/shapes { Shape, is_traded, leaves }

// A subtree's record, and then the number of bytes beneath it as a little-endian u64. That can be
// less than a data block's record has, since a cut can shorten a block without writing it.
pub data Link { location: Location, size: Size }

pub const link_size = records.location_size + 8

// An empty recording's link is all zeros.
const no_root = Link { location: Location { offset: 0, length: 0, checksum: 0 }, size: 0 }

// This is the bound by a disk's blocks, and not the looser one by bytes. src/tree.stet has both.
pub type Height = Int where 0 <= it <= 32

pub fn Link.encode_to(self, edit out: List<u8>) {
  @location.encode_to(edit out)
  out.put_le64(u64(@size))
}

pub fn decode_links(bytes: [u8]) -> List<Link> fails OpenError {
  var input = cursor.new(bytes), links = List<Link>()
  while not input.is_at_end() {
    location = records.next_location(edit input)
    links.push(Link { location, size: records.next_size(edit input) })
  }

  links
}

pub type Placed = List<(Block, Location)>

// Lays out the records of one save, from `end` on.
pub data Writer {
  end: Size,

  // Whether the file already has the blocks whose locations the disk knows.
  is_appending: Bool = false,

  // The blocks that it has added.
  placed: Placed = [],
}

// Passes a tree's records to `put`, and returns the link to its root.
pub fn Writer.add_tree(edit self, recording: Tree, disk: Disk, put: Put) -> Link fails io.Error {
  root = recording.root else return no_root
  Link { location: @add_subtree(root, recording.height, disk, put), size: root.size }
}

// allow(deep-input): A tree has at most 32 levels, as the top of src/tree.stet explains.
fn Writer.add_subtree(edit self, top: Entry, height: Size, disk: Disk, put: Put) -> Location
    fails io.Error {
  decreases height

  // An edit rewrites every node above a block that it changes, so if this one is as it was saved,
  // then so is all beneath it.
  if @is_appending and disk.location(top.block) is some(saved) { return saved }

  bytes = disk.bytes_of(top.block)
  location = if height == 0 {
    records.add(bytes[..top.size], edit @end, put)
  } else {
    var node = List<u8>()
    for child in tree.decode_node(bytes) {
      Link { location: @add_subtree(child, height - 1, disk, put), size: child.size }.encode_to(
        edit node
      )
    }

    records.add(node, edit @end, put)
  }

  @placed.push((top.block, location))
  location
}

// Copies a tree from a file to the disk. It fails as damaged unless the tree keeps every rule that
// one made by edits would.
pub fn load(root: Link, height: Height, edit reader: Reader, edit disk: Disk) -> Tree
    fails OpenError | io.Error {
  claim if succeeds {
    is_traded([], result.shapes, old disk, disk) and result.is_packed(disk)
  }

  claim disk.data_writes == old disk.data_writes and disk.node_writes == old disk.node_writes

  if root == no_root and height == 0 { return Tree.empty() }
  var top = Run.empty(height)
  load_subtree(root, 2, edit top, edit reader, edit disk)
  loaded = Tree.new(top.entries[0], height, top.shapes)

  proof shapes.stored_are_on(loaded.shapes, disk)
  proof shapes.none_are_loose(loaded.shapes[0])
  if not are_packed(loaded.block_sizes(disk), disk.block_size) { fail OpenError.damaged }
  loaded
}

fn are_packed(sizes: [Size], block_size: Int) -> Bool {
  (sizes.all(size => size <= block_size))
    and every at in 1..sizes.size { sizes[at - 1] + sizes[at] > block_size }
}

// Loads a subtree of the run's height, and adds it to the run. If its top is a node, that needs at
// least `fewest` children.
// allow(deep-input): Each call goes a level down, and a Height is at most 32.
fn load_subtree(link: Link, fewest: Int, edit run: Run, edit reader: Reader, edit disk: Disk)
    fails OpenError | io.Error {
  proved require fewest >= 2
  decreases run.height
  claim run.height == old run.height
  claim if succeeds {
    run.entries.size == old run.entries.size + 1
      and is_traded(old run.shapes, run.shapes, old disk, disk)
  }

  claim disk.data_writes == old disk.data_writes and disk.node_writes == old disk.node_writes

  var record = reader.read(link.location)
  if run.height == 0 {
    if not 0 < link.size <= record.size <= disk.block_size { fail OpenError.damaged }
    spec bytes = record
    block = disk.load(record, link.location) else fail OpenError.damaged
    spec shape = Shape.data(block, bytes, link.size)
    return run.push(Entry { block, size: link.size }, proof_only(shape))
  }

  links = decode_links(record)
  if not fewest <= links.size <= tree.max_children(disk.block_size) { fail OpenError.damaged }
  var children = Run.empty(run.height - 1)
  for done, child in links {
    invariant children.height == run.height - 1 and children.entries.size == done
    invariant is_traded([], children.shapes, old disk, disk)

    load_subtree(child, tree.min_children(disk.block_size), edit children, edit reader, edit disk)
  }

  if children.size != link.size { fail OpenError.damaged }
  var node = List<u8>()
  tree.encode_node(children.entries, edit node)
  spec bytes = node
  block = disk.load(node, link.location) else fail OpenError.damaged
  spec shape = Shape.node(block, bytes, children.entries, children.shapes)
  proof shapes.joined(run.shapes, [shape])
  proof shapes.sound_of_one(shape)
  run.push(Entry { block, size: link.size }, proof_only(shape))
}
