import random
import system { FakeDisk }
import ./audit
import ./edits

with Fs, system.Disk, FileInfo, FileControl = FakeDisk.new()

// Saves a file that's just the records of one tree, and loads that onto a disk.
fn round_trip(height: Int, edit disk: Disk, fill: fn(edit List<u8>) -> Link fails io.Error) -> Tree
    fails OpenError | io.Error {
  var bytes = List<u8>()
  root = fill(edit bytes)
  Fs.files["tape"] = bytes
  file = io.open("tape")
  var reader = Reader.new(file, 0, file.size())
  load(root, height, edit reader, edit disk)
}

fn add_record(edit out: List<u8>, record: [u8]) -> Location fails io.Error {
  var end: Size = out.size
  records.add(record, edit end, bytes => out.extend(bytes))
}

test "a tree is loaded with the bytes and blocks that it was saved with" (seed: Int, size: u16) {
  var rng = random.new(seed), saved = Disk.new(1000, 40)
  var recording = edits.insert(edit saved, Tree.empty(), 0, rng.bytes(Int(size) % 2000))
  for _ in 0..5 {
    start = rng.below(recording.size() + 1)
    recording = edits.cut(edit saved, recording, start, min(start + 50, recording.size()))
  }

  var disk = Disk.new(saved.used_blocks(), 40)
  loaded = round_trip(recording.height, edit disk, (edit out) => {
    var writer = Writer { end: 0 }
    writer.add_tree(recording, saved, bytes => out.extend(bytes))
  })

  (was, now) = (audit.contents_of(saved, recording), audit.contents_of(disk, loaded, true))
  expect now.bytes == was.bytes and now.sizes == was.sizes
  expect disk.data_writes == 0 and disk.node_writes == 0
  audit.expect_only_used(disk, now.blocks)
}

// A tree that needn't keep the rules. `resized` gives a subtree's link a size of its own.
type Forged = block(Int) | node(List<Forged>) | resized(Int, Box<Forged>)

fn forge(tree: Forged, edit out: List<u8>) -> Link fails io.Error {
  match tree {
    :block(size) => Link { location: add_record(edit out, List.filled(size, u8(1))), size }
    :resized(size, inner) => Link { ..forge(inner.value, edit out), size }
    :node(children) => {
      links = children.map(child => forge(child, edit out))
      var node = List<u8>()
      for link in links { link.encode_to(edit node) }
      Link { location: add_record(edit out, node), size: links.sum(link => link.size) }
    }
  }
}

fn blocks(sizes: [Int]) -> Forged { :node(sizes.map(size => Forged.block(size))) }

fn is_loaded(tree: Forged, height: Int, block_size: Int = 40, block_count: Int = 100) -> Bool {
  var disk = Disk.new(block_count, block_size)
  _ = round_trip(height, edit disk, (edit out) => forge(tree, edit out)) catch OpenError(reason) {
    expect reason == :damaged
    return false
  }

  true
}

test "a data block has from one byte to a block's worth" {
  expect is_loaded(:block(each(1, 40)), 0) and not is_loaded(:block(each(0, 41)), 0)
  expect is_loaded(:resized(9, Box.of(:block(10))), 0)
  expect not is_loaded(:resized(11, Box.of(:block(10))), 0)
}

test "neighbors that would fit in one block are refused, even under different nodes" {
  expect is_loaded(blocks([20, 21]), 1) and not is_loaded(blocks([20, 20]), 1)
  expect is_loaded(:node([blocks([40, 20]), blocks([21, 40])]), 2)
  expect not is_loaded(:node([blocks([40, 20]), blocks([20, 40])]), 2)
}

test "a node has to fit in a block, and be half full unless it's the root" {
  expect not is_loaded(blocks(List.filled(each(0, 1, 4), 40)), 1)
  (two, three) = (blocks([64, 64]), blocks([64, 64, 64]))
  expect is_loaded(:node([three, three]), 2, block_size: 64)
  expect not is_loaded(:node([three, two]), 2, block_size: 64)
}

test "a tree's counts and height have to be true, and its blocks have to fit on the disk" {
  tree = blocks([40, 40])
  expect not is_loaded(:resized(each(79, 81), Box.of(tree)), 1)
  expect not is_loaded(tree, each(0, 2, 32))
  expect is_loaded(tree, 1, block_count: 3) and not is_loaded(tree, 1, block_count: each(0..3))
}

test "a small file can't make a huge tree by linking to its records many times" {
  var disk = Disk.new(1 << 32, 40)
  expect round_trip(30, edit disk, (edit out) => {
    var link = forge(:block(40), edit out)
    for _ in 0..30 {
      var node = List<u8>()
      for _ in 0..2 { link.encode_to(edit node) }
      link = Link { location: add_record(edit out, node), size: 2 * link.size }
    }

    link
  }) fails OpenError.damaged
}

// Returns a tree of about this height, which now and then breaks a rule.
fn some_tree(edit rng: random.Rng, height: Int) -> Forged {
  if rng.chance(0.01) {
    return :resized(rng.below(100), Box.of(some_tree(edit rng, height)))
  }

  if height == 0 or rng.chance(0.01) {
    return :block(if rng.chance(0.1) { rng.below(70) } else { 33 + rng.below(32) })
  }

  count = if rng.chance(0.1) { rng.below(7) } else { 3 + rng.below(3) }
  :node(List.filled_by(count, _ => some_tree(edit rng, height - 1)))
}

test "a forged tree is refused, or passes the audit and can be edited" (seed: Int) {
  var rng = random.new(seed), disk = Disk.new(200, 64)
  height = rng.below(4)
  forged = some_tree(edit rng, height)
  loaded = round_trip(
    height,
    edit disk,
    (edit out) => forge(forged, edit out),
  ) catch OpenError(reason) {
    expect reason == :damaged
    return
  }

  contents = audit.contents_of(disk, loaded, true)
  audit.expect_only_used(disk, contents.blocks)
  for at in 1..contents.sizes.size { expect contents.sizes[at - 1] + contents.sizes[at] > 64 }
  rest = edits.cut(edit disk, loaded, loaded.size() / 3, loaded.size() / 2)
  audit.expect_only_used(disk, audit.contents_of(disk, rest, true).blocks)
}
