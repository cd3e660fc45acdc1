// Runs the package beside plain arrays, and checks the rules of NOTES.md after every step.
import grants
import random { Rng }
import system { FakeDisk }
import ./src/audit
import ./src/runs
import ./tests/model { Model, Step }

// The package and the plain version. `labels` has the package's handles, from number 1 on.
type Pair {
  volume: Volume,
  plain: Model = Model {},
  labels: List<Label> = [],
  was_opened: Bool = false,
}

// Takes a step in the package, and returns the labels that it reports as removed.
fn Pair.edit_volume(edit self, step: Step) -> List<Mark> {
  match step {
    :create(name) => @volume.create(name)
    :delete(name) => return @volume.delete(name)
    :insert(name, at, bytes) => @volume.insert(name, at, bytes)
    :overwrite(name, at, bytes) => @volume.overwrite(name, at, bytes)
    :cut(name, start, end) => return @volume.cut(name, start, end)
    :move(name, start, end, to) => @volume.move(name, start, end, to)
    :split(name, at, new_name) => @volume.split(name, at, new_name)
    :join(name, other) => @volume.join(name, other)
    :add_label(name, at) => @labels.push(@volume.add_label(name, at, "{@labels.size + 1}"))
    :remove_label(number) => if @volume.remove_label(@labels[number - 1]) is some(mark) {
      return [mark]
    }
  }

  []
}

// Returns what the package should say of each label that the plain version has.
fn Pair.expected_marks(self) -> List<Mark> {
  @plain.places().map(place => Mark {
    label: @labels[place.label - 1],
    text: "{place.label}",
    recording: place.recording,
    position: place.position,
  })
}

// Counts the data blocks that have some byte of a range.
fn blocks_with(sizes: [Size], start: Int, end: Int) -> Int {
  owners = List.filled_by(sizes.size, index => List.filled(sizes[index], index)).flatten()
  Set.of(owners[start..end]).size
}

fn most_data_writes(step: Step, before: Volume) -> Int {
  match step {
    :create(_) | :delete(_) | :add_label(_, _) | :remove_label(_) => 0
    :insert(_, _, bytes) => bytes.size.ceil_div(before.disk.block_size) + 2
    :overwrite(name, at, bytes) => blocks_with(before.block_sizes(name), at, at + bytes.size)
    :cut(_, _, _) | :split(_, _, _) => 2
    :join(_, _) => 1
    :move(_, _, _, _) => 6
  }
}

// A generous count of the free blocks that a step could need, for data and nodes together.
fn most_new_blocks(step: Step, block_size: Int) -> Int {
  match step {
    :create(_) | :delete(_) | :add_label(_, _) | :remove_label(_) | :cut(_, _, _) => 0
    :overwrite(_, _, _) => 0
    :insert(_, _, bytes) => 2 * bytes.size.ceil_div(block_size) + 8
    :split(_, _, _) | :join(_, _) => 8
    :move(_, _, _, _) => 16
  }
}

// Returns how many more blocks would be in use after a step, if the disk had room for it.
fn Pair.growth(self, step: Step) -> Int {
  var roomy = Pair { ..self, volume: Volume { ..@volume, disk: disk.enlarged(@volume.disk) } }
  _ = roomy.edit_volume(step)
  roomy.volume.usage().used_blocks - @volume.usage().used_blocks
}

fn Pair.take_step(edit self, step: Step) {
  before = copy @volume
  block_size = before.disk.block_size
  marks_before = @expected_marks()
  reported = @edit_volume(step) catch refusal {
    expect_unchanged(@volume, before)
    if refusal == :disk_full {
      expect before.usage().free_blocks < most_new_blocks(step, block_size)
      expect before.usage().free_blocks
        < @growth(step) + if step is :move(_, _, _, _) { 1 } else { 0 }
    } else {
      expect refusal_of(() => @plain.apply(step)) == refusal
    }

    return
  }

  @plain.apply(step)
  expect @volume.disk.data_writes - before.disk.data_writes <= most_data_writes(step, before)
  if step is :overwrite(_, _, _) {
    expect @volume.usage().used_blocks <= before.usage().used_blocks
  }

  marks = @expected_marks()
  expect reported == marks_before.filter(was => not marks.any(mark => mark.label == was.label))
  @expect_same()
}

fn Pair.expect_same(self) {
  expect_same_recordings(@volume, @plain, @was_opened)
  marks = @expected_marks()
  expect @volume.names().flat_map(name => @volume.labels_in(name, 0, @volume.size(name))) == marks
  for earlier, label in @labels {
    found = marks.first_where(mark => mark.label == label)
    expect label.number == earlier + 1 and @volume.find_label(label) == found
    expect @volume.look_up_label(label.number)
      == (found.map(mark => Lookup.found(mark)) else :removed)
  }

  expect @volume.look_up_label(@plain.labels_made + 1) == :never_made
}

// A Volume has no `==`, since it holds values that only proofs can read.
fn expect_unchanged(volume: Volume, before: Volume) {
  expect volume.disk == before.disk and labels.are_same(volume.labels, before.labels)
  expect roots_of(volume) == roots_of(before)
}

fn roots_of(volume: Volume) -> List<(Text, tree.Entry?, Size)> {
  volume.trees.map((name, stored) => (name, stored.root, stored.height))
}

fn refusal_of(action: fn() fails Refusal) -> Refusal? {
  action() catch refusal { return refusal }
  none
}

fn expect_same_recordings(volume: Volume, plain: Model, was_opened: Bool) {
  expect volume.names() == plain.recordings.keys().sorted()
  var blocks = List<disk.Block>()
  for name, stored in volume.trees {
    bytes = plain.bytes(name)
    contents = audit.contents_of(volume.disk, stored, was_opened)
    expect contents.bytes == bytes
    expect volume.size(name) == bytes.size and volume.read(name, 0, bytes.size) == bytes
    expect volume.block_sizes(name) == contents.sizes
    for n in 1..contents.sizes.size {
      expect contents.sizes[n - 1] + contents.sizes[n] > volume.disk.block_size
    }

    blocks.extend(contents.blocks)
  }

  audit.expect_only_used(volume.disk, blocks)
}

// Nearly always a position in the recording, and often one at an end or close to `near`.
fn some_position(edit rng: Rng, size: Int, near: Int) -> Int {
  match rng.below(40) {
    0 => -1
    1 => size + 1
    2..=3 => 0
    4..=6 => size
    7..=19 => (near + rng.below(90) - 30).clamp(0, size)
    else => rng.below(size + 1)
  }
}

fn some_name(edit rng: Rng) -> Text { ["a", "a", "a", "b", "c"][rng.below(5)] }

fn some_other_name(edit rng: Rng) -> Text { ["a", "b", "b", "c", "c"][rng.below(5)] }

fn some_step(edit rng: Rng, plain: Model) -> Step {
  name = some_name(edit rng)
  if not plain.recordings.has(name) and rng.chance(0.7) { return :create(name) }
  size = plain.recordings.get(name)?.size else 0
  at = some_position(edit rng, size, size)
  near = some_position(edit rng, size, at)
  (start, end) = if rng.chance(0.95) { (min(at, near), max(at, near)) } else { (at, near) }
  match rng.below(62) {
    0 => :create(name)
    1 => :delete(name)
    2..=10 => :cut(name, start, end)
    11..=14 => :split(name, at, some_other_name(edit rng))
    15..=18 => :join(name, some_other_name(edit rng))
    19..=26 => :move(name, start, end, some_position(edit rng, size, near))
    27..=38 => :add_label(name, at)
    39..=40 if plain.labels_made > 0 => :remove_label(1 + rng.below(plain.labels_made))
    41..=48 => {
      count = if rng.chance(0.9) { (end - start).abs() } else { max(size - start, 0) + 1 }
      :overwrite(name, start, rng.bytes(count))
    }
    else => {
      most = [3, 50, 130, 900][rng.below(4)]
      count = rng.below(most)
      :insert(name, at, rng.bytes(count))
    }
  }
}

// Reads part of a recording, and lists its labels. The range often starts or ends at a label or at
// the edge of a block.
fn Pair.expect_some_range(self, edit rng: Rng, name: Str) {
  bytes = @plain.bytes(name)
  marks = @expected_marks().filter(mark => mark.recording == name)
  var edges: List<Int> = [0]
  for size in @volume.block_sizes(name) { edges.push(edges[edges.size - 1] + size) }

  var ends = List.filled_by(2, _ => {
    near = match rng.below(3) {
      0 if not marks.is_empty() => marks[rng.below(marks.size)].position
      1 => edges[rng.below(edges.size)]
      else => rng.below(bytes.size + 1)
    }

    (near + rng.below(3) - 1).clamp(0, bytes.size)
  })

  ends.sort()
  (start, end) = (ends[0], ends[1])
  expect @volume.read(name, start, end) == bytes[start..end]
  expect @volume.labels_in(name, start, end) == marks.filter(mark => start <= mark.position < end)
}

fn run_steps(seed: Int, steps: Int, block_count: BlockCount, block_size: BlockSize) {
  var rng = random.new(seed), pair = Pair { volume: Volume.new(block_count, block_size) }
  for _ in 0..steps {
    step = some_step(edit rng, pair.plain)
    pair.take_step(step)
    for name in pair.volume.names() { pair.expect_some_range(edit rng, name) }
  }
}

// These give nodes of 3, 4 and 5 children, so that a few thousand bytes make a tall tree.
type SmallBlock = Int where it == 40 or it == 53 or it == 64

test "edits keep every rule" (seed: Int, block_size: SmallBlock) {
  run_steps(seed, 92, 100_000, block_size)
}

test "edits keep every rule on a disk that fills up" (seed: Int, block_count: u8) {
  run_steps(seed, 92, Int(block_count) % 64, 40)
}

test "every cut and overwrite works on a full disk" (seed: Int, block_size: SmallBlock) {
  var rng = random.new(seed), pair = Pair { volume: Volume.new(90, block_size) }
  pair.take_step(:create("a"))
  for _ in 0..25 {
    at = rng.below(pair.volume.size("a") + 1)
    pair.take_step(:insert("a", at, rng.bytes(150)))

    // A recording of one byte takes exactly one block.
    var full = copy pair
    for n in 0..pair.volume.usage().free_blocks {
      for step in [Step.create("{n}"), :insert("{n}", 0, [1])] {
        _ = full.edit_volume(step)
        full.plain.apply(step)
      }
    }

    start = rng.below(pair.volume.size("a") + 1)
    cut = Step.cut("a", start, min(start + rng.below(100), pair.volume.size("a")))
    expect full.volume.usage().free_blocks == 0
    full.take_step(:overwrite("a", start, rng.bytes(rng.below(pair.volume.size("a") - start + 1))))
    full.take_step(cut)
    pair.take_step(cut)
  }
}

// Positions at and beside the edges of `uneven_pair`'s blocks, and within them.
const places: List<Int> = [0, 1, 9, 10, 11, 30, 49, 50, 51, 65, 75, 76, 90, 99, 100]

fn uneven_pair() -> Pair {
  var pair = Pair { volume: Volume.new(100, 40) }
  bytes = List.filled_by(145, n => u8(n))
  for step in [Step.create("a"), :insert("a", 0, bytes), :cut("a", 10, 40), :cut("a", 75, 90)] {
    pair.take_step(step)
  }

  expect pair.volume.block_sizes("a") == [10, 40, 25, 25]
  for at in [0, 9, 10, 29, 30, 50, 75, 99] { pair.take_step(:add_label("a", at)) }
  pair
}

test "every move within a few uneven blocks keeps every rule" {
  var pair = uneven_pair()
  pair.take_step(:move("a", each(places), each(places), each(places)))
}

test "every overwrite within a few uneven blocks keeps every rule" {
  var pair = uneven_pair()
  pair.take_step(:overwrite("a", each(0..=101), List.filled(each(places), u8(255))))
}

test "a long run of edits keeps every rule, with blocks of a real size too" {
  run_steps(7, 1725, 100_000, each(40, 512, 4096))
}

// Returns the pair with the volume that's in a file, which has to be what this one has.
fn Pair.reopened(self, name: Str) -> Pair {
  opened = Pair { ..self, volume: Volume.open(grants.readable("."), name), was_opened: true }
  opened.expect_same()
  expect opened.volume.usage() == Usage { ..@volume.usage(), data_writes: 0, node_writes: 0 }
  expect opened.volume.disk.block_size == @volume.disk.block_size
  opened
}

test "saving and opening between edits keeps every rule" (
  seed: Int,
  block_size: SmallBlock,
  is_small: Bool,
) with Fs, system.Disk, FileInfo, FileControl = FakeDisk.new() {
  var rng = random.new(seed)
  var pair = Pair { volume: Volume.new(if is_small { 40 } else { 100_000 }, block_size) }
  for _ in 0..15 {
    for _ in 0..rng.below(12) { pair.take_step(some_step(edit rng, pair.plain)) }
    name = if rng.chance(0.8) { "main" } else { "spare" }
    _ = pair.volume.save(grants.fake_folder(), name)
    opened = pair.reopened(name)
    if rng.chance(0.3) {
      pair = opened

      // The opened volume has no right to the other file.
      _ = Fs.files.swap_remove(if name == "main" { "spare" } else { "main" })
    }
  }
}

const huge_block = 16_384

// Returns a volume whose "tape" starts with `size` bytes that take no memory and can't be read.
fn hollow_tape(size: Int) -> Volume {
  var volume = Volume.new(1 << 20, huge_block), batch = disk.Batch.new(volume.disk)
  blocks = List.filled_by(size / huge_block, _ => {
    tree.Entry { block: disk.hollow_block(edit volume.disk), size: huge_block }
  })

  volume.trees["tape"] = runs.build([runs.of_blocks(blocks)], volume.disk, edit batch)
  volume.disk.apply(batch)
  volume
}

test "edits keep bytes and labels across 2^31 and 2^32, and beyond" {
  // The plain version has just the last few blocks, from `base` on. No edit reaches further back.
  base = each(1 << 31, 1 << 32, 1 << 33) - 2 * huge_block
  var rng = random.new(base), volume = hollow_tape(base - 2 * huge_block), plain = Model {}
  var labels = List<Label>()
  sound = rng.bytes(5 * huge_block)
  volume.append("tape", List.filled(2 * huge_block, u8(0)) + sound)
  plain.apply(:create("tape"))
  plain.apply(:insert("tape", 0, sound))
  for round in 0..24 {
    at = List.filled_by(3, _ => rng.below(volume.size("tape") - base - 100)).sorted()
    labels.push(volume.add_label("tape", base + at[1], ""))
    plain.apply(:add_label("tape", at[1]))
    match round % 4 {
      0 => {
        volume.insert("tape", base + at[0], sound[..150])
        plain.apply(:insert("tape", at[0], copy sound[..150]))
      }
      1 => {
        lost = volume.cut("tape", base + at[1], base + at[1] + 100)
        expect lost.first()?.position == base + at[1]
        plain.apply(:cut("tape", at[1], at[1] + 100))
      }
      2 => {
        volume.move("tape", base + at[0], base + at[1], base + at[2])
        plain.apply(:move("tape", at[0], at[1], at[2]))
      }
      else => {
        volume.split("tape", base + at[0], "rest")
        expect volume.size("tape") == base + at[0]
        expect volume.find_label(labels[round])?.position == at[1] - at[0]
        volume.join("tape", "rest")
      }
    }

    // This often spans the power of two.
    patch = rng.bytes(at[2] - at[0])
    volume.overwrite("tape", base + at[0], patch)
    plain.apply(:overwrite("tape", at[0], patch))

    end = volume.size("tape")
    expect volume.read("tape", base, end) == plain.bytes("tape")
    marks = plain.places().map(place => {
      Mark {
        label: labels[place.label - 1],
        text: "",
        recording: "tape",
        position: base + place.position,
      }
    })

    expect volume.labels_in("tape", base, end) == marks
    for mark in marks { expect volume.find_label(mark.label) == mark }
  }
}

test "a range of more than 2^32 bytes is moved, split off, joined and cut" {
  silence = (1 << 32) + 5 * huge_block
  padding = List.filled(3 * huge_block, u8(0))
  var volume = hollow_tape(silence - 2 * padding.size)
  volume.append("tape", padding + "song".bytes)
  volume.insert("tape", 0, padding)
  wren = volume.add_label("tape", silence, "wren")
  _ = volume.add_label("tape", silence - 1, "cough")

  volume.move("tape", 1, silence, silence + 4)
  expect volume.read("tape", 1, 5) == "song".bytes and volume.find_label(wren)?.position == 1
  volume.split("tape", 5, "reel")
  expect volume.size("reel") == silence - 1
  volume.join("reel", "tape")
  expect volume.find_label(wren)?.position == silence

  expect volume.cut("reel", 0, silence).map(mark => mark.position) == [silence - 2]
  expect volume.read("reel", 0, volume.size("reel")) == "song".bytes
  expect volume.find_label(wren)?.position == 0 and volume.usage().used_blocks == 1
}
