import ./edits

test "a new file's size is known without laying it out" (sizes: List<u16>, padding: u16) {
  var disk = Disk.new(1 << 20, 64), trees = Map<Text, Tree>()
  for number, size in sizes.first_items(4) {
    trees["{number}"] = edits.insert(edit disk, Tree.empty(), 0, List.filled(size % 3000, u8(1)))
  }

  next = Save { stamp: Stamp(1), disk, trees, encoded_catalog: List.filled(padding, u8(0)) }
  expect next.size_of_new_file() == next.plan(:create).header.end
}

// Only a sparse file can be as long as some of these, and a fake disk has none.
test "a save is appended only if the file stays small, however long it was" (end: Size) {
  disk = Disk.new(10, 64)
  trees = Map<Text, Tree>()
  next = Save { stamp: Stamp(1), disk, trees, encoded_catalog: "songs".bytes }
  new = next.plan(:create).header
  planned = next.plan_append(Header { ..new, end })
  expect (planned is not none) == ((end + 5).round_up(4096) <= 2 * new.end + 1_000_000)
}
