import ./edits

test "a new file's size is known without laying it out" (sizes: List<u16>, padding: u16) {
  var disk = Disk.new(1 << 20, 64), trees = Map<Text, Tree>()
  for number, size in sizes.first_items(4) {
    trees["{number}"] = edits.insert(edit disk, Tree.empty(), 0, List.filled(size % 3000, u8(1)))
  }

  next = Save { stamp: Stamp(1), disk, trees, listing: List.filled(padding, u8(0)) }
  expect next.size_of_new_file() == next.plan(Writer { end: header.records_start }).end
}
