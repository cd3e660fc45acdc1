import ./audit

fn stored(edit disk: Disk, bytes: [u8]) -> Tree {
  var batch = Batch.new(disk)
  tree = Draft.of_bytes(bytes, disk).finish(edit batch)
  disk.apply(batch)
  tree
}

fn counting(size: Int) -> List<u8> { List.filled_by(size, n => u8(n % 251)) }

test "new bytes go into full blocks" {
  var disk = Disk.new(100, 40)
  tree = stored(edit disk, counting(130))
  contents = audit.contents_of(disk, tree)
  expect contents.bytes == counting(130) and contents.sizes == [40, 40, 40, 10]
  expect stored(edit disk, []).root is none
}

test "a tree that's split anywhere and put together again has the blocks that it had" {
  var disk = Disk.new(100, 40), batch = Batch.new(disk)
  first = stored(edit disk, counting(410))
  var draft = Draft.of_tree(first, disk, edit batch)
  rest = draft.split_off(each(0..=410), edit batch)
  draft.append(rest, edit batch)
  second = draft.finish(edit batch)
  disk.apply(batch)

  contents = audit.contents_of(disk, second)
  expect contents.bytes == counting(410) and contents.sizes == List.filled(10, 40) + [10]
  expect disk.data_writes <= 11 + 1
  audit.expect_only_used(disk, contents.blocks)
}

test "blocks that meet are merged exactly when they fit in one" {
  var disk = Disk.new(100, 40), batch = Batch.new(disk)
  size = each(24, 25, 26)
  left = stored(edit disk, counting(415))
  right = stored(edit disk, counting(size))
  var draft = Draft.of_tree(left, disk, edit batch)
  draft.append(Draft.of_tree(right, disk, edit batch), edit batch)
  joined = draft.finish(edit batch)
  disk.apply(batch)

  contents = audit.contents_of(disk, joined)
  expect contents.bytes == counting(415) + counting(size)
  expect contents.sizes[10..] == if size <= 25 { [15 + size].list() } else { [15, size].list() }
  audit.expect_only_used(disk, contents.blocks)
}
