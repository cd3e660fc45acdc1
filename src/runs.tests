import ./audit

// Builds a tree with one block for each of the bytes 0, 1, 2 and so on.
fn counting_tree(edit disk: Disk, count: Int) -> Tree {
  var batch = Batch.new(disk)
  blocks = List.filled_by(count, n => {
    Entry { block: batch.write(disk, :data_block, [u8.wrap(n)]), size: 1 }
  })

  built = build(if count > 0 { [of_blocks(blocks)] } else { [] }, disk, edit batch)
  disk.apply(batch)
  built
}

fn expect_counting(disk: Disk, built: Tree, count: Int) {
  contents = audit.contents_of(disk, built)
  expect contents.bytes == List.filled_by(count, n => u8.wrap(n))
  audit.expect_only_used(disk, contents.blocks)
}

test "any number of data blocks makes a balanced tree" {
  var disk = Disk.new(1000, each(40, 52, 64))
  count = each(0..=90)
  built = counting_tree(edit disk, count)
  expect_counting(disk, built, count)
}

test "a tree is rebuilt from whatever runs it's opened into" (count: u8, picks: List<(u8, u8)>) {
  var disk = Disk.new(1000, 52), batch = Batch.new(disk)
  first = counting_tree(edit disk, Int(count) + 2)
  root = first.root else panic("it has two blocks")
  var runs: List<Run> = [
    Run.under(root, first.height, disk, edit batch, proof_only(first.shapes[0])),
  ]
  for (run_pick, entry_pick) in picks {
    at = Int(run_pick) % runs.size
    if runs[at].height == 0 { continue }
    run = runs.remove(at)
    runs.replace_range(at, at, run.open(Int(entry_pick) % run.entries.size, disk, edit batch))
  }

  second = build(runs, disk, edit batch)
  disk.apply(batch)
  expect_counting(disk, second, Int(count) + 2)
}
