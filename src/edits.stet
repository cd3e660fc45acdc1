// The edits, on trees. Each uses up the trees that it's given, unless it fails because the disk is
// full, and then it has changed nothing.
import ./disk { Batch, Disk }
import ./draft { Draft }
import ./tree { Tree }

pub fn insert(edit disk: Disk, tree: Tree, at: Int, bytes: [u8]) -> Tree {
  var batch = Batch.new()
  var draft = Draft.of_tree(tree, disk, edit batch)
  rest = draft.split_off(at, edit batch)
  draft.append(Draft.of_bytes(bytes, disk), edit batch)
  draft.append(rest, edit batch)
  edited = draft.finish(edit batch)
  disk.apply(batch)
  edited
}
