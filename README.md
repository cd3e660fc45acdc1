# splice
A file system for huge recordings that are edited in the middle. Cut, insert, move, split and join at any byte, and labels follow their sounds. Each recording is a tree on a simulated disk, whose nodes count the bytes beneath them. Any block may be partly filled, so an edit rewrites only the blocks beside it.

Add it to a Stet program with `stet add PATH/TO/THIS/FOLDER lab/splice`, and then:

```stet
import lab/splice { Volume }

fn main() {
  var volume = Volume.new(1_000_000)  // This many blocks, of 4096 bytes each.
  volume.create("dawn")
  volume.append("dawn", "tweet..........trill")
  trill = volume.add_label("dawn", 15, "wren")
  _ = volume.add_label("dawn", 8, "cough")

  for lost in volume.cut("dawn", 5, 14) { Console.print("lost {lost.text}") }  // lost cough
  Console.print(volume.read("dawn", 0, volume.size("dawn")).utf8_lossy())  // tweet.trill
  if volume.find_label(trill) is some(mark) { Console.print("wren at {mark.position}") }  // wren at 6
}
```

demo/main.stet draws the blocks after each kind of edit. Build and run it with `stet build demo/main.stet -o tmp/demo && tmp/demo`.

## Calls
Positions count bytes from 0, and a range runs from `start` up to but not including `end`.

| Call | What it does | Most data blocks written |
|-|-|-|
| `Volume.new(block_count, block_size = 4096)` | Makes an empty disk. A block takes no memory until it's written. | |
| `create(name)`, `delete(name)` | Makes an empty recording, or removes one and returns its labels. | 0 |
| `insert(name, at, bytes)`, `append(name, bytes)` | Adds bytes before the one at `at`, or at the end. | 2 more than the bytes fill |
| `cut(name, start, end)` | Removes a range, and returns the labels that were on it. | 2 |
| `move(name, start, end, to)` | Moves a range to just before the byte that's now at `to`. | 6 |
| `split(name, at, new_name)` | Moves the bytes from `at` on into a new recording. | 2 |
| `join(name, other)` | Moves all of `other` to the end of `name`, and frees its name. | 1 |
| `read(name, start, end)`, `size(name)`, `has(name)`, `names()` | Read the recordings. | |
| `add_label(name, at, text)`, `remove_label(label)` | Puts a `Label` on a byte, or takes it off. | |
| `find_label(label)` | Returns a `Mark` with its text, recording and position, or none if it was removed. | |
| `label.number`, `look_up_label(number)` | Labels are numbered 1, 2, 3 and so on as they're made. A number is `found` with its `Mark`, or was `removed`, or was `never_made`. | |
| `labels_in(name, start, end)` | Returns the marks on a range, in order. | |
| `usage()`, `block_sizes(name)` | Show the blocks used and written, and how full each data block is. | |

An edit also writes a few nodes for each level of the tree, and a day's sound has three levels. A call can fail with a `Refusal`: `no_such_recording`, `name_taken`, `out_of_range`, `into_itself` or `disk_full`. The disk, the names and the labels all live in memory, and nothing is saved.

Use a `Label` only with the volume that made it. Another volume can't tell it from one of its own, and may find or remove an unrelated label. So may a copy of the volume that was made before the label was.

## Speed
bench/main.stet records 24 hours at 48 kHz, which is 8.3 GB with 21,600 labeled songs, and cuts out the silence. Build and run it with `stet build bench/main.stet -o tmp/bench && tmp/bench`. It needs 9 GB of memory, and `tmp/bench 1` does just an hour. These are mean times on one core:

| | 1 hour | 24 hours |
|-|-:|-:|
| Cut 3 seconds | 8 µs | 8 µs |
| Insert 100 bytes, and cut them | 9 µs | 10 µs |
| Split, and join | 11 µs | 16 µs |
| Move a random range, and move it back | 21 µs | 38 µs |

A cut also has to free what it removes, which takes about 3 ms for each GB.

## What's proved
These hold for every sequence of calls, at any size. The claims are in splice.stet.
- **The bytes.** Each edit gives exactly the bytes that it would on a plain array, and leaves other recordings' bytes alone. `read` and `size` return those bytes and their number.
- **Few writes.** No edit writes more data blocks than the table above says.
- **No crumbs.** No two neighboring blocks of a recording would fit in one.
- **Labels.** Each edit moves every label to where its byte went, and `find_label` returns that place. Only `cut`, `delete` and `remove_label` remove labels, and they return just the ones that they removed. A removed label never comes back. `labels_in` lists each label on its range once, in order of position, and oldest first on one byte. Taking a label off keeps the others in order.
- **The labels' tree stays shallow.** A recording's n labels are in a tree of at most 2 × log₂(n + 1) + 1 levels, in whatever order they were added or moved.
- **Space.** Every block is either free or in one recording, once, and `usage` counts them so. A cut or a delete is never refused for lack of space.
- **Refusals.** A call that's refused has changed nothing. It's refused if its names or positions are wrong, and otherwise only as `disk_full`, which can't happen with this many blocks free:

| Edit | Free blocks that are always enough | With three levels of 4096-byte blocks |
|-|-|-|
| insert, append | those that the bytes fill, 2 for each node that it takes to list those and two more, and levels + 1 | those that the bytes fill, and about 0.6% and 6 more |
| move | 3 × levels + 6 | 15 |
| split | 2 × levels + 3 | 9 |
| join | levels + 2 | 5 |

The levels are those of nodes in the recording's tree, or for a join the taller one's. Each at least doubles the bytes, so there are never more than 56.

**The proofs stop at calls that return.** That no call panics or runs forever is only tested. Indexes and arithmetic are checked as they run, so a slip there would panic. A panic ends the program, and the recordings with it.

## What's only tested
- **That `disk_full` comes only when blocks run out.** An insert, a split or a join is refused only if it would leave more blocks in use than the disk has, and a move needs at most one more. Spare room in other, partly filled blocks isn't used.
- **That edits are quick.** Nodes stay at least half full, and an edit writes a few nodes for each level.
- **Which refusal** a wrong name or position gets, what `names` returns, and that an empty insert, cut or move, or a move to the same place, writes nothing.

The tests also check the proved rules by other means, and so look for panics:
- Random edits are made on both the package and plain arrays, with tall trees of tiny blocks and on disks that fill up. After each, a separate reader audits the disk, and whole recordings and parts of them are read and their labels listed.
- Cuts are made on full disks, with thousands of tiny blocks and with blocks of up to 4096 bytes.
- Edits are made across 2^31, 2^32 and 2^33, and on ranges of more than 2^32 bytes, on a disk whose untouched blocks take no memory.
- test/whole-day.sh checks the songs, labels and writes of the 8.3 GB recording. It skips itself with under 10 GB of memory free.

## The code
| File | What it does |
|-|-|
| splice.stet | The calls above, and their claims |
| src/edits.stet, src/draft.stet | Each edit, as splits and appends of an opened tree |
| src/packer.stet | Merges the data blocks at the seams |
| src/runs.stet | Builds the balanced tree above them |
| src/tree.stet, src/disk.stet | The layout of a node, and the simulated disk |
| src/labels.stet, src/avl.stet | The labels, in balanced trees of relative positions |
| src/*.fakes | Helpers that let tests set up and inspect those |

src/proofs has the proofs' definitions and lemmas, none of which is built into a program. A file there that's named after a module is part of it. The others each serve one rule:

| File | What it's for |
|-|-|
| shapes.stet | A subtree as a plain value, with its bytes and its blocks. Start here |
| seams.stet | That neighbors are merged |
| writes.stet | How many data blocks an edit writes, and how many it takes |
| dips.stet, space.stet, growth.stet | How many free blocks its nodes need |
