# splice
A file system for huge recordings that are edited in the middle. Cut, insert, move, split and join at any byte, and labels follow their sounds. Each recording is a tree on a simulated disk, whose nodes count the bytes beneath them. Any block may be partly filled, so an edit rewrites only the blocks beside it.

Add it to a Stet program with `stet add PATH/TO/THIS/FOLDER lab/splice`, and then:

```stet
import lab/splice { Volume }

fn main() {
  var volume = Volume.new(1_000_000)  // This many blocks, of 4096 bytes each.
  volume.create("dawn")
  volume.append("dawn", "tweet..........trill")
  trill = volume.add_label("dawn", 15, "wren")
  _ = volume.add_label("dawn", 8, "cough")

  for lost in volume.cut("dawn", 5, 14) { Console.print("lost {lost.text}") }  // lost cough
  Console.print(volume.read("dawn", 0, volume.size("dawn")).utf8_lossy())  // tweet.trill
  if volume.find_label(trill) is some(mark) { Console.print("wren at {mark.position}") }  // wren at 6
}
```

demo/main.stet draws the blocks after each kind of edit. Build and run it with `stet build demo/main.stet -o tmp/demo && tmp/demo`.

## Calls
Positions count bytes from 0, and a range runs from `start` up to but not including `end`.

| Call | What it does | Most data blocks written |
|-|-|-|
| `Volume.new(block_count, block_size = 4096)` | Makes an empty disk. A block takes no memory until it's written. | |
| `create(name)`, `delete(name)` | Makes an empty recording, or removes one and returns its labels. | 0 |
| `insert(name, at, bytes)`, `append(name, bytes)` | Adds bytes before the one at `at`, or at the end. | 2 more than the bytes fill |
| `cut(name, start, end)` | Removes a range, and returns the labels that were on it. | 2 |
| `move(name, start, end, to)` | Moves a range to just before the byte that's now at `to`. | 6 |
| `split(name, at, new_name)` | Moves the bytes from `at` on into a new recording. | 2 |
| `join(name, other)` | Moves all of `other` to the end of `name`, and frees its name. | 1 |
| `read(name, start, end)`, `size(name)`, `has(name)`, `names()` | Read the recordings. | |
| `add_label(name, at, text)`, `remove_label(label)` | Puts a `Label` on a byte, or takes it off. | |
| `find_label(label)` | Returns a `Mark` with its text, recording and position, or none if it was removed. | |
| `labels_in(name, start, end)` | Returns the marks on a range, in order. | |
| `usage()`, `block_sizes(name)` | Show the blocks used and written, and how full each data block is. | |

An edit also writes a few nodes for each level of the tree, and a day's sound has three levels. A call can fail with a `Refusal`: `no_such_recording`, `name_taken`, `out_of_range`, `into_itself` or `disk_full`. The disk, the names and the labels all live in memory, and nothing is saved.

## Speed
bench/main.stet records 24 hours at 48 kHz, which is 8.3 GB with 21,600 labeled songs, and cuts out the silence. Build and run it with `stet build bench/main.stet -o tmp/bench && tmp/bench`. It needs 9 GB of memory, and `tmp/bench 1` does just an hour. These are mean times on one core:

| | 1 hour | 24 hours |
|-|-:|-:|
| Cut 3 seconds | 8 µs | 8 µs |
| Insert 100 bytes, and cut them | 9 µs | 10 µs |
| Split, and join | 11 µs | 16 µs |
| Move a random range, and move it back | 21 µs | 38 µs |

A cut also has to free what it removes, which takes about 3 ms for each GB.

## What's proved
- A call that's refused has changed nothing.
- An edit or a new label is refused if its names or positions are wrong. Otherwise the only refusal is `disk_full`, and a cut, a delete, a create or a new label isn't refused at all. Positions are judged by the recording's stored size. That this size is right, and that `disk_full` is justified, are only tested.
- A node's list of children is written and read in one layout, and reads back as it was written.
- The formula that shares children among new nodes leaves none out, overfills no node, and fills each at least halfway if there are enough for that.

These are about calls that return. That none panics is only tested.

## What's only tested
Random runs of edits are made on both the package and plain arrays, with tall trees of tiny blocks and on disks that fill up. After each edit, the tests check that:
- the bytes are the array's
- each label is on its byte, or was reported as removed
- no more data blocks were written than the table says
- no two neighboring blocks would fit in one
- the trees' counts are true, and no block is lost or used twice
- `disk_full` came only when the disk was nearly full

test/whole-day.sh checks the songs, labels and writes of the 8.3 GB recording. That a cut needs no free block is tested on full disks, and checked on every call.

## The code
| File | What it does |
|-|-|
| splice.stet | The calls above |
| src/edits.stet, src/draft.stet | Each edit, as splits and appends of an opened tree |
| src/packer.stet | Merges the data blocks at the seams |
| src/runs.stet | Builds the balanced tree above them |
| src/tree.stet, src/disk.stet | The layout of a node, and the simulated disk |
| src/labels.stet | The labels, in a tree of relative positions |
