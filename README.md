# splice
A file system for huge recordings that are edited in the middle. Cut, insert, overwrite, move, split and join at any byte, and labels follow their sounds. Each recording is a tree on a simulated disk, whose nodes count the bytes beneath them. Any block may be partly filled, so an edit rewrites only the blocks beside it.

Add it to a Stet program with `stet add PATH/TO/THIS/FOLDER lab/splice`. If the program saves or opens volumes, put `may use Random, files` below that entry in its package.stet, and `stet check` will say what its own limits have to allow. Then:

```stet
import grants
import lab/splice { Volume }

fn main() {
  var volume = Volume.new(1_000_000)  // This many blocks, of 4096 bytes each.
  volume.create("dawn")
  volume.append("dawn", "tweet..........trill")
  trill = volume.add_label("dawn", 15, "wren")
  _ = volume.add_label("dawn", 8, "cough")

  for lost in volume.cut("dawn", 5, 14) { Console.print("lost {lost.text}") }  // lost cough
  if volume.find_label(trill) is some(mark) { Console.print("wren at {mark.position}") }  // wren at 6

  // This is refused if the file is already there, as it will be if you run this twice.
  _ = volume.save(grants.writable("."), "monday.splice")

  // Tomorrow, in another run:
  var opened = Volume.open(grants.readable("."), "monday.splice")
  Console.print(opened.read("dawn", 0, opened.size("dawn")).utf8_lossy())  // tweet.trill
  if opened.look_up_label(1) is :found(wren) { opened.split("dawn", wren.position, "late") }
  _ = opened.save(grants.writable("."), "monday.splice")  // This writes just what has changed.
}
```

demo/main.stet draws the blocks after each kind of edit. Build and run it with `stet build demo/main.stet -o tmp/demo && tmp/demo`.

## Calls
Positions count bytes from 0, and a range runs from `start` up to but not including `end`.

| Call | What it does | Most data blocks written |
|-|-|-|
| `Volume.new(block_count, block_size = 4096)` | Makes an empty disk. A block takes no memory until it's written. | |
| `create(name)`, `delete(name)` | Makes an empty recording, or removes one and returns its labels. | 0 |
| `insert(name, at, bytes)`, `append(name, bytes)` | Adds bytes before the one at `at`, or at the end. | 2 more than the bytes fill |
| `overwrite(name, at, bytes)` | Puts bytes in place of as many from `at` on, which all have to be in the recording. Every label stays, even on those bytes. It works on a full disk. | those that the stretch lies in |
| `cut(name, start, end)` | Removes a range, and returns the labels that were on it. | 2 |
| `move(name, start, end, to)` | Moves a range to just before the byte that's now at `to`. | 6 |
| `split(name, at, new_name)` | Moves the bytes from `at` on into a new recording. | 2 |
| `join(name, other)` | Moves all of `other` to the end of `name`, and frees its name. | 1 |
| `read(name, start, end)`, `size(name)`, `has(name)`, `names()` | Read the recordings. | |
| `add_label(name, at, text)`, `remove_label(label)` | Puts a `Label` on a byte, or takes it off. | |
| `find_label(label)` | Returns a `Mark` with its text, recording and position, or none if it was removed. | |
| `label.number`, `look_up_label(number)` | Labels are numbered 1, 2, 3 and so on as they're made. A number is `found` with its `Mark`, or was `removed`, or was `never_made`. | |
| `labels_in(name, start, end)` | Returns the marks on a range, in order. | |
| `save(folder, name)` | Saves the volume to a file in a folder, and returns how many bytes it wrote. | |
| `Volume.open(folder, name)` | Loads the latest save in a file, and never changes the file. | |
| `usage()`, `block_sizes(name)` | Show the blocks used and written, and how full each data block is. | |

An edit also writes a few nodes for each level of the tree, and a day's sound has three levels. An overwrite writes the nodes above its stretch. A call can fail with a `Refusal`: `no_such_recording`, `name_taken`, `out_of_range`, `into_itself` or `disk_full`. A volume lives wholly in memory, and edits reach a file only by a save.

Use a `Label` only with the volume that made it, or one opened from a save that has it. Another volume can't tell it from one of its own, and may find or remove an unrelated label. So may a copy or a save that was made before the label was, since that gives its number out again.

## Saving
An opened volume has the block size and count, the recordings, the labels and their numbers, and the free blocks that were saved. Its counts of writes start at zero.

**What's written.** A new file has only what's in use. A save to the file last opened or saved appends the blocks that have changed, and all of the names and labels. If that would make the file more than twice the size of a new one, plus 1 MB, it's rewritten whole instead, as is an earlier file that the volume goes back to. A rewrite needs room for both files for a moment.

**Other people's work.** A save to a file that exists is refused as `not_ours`, unless this volume opened or wrote that file and nobody else has saved to it since. **A file is this volume's only under a name by which it opened or saved it, in that same folder, however the folder is reached.** Under any other name it's refused, even after a rename or by a link. A file replaced by a copy of itself under the same name is still ours. The limits are these:
- A folder is known by the system's number for it. If it's deleted, a copy that's made later may be given that number, and pass for it.
- If a name's last folder is a symbolic link, everything below the handle is searched for the folder that it leads to. Making the handle from the link is quicker. The search fails at a folder that can't be read, or if two folders have hard links to the file by one name, and a handle from `restrict_to` can't see its subfolders at all. The file is then ours only by the same name from the same handle's folder.

**Two saves at once.** If saves to one file overlap, from one program or from several, just one succeeds. The others are refused as `not_ours` or fail as `busy`, without waiting, and can save to another name. A killed save doesn't hold up later ones, and opening a file during a save is safe. A save to a file that exists locks it, so on a disk that has no locks it fails as `unsupported`.

**A file that's moved during a save.** If the file is renamed, removed or replaced meanwhile, the save fails, usually as `busy`, and can be tried again. A renamed file opens as the save before or as that one, and a file that has arrived is left alone. A first save is refused if anything has taken its name. The last instants can't be guarded:
- **A rewrite replaces a file that arrives during its final sync.** It checks the name once all of its bytes are written, or before that if they're under 256 KiB. The sync that follows took 1 ms for an hour's songs, and 0.3 s for a day's.
- A file that's written over in place, as `cp` does, can get the one write that an appending save was just about to make.
- If the file goes just as the save opens it, the save makes an empty one and removes it. A kill could leave that behind, and somebody else's empty file that arrived just then would be removed.

**Interruptions.** A save that has returned survives a power cut. After one that's cut short, the file opens as the save before or as that one, and an unfinished first save leaves no file or a whole one. A save that fails gives its reason as `failed(io.Error)`, leaves the recordings and labels as they were, and can be tried again. It gives back the room that it took, unless it had got so far that the file opens as that save. A kill while a whole file is being written can leave a hidden file beside it, until that name is next written in the same way, as a first save or as a rewrite. `file_changes.remove_temps` removes it too, unless a first save had finished writing it, when it's named `.splice-` and 16 hex digits.

**Bad files.** Opening fails as `missing`, `unreadable(io.Error)`, `not_a_volume` or `damaged`. It checks every byte that it uses, so a file that's been changed or shortened is refused, or else opens exactly as saved. The limits are these:
- The header is kept twice. If both copies are put back as they were at an earlier save, that can't be told from an unfinished save, and the earlier one opens. Nor can damage to the one copy that an interrupted save had reached, which gives the save before it. No change of a single byte and no shortening does this to a save that finished.
- A file that has lost the signatures of both copies, or has fewer than 16 bytes left, is `not_a_volume`.
- The checksums are for accidents. Someone who works out new ones can make a different volume, though not one that breaks the rules.
- A save that appends doesn't read what's already there. If that was damaged while the volume was open, the save succeeds and the file is still damaged. A save to a new name is whole.
- Opening takes memory in proportion to the file, so one that's too large for the machine ends the program, as recording that much would.

A name can lead through subfolders, but not out of the folder. Save by a file's own name and not by a symbolic link, through which a rewrite fails as `denied`. A new file is private to its user, unless the folder is `grants.writable(path, new_files: :default)`. A handle from `restrict_to` doesn't allow the hidden file, so a first save through one holds a copy of the whole file in memory.

## Speed
bench/main.stet records 24 hours at 48 kHz, which is 8.3 GB with 21,600 labeled songs, and cuts out the silence. Build and run it with `stet build bench/main.stet -o tmp/bench && tmp/bench`. It needs 9 GB of memory, and `tmp/bench 1` does just an hour. These are mean times on one core:

| | 1 hour | 24 hours |
|-|-:|-:|
| Cut 3 seconds | 12 µs | 13 µs |
| Overwrite 1 second | 30 µs | 31 µs |
| Insert 100 bytes, and cut them | 16 µs | 18 µs |
| Split, and join | 22 µs | 24 µs |
| Move a random range, and move it back | 40 µs | 46 µs |

A cut also has to free what it removes, which takes about 3 ms for each GB. An overwrite takes about 0.5 s for each GB, and holds a copy of the stretch's blocks until it returns, so give it hours of sound in pieces if memory is short.

bench/saving.stet times saving and opening, and `sh test/saving.sh 24` runs it for a day. These times include the syncs, and the files were opened from the system's cache. Saving or opening a day takes at most 8.7 GB of memory in all, about 1% more than just recording it.

| | 1 hour | 24 hours |
|-|-:|-:|
| Save to a new file | 0.3 s, 348 MB | 8 s, 8.36 GB |
| Open it | 0.2 s | 6 s |
| Save after one cut | 1 ms, 41 KB | 4 ms, 340 KB |
| Save with all the silence cut, which rewrites it | 0.2 s, 87 MB | 5 s, 2.09 GB |
| Open that | 0.1 s | 1.5 s |

## What's proved
These hold for every sequence of calls on a volume, at any size. They're about the volume in memory: **that a saved file opens, and has what was saved, is only tested.** The claims are in splice.stet.
- **The bytes.** Each edit gives exactly the bytes that it would on a plain array, and leaves other recordings' bytes alone. `read` and `size` return those bytes and their number.
- **Few writes.** No edit writes more data blocks than the table above says.
- **No crumbs.** No two neighboring blocks of a recording would fit in one.
- **Labels.** Each edit moves every label to where its byte went, and `find_label` returns that place. Only an overwrite changes the value of a labeled byte, and it leaves every label's place, text, number and order as they were.
- **Removed labels.** Only `cut`, `delete` and `remove_label` remove labels, and they return just the ones that they removed. A removed label never comes back.
- **The order of labels.** `labels_in` lists each label on its range once, in order of position, and oldest first on one byte. Taking a label off keeps the others in order.
- **Label numbers.** A new volume's labels are numbered 1, 2, 3 and so on, and only `add_label` uses a number up. `look_up_label` gives that number's label and place, or says rightly that it was removed or never made.
- **The labels' tree stays shallow.** A recording's n labels are in a tree of at most 2 × log₂(n + 1) + 1 levels, in whatever order they were added or moved.
- **Space.** Every block is either free or in one recording, once, and `usage` counts them so. A cut, a delete or an overwrite is never refused for lack of space, and an overwrite leaves as many blocks in use as before.
- **Opening.** Whatever is in a file, a volume that opens from it keeps all of these rules, because each `open` checks the file and refuses one that breaks them. Its counts of writes start at zero. Opening changes no file.
- **Saving.** A save leaves the recordings, the labels and the free blocks in memory as they were, even if it fails.
- **Refusals.** An edit that's refused has changed nothing. It's refused if its names or positions are wrong, and otherwise only as `disk_full`, which can't happen with this many blocks free:

| Edit | Free blocks that are always enough | With three levels of 4096-byte blocks |
|-|-|-|
| insert, append | filled + 2 × nodes + levels + 1 | about 1.006 × filled + 6 |
| move | 3 × levels + 6 | 15 |
| split | 2 × levels + 3 | 9 |
| join | levels + 2 | 5 |

*Filled* is how many blocks the new bytes would fill, and *nodes* is how many nodes it takes to list filled + 2 blocks. A node of 4096 bytes lists 341. *Levels* is how many levels of nodes the recording's tree has, or for a join the taller tree. Each level at least doubles the bytes, so there are never more than 56.

**The proofs stop at calls that return.** That no call panics or runs forever is only tested. Indexes and arithmetic are checked as they run, so a slip there would panic. A panic ends the program, and the recordings with it.

## What's only tested
- **That `disk_full` comes only when blocks run out.** An insert, a split or a join is refused only if it would leave more blocks in use than the disk has, and a move needs at most one more. Spare room in other, partly filled blocks isn't used.
- **That edits are quick.** Nodes stay at least half full, and an edit writes a few nodes for each level.
- **Everything else under Saving:** that a file opens with the sound, labels and numbers that were saved, how much is written, whose files are refused, and what overlapping saves, moved files, full disks, interruptions and bad files do. It's also only tested that opening refuses a tree whose nodes are less than half full.
- **Which refusal** a wrong name or position gets, what `names` returns, and that an empty insert, cut or move, or a move to the same place, writes nothing. For an overwrite, the kind of refusal is proved, as is that an empty one changes nothing.

The tests also check the proved rules by other means, and so look for panics:
- Random edits are made on both the package and plain arrays, with tall trees of tiny blocks and on disks that fill up. After each, a separate reader audits the disk, and whole recordings and parts of them are read and their labels listed.
- Those edits are also mixed with saves and opens, and each opened volume is audited and compared in the same way.
- Saves of each kind are stopped at each write by a kill, a power cut and a failed write, on a simulated disk that garbles torn writes, and then by runs of several such faults. They're also made with any amount of room.
- Saves are mixed with random copies, moves, links and removals of their files.
- A second save is started before each call that a save of each kind makes on the disk, and three are run in shuffled orders. Before each call, the file is also renamed, removed or replaced.
- A file is changed at each byte and shortened to each length. Trees, catalogs and headers are forged with true checksums, and files with forged headers are saved to.
- Cuts are made on full disks, with thousands of tiny blocks and with blocks of up to 4096 bytes. Overwrites are made on small full disks.
- Edits are made across 2^31, 2^32 and 2^33, and on ranges of more than 2^32 bytes, on a disk whose untouched blocks take no memory.
- test/colleagues.sh has two programs save to one real file at once, kills saves, and saves to a forged sparse file of 2^56 bytes.
- test/whole-day.sh checks the songs, labels and writes of the 8.3 GB recording. It then saves, opens and edits a day on a real file, as test/saving.sh does an hour. It skips itself with under 10 GB of memory free, and skips the saving with under 12 GB of disk.

## The code
| File | What it does |
|-|-|
| splice.stet | The calls above, and their claims |
| src/edits.stet, src/draft.stet | Each edit, as splits and appends of an opened tree |
| src/overwriting.stet | Rewrites a stretch's blocks and the nodes above them, with no draft |
| src/packer.stet | Merges the data blocks at the seams |
| src/runs.stet | Builds the balanced tree above them |
| src/tree.stet, src/disk.stet | The layout of a node, and the simulated disk |
| src/labels.stet, src/avl.stet | The labels, in balanced trees of relative positions |
| src/saves.stet, src/opening.stet | Saving and opening a volume |
| src/known_files.stet, src/address.stet | Which files a volume may save over, and whether two names are one |
| src/new_file.stet, src/locked_file.stet | Making a file and changing one, while others may be using the folder |
| src/header.stet, src/records.stet | A file's layout, its checksums, and the order of writes that survives a crash |
| src/saved_tree.stet, src/catalog.stet | The trees, and the names and labels, as records. saved/ has the catalog's types, from `stet accept` |
| src/*.fakes | Helpers that let tests set up and inspect those |

src/proofs has the proofs' definitions and lemmas, none of which is built into a program. A file there that's named after a module is part of it. The others each serve one rule:

| File | What it's for |
|-|-|
| shapes.stet | A subtree as a plain value, with its bytes and its blocks. Start here |
| seams.stet | That neighbors are merged |
| writes.stet | How many data blocks an edit writes, and how many it takes |
| stretches.stet | Which bytes an overwrite changes, and how many data blocks it writes |
| dips.stet, space.stet, growth.stet | How many free blocks its nodes need |
