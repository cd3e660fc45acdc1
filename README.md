# splice
splice is a Stet package for editing huge recordings in the middle. It was made for a songbird lab that records all day, and then cuts out the hours of silence between songs. You can cut, insert, overwrite, move, split and join at any byte, and labels follow their sounds.

A *volume* holds named recordings on a simulated disk in memory, and can be saved to one real file. Each recording is a tree of blocks that may be partly filled, so an edit rewrites only a few of them, however long the recording is.

## Record, label, cut and save
Make a program, add this package to it, and let the package use files and random numbers:

```sh
stet new birds tool empty
cd birds
stet add PATH/TO/THIS/FOLDER lab/splice
echo '  may use Random, files' >> package.stet
```

Put this in src/main.stet:

```stet
import grants
import lab/splice { Volume }

// Each letter stands for a byte of song, and each dot for a byte of silence.
fn record_and_save() {
  var volume = Volume.new(1_000_000)  // The disk has this many blocks, of 4096 bytes each.
  volume.create("dawn")
  volume.append("dawn", "tweet..........trill")
  _ = volume.add_label("dawn", 15, "wren")
  _ = volume.add_label("dawn", 8, "cough")

  // Cut out the silence, from byte 5 up to byte 15. The wren's label moves with its song.
  for lost in volume.cut("dawn", 5, 15) { Console.print("The cut removed the {lost.text}.") }

  _ = volume.save(grants.writable("."), "monday.splice")
}

fn open_next_day() {
  volume = Volume.open(grants.readable("."), "monday.splice")
  size = volume.size("dawn")
  Console.print("Dawn reads {volume.read("dawn", 0, size).utf8_lossy()}.")
  for mark in volume.labels_in("dawn", 0, size) {
    Console.print("The {mark.text} is at byte {mark.position}.")
  }
}

fn main() {
  if grants.readable(".").exists("monday.splice") { open_next_day() } else { record_and_save() }
}
```

Let the program write in its folder, and run it twice. The second run stands for the next day.

```sh
stet needs src/main.stet --fix
stet run
stet run
```

The first run prints the first of these lines, and the second prints the others:

```text
The cut removed the cough.
Dawn reads tweettrill.
The wren is at byte 5.
```

You can go on editing a volume that you've opened, and save it to the same name. To see the blocks drawn after each kind of edit, run `stet run demo/main.stet` in this folder.

## Calls
Positions count bytes from 0, and a range runs from `start` up to but not including `end`.

| Call | What it does | Most data blocks written |
|-|-|-|
| `Volume.new(block_count, block_size = 4096)` | Makes an empty volume. A block takes no memory until it's written. | |
| `create(name)`, `delete(name)` | Makes an empty recording, or removes one and returns its labels. | 0 |
| `insert(name, at, bytes)`, `append(name, bytes)` | Adds bytes before the one at `at`, or at the end. | 2 more than the bytes fill |
| `overwrite(name, at, bytes)` | Replaces as many bytes from `at` on, which all have to be in the recording. Every label stays. | those that the bytes lie in |
| `cut(name, start, end)` | Removes a range, and returns the labels that were on it. | 2 |
| `move(name, start, end, to)` | Moves a range to just before the byte that's now at `to`. | 6 |
| `split(name, at, new_name)` | Moves the bytes from `at` on into a new recording. | 2 |
| `join(name, other)` | Moves all of `other` to the end of `name`, and frees its name. | 1 |
| `read(name, start, end)`, `size(name)`, `has(name)`, `names()` | Read the recordings. | |
| `add_label(name, at, text)`, `remove_label(label)` | Puts a `Label` on a byte, or takes it off. | |
| `find_label(label)` | Returns a `Mark` with the label's text, recording and position, or none if it was removed. | |
| `look_up_label(number)` | Finds a label by `label.number`, or says that it was `removed` or `never_made`. | |
| `labels_in(name, start, end)` | Returns the marks on a range, in order. | |
| `save(folder, name)` | Saves the volume to a file, and returns how many bytes it wrote. | |
| `Volume.open(folder, name)` | Loads the latest save in a file. | |
| `usage()`, `block_sizes(name)` | Show the blocks used and written, and how full each data block is. | |

An edit also writes a few of the tree's nodes on each level, and a day's sound has three levels. A call that's refused says why, as `no_such_recording`, `name_taken`, `out_of_range`, `into_itself` or `disk_full`.

## How saving works
**Edits reach a file only when you save.** Opening the file gives back the recordings, the labels and their numbers, and a disk of the same size with as many free blocks. It fails as `missing`, `unreadable`, `not_a_volume` or `damaged`. It checks every byte that it uses, so a file that has been changed or shortened is refused, or else opens exactly as it was saved.

**Most saves are small.** A first save writes only what's in use. A later save to the file that you last opened or saved *appends* the blocks that have changed, and all of the names and labels. If that would make the file more than twice the size of a new one, plus 1 MB, the save *rewrites* it whole instead. So does a save that goes back to an earlier file. A rewrite keeps the file's permissions.

**A save leaves other people's work alone.** A file is a volume's own only if the volume opened or saved it by that name in that folder, however the folder is reached, and nobody else has saved to it since. A save to any other file that exists is refused as `not_ours`, and you can save to a new name instead. So a file that you rename is no longer your own, but one that you replace with a copy of itself still is.

**If saves to one file overlap, just one succeeds.** The others are refused or fail as `busy`, without waiting, even if they're in other programs. A killed save doesn't hold up later ones, and it's safe to open a file during a save. If the file is renamed, removed or replaced during a save, the save fails, usually as `busy`, and leaves alone any file that has taken the name. A first save is refused if anything takes its name meanwhile.

**A save that has returned survives a power cut.** After one that fails or is cut short, the file opens as the save before or as that one, even if it was renamed meanwhile. An unfinished first save leaves no file or a whole one. A save that fails gives its reason as `failed(io.Error)`, and can be tried again. It gives back the room that it took, unless the file now opens as that save.

A file's name can lead through subfolders, but not out of the folder. A new file is private to its user, unless you pass `grants.writable(path, new_files: :default)`.

## Limits
These seldom matter, but each could surprise you.

### Old sound, undo and labels
- **Cut or overwritten sound, such as a blanked voice, stays in the file** until that's written whole. To be rid of it, save to a new name. Then delete the old file, or save to it again, which rewrites it.
- **A copy of a volume that you keep for undo can't save to the file once the other has.** Whichever saves second is refused as `not_ours`, so save that one to a new name.
- **A `Label` doesn't know its volume.** Use it only with the volume that made it, or one opened from a save that has it. Any other volume, even an older copy or save of the same one, gives out that number too, and may find or remove an unrelated label.

### Room, memory and time
- **On a nearly full disk, a larger cut can make a save fail** as `full`, since a rewrite is then due, and that needs room for both files for a moment. Make room for the new file, or save to another disk.
- **One huge overwrite can take three times its bytes in memory,** counting your own copy. So can an append after as large a cut. Pass the sound in smaller pieces.
- **Opening takes memory in proportion to the file's length,** and running out ends the program. A forged sparse file can do that while taking almost no room on the disk, so look at the length of a file that you don't trust before you open it.
- **A first save through a handle from `restrict_to` holds a copy of the whole file in memory.** For a large volume, use a handle that isn't restricted.
- **An appending save that runs out of time may fail as `other`,** and not as `canceled`. If you set a time limit, try again with a longer one before you blame the disk.
- **A kill during a first save or a rewrite can leave a hidden file.** It stays until that name is next written in the same way. `file_changes.remove_temps` removes it too, unless a first save had finished writing it. That one is named `.splice-` and 16 hex digits, and you can delete it yourself.

### Links, folders and disks
- **A hard link is no backup,** since a save that appends changes both names. Copy the file instead.
- **Open and save a file by its own name, and not by a symbolic link.** If the link is pointed at a copy of the file, a save changes that copy. A rewrite through a link fails as `denied`, and the file's own name is then refused, so you have to save to a new name.
- **If a name's last folder is a symbolic link, make the handle from that link.** Otherwise everything below the handle is searched for the folder that it leads to. The search fails at a folder that can't be read, or if two folders have hard links to the file by one name, and a handle from `restrict_to` can't see its subfolders at all. The file is then your own only by the same name from the same handle's folder.
- **A folder is known by the system's number for it.** If it's deleted, a copy that's made later may get that number, and pass for it.
- **On a disk that has no locks, a save to a file that exists fails** as `unsupported`. Save to a new name each time.

### Moving a file during a save
Three moments can't be guarded, so wait for a save to return before you move or replace its file.
- A rewrite replaces a file that arrives during its final sync. It checks the name once all of its bytes are written, or before that if they're under 256 KiB. The sync that follows took 1 ms for an hour's songs, and 0.3 s for a day's.
- A file that's written over in place, as `cp` does, can get the one write that an appending save was about to make.
- If the file goes just as the save opens it, the save makes an empty one and removes it. A kill could leave that behind, and somebody else's empty file that arrived just then would be removed.

### Damaged and forged files
- **A save that appends doesn't read what's already there.** If the file was damaged while the volume was open, the save succeeds and the file is still damaged. A save to a new name is whole.
- **An earlier save can open without warning.** A file has two copies of its header. If both are put back as they once were, that earlier save opens. If the one copy that an interrupted save had reached is damaged, the save before it opens. Changing one byte or shortening the file never does this to a save that finished.
- **A badly damaged file can be reported as `not_a_volume`.** That happens if both copies have lost their signatures, or fewer than 16 bytes are left.
- **The checksums are only for accidents.** Someone who works out new ones can make a different volume, though not one that breaks the rules below.

## What's proved
These rules hold for every sequence of calls on a volume, at any size, and their claims are in splice.stet. They're about the volume in memory. **That a saved file opens, and has what was saved, is only tested.**
- Each edit gives exactly the bytes that it would on a plain array, and leaves other recordings' bytes alone. `read` and `size` return those bytes and their number.
- No edit writes more data blocks than the table of calls says.
- No two neighboring blocks of a recording would fit in one.
- Each edit moves every label to where its byte went, and `find_label` returns that place. Only an overwrite changes the value of a labeled byte, and it leaves every label's place, text, number and order as they were.
- Only `cut`, `delete` and `remove_label` remove labels, and they return just the ones that they removed. A removed label never comes back.
- `labels_in` lists each label on its range once, in order of position, and oldest first on one byte. Taking a label off keeps the others in order.
- A new volume's labels are numbered 1, 2, 3 and so on, and only `add_label` uses a number up. `look_up_label` gives that number's label and place, or says rightly that it was removed or never made.
- A recording's n labels are in a tree of at most 2 × log₂(n + 1) + 1 levels.
- Every block is either free or in one recording, once, and `usage` counts them so. A cut, a delete or an overwrite is never refused for lack of space, and an overwrite leaves as many blocks in use as before.
- A volume that opens keeps all of these rules, because each `open` checks the file and refuses one that breaks them. Its counts of writes start at zero. Opening changes no file.
- A save leaves the recordings, the labels and the free blocks in memory as they were, even if it fails.
- An edit that's refused has changed nothing. It's refused if its names or positions are wrong, and otherwise only as `disk_full`, which can't happen with this many blocks free:

| Edit | Free blocks that are always enough | With three levels of 4096-byte blocks |
|-|-|-|
| insert, append | filled + 2 × nodes + levels + 1 | about 1.006 × filled + 6 |
| move | 3 × levels + 6 | 15 |
| split | 2 × levels + 3 | 9 |
| join | levels + 2 | 5 |

*Filled* is how many blocks the new bytes would fill, and *nodes* is how many nodes it takes to list filled + 2 blocks. A node of 4096 bytes lists 341. *Levels* is how many levels of nodes the recording's tree has, or for a join the taller tree. It's proved that each level at least doubles the bytes, so there are never more than 56. A disk has too few blocks for more than 32, but that bound isn't proved.

## What's only tested
- **Saving and opening work as described above.** The tests stop each kind of save at each write with a kill, a power cut or a failure. They also fill the disk, overlap saves, move files during a save, change each byte of a file, and forge files. Some of the limits, such as those on memory and time, have no test.
- **No call panics or runs forever.** The proofs cover only calls that return. Indexes and arithmetic are checked as they run, so a slip there would panic, which ends the program and loses what wasn't saved.
- **`disk_full` comes only when blocks run out.** An insert, a split or a join is refused only if it would leave more blocks in use than the disk has, and a move needs at most one more. Spare room in other, partly filled blocks isn't used.
- **Edits are quick.** Nodes stay at least half full, opening refuses a tree whose nodes aren't, and an edit writes a few nodes for each level.
- **An empty insert, cut or move writes nothing,** and nor does a move to the same place. It's proved that an empty overwrite changes nothing.
- **A wrong name or position gets the right refusal,** which is proved only for an overwrite. What `names` returns is also only tested.

The tests check the proved rules too. They make random edits, saves and opens beside plain arrays, on disks that fill up, and audit the disk after each. Others edit past 2^32 bytes. The scripts in test/ race and kill real programs, run the example above, and edit, save and open a whole day's sound. The whole day is skipped with under 10 GB of memory free, and its saving with under 12 GB of disk.

## Speed
A day's sound at 48 kHz is 8.3 GB, with 21,600 labeled songs. These are mean times on one core, from bench/main.stet. To run it, use `stet build bench/main.stet -o tmp/bench && tmp/bench`. That needs 9 GB of memory, and `tmp/bench 1` does just an hour.

| | 1 hour | 24 hours |
|-|-:|-:|
| Cut 3 seconds | 12 µs | 13 µs |
| Overwrite 1 second | 30 µs | 31 µs |
| Insert 100 bytes, and cut them | 16 µs | 18 µs |
| Split, and join | 22 µs | 24 µs |
| Move a random range, and move it back | 40 µs | 46 µs |

A cut also takes about 3 ms for each GB that it frees, and an overwrite takes about 0.5 s for each GB.

The next times are from `sh test/saving.sh 24`. They include the syncs, and the files were opened from the system's cache. Saving or opening a day takes at most 8.7 GB of memory in all, about 1% more than just recording it.

| | 1 hour | 24 hours |
|-|-:|-:|
| Save to a new file | 0.3 s, 348 MB | 8 s, 8.36 GB |
| Open it | 0.2 s | 6 s |
| Save after one cut | 1 ms, 41 KB | 4 ms, 340 KB |
| Save with all the silence cut, which rewrites it | 0.2 s, 87 MB | 5 s, 2.09 GB |
| Open that | 0.1 s | 1.5 s |

## Changing the code
AGENTS.md says what each file does and how to add an edit, and NOTES.md has the rules that must always hold.
