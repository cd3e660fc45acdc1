// Records a day of sound, cuts out the silence between its songs, and then edits it at random. It
// prints how long that takes, and panics if a song, a label or a count of writes is wrong.
//
// Its argument is the number of hours, 24 by default. Each hour takes 350 MB of memory.
import random
import ../splice { Label, Volume }

// The sound is 16-bit mono, at 48 kHz.
const second = 96_000
const block_size = 4096

// A song of about a second starts every four seconds.
const song_size = second + 13
const period = 4 * second + 1
const songs_per_hour = 900
const random_edits = 20_000

type Hours = Int where 1 <= it <= 1000

// Each song starts with its number, and then has the same notes as the rest.
fn number_song(edit sound: List<u8>, number: Int) { sound.store_le64(0, u64(number)) }

// Runs an action `count` times, and prints its mean time and its writes.
fn measure(
  title: Str,
  edit volume: Volume,
  count: Int,
  most_writes: Int,
  action: fn(edit Volume, Int) fails splice.Refusal,
) {
  var most_data = 0, most_nodes = 0
  start = Clock.monotonic()
  for number in 0..count {
    before = volume.usage()
    action(edit volume, number)
    most_data = max(most_data, volume.usage().data_writes - before.data_writes)
    most_nodes = max(most_nodes, volume.usage().node_writes - before.node_writes)
  }

  micros = F64((Clock.monotonic() - start).micros()) / F64(count)
  Console.print(
    "{title.pad_end(26)}{count.with_commas().pad_start(7)} x {micros.to_fixed(1).pad_start(6)} us, at most {most_data} data and {most_nodes} node writes"
  )
  if most_data > most_writes { panic("an edit wrote too many data blocks") }
}

fn requested_hours() -> Hours? {
  match Env.args() {
    [] => 24
    [arg] => Hours.of(try arg.to_int())
    else => none
  }
}

fn main() -> u8 {
  hours = requested_hours() else {
    Log.line("usage: bench [HOURS], from 1 to 1000")
    return 2
  }

  songs = hours * songs_per_hour
  var rng = random.new(1), volume = Volume.new(songs * period / block_size * 2, block_size)
  var sound = rng.bytes(song_size) + List.filled(period - song_size, u8(0))
  var labels = List<Label>()
  Console.print("{hours} h, {(songs * period).with_commas()} bytes")

  volume.create("day")
  measure(
    "record and label 4 s",
    edit volume,
    songs,
    period.ceil_div(block_size) + 2,
    (edit tape, number) => {
      number_song(edit sound, number)
      tape.append("day", sound)
      labels.push(tape.add_label("day", number * period, "song"))
    },
  )

  // Each song gets other notes, which the check at the end looks for. The blocks are still full.
  sound[..song_size].reverse()
  measure(
    "overwrite a song",
    edit volume,
    songs,
    song_size.ceil_div(block_size) + 1,
    (edit tape, number) => {
      number_song(edit sound, number)
      tape.overwrite("day", number * period, sound[..song_size])
    },
  )

  // These undo themselves, so the check at the end covers them too.
  size = songs * period
  measure("move there and back", edit volume, random_edits, 12, (edit tape, _) => {
    var places = List.filled_by(3, _ => rng.below(size + 1))
    places.sort()
    tape.move("day", places[0], places[1], places[2])
    tape.move("day", places[0] + places[2] - places[1], places[2], places[0])
  })

  measure("split and join", edit volume, random_edits, 3, (edit tape, _) => {
    tape.split("day", rng.below(size + 1), "rest")
    tape.join("day", "rest")
  })

  measure("insert 100 bytes and cut", edit volume, random_edits, 5, (edit tape, _) => {
    at = rng.below(size + 1)
    tape.insert("day", at, sound[..100])
    if not tape.cut("day", at, at + 100).is_empty() { panic("new bytes had a label") }
  })

  measure("cut 3 s of silence", edit volume, songs, 2, (edit tape, number) => {
    end = (number + 1) * song_size
    if not tape.cut("day", end, end + period - song_size).is_empty() { panic("a label was lost") }
  })

  measure("find and read a song", edit volume, songs, 0, (edit tape, number) => {
    at = tape.find_label(labels[number])?.position else panic("a label was lost")
    if at != number * song_size { panic("a label left its song") }
    number_song(edit sound, number)
    if tape.read("day", at, at + song_size) != sound[..song_size] { panic("a song was damaged") }
  })

  left = volume.size("day")
  if left != songs * song_size { panic("some silence is left") }
  fill = 100 * left / (volume.usage().used_blocks * block_size)
  Console.print("{left.with_commas()} bytes are left, which fill {fill}% of the used blocks")

  measure("delete it all", edit volume, 1, 0, (edit tape, _) => {
    if tape.delete("day").size != songs { panic("a label wasn't reported") }
  })

  if volume.usage().used_blocks != 0 { panic("a block was lost") }
  0
}
