// Records some hours of sound and saves them, and in a later run opens them and cuts out the
// silence. It prints how long saving and opening take, and panics if a song, a label or a size is
// wrong.
//
// Its arguments are a step, a folder and the number of hours. The steps are record, cut and check,
// in that order. Each hour takes 350 MB of memory, and 440 MB in the folder.
import grants
import random
import ../splice { Volume }

// The sound is 16-bit mono, at 48 kHz. A song of one second starts every four.
const song_size = 96_000
const period = 4 * song_size
const songs_per_hour = 900

const file_name = "day.splice"

type Step = record | cut | check
type Hours = Int where 1 <= it <= 1000

// Each song starts with its label's number, and then has the same notes as the rest.
fn number_song(edit sound: List<u8>, number: Int) { sound.store_le64(0, u64(number)) }

fn notes() -> List<u8> {
  var rng = random.new(1)
  rng.bytes(song_size)
}

fn timed_save(title: Str, edit volume: Volume, folder: Path) -> Size {
  start = Clock.monotonic()
  written = volume.save(grants.writable(folder), file_name)
  millis = (Clock.monotonic() - start).ms()
  Console.print(
    "{title.pad_end(26)}{millis.with_commas().pad_start(7)} ms, {written.with_commas()} bytes written"
  )
  written
}

fn timed_open(title: Str, folder: Path) -> Volume {
  start = Clock.monotonic()
  volume = Volume.open(grants.readable(folder), file_name)
  millis = (Clock.monotonic() - start).ms()
  Console.print("{title.pad_end(26)}{millis.with_commas().pad_start(7)} ms")
  volume
}

fn record(folder: Path, songs: Int) {
  var volume = Volume.new(songs * period / 4096 * 2)
  var sound = notes() + List.filled(period - song_size, u8(0))
  volume.create("day")
  for earlier in 0..songs {
    number_song(edit sound, earlier + 1)
    volume.append("day", sound)
    _ = volume.add_label("day", earlier * period, "song")
  }

  _ = timed_save("save to a new file", edit volume, folder)
}

fn cut(folder: Path, songs: Int) {
  var volume = timed_open("open", folder)
  _ = volume.cut("day", song_size, period)
  written = timed_save("save after one cut", edit volume, folder)
  if written >= 200_000 * songs / songs_per_hour { panic("a small edit's save wasn't small") }

  for number in 2..=songs {
    end = number * song_size
    _ = volume.cut("day", end, end + period - song_size)
  }

  _ = timed_save("save without the silence", edit volume, folder)
}

fn check(folder: Path, songs: Int) {
  size = grants.readable(folder).stat(file_name)?.size else panic("the file is missing")
  if size >= 200_000_000 * songs / songs_per_hour { panic("the file kept the silence") }

  volume = timed_open("open without the silence", folder)
  if volume.size("day") != songs * song_size { panic("some silence is left") }
  var song = notes()
  for number in 1..=songs {
    :found(mark) = volume.look_up_label(number) else panic("a label was lost")
    if mark.position != (number - 1) * song_size { panic("a label left its song") }
    number_song(edit song, number)
    if volume.read("day", mark.position, mark.position + song_size) != song {
      panic("a song was damaged")
    }
  }
}

fn request() -> (Step, Path, Hours)? {
  [step, folder, hours] = Env.args() else return none
  (try Step.from_name(step), "{folder}", try Hours.of(try hours.to_int()))
}

fn main() -> u8 {
  (step, folder, hours) = request() else {
    Log.line("usage: saving record|cut|check FOLDER HOURS, from 1 to 1000")
    return 2
  }

  songs = hours * songs_per_hour
  match step {
    :record => record(folder, songs)
    :cut => cut(folder, songs)
    :check => check(folder, songs)
  }

  0
}
