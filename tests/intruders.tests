// Files that are moved, replaced or made while a save is under way.
import io
import system { FakeDisk }
import ../splice { Volume }
import ./samples { before_call, folder, most_calls, open, record, save_text, sounds_of, try_save }

with Fs, Disk, FileInfo, FileControl = FakeDisk.new()

fn save_to_day(take volume: Volume) -> samples.Outcome { try_save(edit volume, folder(), "day") }

test "a save to a file that's renamed meanwhile fails, or is in a file that opens" {
  _ = save_text("tweet", "day")
  var volume = open("day")
  before = sounds_of(volume)
  record(edit volume, "b", 2_500_000)
  (outcome, _) =
    before_call(each(1..=most_calls), () => save_to_day(volume), () => io.rename("day", "archive"))

  found = Fs.files.keys().map(name => sounds_of(open(name)))
  expect found.all(sounds => sounds == before or sounds == sounds_of(volume))
  expect outcome != :saved or found.has(sounds_of(volume))
}
