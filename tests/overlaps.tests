// Saves to one file that overlap.
import system { FakeDisk }
import ../splice { Volume }
import ./samples {
  Outcome, before_call, folder, most_calls, open, record, save_text, sounds_of, try_save,
}

with Fs, Disk, FileInfo, FileControl = FakeDisk.new()

// Saves to day, or if that doesn't succeed, to the spare name.
fn save_to_day(take volume: Volume, spare: Str) -> Outcome {
  outcome = try_save(edit volume, "day")
  if outcome != :saved { expect volume.save(folder(), spare) succeeds }
  outcome
}

// Starts the second's save before the first's nth call.
fn expect_one_saves(first: Volume, second: Volume, n: Int) {
  (one, other) =
    before_call(n, () => save_to_day(first, "spare"), () => save_to_day(second, "spare"))
  expect (one == :saved) != (other == :saved)
  (winner, loser) = if one == :saved { (first, second) } else { (second, first) }
  expect sounds_of(open("day")) == sounds_of(winner)
  expect sounds_of(open("spare")) == sounds_of(loser)
  expect Fs.files.keys().sorted() == ["day", "spare"]
}

test "of two volumes that each add a recording and save together, just one succeeds" {
  set_time_limit(120s)
  _ = save_text("tweet", "day")
  var first = open("day"), second = open("day")
  record(edit first, "p", 5_000_000)
  record(edit second, "q", 5_000_000)
  expect_one_saves(first, second, each(1..=most_calls))
}
