// Files that are moved, replaced or made while a save is under way.
import file_details
import io
import system { FakeDisk }
import ../splice { Volume }
import ./kinds { Kind, ready_for }
import ./samples {
  before_call, folder, most_calls, open, record, save_text, size_of_new_file, state_of, try_save,
  with_text,
}

with Fs, Disk, FileInfo, FileControl = FakeDisk.new()

fn save_to_day(take volume: Volume) -> samples.Outcome { try_save(edit volume, folder(), "day") }

test "a save to a file that's renamed meanwhile fails, or is in a file that opens" {
  _ = save_text("tweet", "day")
  var volume = open("day")
  before = state_of(volume)
  record(edit volume, "b", 2_500_000)
  (outcome, _) =
    before_call(each(1..=most_calls), () => save_to_day(volume), () => io.rename("day", "archive"))

  found = Fs.files.keys().map(name => state_of(open(name)))
  expect found.all(state => state == before or state == state_of(volume))
  expect outcome != :saved or found.has(state_of(volume))
}

// Returns a volume whose next save to day is of this kind. Two other files wait beside it.
fn among_intruders(kind: Kind) -> Volume {
  _ = save_text("theirs", "other")
  io.save("text", "notes")
  var volume = if kind == :first { Volume.new(10_000) } else { with_text("tweet") }
  ready_for(kind, edit volume, "day")
  record(edit volume, "b", 2_500_000)
  volume
}

fn day_has(volume: Volume) -> Bool {
  io.exists("day") and state_of(open("day")) == state_of(volume)
}

type Chore = rename | remove | replace_by_copy

test "a save whose file is moved, removed or copied keeps its work or fails, and damages nothing" {
  set_time_limit(120s)
  var volume = among_intruders(each(Kind.all))
  (chore, n) = (each(Chore.all), each(1..=most_calls))
  for name in ["other", "text"] { io.remove("./{name}") }
  (outcome, was_saved) = before_call(
    n,
    () => save_to_day(volume),
    () => {
      was_saved = day_has(volume)
      if io.exists("day") {
        match chore {
          :rename => io.rename("day", "archive")
          :remove => io.remove("day")
          :replace_by_copy => io.save("day", io.read("day"))
        }
      }

      was_saved
    },
  )

  found = Fs.files.keys().map(name => state_of(open(name)))
  expect found.all(state => state == state_of(volume) or state == state_of(with_text("tweet")))
  expect outcome != :saved or found.has(state_of(volume)) or (chore == :remove and was_saved)
}

test "a file that's moved to the name during a save is left alone, until a rewrite is all written" {
  set_time_limit(120s)
  kind = each(Kind.all)
  var volume = among_intruders(kind)
  (arrival, keeps_ours, n) = (each("other", "text"), each(true, false), each(1..=most_calls))
  theirs = copy Fs.files[arrival]
  size = size_of_new_file(volume)
  (outcome, (was_saved, was_written)) = before_call(
    n,
    () => save_to_day(volume),
    () => {
      state = (day_has(volume), Fs.files.any((name, bytes) => name != "day" and bytes.size == size))
      if keeps_ours and io.exists("day") { io.rename("day", "archive") }
      io.rename("./{arrival}", "day")
      state
    },
  )

  // This is README.md's limit.
  if kind == :rewrite and was_written and Fs.files["day"] != theirs {
    expect outcome == :saved and day_has(volume)
    return
  }

  expect Fs.files["day"] == theirs and (outcome != :saved or was_saved)
  expect kind != :first or was_saved or outcome == :refused
  expect Fs.files.all((name, _) => name is "day" | "archive" | "other" | "text")
  if io.exists("archive") { expect open("archive") succeeds }
}

test "a save stops within one write of its file being written over in place" {
  volume = among_intruders(:append)
  (outcome, (was_saved, changes)) = before_call(
    each(1..=most_calls),
    () => save_to_day(volume),
    () => {
      was_saved = day_has(volume)
      file = io.open_to_write("day")
      file.resize(0)
      file.write_at(0, Fs.files["other"])
      (was_saved, changes_made())
    },
  )

  expect changes_made() <= changes + 1 and (outcome != :saved or was_saved)
}

fn changes_made() -> Int { Disk.write_at.calls.size + Disk.resize.calls.size }

test "a rewrite keeps the file's permissions" {
  var volume = among_intruders(:rewrite)
  file_details.chmod("day", 0o640)
  _ = volume.save(folder(), "day")
  expect file_details.metadata("day", false)?.mode == 0o640
}
