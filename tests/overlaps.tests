// Saves to one file that overlap.
import sim
import system { FakeDisk }
import tasks
import ../splice { Volume }
import ./kinds { Kind }
import ./samples {
  Outcome, before_call, folder, most_calls, open, record, save_text, state_of, try_save,
}

with Fs, Disk, FileInfo, FileControl = FakeDisk.new()

// Saves to day, or if that doesn't succeed, to the spare name.
fn save_to_day(take volume: Volume, spare: Str) -> Outcome {
  outcome = try_save(edit volume, folder(), "day")
  expect outcome != :failed
  if outcome != :saved { expect volume.save(folder(), spare) succeeds }
  outcome
}

// Starts the second's save before the first's nth call.
fn expect_one_saves(first: Volume, second: Volume, n: Int) {
  (one, other) =
    before_call(n, () => save_to_day(first, "spare"), () => save_to_day(second, "spare"))
  expect (one == :saved) != (other == :saved)
  (winner, loser) = if one == :saved { (first, second) } else { (second, first) }
  expect state_of(open("day")) == state_of(winner)
  expect state_of(open("spare")) == state_of(loser)
  expect Fs.files.keys().sorted() == ["day", "spare"]
}

test "of two volumes that each add a recording and save together, just one succeeds" {
  set_time_limit(120s)
  _ = save_text("tweet", "day")
  var first = open("day"), second = open("day")
  record(edit first, "p", 5_000_000)
  record(edit second, "q", 5_000_000)
  expect_one_saves(first, second, each(1..=most_calls))
}

// Returns a volume for each kind, whose next save to day is of that kind. They all differ.
// For a rewrite, it cuts so much that the file would be too large for what's left.
fn rivals(kinds: [Kind], size: Size) -> List<Volume> {
  if kinds[0] != :first {
    var earlier = Volume.new(10_000)
    record(edit earlier, "tape", size)
    _ = earlier.save(folder(), "day")
  }

  List.filled_by(kinds.size, number => {
    var volume = if kinds[number] == :first { Volume.new(10_000) } else { open("day") }
    match kinds[number] {
      :first => record(edit volume, "tape", size / 8)
      :append => { _ = volume.cut("tape", 0, 1) }
      :rewrite => { _ = volume.cut("tape", 0, size / 8 * 7) }
    }

    volume.create("{number}")
    volume
  })
}

test "just one of two saves succeeds, whether they make the file, add to it or rewrite it" {
  set_time_limit(120s)
  (one, other) = each(
    (Kind.first, Kind.first),
    (:append, :append),
    (:append, :rewrite),
    (:rewrite, :append),
    (:rewrite, :rewrite),
  )
  volumes = rivals([one, other], 8_000_000)
  expect_one_saves(volumes[0], volumes[1], each(1..=most_calls))
}

test "just one of three saves succeeds in any order of their calls, and opening is safe" {
  set_time_limit(120s)
  kinds =
    each([Kind.first, :first, :first], [:append, :rewrite, :append], [:rewrite, :rewrite, :append])
  volumes = rivals(kinds, 1_600_000)
  before = if kinds[0] == :first { none } else { some(state_of(open("day"))) }
  endings = simulate(only: [], () => tasks.map_index(3, number => sim.process(() => {
    outcome = save_to_day(volumes[number], "spare {number}")
    found = state_of(open("day")) catch :missing { return u8(Int(outcome)) }
    expect found == before or volumes.any(volume => state_of(volume) == found)
    u8(Int(outcome))
  })))

  winners = [0, 1, 2].filter(number => endings[number] == u8(Int(Outcome.saved)))
  expect winners.size == 1 and state_of(open("day")) == state_of(volumes[winners[0]])
  expect Fs.files.size == 3
}

test "a save that's killed doesn't stop the next, or leave a file once that has been written whole" {
  set_time_limit(120s)
  kind = each(Kind.all)
  volumes = rivals([kind], 1_600_000)
  _ = sim.pause_at_file_operation(
    each(1..=most_calls),
    1m,
    () => sim.process(() => u8(Int(save_to_day(volumes[0], "spare")))),
    caller => sim.kill(caller),
  )

  var next = open("day") catch :missing { Volume.new(10) }
  for name in next.names() { _ = next.delete(name) }
  next.create("next")
  _ = next.save(folder(), "day")
  expect open("day").names() == ["next"] and Fs.files.keys() == ["day"]
}

test "just one of two first saves succeeds through handles that allow only that name" {
  volumes = rivals([:first, :first], 80_000)
  (one, other) = before_call(
    each(1..=most_calls),
    () => save_restricted(volumes[0]),
    () => save_restricted(volumes[1]),
  )
  expect (one == :saved) != (other == :saved)
  expect state_of(open("day")) == state_of(volumes[if one == :saved { 0 } else { 1 }])
}

fn save_restricted(take volume: Volume) -> Outcome {
  outcome = try_save(edit volume, folder().restrict_to(["day"]), "day")
  expect outcome != :failed
  outcome
}
