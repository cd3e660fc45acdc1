// Volumes and helpers that the tests share.
import grants
import io
import random
import sim
import ../splice { Mark, Volume }

pub fn folder() -> grants.Writable { grants.fake_folder() }

pub fn open(name: Str) -> Volume { Volume.open(grants.readable("."), name) }

// Dawn reads "tweet.trill", with labels 1 and 3 on byte 6. Label 2 was cut, and dusk is empty.
pub fn dawn_and_dusk() -> Volume {
  var volume = Volume.new(1000)
  volume.create("dawn")
  volume.append("dawn", "tweet..........trill")
  for earlier, (at, text) in [(15, "wren"), (8, "cough"), (15, "loud")] {
    expect volume.add_label("dawn", at, text).number == earlier + 1
  }

  _ = volume.cut("dawn", 5, 14)
  volume.create("dusk")
  volume
}

pub fn text_of(volume: Volume, name: Str) -> Text {
  volume.read(name, 0, volume.size(name)).utf8_lossy()
}

// Saves a file where dawn reads "tweet.", late reads "trill", and labels 1 and 3 are at late 0.
pub fn save_dawn_and_late(name: Str) {
  var first = dawn_and_dusk()
  _ = first.save(folder(), name)
  var second = open(name)
  second.split("dawn", 6, "late")
  _ = second.save(folder(), name)
}

// A volume whose one recording, a, reads this text.
pub fn with_text(text: Str) -> Volume {
  var volume = Volume.new(10_000)
  volume.create("a")
  volume.append("a", text)
  volume
}

// Saves such a volume, and returns it.
pub fn save_text(text: Str, name: Str) -> Volume {
  var volume = with_text(text)
  _ = volume.save(folder(), name)
  volume
}

// A volume whose one recording, tape, has 8000 random bytes and a label.
pub fn labeled_tape() -> Volume {
  var volume = Volume.new(1000, 512), rng = random.new(0)
  volume.create("tape")
  volume.append("tape", rng.bytes(8000))
  _ = volume.add_label("tape", 7000, "wren")
  volume
}

// Cuts a range of that tape, and appends enough to use the blocks that that freed.
pub fn edit_tape(edit volume: Volume, seed: Int) {
  var rng = random.new(seed)
  _ = volume.cut("tape", 700, 5900)
  volume.append("tape", rng.bytes(5300))
  _ = volume.add_label("tape", 800, "edit {seed}")
}

// Each recording's name, bytes and labels.
pub type State = List<(Text, List<u8>, List<Mark>)>

pub fn state_of(volume: Volume) -> State {
  volume.names().map(name => {
    size = volume.size(name)
    (name, volume.read(name, 0, size), volume.labels_in(name, 0, size))
  })
}

// Measures it by saving a copy of the volume, which leaves no file behind.
pub fn size_of_new_file(take volume: Volume) -> Size {
  size = volume.save(folder(), "new")
  expect io.stat("new")?.size == size
  io.remove("new")
  size
}

pub fn record(edit volume: Volume, name: Str, size: Size) {
  volume.create(name)
  volume.append(name, List.filled(size, name[0]))
}

pub type Outcome = saved | refused | busy | failed

pub fn try_save(edit volume: Volume, handle: grants.Writable, name: Str) -> Outcome {
  _ = volume.save(handle, name) catch reason {
    return match reason {
      :not_ours => :refused
      :failed(io.Error { reason: :busy, .. }) => :busy
      :failed(_) => :failed
    }
  }

  :saved
}

// More than the calls that any save here makes on the disk.
pub const most_calls = 100

// Runs `program` as a process, and `meanwhile` just before its nth call on the disk, or else after
// its last. Returns how the program's save ended, and the other's result.
pub fn before_call<T: Owned>(
  n: Int,
  program: concurrent fn() -> Outcome,
  meanwhile: concurrent fn() -> T,
) -> (Outcome, T) {
  (code, result) = sim.pause_at_file_operation(
    n,
    1m,
    () => sim.process(() => u8(Int(program()))),
    _ => meanwhile(),
  )
  expect n < most_calls or result is none
  (Outcome.all[code else panic("nothing kills the program")], result else meanwhile())
}
