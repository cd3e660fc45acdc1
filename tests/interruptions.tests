// Saves that are cut short at each of their steps.
import io
import system { FakeDisk }
import tasks
import ../splice { Volume }
import ./kinds { Kind, ready_for }
import ./samples { State, edit_tape, folder, labeled_tape, open, state_of }

with Fs, Disk, FileInfo, FileControl = harsh_disk()

fn harsh_disk() -> FakeDisk {
  var disk = FakeDisk.new()
  disk.garbles_torn_writes = true
  disk
}

// More than the changes that any save here makes to the disk.
const most_changes = 14

type Fault = kill | power_cut | failed_write

// Saves with a fault after this many changes to the disk, and returns whether the save finished
// first. After a power cut, `seed` chooses what survives.
fn save_with_fault(edit volume: Volume, fault: Fault, changes: Int, seed: Int) -> Bool {
  if fault == :failed_write {
    Fs.failing_changes = [changes]
  } else {
    Fs.power_loss_after = changes
  }

  var is_saved = true
  _ = volume.save(folder(), "tape") catch :failed(_) { is_saved = false }
  (Fs.failing_changes, Fs.power_loss_after) = ([], -1)
  match fault {
    :kill => Fs.kill_process()
    :power_cut => Fs.restart(seed)
    :failed_write => {}
  }

  is_saved
}

fn expect_next_save_lasts(edit volume: Volume) -> Size {
  edit_tape(edit volume, 99)
  written = volume.save(folder(), "tape")
  Fs.restart(0)
  expect state_of(open("tape")) == state_of(volume)
  written
}

test "an interrupted save leaves the one before or this one, which can be edited and saved" {
  (kind, fault, changes) = (each(Kind.all), each(Fault.all), each(0..=most_changes))
  var volume = labeled_tape()
  ready_for(kind, edit volume, "tape")
  before = state_of(volume)
  edit_tape(edit volume, 1)
  is_saved =
    save_with_fault(edit volume, fault, changes, if fault == :power_cut { each(0..16) } else { 0 })
  expect is_saved or changes < most_changes
  expect not is_saved or changes > 0
  if kind == :first and not is_saved and not io.exists("tape") { return }

  var opened = open("tape")
  expect state_of(opened) == state_of(volume)
    or (not is_saved and kind != :first and state_of(opened) == before)
  expect expect_next_save_lasts(edit opened) < 13_000
}

test "a save that fails at any call changes nothing in memory, and can be tried again" {
  (kind, calls) = (each(Kind.all), each(0..=60))
  var volume = labeled_tape(), is_saved = true
  ready_for(kind, edit volume, "tape")
  edit_tape(edit volume, 1)
  (before, usage) = (state_of(volume), volume.usage())
  Fs.failing_calls = [calls]
  _ = volume.save(folder(), "tape") catch :failed(_) { is_saved = false }
  Fs.failing_calls = []
  expect is_saved or calls < 60
  expect state_of(volume) == before and volume.usage() == usage

  if each(true, false) { Fs.drop_cache() }
  written = expect_next_save_lasts(edit volume)
  expect kind != :append or written < 17_000
}

test "a save that follows an interrupted one can be interrupted too" {
  var volume = labeled_tape()
  ready_for(:append, edit volume, "tape")
  edit_tape(edit volume, 1)

  // A kill and then a power cut are left to the next test, since the power cut can take back what
  // the killed save hadn't synced.
  (first, second) = each(
    (Fault.kill, Fault.kill),
    (:kill, :failed_write),
    (:power_cut, :kill),
    (:power_cut, :failed_write),
    (:power_cut, :power_cut),
  )
  _ = save_with_fault(edit volume, first, each(0..most_changes), 15)

  volume = open("tape")
  before = state_of(volume)
  edit_tape(edit volume, 2)
  is_saved = save_with_fault(edit volume, second, each(0..most_changes), 15)
  found = state_of(open("tape"))
  expect found == state_of(volume) or (not is_saved and found == before)
}

test "no run of faults loses the last save that finished" (steps: List<(Fault, u8, u8)>) {
  var volume = labeled_tape()
  ready_for(:append, edit volume, "tape")
  var allowed: List<State> = [state_of(volume)]
  for round, (fault, changes, seed) in steps.first_items(8) {
    edit_tape(edit volume, round + 1)
    if save_with_fault(edit volume, fault, changes % most_changes, seed) { allowed.clear() }
    allowed.push(state_of(volume))
    expect allowed.has(state_of(open("tape")))
    if fault != :failed_write { volume = open("tape") }
  }

  _ = expect_next_save_lasts(edit volume)
}

test "a torn copy of the header, a failed sync and a power cut together don't lose the file" {
  var volume = labeled_tape()
  ready_for(:append, edit volume, "tape")
  var allowed: List<State> = [state_of(volume)]
  at = each(20, 4096 + 20)
  Fs.files["tape"][at] ^= 1
  for round, fault in [Fault.failed_write, :power_cut] {
    edit_tape(edit volume, round + 1)
    allowed.push(state_of(volume))
    _ = save_with_fault(edit volume, fault, each(4..11), if round == 1 { each(12..18) } else { 0 })
  }

  expect allowed.has(state_of(open("tape")))
}

test "a file that's opened during a save is the one before or this one" {
  var volume = labeled_tape()
  ready_for(each(:append, :rewrite), edit volume, "tape")
  before = state_of(volume)
  edit_tape(edit volume, 1)
  found = simulate(only: [], () => tasks.map_index(3, task => {
    if task == 0 {
      var own = copy volume
      _ = own.save(folder(), "tape")
    }

    state_of(open("tape"))
  }))

  expect found[0] == state_of(volume) and found.all(state => state == before or state == found[0])
}
