// A program for test/colleagues.sh, which works on the file day in a folder.
//
//   save FOLDER NAME SIZE PARTNER   Opens day if it's there, cuts its tape to SIZE bytes and adds a
//                                   recording. Saves once its partner is ready too, and prints NAME
//                                   unless that's refused or busy.
//   list FOLDER                     Prints the names of the recordings.
//   forge FOLDER END                Sets the length in the header, with true checksums.
import grants
import io
import xxh
import ../splice { Volume }

const tape_size = 8_000_000
const recording_size = 500_000

fn save(folder: Path, name: Str, tape_kept: Int, partner: Str) {
  var volume = Volume.open(grants.readable(folder), "day") catch :missing { with_tape() }
  _ = volume.cut("tape", 0, volume.size("tape") - tape_kept)
  volume.create(name)
  volume.append(name, List.filled(recording_size, name[0]))

  io.save("{folder}/ready-{name}", "", durable: false)
  start = Clock.monotonic()
  while not io.exists("{folder}/ready-{partner}") {
    if Clock.monotonic() - start > 1m { panic("the partner never got ready") }
  }

  _ = volume.save(grants.writable(folder), "day") catch :not_ours
      | :failed(io.Error { reason: :busy, .. }) {
    return
  }

  Console.print(name)
}

fn with_tape() -> Volume {
  var volume = Volume.new(10_000)
  volume.create("tape")
  volume.append("tape", List.filled(tape_size, u8(1)))
  volume
}

fn forge(folder: Path, end: Int) {
  file = io.open_to_write("{folder}/day")
  for at in [0, 4096] {
    var header = file.read_exact(at, 72) else panic("day has no header")
    header.store_le64(32, u64(end))
    header.store_le64(64, xxh.xxh64(header[..64]))
    file.write_at(at, header)
  }
}

fn number(text: Str) -> Int { text.to_int() else panic("that isn't a number") }

fn main() {
  match Env.args() {
    ["save", folder, name, size, partner] => save("{folder}", name, number(size), partner)
    ["list", folder] =>
      Console.print(Volume.open(grants.readable("{folder}"), "day").names().join(" "))
    ["forge", folder, end] => forge("{folder}", number(end))
    else => panic("the top of tests/colleague.stet has the usage")
  }
}
