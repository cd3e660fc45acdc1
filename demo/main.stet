// Edits a morning's recording. Each character stands for a byte of sound, a dot is silence, and
// the blocks are tiny so that they can be drawn.
import ../splice { Mark, Volume }

const songs = ["teacher-teacher-teacher", "chiff-chaff-chiff", "cuckoo-cuckoo"]
const birds = ["great tit", "chiffchaff", "cuckoo"]
const silence = 45

fn main() {
  var volume = Volume.new(100, block_size: 40)
  volume.create("dawn")
  for number, song in songs {
    volume.append("dawn", ".".repeat(silence))
    at = volume.size("dawn")
    volume.append("dawn", song)
    _ = volume.add_label("dawn", at, birds[number])
  }

  _ = volume.add_label("dawn", 10, "door slams")
  show("Recorded", volume)

  // Working from the end keeps the earlier marks' positions true.
  marks = volume.labels_in("dawn", silence, volume.size("dawn"))
  for mark in reverse marks {
    report(volume.cut("dawn", mark.position - silence, mark.position - 2))
  }

  show("Cut the silence", volume)

  cuckoo = marks[2].label
  start = volume.find_label(cuckoo)?.position else panic("no song was cut")
  volume.move("dawn", start, volume.size("dawn"), 0)
  show("Moved the cuckoo to the front", volume)

  volume.split("dawn", songs[2].size, "rest")
  show("Split off the rest", volume)

  volume.insert("rest", 0, "MAY1")
  volume.join("rest", "dawn")
  show("Inserted a date, and joined them the other way around", volume)
}

fn report(removed: [Mark]) {
  for mark in removed {
    Console.print("Lost the label \"{mark.text}\", at {mark.position}\n")
  }
}

// Draws each block, with the labels that are in it.
fn show(title: Str, volume: Volume) {
  Console.print("{title} ({volume.usage().data_writes} data blocks written so far):")
  for name in volume.names() {
    var start = 0
    for size in volume.block_sizes(name) {
      sound = volume.read(name, start, start + size).utf8_lossy()
      marks = volume.labels_in(name, start, start + size)
      labels = marks.map(mark => " {mark.text} at {mark.position}").join(",")
      Console.print("  {name.pad_end(7)}[{sound.pad_end(40)}]{labels}")
      start += size
    }
  }

  Console.print("")
}
