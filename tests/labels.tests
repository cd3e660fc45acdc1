// Examples of labels, as a user of the package sees them.
import ../splice { Label, Mark, Volume }

// Returns a recording with each of its letters labeled.
fn labeled(text: Str) -> (Volume, List<Label>) {
  var volume = Volume.new(1000, 40)
  volume.create("tape")
  volume.append("tape", text)
  labels = List.filled_by(text.size, at => volume.add_label("tape", at, text[at..at + 1]))
  (volume, labels)
}

fn places(volume: Volume, labels: [Label]) -> Text {
  labels
    .map(label => {
      mark = volume.find_label(label) else return "removed"
      "{mark.recording}:{mark.position}"
    })
    .join(" ")
}

test "bytes that are inserted at a label go before it" {
  var (volume, labels) = labeled("abc")
  volume.insert("tape", 1, "..")
  expect places(volume, labels) == "tape:0 tape:3 tape:4"
}

test "a cut reports the labels of just the bytes that it removes" {
  var (volume, labels) = labeled("abcd")
  expect volume.cut("tape", 1, 3) == [
    Mark { label: labels[1], text: "b", recording: "tape", position: 1 },
    Mark { label: labels[2], text: "c", recording: "tape", position: 2 },
  ]

  expect places(volume, labels) == "tape:0 removed removed tape:1"
  expect volume.delete("tape").map(mark => mark.text) == ["a", "d"]
}

test "labels follow their bytes through a move, a split and a join" {
  var (volume, labels) = labeled("abcd")
  volume.move("tape", 0, 1, 3)
  expect places(volume, labels) == "tape:2 tape:0 tape:1 tape:3"
  volume.split("tape", 2, "reel")
  expect places(volume, labels) == "reel:0 tape:0 tape:1 reel:1"
  volume.join("reel", "tape")
  expect places(volume, labels) == "reel:0 reel:2 reel:3 reel:1"
}

test "a removed label isn't mistaken for a later one" {
  var (volume, labels) = labeled("a")
  expect volume.remove_label(labels[0])?.text == "a"
  later = volume.add_label("tape", 0, "a")
  expect volume.remove_label(labels[0]) is none
  expect places(volume, [labels[0], later]) == "removed tape:0"
}

test "a label needs a byte" {
  var (volume, _) = labeled("abc")
  expect volume.add_label("tape", each(-1, 3, Int.max_value()), "x") fails :out_of_range
  expect volume.add_label("reel", -1, "x") fails :no_such_recording("reel")
  expect volume.labels_in("tape", 0, 4) fails :out_of_range
}

test "labels are numbered as they're made, and a number says what became of its label" {
  var (volume, labels) = labeled("abc")
  _ = volume.cut("tape", 1, 2)
  expect labels.map(label => label.number) == [1, 2, 3]
  expect volume.look_up_label(2) == :removed
  expect volume.look_up_label(3)
    == :found(Mark { label: labels[2], text: "c", recording: "tape", position: 1 })
  expect volume.look_up_label(each(Int.min_value(), -1, 0, 4, Int.max_value())) == :never_made

  // Neither a removed label nor a refused one changes the next number.
  expect volume.add_label("tape", 2, "d") fails :out_of_range
  expect volume.add_label("tape", 0, "d").number == 4
}
