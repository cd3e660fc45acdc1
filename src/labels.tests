import random

type Few = Int where 0 <= it <= 7
type Step = add(Few) | remove(u8)

test "labels are found and listed as in a plain list" (steps: List<Step>, start: Few, end: Few) {
  var labels = Labels.new(), plain = List<Mark>(), issued = List<Label>()
  for number, step in steps {
    match step {
      :add(position) => {
        label = labels.add("a", position, "{number}")
        expect not issued.has(label)
        issued.push(label)
        plain.push(Mark { label, text: "{number}", recording: "a", position })
      }
      :remove(pick) => if issued.get(Int(pick) % 8) is some(label) {
        expect labels.remove(label) == plain.first_where(mark => mark.label == label)
        plain.retain(mark => mark.label != label)
      }
    }

    for label in issued {
      expect labels.find(label) == plain.first_where(mark => mark.label == label)
    }

    in_range = plain.filter(mark => start <= mark.position < end)
    expect labels.within("a", start, end) == in_range.sorted_by(mark => mark.position)
  }
}

fn Labels.depth(self, recording: Str) -> Int {
  tree = @trees.get(recording) else panic("the recording has labels")
  avl.depth(@forest, tree.root)
}

test "the tree stays shallow when labels come in order, or all on one byte" {
  var labels = Labels.new()
  step = each(1, 0, -1)
  for n in 0..10_000 { _ = labels.add("a", 10_000 + step * n, "") }
  expect labels.depth("a") <= 18
}

type Edit = insert | cut | move | split_and_join | replace_label

test "the tree stays shallow through each kind of edit" {
  count = 4000
  kind = each(Edit.all)
  is_in_order = each(true, false)
  var rng = random.new(1), labels = Labels.new(), size = count
  for n in 0..count { _ = labels.add("a", n, "") }
  for round in 0..count / 2 {
    at = if is_in_order { round } else { rng.below(size) }
    match kind {
      :insert => {
        labels.insert("a", at, 1)
        size += 1
      }
      :cut => {
        _ = labels.cut("a", at, at + 1)
        size -= 1
      }
      :move => labels.swap_ranges("a", at, at + 1, at + 1 + rng.below(size - at))
      :split_and_join => {
        labels.split("a", at, "b")
        labels.join("b", size - at, "a")
        labels.join("a", 0, "b")
      }
      :replace_label => for mark in labels.within("a", at, at + 1) {
        _ = labels.remove(mark.label)
        _ = labels.add("a", at, "")
      }
    }

    if (round + 1) % 250 == 0 {
      expect avl.is_even(labels.forest, labels.trees["a"].root)
      expect labels.depth("a") <= 16
    }
  }
}

test "the tree stays shallow when it's joined from single labels, at either end" {
  var labels = Labels.new()
  is_at_end = each(true, false)
  for size in 0..4000 {
    _ = labels.add("b", 0, "")
    if not is_at_end { labels.join("b", 1, "a") }
    labels.join("a", if is_at_end { size } else { 0 }, "b")
  }

  expect avl.is_even(labels.forest, labels.trees["a"].root)
  expect labels.depth("a") <= 16
}

// The numbers of SplitMix64 from seed 0, which is a common way to get a shuffle that repeats.
fn shuffle_key(number: Int) -> u64 {
  var bits = u64(number) *% 0x9e37_79b9_7f4a_7c15
  bits = (bits ^ (bits >> 30)) *% 0xbf58_476d_1ce4_e5b9
  bits = (bits ^ (bits >> 27)) *% 0x94d0_49bb_1331_11eb
  bits ^ (bits >> 31)
}

test "the tree stays shallow when labeled clips are joined in a shuffled order" {
  var labels = Labels.new()
  clips = List.filled_by(4000, number => number)
  for clip in clips { _ = labels.add("{clip}", 0, "") }
  for size, clip in clips.sorted_by(shuffle_key) { labels.join("day", size, "{clip}") }
  expect labels.depth("day") <= 16
}

test "a steady turnover of labels needs no more memory" {
  var labels = Labels.new()
  for n in 0..100 {
    label = labels.add("a", n, "")
    _ = labels.remove(label)
  }

  expect labels.forest.size() == 1 and labels.trees.is_empty() and labels.recordings.is_empty()
  expect labels.displaced.is_empty()
}
