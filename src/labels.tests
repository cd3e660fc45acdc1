type Few = Int where 0 <= it <= 7
type Step = add(Few) | remove(u8)

test "labels are found and listed as in a plain list" (steps: List<Step>, start: Few, end: Few) {
  var labels = Labels.new(), plain = List<Mark>(), issued = List<Label>()
  for number, step in steps {
    match step {
      :add(position) => {
        label = labels.add("a", position, "{number}")
        expect not issued.has(label)
        issued.push(label)
        plain.push(Mark { label, text: "{number}", recording: "a", position })
      }
      :remove(pick) => if issued.get(Int(pick) % 8) is some(label) {
        expect labels.remove(label) == plain.first_where(mark => mark.label == label)
        plain.retain(mark => mark.label != label)
      }
    }

    for label in issued {
      expect labels.find(label) == plain.first_where(mark => mark.label == label)
    }

    in_range = plain.filter(mark => start <= mark.position < end)
    expect labels.within("a", start, end) == in_range.sorted_by(mark => mark.position)
  }
}

fn Labels.depth(self, tree: Slot?) -> Int {
  slot = tree else return 0
  1 + max(@depth(@nodes[slot].left), @depth(@nodes[slot].right))
}

test "the tree stays shallow when labels come in order, or all on one byte" {
  var labels = Labels.new()
  step = each(1, 0, -1)
  for n in 0..10_000 { _ = labels.add("a", 10_000 + step * n, "") }
  expect labels.depth(labels.roots.get("a")) <= 45
}

test "a steady turnover of labels needs no more memory" {
  var labels = Labels.new()
  for n in 0..100 {
    label = labels.add("a", n, "")
    _ = labels.remove(label)
  }

  expect labels.nodes.size == 1 and labels.roots.is_empty() and labels.recordings.is_empty()
}
