// An edit's cost doesn't grow with the recording, apart from a few nodes for each level of its
// tree.
import random
import ../splice { Volume }

type Edit = insert | overwrite | cut | move | split | join

test "an edit writes few blocks, however long the recording is" {
  // A node has five to ten children, so these trees have at most this many levels of nodes.
  (blocks, levels) = each((10, 2), (500, 4), (20_000, 6))
  var rng = random.new(blocks), volume = Volume.new(2 * blocks + 100, 128)
  volume.create("tape")
  volume.append("tape", List.filled(blocks * 128, u8(1)))
  for _ in 0..100 {
    for kind in Edit.all {
      var at = List.filled_by(3, _ => rng.below(volume.size("tape") + 1))
      at.sort()
      before = volume.usage()
      (most_data, seams) = match kind {
        :insert => {
          volume.insert("tape", at[0], [2, 3, 4])
          (3, 1)
        }
        :overwrite => {
          volume.overwrite("tape", max(at[1] - 2, 0), [5, 6])
          (2, 1)
        }
        :cut => {
          _ = volume.cut("tape", max(at[1] - 3, 0), at[1])
          (2, 1)
        }
        :move => {
          volume.move("tape", at[0], at[1], at[2])
          (6, 3)
        }
        :split => {
          volume.split("tape", at[1], "rest")
          (2, 2)
        }
        :join => {
          volume.join("tape", "rest")
          (1, 1)
        }
      }

      expect volume.usage().data_writes - before.data_writes <= most_data
      expect volume.usage().node_writes - before.node_writes <= 3 * seams * levels
    }
  }
}
