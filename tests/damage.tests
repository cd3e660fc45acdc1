// Files that have been changed or shortened since they were saved.
import system { FakeDisk }
import ../splice { Volume }
import ./samples { open, save_dawn_and_late, state_of }

with Fs, Disk, FileInfo, FileControl = FakeDisk.new()

test "a file with any one byte changed is refused, or opens exactly as saved" {
  set_time_limit(120s)
  save_dawn_and_late("birds")
  saved = open("birds")
  bytes = copy Fs.files["birds"]
  var refused = 0
  for at in 0..bytes.size {
    Fs.files["birds"][at] = bytes[at] ^ (u8(1) << (at % 8))
    outcome = opened_or_damaged()
    if outcome is some(volume) {
      expect state_of(volume) == state_of(saved) and volume.usage() == saved.usage()
      expect volume.look_up_label(2) == :removed and volume.look_up_label(4) == :never_made
    } else {
      refused += 1
    }

    Fs.files["birds"][at] = bytes[at]
  }

  expect refused > "tweet.trill".size
}

fn opened_or_damaged() -> Volume? {
  open("birds") catch :damaged { none }
}

test "a file that's shortened to any length is refused" {
  set_time_limit(120s)
  save_dawn_and_late("birds")
  for size in reverse 0..Fs.files["birds"].size {
    Fs.files["birds"].truncate(size)

    // It takes the 16 bytes of the signature to tell that it was ever a volume.
    if size < 16 {
      expect open("birds") fails :not_a_volume
    } else {
      expect open("birds") fails :damaged
    }
  }
}

test "a file that has lost both copies of its header is damaged, unless the signatures went too" {
  save_dawn_and_late("birds")
  for at in [30, 4096 + 30] { Fs.files["birds"][at] ^= 1 }
  expect open("birds") fails :damaged
  for at in [0, 4096] { Fs.files["birds"][at] ^= 1 }
  expect open("birds") fails :not_a_volume
}
