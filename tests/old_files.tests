// Files that earlier builds saved, which have to go on opening.
import codec
import system { FakeDisk }
import ./samples { folder, open, text_of }

with Fs, Disk, FileInfo, FileControl = FakeDisk.new()

// The recording a, which reads "tweet", saved twice. Each page is in hex, less its trailing zeros.
const tweet_pages: List<Text> = [
  "73706c69636520766f6c756d652031000200000000000000e04ed395e60910ad0040000000000000"
    + "00300000000000003c000000000000008fac8c2c0ffe617951195de81fd331ae",
  "73706c69636520766f6c756d652031000300000000000000e04ed395e60910ad0040000000000000"
    + "00300000000000003c000000000000008fac8c2c0ffe617957437d786187a9ba",
  "7477656574857a054625e88d50a942b6190010a102df30ff6e416100191027600000200000000000"
    + "000500000000000000c5e9eda45c8c452c05",
  "857a054625e88d50a942b6190010a102df30ff6e4161001910276000002000000000000005000000"
    + "00000000c5e9eda45c8c452c05",
]

test "a file from an earlier build opens, and can be added to" {
  var bytes = List<u8>()
  for page in tweet_pages {
    bytes.append(codec.from_hex(page) else panic("that isn't hex"))
    bytes.grow_to(bytes.size.round_up(4096), 0)
  }

  Fs.files["day"] = bytes
  var volume = open("day")
  expect text_of(volume, "a") == "tweet"

  volume.append("a", "!")
  expect volume.save(folder(), "day") == 4312 and text_of(open("day"), "a") == "tweet!"
}
