import ./order
import ./sample_concerts { three_songs }
import ./sample_wav { plain_format }

// Returns a file of two tracks with fades, and the most that was read at once. A sample has 6
// bytes.
fn written_in_blocks(block_bytes: Int) -> (List<u8>, Int) {
  whole = three_songs()
  text = "play 3\nplay 1\ngap 1 neither\ngap 2 applause\ngap 3 introduction"
  recut = plan.make(whole, order.parse(text, whole), :one_file)
  modified = system.FileTime.from_seconds(0)
  input = Input {
    path: "a.wav",
    stat: system.Stat { kind: :file, size: 1000, modified, device: 0, inode: 0 },
    sound: Sound { format: wav.parse_format(plain_format(1, 2, 150, 24)), at: 44 },
  }

  [file] =
    assemble(recut, whole, Map.of_pairs([(0, input), (1, input)]), 7) else panic("it's one file")
  var bytes = List<u8>(), most = 0
  file.write(
    (_, at, count) => {
      most = max(most, count)
      List.filled_by(count, i => u8((at + i) % 251))
    },
    block => bytes.extend(block),
    block_bytes,
  )
  (bytes, most)
}

test "a file is the same whatever the size of its blocks, and only a block is read at once" {
  block_bytes = each(1, 6, 7, 18, 50)
  expect written_in_blocks(block_bytes) == (written_in_blocks(1 << 20).0, block_bytes.round_up(6))
}
