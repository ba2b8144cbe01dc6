import ./layout { Layout }
import ./order
import ./plan
import ./sample_concerts { three_songs }

// Returns how many frames each track takes to fade in, and to fade out.
fn fades_for(text: Str, fade: Frames) -> List<(Int, Int)> {
  whole = three_songs()
  placements = plan.make(whole, order.parse(text, whole), each(Layout.all)).placements
  List.filled_by(placements.size, at => {
    found = envelope(placements, at, whole, fade)
    (found.full_start - found.start, found.end - found.full_end)
  })
}

const split_gaps = "gap 1 intro\ngap 2 split 0:0:3\ngap 3 split 0:0:6"

test "tracks that followed one another aren't faded where they meet" {
  expect fades_for("play 1\nplay 2\nplay 3\n{split_gaps}", 2) == [(2, 0), (0, 0), (0, 0)]
  expect fades_for("play 3\nplay 1\nplay 2\n{split_gaps}", 2) == [(2, 0), (2, 0), (0, 2)]
}

test "a fade is no longer than its introduction or applause" {
  expect fades_for("play 2\nplay 1\nplay 3\n{split_gaps}", Int.max_value())
    == [(7, 6), (5, 3), (4, 0)]
}

test "a side of a splice that's all song isn't faded" {
  expect fades_for("play 2\nplay 1\ngap 1 neither\ngap 2 applause\ngap 3 intro", 2)
    == [(0, 0), (0, 2)]
}

test "a fade is the same wherever its track is cut into blocks" {
  sampling = Sampling { rate: 150, channels: 1, bits: 8, used_bits: 8, is_float: false }
  both_ways = Envelope { start: 10, full_start: 12, full_end: 13, end: 16 }
  var sound = List.filled(12, u8(140))
  split = each(0..=12)
  both_ways.apply(edit sound[..split], 20, sampling)
  both_ways.apply(edit sound[split..], 20 + split, sampling)
  expect sound == [128, 131, 134, 137, 140, 140, 138, 136, 134, 132, 130, 128]
}
