import ./sample_concerts { source, three_songs }

// The songs are at 5..20, 30..50 and 60..72.
fn stretches(text: Str) -> List<(Int, Int)> {
  whole = three_songs()
  select(whole, order.parse(text, whole)).map(kept => (Int(kept.start), Int(kept.end)))
}

test "an introduction goes with the song after it, and applause with the song before" {
  expect stretches("play 3\nplay 2\nplay 1\ngap 1 intro\ngap 2 applause\ngap 3 intro")
    == [(50, 72), (30, 50), (0, 30)]
}

test "a dropped song takes its introduction and its applause away" {
  expect stretches("play 1\nplay 3\ngap 1 neither\ngap 2 intro\ngap 3 applause")
    == [(5, 20), (60, 72)]
}

test "a split gap is shared out to the frame" {
  expect stretches("play 3\nplay 2\ngap 2 neither\ngap 3 split 0:0:7") == [(57, 72), (30, 57)]
}

test "only the gaps beside a kept song have to be described" {
  expect stretches("play 3\ngap 3 intro") == [(50, 72)]
  expect stretches("play 2\ngap 3 intro") fails UndescribedGap { song: 1 }
  expect stretches("play 2\ngap 2 intro") fails UndescribedGap { song: 2 }
}

test "applause at the start of a sheet goes with the last song of the sheet before" {
  whole = concert.Concert([
    source("FILE a WAVE\nTRACK 1 AUDIO\nINDEX 1 0:0:0", [10]),
    source("FILE b WAVE\nTRACK 1 AUDIO\nINDEX 1 0:0:4", [10]),
  ])

  expect select(whole, order.parse("play 1.1\ngap 2.1 applause", whole))
    == [Excerpt { song: 0, start: 0, end: 14 }]
}
