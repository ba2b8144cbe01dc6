import ./sample_concerts { three_songs }

// Song 3 has an introduction of 10 frames, and song 2 has neither one nor any applause.
fn three_then_two(layout: Layout) -> List<Placement> {
  excerpts = [Excerpt { song: 2, start: 50, end: 72 }, Excerpt { song: 1, start: 30, end: 50 }]
  arrange(three_songs(), excerpts, layout)
}

test "in one file, each track follows the last" {
  [first, second] = three_then_two(:one_file) else panic("there are two excerpts")
  expect first.track.gap == Index { file: 0, frame: 0 }
  expect first.track.start == Index { file: 0, frame: 10 }
  expect first.ranges == [
    Range { recording: 0, start: 50, end: 55, at: 0 },
    Range { recording: 1, start: 0, end: 17, at: 5 },
  ]

  expect second.track.gap is none and second.track.start == Index { file: 0, frame: 22 }
  expect second.track.later_indexes == [Index { file: 0, frame: 33 }]
  expect second.ranges == [Range { recording: 0, start: 30, end: 50, at: 22 }]
}

test "with a file for each track, each one starts from zero" {
  second = three_then_two(:file_per_track)[1]
  expect second.track.start == Index { file: 1, frame: 0 }
  expect second.track.later_indexes == [Index { file: 1, frame: 11 }]
  expect second.ranges == [Range { recording: 0, start: 30, end: 50, at: 0 }]
}

test "titles follow their tracks, which are numbered afresh" {
  tracks = three_then_two(each(Layout.all)).map(placed => placed.track)
  expect tracks.map(track => track.number) == [1, 2]
  expect sheet.find_tag(tracks[0].tags, "TITLE") == "Three"
  expect sheet.find_tag(tracks[1].tags, "TITLE") == "Two"
}
