const recordings: List<Recording> = [
  Recording { path: "a", sheet: 0, start: 0, end: 10 },
  Recording { path: "empty", sheet: 0, start: 10, end: 10 },
  Recording { path: "b", sheet: 0, start: 10, end: 30 },
]

test "a stretch of one recording is one range" {
  expect to_copy(recordings, 0, 10, 5) == [Range { recording: 0, start: 0, end: 10, at: 5 }]
  expect to_copy(recordings, 10, 11, 0) == [Range { recording: 2, start: 0, end: 1, at: 0 }]
}

test "a stretch that crosses into another recording has a range in each" {
  expect to_copy(recordings, 7, 30, 100) == [
    Range { recording: 0, start: 7, end: 10, at: 100 },
    Range { recording: 2, start: 0, end: 20, at: 103 },
  ]
}
