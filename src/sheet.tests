const one_file = """
  REM DATE 2026
  REM
  TITLE "Winter Concert"
  FILE "first half.wav" WAVE
    TRACK 01 AUDIO
      TITLE "The "Lion" Sleeps"
      REM SOLOIST "Zoë Park"
      INDEX 01 00:00:00
    TRACK 02 AUDIO
      PREGAP 00:02:00
      INDEX 00 01:00:00
      INDEX 01 01:00:30
      INDEX 02 02:00:00
      POSTGAP 00:01:00

  """

// This is how rippers write a file for each track, with each gap at the end of the file before.
const gaps_appended = """
  FILE "1.wav" WAVE
    TRACK 01 AUDIO
      INDEX 01 00:00:00
    TRACK 02 AUDIO
      INDEX 00 01:00:00
  FILE "2.wav" WAVE
      INDEX 01 00:00:00

  """

test "reads a sheet with one file" {
  sheet = parse(one_file)
  expect sheet.files == ["first half.wav"]
  expect sheet.tags.map(tag => tag.keyword) == ["REM", "REM", "TITLE"]
  expect sheet.tracks.map(track => track.number) == [1, 2]
  expect find_tag(sheet.tracks[0].tags, "TITLE") == "The \"Lion\" Sleeps"
  expect find_tag(sheet.tracks[0].tags, "REM") == "SOLOIST \"Zoë Park\""
  expect sheet.tracks[0].gap is none
  expect sheet.tracks[1].gap == Index { file: 0, frame: 4500 }
  expect sheet.tracks[1].start == Index { file: 0, frame: 4530 }
  expect sheet.tracks[1].later_indexes == [Index { file: 0, frame: 9000 }]
}

test "a gap can be in the file before its track" {
  track = parse(gaps_appended).tracks[1]
  expect track.gap == Index { file: 0, frame: 4500 }
  expect track.start == Index { file: 1, frame: 0 }
}

test "case, tabs and quotes are up to the writer" {
  expect parse("file a.mp3 mp3\n\ttrack\t1\taudio\n\nindex 1 0:0:0").files == ["a.mp3"]
}

const first_track = "FILE a.wav WAVE\nTRACK 1 AUDIO\nINDEX 01 00:01:00\n"

test "a FILE line that is repeated goes on with the same recording" {
  sheet = parse("{first_track}FILE a.wav WAVE\nTRACK 2 AUDIO\nINDEX 01 00:02:00")
  expect sheet.files == ["a.wav"] and sheet.tracks[1].start == Index { file: 0, frame: 150 }
}

test "a gap may be empty" {
  track = parse("{first_track}TRACK 2 AUDIO\nINDEX 00 00:02:00\nINDEX 01 00:02:00").tracks[1]
  expect track.gap == track.start
}

fn refusal(text: Str) -> Text {
  _ = parse(text) catch e { return e.message }
  "accepted"
}

test "a sheet that lacks something is refused" {
  expect refusal("") == "there are no tracks"
  expect refusal("TRACK 1 AUDIO") == "line 1: a TRACK needs a FILE above it"
  expect refusal("INDEX 01 0:0:0") == "line 1: INDEX has to be inside a TRACK"
  expect refusal("{first_track}TRACK two AUDIO") == "line 4: expected TRACK, a number and AUDIO"
  expect refusal("{first_track}INDEX 0:2:0") == "line 4: expected INDEX, a number and a time"
  expect refusal("PREGAP 0:0:0") == "line 1: PREGAP has to be inside a TRACK"
  expect refusal("{first_track}TRACK 2 AUDIO\nINDEX 00 0:2:0") == "track 2 has no INDEX 01"
  expect refusal(
    each("FILE", "FILE \"a.wav\"", "FILE a.wav", "FILE \"a.wav WAVE", "FILE \"\" WAVE")
  ) == "line 1: expected FILE \"name\" and a type, such as WAVE"
}

test "tracks and indexes have to be in order" {
  expect refusal("{first_track}TRACK 1 AUDIO") == "line 4: track 1 can't come after track 1"
  expect refusal("{first_track}INDEX {each(0, 1, 3)} 0:2:0") == "line 4: expected INDEX 02"
  expect refusal("{first_track}TRACK 2 AUDIO\nINDEX {each(0, 1)} {each("0:1:0", "0:0:74")}")
    == "line 5: this index has to be later than the one at 00:01:00"
}

test "a line that we can't be sure of is refused" {
  expect refusal("{first_track}TRACK 2 MODE1/2352") == "line 4: only AUDIO tracks can be recut"
  expect refusal("{first_track}INDX 02 0:2:0").starts_with("line 4: INDX isn't a CUE command")
  expect refusal("{first_track}{each("INDEX 02", "POSTGAP")} 0:2:75")
    .starts_with("line 4: expected a time")
  expect refusal("{first_track}FILE b.wav WAVE\nPERFORMER Ann\nTRACK 2 AUDIO")
    .starts_with("line 5: it isn't clear which track")
}

test "a credit below a repeated FILE line isn't given to the track above" {
  expect refusal("{first_track}FILE a.wav WAVE\nPERFORMER Ann\nTRACK 2 AUDIO\nINDEX 01 0:2:0")
    .starts_with("line 5: it isn't clear which track")
}

test "the top of a second sheet that's pasted in isn't given to the track above" {
  first_half = "FILE a.wav WAVE\nTRACK 1 AUDIO\nTITLE One\nINDEX 01 0:0:0\n"
  second_half = "PERFORMER Guests\nTITLE Encores\nFILE b.wav WAVE\nTRACK 2 AUDIO\nINDEX 01 0:0:0"
  expect refusal("{first_half}{second_half}").starts_with("line 6: track 1 already has a TITLE")
}

test "wherever a stray title is, no song comes out with any title but its own" {
  file_per_track =
    "FILE a.wav WAVE\nTRACK 1 AUDIO\nINDEX 01 0:0:0\nFILE b.wav WAVE\nTRACK 2 AUDIO\nINDEX 01 0:0:0"
  text = each(gaps_appended, file_per_track).replace("AUDIO", "AUDIO\nTITLE Own")
  var lines = text.lines()
  lines.insert(each(0..=lines.size), "title Stray")
  sheet = parse(lines.join("\n")) catch e {
    expect e.message.contains("already has a TITLE")
      or e.message.contains("isn't clear which track")
    return
  }

  expect sheet.tracks.all(track => track.tags == [Tag("TITLE", "Own")])
}

test "a credit below a FILE line in the middle of its own track is kept" {
  file = "FILE {each("a.wav", "b.wav")} WAVE"
  lines = each(
    "INDEX 00 0:2:0\n{file}\nPERFORMER Ann\nINDEX 01 0:3:0",
    "INDEX 01 0:2:0\n{file}\nINDEX 02 0:3:0\nPERFORMER Ann",
  )

  tracks = parse("{first_track}TRACK 2 AUDIO\n{lines}").tracks
  expect tracks[0].tags.is_empty() and find_tag(tracks[1].tags, "PERFORMER") == "Ann"
}

test "a sheet is written as it was read" {
  text = each(one_file, gaps_appended)
  expect parse(text).format() == text
}

test "each later index is written with its own number" {
  var text = "FILE \"a.wav\" WAVE\n  TRACK 01 AUDIO\n"
  for number in 1..=12 {
    text.add("    INDEX {number.zero_pad(2)} {number.zero_pad(2)}:00:00\n")
  }

  expect parse(text).tracks[0].later_indexes.size == 11
  expect parse(text).format() == text
}

test "a file that only continues a track is written too" {
  sheet = parse("{first_track}FILE b.wav WAVE")
  expect parse(sheet.format()) == sheet and sheet.files.size == 2
}
