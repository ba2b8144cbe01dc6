import ./sample_concerts { source, three_songs }

fn outline(whole: Concert) -> List<Text> {
  whole.songs.map(song => "{song.name}: {song.gap_start} {song.start} {song.end}")
}

fn one_song(file: Str, start: Int) -> Text {
  "FILE {file} WAVE\nTRACK 01 AUDIO\nINDEX 01 0:0:{start}\n"
}

fn refusal(sources: [Source]) -> Text {
  _ = Concert(sources) catch e { return e.message }
  "accepted"
}

test "a song ends where the next gap begins, and the last one where the audio ends" {
  expect outline(three_songs()) == ["1: 0 5 20", "2: 20 30 50", "3: 50 60 72"]
  expect three_songs().songs[1].later_indexes == [41]
}

test "a second sheet follows the first, and whatever precedes its first song is a gap" {
  whole = Concert([source(one_song("a", 0), [10]), source(one_song("b", 3), [10])])
  expect outline(whole) == ["1.1: 0 0 10", "2.1: 10 13 20"]
}

test "a sheet that follows a sheet of several files is laid on its own audio" {
  two_files = source("{one_song("a", 0)}FILE b WAVE\nTRACK 02 AUDIO\nINDEX 01 0:0:1", [10, 20])
  whole = Concert([two_files, source(one_song("c", 3), [30])])
  expect outline(whole) == ["1.1: 0 0 11", "1.2: 11 11 30", "2.1: 30 33 60"]
}

test "an index has to be inside its file" {
  expect refusal([source(one_song("a", 9), [10])]) == "accepted"
  expect refusal([source(one_song("a", 10), [10])])
    == "in.cue: track 1: there's an index at 00:00:10, but a ends at 00:00:10"
  expect refusal([source("{one_song("a", 0)}INDEX 02 0:0:10", [10])]).contains("index at 00:00:10")
}

test "a gap may begin at the very end of a file" {
  text = "{one_song("a", 0)}TRACK 02 AUDIO\nINDEX 00 0:0:10\nFILE b WAVE\nINDEX 01 0:0:0"
  expect outline(Concert([source(text, [10, 5])])) == ["1: 0 0 10", "2: 10 10 15"]
  expect refusal([source(text, [9, 5])]).contains("track 2: there's an index at 00:00:10")
}

test "a recording can't be in the concert twice" {
  half = source(one_song("a", 0), [10])
  expect refusal([half, half]) == "a is used twice"
}

test "lengths that overflow are refused" {
  expect refusal([source(one_song("a", 0), [Int.max_value()]), source(one_song("b", 0), [1])])
    == "the recordings are too long to add up"
}

test "a guest group's songs aren't credited to the group on the first sheet" {
  hosts = source("PERFORMER Hosts\nARRANGER Al\n{one_song("a", 0)}", [10])
  guests = source(
    "TITLE Guests\nPERFORMER Guests\nARRANGER Al\n{one_song("b", 0)}TRACK 2 AUDIO\nPERFORMER Bo\nINDEX 1 0:0:5",
    [10],
  )

  credits = Concert([hosts, guests]).songs.map(song => song.tags.map(tag => tag.value).join(", "))
  expect credits == ["", "Guests", "Bo"]
}

// Gives each sheet one of these tops and one song, and returns the tags of the last sheet's song.
fn last_song_tags(tops: [Str]) -> Text {
  sources = List.filled_by(tops.size, i => source("{tops[i]}\n{one_song("{i}", 0)}", [10]))
  written(Concert(sources).songs[tops.size - 1].tags)
}

fn written(tags: [Tag]) -> Text { tags.map(tag => "{tag.keyword} {tag.value}").join("\n") }

const kinds: List<Text> = [
  "PERFORMER", "SONGWRITER", "COMPOSER", "ARRANGER", "REM SOLOIST", "REM COMPOSER", "REM ARRANGER",
]

test "each kind of credit is compared with the first sheet's, and not the one before" {
  keyword = each(kinds)
  (hosts, guests) = ("{keyword} Hosts", "{keyword} Guests")
  expect last_song_tags([hosts, guests, guests]) == guests
  expect last_song_tags([hosts, guests, hosts]) == ""
  expect last_song_tags(["", guests]) == guests
}

test "a song keeps all of its sheet's arrangers, and gains none" {
  (one, both) = ("ARRANGER Al", "ARRANGER Al\nARRANGER Bo")
  expect last_song_tags([one, both]) == both
  expect last_song_tags([both, one]) == one
  expect last_song_tags([both, both]) == ""
}

// Returns the lines at the top, and then each song's. The later sheet has two songs.
fn lines_of_two_sheets(first_top: Str, later_top: Str, second: Str, third: Str) -> List<Text> {
  whole = Concert([
    source("{first_top}\n{one_song("a", 0)}", [10]),
    source("{later_top}\n{one_song("b", 0)}{second}\nTRACK 2 AUDIO\n{third}\nINDEX 1 0:0:5", [10]),
  ])

  [written(whole.tags)] + whole.songs.map(song => written(song.tags))
}

test "a credit leaves the top just if a later song shows none of its kind" {
  kind = each(kinds)
  (al, bo) = ("{kind} Al", "{kind} Bo")
  expect lines_of_two_sheets(al, "", bo, "") == ["", al, bo, ""]
  expect lines_of_two_sheets(al, "", "", bo) == ["", al, "", bo]
  expect lines_of_two_sheets(al, "", bo, bo) == [al, "", bo, bo]
  expect lines_of_two_sheets(al, al, bo, "") == [al, "", bo, ""]
}

test "a REM credit is known in any case, and moves as it was written" {
  top = "rem Soloist\tAl\nREM SOLOISTS Bo\nREM\nREM composer Cy\nCOMPOSER Di"
  expect lines_of_two_sheets(top, "composer Di\nREM DATE 2026", "REM SOLOIST Ed", "") == [
    "REM SOLOISTS Bo\nREM \nCOMPOSER Di",
    "REM Soloist\tAl\nREM composer Cy",
    "REM SOLOIST Ed",
    "",
  ]
}

// With so few frames, indexes often tie, go backwards or land on the end of a file.
type Frame = Int where 0 <= it <= 3

type Line =
  | file(is_new: Bool)
  | track(gap: Frame?, is_in_next_file: Bool, start: Frame)
  | index(Frame)

type Lines = List<Line> where it.size <= 6

fn sheet_text(lines: [Line]) -> Text {
  var text = one_song("0", 0), file = 0, number = 1, next_index = 2
  for line in lines {
    match line {
      :file(is_new) => {
        if is_new { file += 1 }
        text.add("FILE {file} WAVE\n")
      }
      :track(gap, is_in_next_file, start) => {
        number += 1
        text.add("TRACK {number} AUDIO\n")
        if gap is some(frame) { text.add("INDEX 0 0:0:{frame}\n") }
        if is_in_next_file { file += 1 }
        text.add("FILE {file} WAVE\nINDEX 1 0:0:{start}\n")
        next_index = 2
      }
      :index(frame) => {
        text.add("INDEX {next_index} 0:0:{frame}\n")
        next_index += 1
      }
    }
  }

  text
}

// A Song's and a Concert's rules are checked as they're built, and a broken one is a panic.
test "any sheet that's read is either laid out or refused" (lines: Lines, length: Frame) {
  parsed = sheet.parse(sheet_text(lines)) catch e {
    expect e.message.contains("this index has to be later")
    return
  }

  expect sheet.parse(parsed.format()) == parsed
  message = refusal([source(sheet_text(lines), List.filled(parsed.files.size, length))])
  fits = parsed.tracks.all(track => {
    (track.gap?.frame else 0) <= length
      and ([track.start] + track.later_indexes).all(index => index.frame < length)
  })

  expect if fits { message == "accepted" } else { message.contains("there's an index at") }
}
