import ./concert { Concert }
import ./sample_concerts { source, three_songs }

fn refusal(text: Str, whole: Concert) -> Text {
  _ = parse(text, whole) catch e { return e.message }
  "accepted"
}

fn two_halves() -> Concert {
  track = "WAVE\nTRACK 01 AUDIO\nINDEX 01 0:0:0"
  Concert([source("FILE a {track}", [10]), source("FILE b {track}", [10])])
}

test "reads the songs in order, and what each gap is" {
  text =
    "# Side A\r\nPlay 03  # Three\r\n\r\nplay 1\r\ngap 1 ?\r\ngap 3 split 0:0:4\r\ngap 2 neither"
  expect parse(text, three_songs()) == Order { songs: [2, 0], marks: [none, :neither, :split(4)] }
  expect parse("play 1\ngap 1 intro\ngap 2 introduction\ngap 3 applause", three_songs()).marks
    == [:introduction, :introduction, :applause]
}

test "with several sheets, a track is named by its sheet too" {
  expect parse("play 2.01\nplay 1.1", two_halves()).songs == [1, 0]
  expect refusal("play 1", two_halves()) == "line 1: there's no track 1. They go from 1.1 to 2.1"
}

test "a mistake in the songs is refused" {
  expect refusal("# nothing", three_songs()) == "there's no `play` line"
  expect refusal("play 2\nplay 02", three_songs()) == "line 2: track 2 is played twice"
  expect refusal(each("play 4", "gap 4 ?"), three_songs()).contains("there's no track 4")
  expect refusal(each("play", "play 1 2", "3", "gap 2"), three_songs()).contains("expected a line")
}

test "a mistake in the gaps is refused" {
  whole = three_songs()
  expect refusal("gap 2 cheers", whole).starts_with("line 1: a gap is `applause`")
  expect refusal("gap 2 split 4", whole) == "line 1: expected the applause's length as MM:SS:FF"
  expect refusal("gap 2 neither\ngap 2 intro", whole) == "line 2: gap 2 is described twice"
  expect refusal("gap 2 split 0:0:11", whole) == "line 1: gap 2 is only 00:00:10 long"
  expect refusal("gap 2 split 0:0:10\nplay 1", whole) == "accepted"
  expect refusal("gap 2.1 applause", two_halves()) == "line 1: there's no gap before track 2.1"
}

test "applause needs a song before it" {
  expect refusal("gap 1 {each("applause", "split 0:0:2")}", three_songs())
    == "line 1: there's no song before gap 1 for its applause to go with"
}
