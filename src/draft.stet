// Writes a running order for the singers to start from.
import printf
import ./concert { Concert, Song }
import ./frames
import ./sheet

const instructions = """
  # Move and delete the `play` lines to make the new running order.
  # `gap 3` is the gap before track 3 of the recording, wherever its line is. Replace each ? with:
  #   applause        it goes with the song before
  #   introduction    it goes with the song after
  #   split MM:SS:FF  it begins with that much applause, and the rest is an introduction
  #   neither         it's left out

  """

// It has every song in its original order, and leaves every gap undescribed.
pub fn format(whole: Concert) -> Text {
  var plays = "", gaps = ""
  for at, song in whole.songs {
    plays.add(
      commented("play {song.name}", "{frames.format(song.end - song.start)}  {credit(song)}")
    )
    if song.gap_length() == 0 { continue }
    place = if at == 0 {
      "before {title(song)}"
    } else {
      "between {title(whole.songs[at - 1])} and {title(song)}"
    }

    gaps.add(commented("gap {song.name} ?", "{frames.format(song.gap_length())}  {place}"))
  }

  "{instructions}\n{plays}\n{gaps}"
}

fn commented(line: Str, comment: Str) -> Text {
  "{line.pad_end(10)}  # {printf.replace_control_chars(comment)}\n"
}

fn title(song: Song) -> Text {
  if sheet.find_tag(song.tags, "TITLE") is some(text) { "\"{text}\"" } else { "track {song.name}" }
}

fn credit(song: Song) -> Text {
  performer = sheet.find_tag(song.tags, "PERFORMER") else return title(song)
  "{title(song)} ({performer})"
}
