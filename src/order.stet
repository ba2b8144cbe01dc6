// The running order that the singers write: which songs to play, and what each gap is.
import ./concert { Concert, Song }
import ./frames { Frames }
import ./problem { problem }

// A `split` gap has this many frames of applause, and the rest of it is an introduction.
pub type Mark = applause | introduction | neither | split(Frames)

// `songs` has positions in the concert's songs, in their new order. `marks` has an item for every
// song of the concert, which describes the gap before it.
pub type Order { pub readonly songs: List<Size>, pub readonly marks: List<Mark?> }
  claim @songs.size > 0 and has_no_repeats(@songs)

spec fn has_no_repeats(songs: [Size]) -> Bool {
  every j in 0..songs.size {
    every i in 0..j { songs[i] != songs[j] }
  }
}

pub spec fn is_order_for(order: Order, whole: Concert) -> Bool {
  all_fit(order.songs, order.marks, whole)
}

spec fn all_fit(songs: [Size], marks: [Mark?], whole: Concert) -> Bool {
  marks.size == whole.songs.size
    and every at in songs { at < whole.songs.size }
    and every at, song in whole.songs { mark_fits(marks[at], song) }
}

spec fn mark_fits(mark: Mark?, song: Song) -> Bool {
  if mark is some(:split(applause)) { applause <= song.start - song.gap_start } else { true }
}

pub fn parse(text: Str, whole: Concert) -> Order {
  claim if succeeds { is_order_for(result, whole) }

  var reader = Reader { whole, marks: List.filled(whole.songs.size, none) }
  for at, song in whole.songs { reader.positions[song.name] = at }
  for at, line in text.lines() {
    reader.read_line(line) catch e { fail e.at("line {at + 1}") }
  }

  if reader.songs.is_empty() { fail problem("there's no `play` line") }
  Order { songs: take reader.songs, marks: take reader.marks }
}

type Reader {
  whole: read Concert,
  songs: List<Size> = [],
  marks: List<Mark?>,
  positions: Map<Text, Size> = Map(),
  played: Set<Size> = Set(),
}
  claim has_no_repeats(@songs) and every at in @songs { @played.has(at) }
  claim all_fit(@songs, @marks, @whole)
  claim every _, at in @positions { at < @whole.songs.size }

fn Reader.read_line(edit self, line: Str) {
  content = line.cut('#').0.lower_ascii()
  words = content.words().list()
  match words {
    [] => {}
    ["play", name] => @play(@find_song(name))
    ["gap", name, "?"] => _ = @find_song(name)
    ["gap", name, _, ..] => @mark_gap(@find_song(name), read_mark(words[2..]))
    else => fail problem("expected a line such as `play 3` or `gap 3 applause`")
  }
}

fn read_mark(words: [Str]) -> Mark {
  match words {
    ["applause"] => :applause
    ["introduction"] | ["intro"] => :introduction
    ["neither"] => :neither
    ["split", time] =>
      :split(frames.parse(time) else fail problem("expected the applause's length as MM:SS:FF"))
    else => fail problem("a gap is `applause`, `introduction`, `neither` or `split MM:SS:FF`")
  }
}

// Sheets write track 3 as 03, so either will do.
fn without_leading_zeros(name: Str) -> Text {
  name.split('.')
    .map(part => if part.parse_digits(10) is some(n) { "{n}" } else { "{part}" })
    .join(".")
}

fn Reader.find_song(self, name: Str) -> Size {
  @positions.get(without_leading_zeros(name)) else {
    last = @whole.songs[@whole.songs.size - 1]
    fail problem("there's no track {name}. They go from {@whole.songs[0].name} to {last.name}")
  }
}

fn Reader.play(edit self, at: Size) {
  proved require at < @whole.songs.size

  if @played.has(at) {
    fail problem("track {@whole.songs[at].name} is played twice")
  }

  @played.add(at)
  @songs.push(at)
}

fn Reader.mark_gap(edit self, at: Size, mark: Mark) {
  song = @whole.songs[at]
  if @marks[at] is not none { fail problem("gap {song.name} is described twice") }

  // This usually means that the singers numbered a gap by the track before it.
  if song.gap_length() == 0 { fail problem("there's no gap before track {song.name}") }
  if at == 0 and mark is :applause | :split(_) {
    fail problem("there's no song before gap {song.name} for its applause to go with")
  }

  if mark is :split(applause) and applause > song.gap_length() {
    fail problem("gap {song.name} is only {frames.format(song.gap_length())} long")
  }

  @marks[at] = mark
}
