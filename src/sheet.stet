// A CUE sheet as it's written, and how to read and write one.
import ./frames { Frames }
import ./problem { Problem, problem }

// A line that describes a track or the whole sheet, such as a TITLE or a REM.
pub type Tag {
  pub readonly keyword: Text,  // in capitals
  pub readonly value: Text,    // exactly as it was written, with any quotes
  pub readonly kind: Text,     // the keyword, and after a REM the next word too, in capitals
}

pub fn Tag.new(keyword: Str, value: Str) -> Tag {
  if keyword == "REM" and value.words().first() is some(word) {
    Tag { keyword, value, kind: "REM {word.upper_ascii()}" }
  } else {
    Tag { keyword, value, kind: keyword }
  }
}

// `file` is a position in the sheet's `files`, and `frame` counts from the start of that file.
pub data Index { file: Size, frame: Frames }

pub fn Index.later_by(self, count: Frames) -> Index { Index { ..self, frame: @frame + count } }

pub data Track {
  number: Int,
  tags: List<Tag> = [],
  gap: Index? = none,               // INDEX 00
  start: Index,                     // INDEX 01
  later_indexes: List<Index> = [],  // INDEX 02 and up
}

pub data Sheet { tags: List<Tag> = [], files: List<Text> = [], tracks: List<Track> = [] }

// Returns the first value for this keyword, without its quotes.
pub fn find_tag(tags: [Tag], keyword: Str) -> Str? {
  unquoted((try tags.first_where(tag => tag.keyword == keyword)).value)
}

// The format has no escapes, so only the outer quotes are special.
fn unquoted(text: Str) -> Str {
  inner = text.strip_prefix("\"") else return text
  inner.strip_suffix("\"") else text
}

const blank = ascii_set(" \t")
const not_blank = ascii_set_where(c => c != ' ' and c != '\t')

fn first_word(line: Str) -> (Str, Str) {
  (word, rest) = line.trim().cut_in(blank)
  (word, (rest else "").trim())
}

// A track whose lines are still being read. It's a Track once it has an INDEX 01.
type OpenTrack {
  number: Int,
  tags: List<Tag> = [],
  gap: Index? = none,
  indexes: List<Index> = [],
  has_file_after_last_index: Bool = false,
}

type Reader { sheet: Sheet = Sheet {}, track: OpenTrack? = none, last_index: Index? = none }

// In the sheet that this returns, there's at least one track, and the indexes are in order.
pub fn parse(text: Str) -> Sheet {
  var reader = Reader {}
  for at, line in text.lines() {
    reader.read_line(line) catch e { fail e.at("line {at + 1}") }
  }

  reader.close_track()
  if reader.sheet.tracks.is_empty() { fail problem("there are no tracks") }
  take reader.sheet
}

fn Reader.read_line(edit self, line: Str) {
  (word, value) = first_word(line)
  keyword = word.upper_ascii()
  match keyword {
    "" => {}
    "FILE" => @read_file(value)
    "TRACK" => @read_track(value)
    "INDEX" => @read_index(value)
    "PREGAP" | "POSTGAP" => {
      if @track is none { fail problem("{keyword} has to be inside a TRACK") }
      _ = read_time(value)
      @add_tag(Tag(keyword, value))
    }
    "TITLE" | "PERFORMER" | "SONGWRITER" | "COMPOSER" | "ARRANGER" | "MESSAGE" | "GENRE" | "REM"
      | "ISRC" | "FLAGS" | "CATALOG" | "CDTEXTFILE" | "UPC_EAN" | "DISC_ID" =>
        @add_tag(Tag(keyword, value))
    // To skip the line would be risky, since it may be a misspelled INDEX.
    else => fail problem("{word} isn't a CUE command. To keep it as a comment, put REM before it")
  }
}

fn read_time(text: Str) -> Frames {
  frames.parse(text)
    else fail problem("expected a time as MM:SS:FF, with SS below 60 and FF below 75")
}

fn Reader.read_file(edit self, value: Str) {
  written_name = value.trim_end_chars(not_blank).trim()  // The last word is the file's type.
  name = unquoted(written_name)
  if name.is_empty() or name.has('"') {
    fail problem("expected FILE \"name\" and a type, such as WAVE")
  }

  if edit @track is some(track) {
    track.has_file_after_last_index = not track.indexes.is_empty()
  }

  // Some programs repeat the FILE line for every track of one recording.
  if @sheet.files.last() != name { @sheet.files.push(name) }
}

fn Reader.read_track(edit self, value: Str) {
  (digits, mode) = first_word(value)
  number = digits.parse_digits(10) else fail problem("expected TRACK, a number and AUDIO")
  if not mode.equals_no_case_ascii("AUDIO") { fail problem("only AUDIO tracks can be recut") }
  if @sheet.files.is_empty() { fail problem("a TRACK needs a FILE above it") }
  @close_track()
  if @sheet.tracks.last() is some(last) and number <= last.number {
    fail problem("track {number} can't come after track {last.number}")
  }

  @track = OpenTrack { number }
}

fn Reader.read_index(edit self, value: Str) {
  (digits, time) = first_word(value)
  number = digits.parse_digits(10) else fail problem("expected INDEX, a number and a time")
  edit track = @track else fail problem("INDEX has to be inside a TRACK")
  is_gap = number == 0 and track.gap is none and track.indexes.is_empty()
  expected = track.indexes.size + 1
  if not is_gap and number != expected { fail problem("expected INDEX {expected.zero_pad(2)}") }

  index = Index { file: @sheet.files.size - 1, frame: read_time(time) }
  if @last_index is some(last) and last.file == index.file {
    ends_empty_gap = number == 1 and track.gap == index
    if index.frame <= last.frame and not ends_empty_gap {
      fail problem("this index has to be later than the one at {frames.format(last.frame)}")
    }
  }

  if is_gap { track.gap = index } else { track.indexes.push(index) }
  track.has_file_after_last_index = false
  @last_index = index
}

fn Reader.add_tag(edit self, take tag: Tag) {
  edit track = @track else {
    @sheet.tags.push(tag)
    return
  }

  // By the format it belongs to the track above, but its author probably meant the one below.
  if track.has_file_after_last_index {
    fail problem("it isn't clear which track this line is about. Put it right below a TRACK line")
  }

  // This is most likely the top of another sheet, whose credits aren't this track's either.
  if tag.keyword == "TITLE" and find_tag(track.tags, "TITLE") is not none {
    fail problem(
      "track {track.number} already has a TITLE. If another sheet begins here, give it its own file"
    )
  }

  track.tags.push(tag)
}

fn Reader.close_track(edit self) {
  track = @track.take() else return
  start = track.indexes.first() else fail problem("track {track.number} has no INDEX 01")
  @sheet.tracks.push(Track {
    number: track.number,
    tags: track.tags,
    gap: track.gap,
    start,
    later_indexes: copy track.indexes[1..],
  })
}

pub fn Track.first_index(self) -> Index { @gap else @start }

// Writes the sheet. Its files are all declared as WAVE.
pub fn Sheet.format(self) -> Text {
  var writer = Writer { files: @files }
  for tag in @tags { writer.text.add("{tag.format()}\n") }
  for track in @tracks { writer.add_track(track) }
  writer.open_files_up_to(@files.size - 1)
  take writer.text
}

fn Tag.format(self) -> Text {
  if @value.is_empty() { @keyword } else { "{@keyword} {@value}" }
}

type Writer { files: [Text], opened: Size = 0, text: Text = "" }

fn Writer.open_files_up_to(edit self, file: Int) {
  while @opened <= file {
    @text.add("FILE \"{@files[@opened]}\" WAVE\n")
    @opened += 1
  }
}

fn Writer.add_track(edit self, track: Track) {
  @open_files_up_to(track.first_index().file)
  @text.add("  TRACK {track.number.zero_pad(2)} AUDIO\n")

  // The format wants a POSTGAP after the indexes, and every other tag before them.
  for tag in track.tags {
    if tag.keyword != "POSTGAP" { @text.add("    {tag.format()}\n") }
  }

  if track.gap is some(gap) { @add_index(0, gap) }
  @add_index(1, track.start)
  for at, index in track.later_indexes { @add_index(at + 2, index) }
  for tag in track.tags {
    if tag.keyword == "POSTGAP" { @text.add("    {tag.format()}\n") }
  }
}

fn Writer.add_index(edit self, number: Int, index: Index) {
  @open_files_up_to(index.file)
  @text.add("    INDEX {number.zero_pad(2)} {frames.format(index.frame)}\n")
}
