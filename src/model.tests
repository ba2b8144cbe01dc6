// A slow model, written from SPEC.md and README.md, that calls none of the program's code. It holds
// a concert as lists of single frames, and recuts it by joining those lists.

pub type Short = Int where 0 <= it <= 100
pub type Kind = applause | introduction | neither | split

// A stretch of a song after its opening. It may begin with an INDEX 02 or up.
pub data Part { length: Short, has_index: Bool, is_in_new_file: Bool }
pub type Parts = List<Part> where it.size <= 5

// The last is only a comment, though it begins like a credit.
pub table Role | words: Str {
  performer    | "PERFORMER"
  rem_composer | "REM COMPOSER"
  composer     | "COMPOSER"
  songwriter   | "SONGWRITER"
  arranger     | "ARRANGER"
  rem_soloist  | "REM SOLOIST"
  rem_arranger | "REM ARRANGER"
  comment      | "REM COMPOSERS"
}

// With only two people, different sheets often credit the same one.
pub type Person = ann | bo
pub data Credit { role: Role, person: Person, is_lowercase: Bool }
pub type Credits = List<Credit> where it.size <= 4

pub data Performance {
  starts_new_sheet: Bool,
  sheet_credits: Credits,  // at the top of the new sheet, if it starts one
  credits: Credits,
  gap: Short,
  kind: Kind,
  applause: Short,  // in a split gap
  opening: Short,
  parts: Parts,
  new_file_at_gap: Bool,
  new_file_at_song: Bool,
  is_dropped: Bool,
  rank: u8,
}

// A frame of sound: the name of the file that it was recorded in, and its position there.
pub type Sound = (Text, Int)

pub data Song {
  number: Int,  // counted through the whole concert
  name: Text,   // as the running order has it
  is_in_later_sheet: Bool,
  is_gap_left_out: Bool,
  credits: List<Credit>,
  sheet_credits: List<Credit>,
  introduction: List<Sound>,
  sections: List<List<Sound>>,  // one for each index from 01 up
  applause: List<Sound> = [],
}

pub fn Song.frames(self) -> List<Sound> {
  @introduction + @sections.flat_map(part => part) + @applause
}

// A song as it's played, from frame `start` of a new file.
pub data Played { file: Text, start: Int, song: Song }

pub type Model {
  has_several_sheets: Bool,
  pub sheets: List<Text> = [],
  sheet_credits: List<Credit> = [],
  tracks_in_sheet: Int = 0,
  pub order: Text = "",
  pub lengths: List<Int> = [],
  pub sheet_of_file: List<Int> = [],
  songs: List<Song> = [],
  pub played: List<Played> = [],
  pub new_sheet: Text = "",
  pub new_audio: Map<Text, List<Sound>> = Map(),
}

pub fn time(n: Int) -> Text {
  "{(n / 4500).zero_pad(2)}:{(n % 4500 / 75).zero_pad(2)}:{(n % 75).zero_pad(2)}"
}

fn tags(number: Int, credits: [Credit]) -> Text {
  "    TITLE \"Song {number}\"\n    REM TAKE \"No. {number}\"\n{credit_lines(credits, "    ")}"
}

fn credit_lines(credits: [Credit], indent: Str) -> Text {
  credits.map(credit => "{indent}{credit.line()}\n").join("")
}

// A keyword is always written out in capitals, so only the word after a REM varies.
fn Credit.line(self) -> Text {
  if @is_lowercase and @role.words.strip_prefix("REM ") is some(word) {
    "REM {word.lower_ascii()} {@person.name}"
  } else {
    "{@role.words} {@person.name}"
  }
}

fn lines_for(credits: [Credit], role: Role) -> List<Text> {
  credits.filter(credit => credit.role == role).map(credit => credit.line())
}

// The first performance is always kept, as a running order can't be empty.
pub fn Model.new(performances: [Performance], is_one_file: Bool) -> Model {
  var model = Model { has_several_sheets: performances[1..].any(next => next.starts_new_sheet) }
  for at, performance in performances {
    if at == 0 or performance.starts_new_sheet { model.start_sheet(performance.sheet_credits) }
    model.record_track(performance)
  }

  top = performances[0].sheet_credits.filter(credit => not model.leaves_top(credit.role))
  model.new_sheet = "TITLE \"Part 1\"\n{credit_lines(top, "")}"
  kept = model.songs
    .filter(song => song.number == 1 or not performances[song.number - 1].is_dropped)
    .sorted_by(song => performances[song.number - 1].rank)
  for at, song in kept {
    model.order.add("play {song.name}\n")
    file = if is_one_file { "recut.wav" } else { "{(at + 1).zero_pad(2)} Song {song.number}.wav" }
    model.play(song, at + 1, file)
  }

  model
}

// The part of the command line that names the sheets, as 0.cue and up, and gives their lengths.
pub fn Model.arguments(self) -> Text {
  lengths = List.filled_by(@lengths.size, i => "--length {i}.wav={time(@lengths[i])}")
  "{@sheet_names()} {lengths.join(" ")}"
}

pub fn Model.sheet_names(self) -> Text { List.filled_by(@sheets.size, i => "{i}.cue").join(" ") }

fn Model.write(edit self, text: Str) { @sheets[@sheets.size - 1].add(text) }

fn Model.start_sheet(edit self, credits: [Credit]) {
  @sheets.push("TITLE \"Part {@sheets.size + 1}\"\n{credit_lines(credits, "")}")
  @sheet_credits = copy credits
  @tracks_in_sheet = 0
  @start_file()
}

fn Model.start_file(edit self) {
  @write("FILE \"{@lengths.size}.wav\" WAVE\n")
  @lengths.push(0)
  @sheet_of_file.push(@sheets.size)
}

fn Model.mark(edit self, index: Int) {
  @write("INDEX {index} {time(@lengths[@lengths.size - 1])}\n")
}

fn Model.record(edit self, count: Int) -> List<Sound> {
  file = @lengths.size - 1
  sounds = List.filled_by(count, i => ("{file}.wav", @lengths[file] + i))
  @lengths[file] += count
  sounds
}

fn Model.record_song(edit self, performance: Performance) -> List<List<Sound>> {
  @mark(1)
  var sections: List<List<Sound>> = [@record(performance.opening + 1)]
  for part in performance.parts {
    if part.is_in_new_file { @start_file() }
    if part.has_index {
      sections.push([])
      @mark(sections.size)
    }

    sections[sections.size - 1].append(@record(part.length + 1))
  }

  sections
}

fn Model.record_track(edit self, performance: Performance) {
  number = @songs.size + 1
  @tracks_in_sheet += 1
  name: Text = if @has_several_sheets { "{@sheets.size}.{@tracks_in_sheet}" } else { "{number}" }
  if performance.new_file_at_gap { @start_file() }
  @write("TRACK {@tracks_in_sheet} AUDIO\n{tags(number, performance.credits)}")
  if performance.gap > 0 { @mark(0) }
  gap = @record(performance.gap)
  if performance.new_file_at_song { @start_file() }
  sections = @record_song(performance)

  has_no_owner = number == 1 and performance.kind is :applause | :split
  kind = if has_no_owner { Kind.introduction } else { performance.kind }
  split = min(performance.applause, gap.size)
  (applause, introduction) = match kind {
    :applause => (gap.size, 0)
    :introduction => (0, gap.size)
    :neither => (0, 0)
    :split => (split, gap.size - split)
  }

  if gap.size > 0 {
    @order.add("gap {name} {kind.name} {if kind is :split { time(split) } else { "" }}\n")
  }

  if number > 1 { @songs[number - 2].applause = copy gap.first_items(applause) }
  @songs.push(Song {
    number,
    name,
    is_in_later_sheet: @sheets.size > 1,
    is_gap_left_out: applause + introduction < gap.size,
    credits: performance.credits,
    sheet_credits: @sheet_credits,
    introduction: copy gap.last_items(introduction),
    sections,
  })
}

fn Model.leaves_top(self, role: Role) -> Bool {
  role is not :comment and @songs.any(song => {
    song.is_in_later_sheet and lines_for(song.credits + song.sheet_credits, role).is_empty()
  })
}

// A song takes its sheet's credit along, unless it has its own or the new top says the same.
fn Model.new_credits(self, song: Song) -> List<Credit> {
  song.credits + song.sheet_credits.filter(credit => {
    role = credit.role
    differs = lines_for(song.sheet_credits, role) != lines_for(@songs[0].sheet_credits, role)
    role is not :comment
      and lines_for(song.credits, role).is_empty()
      and (differs or @leaves_top(role))
  })
}

fn Model.play(edit self, song: Song, number: Int, file: Str) {
  if not @new_audio.has(file) { @new_sheet.add("FILE \"{file}\" WAVE\n") }
  @new_sheet.add("  TRACK {number.zero_pad(2)} AUDIO\n{tags(song.number, @new_credits(song))}")
  edit audio = @new_audio.get_or_insert(file, [])
  @played.push(Played { file, start: audio.size, song })
  if not song.introduction.is_empty() { @new_sheet.add("    INDEX 00 {time(audio.size)}\n") }
  audio.extend(song.introduction)
  for at, section in song.sections {
    @new_sheet.add("    INDEX {(at + 1).zero_pad(2)} {time(audio.size)}\n")
    audio.extend(section)
  }

  audio.extend(song.applause)
}

// Follows a list of ranges, as its user would, and returns the new files.
pub fn copy_ranges(ranges: Str) -> Map<Text, List<Sound>> {
  var files = Map<Text, List<Sound>>()
  for row in ranges.lines()[1..] {
    [_, source, start, end, target, at, start_time, end_time, at_time] =
      row.split(',').list() else panic("a row has nine cells")
    (some(first), some(after)) = (start.to_int(), end.to_int()) else panic("frames are numbers")
    edit audio = files.get_or_insert(target, [])
    expect at.to_int() == audio.size
    expect start_time == time(first) and end_time == time(after) and at_time == time(audio.size)
    for frame in first..after { audio.push((source, frame)) }
  }

  files
}
