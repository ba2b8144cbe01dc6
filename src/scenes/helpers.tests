// What the scenes of several subjects share. A scene runs the real main on a simulated machine.
import server/scenarios { CommandResult, main_host, read_file, run_command, write_file }
import ../main { with_tool }
import ../sample_wav { letters_wav, plain_format, wav_file }

pub fn refused(message: Str) -> CommandResult {
  CommandResult { exit_code: 1, stderr: "recut: {message}\n" }
}

pub fn one_song(audio_name: Str) -> Text {
  "FILE \"{audio_name}\" WAVE\r\nTRACK 01 AUDIO\r\nINDEX 01 00:00:00\r\n"
}

pub const letters_sheet = """
  FILE "a.wav" WAVE
    TRACK 01 AUDIO
      TITLE "One"
      INDEX 00 00:00:00
      INDEX 01 00:00:02
    TRACK 02 AUDIO
      TITLE "Two"
      INDEX 00 00:00:05
      INDEX 01 00:00:08
    TRACK 03 AUDIO
      TITLE "Three"
      INDEX 00 00:00:12
      INDEX 01 00:00:16
  """

// Adds a.cue and a.wav, whose samples are letters, one to the frame, and an order for them.
pub fn with_letters(scene: fn()) {
  with_tool(() => {
    write_file("a.cue", letters_sheet)
    write_file("a.wav", letters_wav(75, "abcdefghijklmnopqrst"))
    write_file("order.txt", "play 3\nplay 1\ngap 1 intro\ngap 2 applause\ngap 3 split 00:00:01")
    scene()
  })
}

// Returns the `play` lines of a draft.
pub fn drafted_songs(arguments: Str) -> List<Text> {
  drafted = run_command("draft {arguments}")
  expect drafted.exit_code == 0
  drafted.stdout.lines().filter(line => line.starts_with("play")).map(line => "{line}")
}

// Returns the end of the range that was saved for a concert of one song.
pub fn saved_end(folder: Str) -> Int? {
  row = (try read_file("{folder}/ranges.csv")).lines()[1]
  (try row.split(',').get(3)).to_int()
}

pub fn all_files() -> Map<Text, List<u8>> { main_host().edit_disk(disk => disk.files) }

// The command has to be refused, and change no file.
pub fn expect_refusal(command: Str, message: Str) {
  before = all_files()
  expect run_command(command) == refused(message)
  expect all_files() == before
}

// It holds 00:01:15 of 8-bit mono, at one sample to the frame, whatever size its header gives.
pub fn warm_up(stated_size: u32) -> List<u8> {
  wav_file(plain_format(1, 1, 75, 8), "~".repeat(90), stated_size)
}

// The first song's applause runs on from p.wav, which ends with 3 samples of a frame of 4.
pub fn with_applause_across_recordings(scene: fn()) {
  with_tool(() => {
    write_file(
      "p.cue",
      """
        FILE "p.wav" WAVE
          TRACK 01 AUDIO
            TITLE "One"
            INDEX 01 00:00:00
          TRACK 02 AUDIO
            TITLE "Two"
            INDEX 00 00:00:01
        FILE "q.wav" WAVE
            INDEX 01 00:00:01
          TRACK 03 AUDIO
            TITLE "Three"
            INDEX 01 00:00:02
        """,
    )
    write_file("p.wav", letters_wav(300, "abcdefghxyz"))
    write_file("q.wav", letters_wav(300, "ABCDEFGHIJKL"))
    write_file("order.txt", "play 1\nplay 3\ngap 2 applause")
    scene()
  })
}

pub const click_warning = "recut: warning: recut.wav may click at 00:00:02, where it leaves out 3 samples from the end of p.wav\n"

pub const cut_again = "cut a.cue --order again.txt --out new --audio --replace"

// The folder `new` has a file for each of two tracks.
pub fn with_earlier_cut(scene: fn()) {
  with_letters(() => {
    write_file("again.txt", "play 2\ngap 2 introduction\ngap 3 applause\n")
    expect run_command(
      "cut a.cue --order order.txt --out new --audio --layout file-per-track --replace"
    ) == CommandResult {}
    scene()
  })
}

// Returns all the files below a folder, by their paths from it.
pub fn files_in(folder: Str) -> Map<Text, List<u8>> {
  var found = Map<Text, List<u8>>()
  for path, bytes in all_files() {
    if path.strip_prefix("{folder}/") is some(name) { found[name] = bytes }
  }

  found
}

pub const move_it = "Move it, or use another --out"

pub const most_disk_calls = 150

// Returns none if the command made fewer calls to the disk than that.
pub fn run_with_failing_call(command: Str, good_calls: Int) -> CommandResult? {
  main_host().edit_disk(disk => { disk.failing_calls = [good_calls] })
  ran = run_command(command)
  unused = main_host().edit_disk(disk => replace(edit disk.failing_calls, []))
  if unused.is_empty() { ran } else { none }
}
