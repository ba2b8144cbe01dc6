// How long a recording is, by its header or by a --length.
import server/scenarios { CommandResult, read_file, remove_file, run_command, write_file }
import ../frames
import ../main { cut_command, with_tool }
import ../model { Short }
import ../sample_flac { flac_file, flac_header }
import ../sample_wav { chunk, format_chunk, silent_wav, stereo }
import ./helpers {
  drafted_songs, expect_refusal, one_song, refused, saved_end, warm_up, with_letters,
}

const to_be_copied =
  "With --audio, a recording has to be a WAV file in its sheet's folder to be copied"

test "audio that can't be measured needs a --length" with scenarios {
  with_tool(() => {
    write_file("outside.wav", silent_wav(750, 100))
    write_file("fri/short.wav", silent_wav(750, 100)[..50])
    write_file("fri/short.flac", flac_file(100, 16, false)[..60])
    (name, path, reason) = each(
      ("short.wav", "fri/short.wav", "it's shorter than its header says"),
      ("short.flac", "fri/short.flac", "it doesn't end where its header says"),
      ("gone.wav", "fri/gone.wav", "no such file or folder"),
      ("a.cue", "fri/a.cue", "it isn't a WAV or a FLAC file"),
      ("../outside.wav", "fri/../outside.wav", "it isn't inside the sheet's folder"),
      ("/outside.wav", "/outside.wav", "it isn't inside the sheet's folder"),
    )

    write_file("fri/a.cue", one_song(name))
    advice = "can't tell how long {path} is: {reason}. Add --length \"{path}=MM:SS:FF\""
    expect run_command("draft fri/a.cue") == refused(advice)
    expect run_command("cut fri/a.cue --order order.txt --out new") == refused(advice)
    expect run_command("cut fri/a.cue --order order.txt --out new --audio")
      == refused("{advice}. {to_be_copied}")
  })
}

test "with --audio, the advice for a missing recording says what can be copied" with scenarios {
  with_letters(() => {
    remove_file("a.wav")
    expect_refusal(
      "cut a.cue --order order.txt --out new --audio",
      "can't tell how long a.wav is: no such file or folder. Add --length \"a.wav=MM:SS:FF\". {to_be_copied}",
    )
  })
}

test "a FLAC file with more sound than its header counts needs a --length, which is trusted"
    with scenarios {
  joined = flac_file(750, 250, false) + flac_file(750, 250, false)
  undercounted = flac_header(500 * 16, 16) + flac_file(646 * 16, 16, false)[42..]
  (bytes, length) = each((joined, 150), (undercounted, 1033))
  with_tool(() => {
    write_file("a.cue", one_song("a.flac"))
    write_file("a.flac", bytes)
    write_file("order.txt", "play 1")
    command = "cut a.cue --order order.txt --out new"
    expect run_command(command) == refused(
      "can't tell how long a.flac is: it doesn't end where its header says. Add --length \"a.flac=MM:SS:FF\""
    )

    expect run_command("{command} --length a.flac={frames.format(length)}") == CommandResult {}
    expect saved_end("new") == length
  })
}

test "a wrong --length is refused" with scenarios {
  with_tool(() => {
    expect run_command("{cut_command} --length {each("x", "x=1:2", "live.wav=8:0:0")}").exit_code
      == 2
    expect run_command("{cut_command} --length x=1:2:3")
      == refused("--length names x, which isn't in any of the sheets")
  })
}

fn too_long(path: Str, given: Str, most: Str) -> CommandResult {
  refused("the --length of {path} is {given}, but it holds at most {most}")
}

test "a --length that's longer than its file is refused" with scenarios {
  with_tool(() => {
    write_file("a.cue", one_song("a.wav"))
    write_file("a.wav", warm_up(90))
    write_file("order.txt", "play 1")
    expect run_command("cut a.cue --length a.wav=01:15:00 --order order.txt --out new")
      == too_long("a.wav", "01:15:00", "00:01:15")
    expect read_file("new/ranges.csv") is none
    write_file("a.wav", warm_up(30))
    expect run_command("draft a.cue --length a.wav=00:01:16")
      == too_long("a.wav", "00:01:16", "00:01:15")
  })
}

test "a --length rescues a recording whose header was never finished" with scenarios {
  with_tool(() => {
    write_file("a.cue", one_song("a.wav"))
    write_file("a.wav", warm_up(0))
    expect drafted_songs("a.cue --length a.wav=00:01:15") == ["play 1      # 00:01:15  track 1"]
  })
}

test "a --length is trusted if we can't tell what its file holds" with scenarios {
  with_tool(() => {
    write_file("fri/a.wav", "This is not audio that recut can read at all.\n")
    write_file("fri/folder/a.wav", warm_up(90))
    write_file("fri/damaged.wav", warm_up(90)[..40])
    write_file("fri/compressed.wav", warm_up(90).replace([1, 0, 8, 0], [64, 0, 4, 0]))
    write_file("fri/short.flac", flac_file(100, 16, false)[..60])
    write_file("outside.wav", warm_up(90))
    name = each(
      "a.wav",
      "folder",
      "damaged.wav",
      "compressed.wav",
      "short.flac",
      "gone.wav",
      "../outside.wav",
    )
    write_file("fri/a.cue", one_song(name))
    expect drafted_songs("fri/a.cue --length fri/{name}=10:00:00")
      == ["play 1      # 10:00:00  track 1"]
  })
}

// The sizes are in bytes, and a header may give more sound or less than there is.
type Recorded =
  | wav(size: u8, stated_size: u32, has_notes: Bool, is_rf64: Bool)
  | flac(samples: Samples)

type Samples = Int where 1 <= it <= 100

// Returns a file with 10 samples to the frame, and how many whole frames it holds.
fn Recorded.file(self) -> (List<u8>, Int) {
  match self {
    :flac(samples) => (flac_file(samples, 16, false), samples / 10)
    :wav(size, stated_size, has_notes, is_rf64) => {
      var bytes = chunk(if is_rf64 { "RF64" } else { "RIFF" }, 0, "WAVE")
      if is_rf64 {
        bytes.extend(chunk("ds64", 16, concat([[0; 8], u64(stated_size).le_bytes()])))
      }

      bytes.extend(format_chunk(stereo(750)))
      if has_notes { bytes.extend(chunk("bext", 99, [0; 100])) }
      bytes.extend(chunk("data", stated_size, List.filled(size, u8(0))))
      (bytes, Int(size) / 40)
    }
  }
}

test "no range reaches past the end of a recording that's at hand" (
  recorded: Recorded,
  any_length: Short,
) with scenarios {
  (bytes, most) = recorded.file()
  with_tool(() => {
    write_file("fri/a.cue", one_song("wav\\a"))
    write_file("fri/wav/a", bytes)
    write_file("order.txt", "play 1")
    _ = run_command("cut fri/a.cue --order order.txt --out measured")
    if saved_end("measured") is some(end) { expect end <= most }
    for at, length in [max(most, 1), most + 1, any_length + 1] {
      arguments = "fri/a.cue --length fri/wav/a={frames.format(length)}"
      drafted = run_command("draft {arguments}")
      ran = run_command("cut {arguments} --order order.txt --out new{at}")
      if length <= most {
        expect drafted.exit_code == 0 and ran.exit_code == 0 and saved_end("new{at}") == length
      } else {
        expect saved_end("new{at}") is none
        expect ran == too_long("fri/wav/a", frames.format(length), frames.format(most))
        expect drafted == ran
      }
    }
  })
}
