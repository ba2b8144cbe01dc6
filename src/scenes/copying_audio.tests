// The WAV files that --audio writes, and the recordings that it can and can't copy.
import server/scenarios {
  CommandResult, check_all_or_nothing, read_file, read_file_bytes, run_command, write_file,
}
import ../main { with_tool }
import ../model { Model, Performance, Short }
import ../sample_flac { flac_file }
import ../sample_wav { extensible, letters_wav, plain_format, silent_wav, wav_file }
import ../sound_model { Recorder, SoundModel }
import ./helpers {
  click_warning, drafted_songs, expect_refusal, letters_sheet, one_song, refused, warm_up,
  with_applause_across_recordings, with_letters,
}

test "--audio writes a folder that recut can read back" with scenarios {
  with_letters(() => {
    if each(false, true) {
      write_file("a.cue", "{letters_sheet}\nPREGAP 0:2:0\nPOSTGAP 0:2:0")
    }

    expect run_command("cut a.cue --order order.txt --out new --audio") == CommandResult {}
    expect read_file_bytes("new/recut.wav") == letters_wav(75, "nopqrstabcdefgh")
    expect run_command("draft new/recut.cue").stdout.ends_with("""
      play 1      # 00:00:04  "Three"
      play 2      # 00:00:06  "One"

      gap 1 ?     # 00:00:03  before "Three"
      gap 2 ?     # 00:00:02  between "Three" and "One"

      """)
  })
}

test "a sheet in small letters, with a gap across two recordings, is cut through to audio"
    with scenarios {
  with_tool(() => {
    sheet = """
      title "Spring"
      file "1.wav" wave
        track 01 audio
          title "Ave"
          index 01 00:00:02
        track 02 audio
          performer "Jo"
          index 00 00:00:07
      file "2.wav" wave
          index 01 00:00:03
          index 02 00:00:05

      """
    write_file("a.cue", sheet.replace("\n", "\r\n"))
    write_file("1.wav", letters_wav(75, "abcdefghij"))
    write_file("2.wav", letters_wav(75, "ABCDEFGH"))
    expect run_command("draft a.cue").stdout.ends_with("""
      play 1      # 00:00:05  "Ave"
      play 2      # 00:00:05  track 2 (Jo)

      gap 1 ?     # 00:00:02  before "Ave"
      gap 2 ?     # 00:00:06  between "Ave" and track 2

      """)

    command = "cut a.cue --order order.txt --out new --audio"
    write_file("order.txt", "play 1\ngap 1 neither\ngap 2 ?\n")
    expect_refusal(
      command,
      "order.txt: say what the gap before track 2 is, as in `gap 2 introduction` or `gap 2 applause`",
    )

    write_file("order.txt", "PLAY 02  # Jo first\nplay 1\ngap 1 neither\ngap 2 split 0:0:4\n")
    expect run_command(command) == CommandResult {}
    expect read_file_bytes("new/recut.wav") == letters_wav(75, "BCDEFGHcdefghijA")
    expect (read_file("new/recut.cue") else "").contains("INDEX 02 00:00:04\n  TRACK 02")
    expect drafted_songs("new/recut.cue")
      == ["play 1      # 00:00:05  track 1 (Jo)", `play 2      # 00:00:09  "Ave"`]
  })
}

test "without --audio there's no audio" with scenarios {
  with_letters(() => {
    expect run_command("cut a.cue --order order.txt --out new") == CommandResult {}
    expect read_file_bytes("new/recut.wav") is none
  })
}

test "whatever fails, the folder has all of its audio or isn't there" with scenarios {
  with_letters(
    () => check_all_or_nothing(
      "cut a.cue --order order.txt --out new --audio --layout file-per-track"
    )
  )
}

test "a 20-bit recording with a plain header is copied" with scenarios {
  with_tool(() => {
    // It's mono at 600 Hz, with 3 bytes to a sample.
    format: List<u8> = [1, 0, 1, 0, 0x58, 2, 0, 0, 8, 7, 0, 0, 3, 0, 20, 0]
    sound = "ABCDEFGHIJKLMNOPQRSTUVWX".bytes.flat_map(letter => concat(["@a", [letter]]))
    write_file("a.cue", one_song("a.wav"))
    write_file("a.wav", wav_file(format, sound))
    write_file("order.txt", "play 1")
    expect run_command("cut a.cue --order order.txt --out new --audio") == CommandResult {}
    expect read_file_bytes("new/recut.wav") == wav_file(format, sound)
  })
}

test "a --length doesn't make a recording fit to copy" with scenarios {
  with_tool(() => {
    write_file("fri/a.flac", flac_file(100, 16, false))
    write_file("fri/folder/a.wav", silent_wav(32_000, 1000))
    write_file("outside.wav", warm_up(90))
    (name, reason) = each(
      ("a.flac", "it's a FLAC file, and has to be a WAV file"),
      ("a.cue", "it isn't a WAV file"),
      ("folder", "it isn't a plain file"),
      ("folder/a.wav", "its rate of 32000 Hz isn't a multiple of 75"),
      ("../outside.wav", "it isn't inside the sheet's folder"),
    )

    write_file("fri/a.cue", one_song(name))
    write_file("order.txt", "play 2.1")
    lengths = "--length live.wav=7:0:0 --length fri/{name}=0:0:1"
    expect run_command("cut live.cue fri/a.cue {lengths} --order order.txt --out new --audio")
      == refused("can't copy from fri/{name}: {reason}")
    expect read_file("new/recut.cue") is none
  })
}

test "a recording that's rescued by a --length is copied" with scenarios {
  with_tool(() => {
    write_file("a.cue", one_song("a.wav"))
    write_file("a.wav", warm_up(each(0, 30, 1000)))
    write_file("order.txt", "play 1")
    expect run_command("cut a.cue --length a.wav=00:01:15 --order order.txt --out new --audio")
      == CommandResult {}
    expect read_file_bytes("new/recut.wav") == warm_up(90)
  })
}

const cut_three_sheets =
  "cut a.cue b.cue c.cue --length lost.wav=03:00:00 --order order.txt --out new --audio"

fn with_three_sheets(scene: fn()) {
  with_tool(() => {
    write_file("a.cue", "{one_song("a.wav")}TITLE First")
    write_file("b.cue", "{one_song("b.wav")}TITLE Second")
    write_file("c.cue", "{one_song("lost.wav")}TITLE Third")
    write_file("a.wav", letters_wav(75, "abcd"))
    write_file("b.wav", letters_wav(300, "ABCDEFGH"))
    write_file("order.txt", "play 1.1\nplay 2.1")
    scene()
  })
}

test "recordings that differ can't go into one file" with scenarios {
  with_three_sheets(() => {
    expect run_command(cut_three_sheets) == refused(
      "a.wav (75 Hz, 1 channel, 8-bit integer) and b.wav (300 Hz, 1 channel, 8-bit integer) can't both go into recut.wav"
    )

    write_file("a.wav", wav_file(plain_format(1, 1, 75, 32), "abcd"))
    (format, described) = each(
      (plain_format(1, 2, 75, 32), "2 channels, 32-bit integer"),
      (plain_format(1, 1, 75, 16), "1 channel, 16-bit integer"),
      (plain_format(3, 1, 75, 32), "1 channel, 32-bit float"),
    )

    write_file("b.wav", wav_file(format, "ABCDEFGH"))
    expect run_command(cut_three_sheets) == refused(
      "a.wav (75 Hz, 1 channel, 32-bit integer) and b.wav (75 Hz, {described}) can't both go into recut.wav"
    )
    expect read_file("new/recut.cue") is none
  })
}

test "a recording that uses fewer bits than it stores only joins those that agree in both"
    with scenarios {
  with_three_sheets(() => {
    padded = extensible(plain_format(1, 1, 75, 32), 20, 4)
    write_file("a.wav", wav_file(padded, "abcd"))
    (format, described) = each(
      (plain_format(1, 1, 75, 32), "32-bit integer"),
      (extensible(plain_format(1, 1, 75, 24), 20, 4), "24-bit integer with 20 bits used"),
    )

    write_file("b.wav", wav_file(format, "ABCDEFGHIJKL"))
    expect run_command(cut_three_sheets) == refused(
      "a.wav (75 Hz, 1 channel, 32-bit integer with 20 bits used) and b.wav (75 Hz, 1 channel, {described}) can't both go into recut.wav"
    )

    write_file("b.wav", wav_file(padded, "ABCD"))
    expect run_command(cut_three_sheets) == CommandResult {}
    expect read_file_bytes("new/recut.wav") == wav_file(padded, "abcdABCD")
  })
}

test "separate new files may differ, and a recording that isn't used needn't be there"
    with scenarios {
  with_three_sheets(() => {
    expect run_command("{cut_three_sheets} --layout file-per-track") == CommandResult {}
    expect read_file_bytes("new/01 First.wav") == letters_wav(75, "abcd")
    expect read_file_bytes("new/02 Second.wav") == letters_wav(300, "ABCDEFGH")
  })
}

test "a recording that's used has to be there" with scenarios {
  with_three_sheets(() => {
    write_file("order.txt", "play 1.1\nplay 3.1")
    expect run_command("{cut_three_sheets} --layout file-per-track")
      == refused("can't copy from lost.wav: no such file or folder")
    expect read_file("new/recut.cue") is none
  })
}

test "a new file has the header of the recording that's heard first" with scenarios {
  with_three_sheets(() => {
    centered = extensible(plain_format(1, 1, 75, 8), 8, 4)
    write_file("b.wav", wav_file(centered, "AB"))
    (order, expected) = each(
      ("play 1.1\nplay 2.1", letters_wav(75, "abcdAB")),
      ("play 2.1\nplay 1.1", wav_file(centered, "ABabcd")),
    )

    write_file("order.txt", order)
    expect run_command(cut_three_sheets) == CommandResult {}
    expect read_file_bytes("new/recut.wav") == expected
  })
}

test "--audio warns of part of a frame that's left out in mid-track" with scenarios {
  with_applause_across_recordings(() => {
    expect run_command("cut p.cue --order order.txt --out new --audio")
      == CommandResult { stderr: click_warning }
    expect read_file_bytes("new/recut.wav") == letters_wav(300, "abcdefghABCDIJKL")
  })
}

test "there's no warning without --audio, or of a recording that has a --length" with scenarios {
  with_applause_across_recordings(() => {
    options = each("", "--audio --length p.wav=0:0:2")
    expect run_command("cut p.cue --order order.txt --out new {options}") == CommandResult {}
  })
}

test "any concert's audio comes out as the model says, bit for bit" (
  first: Performance,
  rest: List<Performance>,
  is_one_file: Bool,
  recorder: Recorder,
  fade: Short,
) with scenarios {
  expected = Model([first] + rest, is_one_file)
  sound = SoundModel(expected, recorder)
  chosen = if is_one_file { "one-file" } else { "file-per-track" }
  options = "--order order.txt --out new --audio --layout {chosen} --fade {model.time(fade)}"
  with_tool(() => {
    for at, text in expected.sheets { write_file("{at}.cue", text) }
    for (name, bytes) in sound.recordings() { write_file(name, bytes) }
    write_file("order.txt", expected.order)
    expect run_command("cut {expected.sheet_names()} {sound.length_options()} {options}")
      == CommandResult { stderr: sound.warnings(expected) }
    expect read_file("new/recut.cue") == expected.new_sheet
    expect model.copy_ranges(read_file("new/ranges.csv") else "") == expected.new_audio
    for name, _ in expected.new_audio {
      expect read_file_bytes("new/{name}") == sound.new_file(expected, name, fade)
    }
  })
}
