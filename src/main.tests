// These tests run the real main on a simulated machine.
import server/scenarios { CommandResult, read_file, run_command, write_file }
import ./model { Model, Performance }
import ./scenes/helpers { drafted_songs, one_song, refused }

pub const concert_sheet = """
  PERFORMER "The Fermatas"
  FILE "live.wav" WAVE
    TRACK 01 AUDIO
      TITLE "Opener"
      INDEX 01 00:00:00
    TRACK 02 AUDIO
      TITLE "Ballad"
      PERFORMER "Zoë"
      INDEX 00 03:00:00
      INDEX 01 03:20:74

  """

pub const running_order = "play 2\nplay 1\ngap 2 split 00:08:01\n"
pub const cut_command = "cut live.cue --length live.wav=07:00:00 --order order.txt --out new"

// The machine has live.cue and order.txt, but no recording.
pub fn with_tool(scene: fn()) {
  scenarios.run(
    main,
    autostart: false,
    files: [("live.cue", concert_sheet), ("order.txt", running_order)],
    scene,
  )
}

test "cut writes the new sheet and the ranges" with scenarios {
  with_tool(() => {
    expect run_command("{cut_command} --layout file-per-track").exit_code == 0
    expect read_file("new/recut.cue") == """
      PERFORMER "The Fermatas"
      FILE "01 Ballad.wav" WAVE
        TRACK 01 AUDIO
          TITLE "Ballad"
          PERFORMER "Zoë"
          INDEX 00 00:00:00
          INDEX 01 00:12:73
      FILE "02 Opener.wav" WAVE
        TRACK 02 AUDIO
          TITLE "Opener"
          INDEX 01 00:00:00

      """
    expect read_file("new/ranges.csv") == """
      track,source,start,end,target,at,start_time,end_time,at_time
      1,live.wav,14101,31500,01 Ballad.wav,0,03:08:01,07:00:00,00:00:00
      2,live.wav,0,14101,02 Opener.wav,0,00:00:00,03:08:01,00:00:00

      """
  })
}

test "a mistake says which file it's in, and nothing is written" with scenarios {
  with_tool(() => {
    write_file("order.txt", "play 1\nplay 1")
    expect run_command(cut_command) == refused("order.txt: line 2: track 1 is played twice")
    write_file("order.txt", "p\0l\0")
    expect run_command(cut_command)
      == refused("order.txt: this isn't plain text. If it's in UTF-16, save it as UTF-8")
    write_file("live.cue", "TRACK 01 AUDIO")
    expect run_command(cut_command) == refused("live.cue: line 1: a TRACK needs a FILE above it")
    expect run_command("cut x.cue --order order.txt --out new")
      == refused("x.cue: no such file or folder")
    expect read_file("new/recut.cue") is none
  })
}

test "a wrong command line exits with 2" with scenarios {
  with_tool(() => {
    expect run_command(
      each("draft", "cut live.cue --out new", "{cut_command} --layout x")
    ).exit_code == 2
  })
}

test "a draft can be cut once its gaps are described" with scenarios {
  with_tool(() => {
    drafted = run_command("draft live.cue --length live.wav=07:00:00").stdout
    write_file("order.txt", drafted)
    expect run_command(cut_command).stderr.contains("say what the gap before track 2 is")
    write_file("order.txt", drafted.replace("gap 2 ?", "gap 2 applause"))
    expect run_command(cut_command) == CommandResult {}
  })
}

const guests_sheet = """
  PERFORMER "Guest Choir"
  REM COMPOSER "Byrd"
  TITLE "Spring Sing"
  FILE "g.wav" WAVE
    TRACK 01 AUDIO
      TITLE "Ave Verum"
      INDEX 01 00:00:00
    TRACK 02 AUDIO
      TITLE "Lullaby"
      PERFORMER "Ann Okafor"
      INDEX 01 03:00:00
  """

const our_sheet = """
  REM COMPOSER "Trad."
  FILE "o.wav" WAVE
    TRACK 01 AUDIO
      TITLE "Shenandoah"
      INDEX 01 00:00:00
  """

const guests_then_ours = "guests.cue ours.cue --length g.wav=05:00:00 --length o.wav=04:00:00"

test "a song isn't credited to the people at the top of another sheet" with scenarios {
  with_tool(() => {
    write_file("guests.cue", guests_sheet)
    write_file("ours.cue", our_sheet)
    write_file("order.txt", "play 2.1\nplay 1.1\nplay 1.2\n")
    expect run_command("cut {guests_then_ours} --order order.txt --out new") == CommandResult {}
    expect read_file("new/recut.cue") == """
      REM COMPOSER "Byrd"
      TITLE "Spring Sing"
      FILE "recut.wav" WAVE
        TRACK 01 AUDIO
          TITLE "Shenandoah"
          REM COMPOSER "Trad."
          INDEX 01 00:00:00
        TRACK 02 AUDIO
          TITLE "Ave Verum"
          PERFORMER "Guest Choir"
          INDEX 01 04:00:00
        TRACK 03 AUDIO
          TITLE "Lullaby"
          PERFORMER "Ann Okafor"
          INDEX 01 07:00:00

      """
    expect drafted_songs("new/recut.cue --length new/recut.wav=09:00:00") == [
      `play 1      # 04:00:00  "Shenandoah"`,
      `play 2      # 03:00:00  "Ave Verum" (Guest Choir)`,
      `play 3      # 02:00:00  "Lullaby" (Ann Okafor)`,
    ]
  })
}

test "a draft names a performer who has left the top, in every sheet" with scenarios {
  with_tool(() => {
    write_file("guests.cue", guests_sheet)
    write_file("ours.cue", our_sheet)
    write_file("encore.cue", "PERFORMER \"Guest Choir\"\n{one_song("e.wav")}TITLE \"Encore\"")
    expect drafted_songs("{guests_then_ours} encore.cue --length e.wav=01:00:00") == [
      `play 1.1    # 03:00:00  "Ave Verum" (Guest Choir)`,
      `play 1.2    # 02:00:00  "Lullaby" (Ann Okafor)`,
      `play 2.1    # 04:00:00  "Shenandoah"`,
      `play 3.1    # 01:00:00  "Encore" (Guest Choir)`,
    ]
  })
}

test "a draft doesn't name a performer who stays on top" with scenarios {
  with_tool(() => {
    write_file("guests.cue", guests_sheet)
    write_file("ours.cue", our_sheet.replace("INDEX", "PERFORMER \"Jo Park\"\nINDEX"))
    expect drafted_songs(guests_then_ours) == [
      `play 1.1    # 03:00:00  "Ave Verum"`,
      `play 1.2    # 02:00:00  "Lullaby" (Ann Okafor)`,
      `play 2.1    # 04:00:00  "Shenandoah" (Jo Park)`,
    ]
  })
}

test "a line break that isn't LF doesn't hide the next line" with scenarios {
  with_tool(() => {
    end = each("\r", "\u{2028}")
    write_file("order.txt", "gap 2 intro\nplay 2  # Ballad{end}play 1\n")
    if each(false, true) {
      write_file("live.cue", concert_sheet.replace("Zoë\"\n", "Zoë\"{end}"))
    }

    expect run_command(cut_command) == CommandResult {}
    expect read_file("new/ranges.csv") == """
      track,source,start,end,target,at,start_time,end_time,at_time
      1,live.wav,13500,31500,recut.wav,0,03:00:00,07:00:00,00:00:00
      2,live.wav,0,13500,recut.wav,18000,00:00:00,03:00:00,04:00:00

      """
  })
}

table LineBreak       | characters: Str {
  lf                  | "\n"
  cr_lf               | "\r\n"
  cr                  | "\r"
  line_separator      | "\u{2028}"
  paragraph_separator | "\u{2029}"
}

// Ends the lines with each of these breaks in turn, or with LF if there are none.
fn with_breaks(text: Str, breaks: [LineBreak]) -> Text {
  if breaks.is_empty() { return text }
  var result = ""
  for at, line in text.lines() { result.add("{line}{breaks[at % breaks.size].characters}") }
  result
}

test "any concert comes out as the model says, frame for frame" (
  first: Performance,
  rest: List<Performance>,
  is_one_file: Bool,
  line_breaks: List<LineBreak>,
) with scenarios {
  expected = Model([first] + rest, is_one_file)
  options = "--layout {if is_one_file { "one-file" } else { "file-per-track" }}"
  with_tool(() => {
    for at, text in expected.sheets { write_file("{at}.cue", with_breaks(text, line_breaks)) }
    write_file("order.txt", with_breaks(expected.order.replace("\n", " # ok\n"), line_breaks))
    expect run_command("cut {expected.arguments()} --order order.txt --out new {options}")
      == CommandResult {}
    expect read_file("new/recut.cue") == expected.new_sheet
    expect model.copy_ranges(read_file("new/ranges.csv") else "") == expected.new_audio
  })
}

test "a Ctrl-Z at the end of a sheet or a running order is ignored" with scenarios {
  with_tool(() => {
    (path, text) = each(("live.cue", concert_sheet), ("order.txt", running_order))
    write_file(path, "{text.replace("\n", "\r\n")}\u{1a}")
    expect run_command(cut_command) == CommandResult {}
  })
}
