// The new sheet and its ranges, however the lines of the input end.
import server/scenarios { CommandResult, read_file, run_command, write_file }
import ../main { concert_sheet, cut_command, running_order, with_tool }
import ../model { Model, Performance }

test "cut writes the new sheet and the ranges" with scenarios {
  with_tool(() => {
    expect run_command("{cut_command} --layout file-per-track").exit_code == 0
    expect read_file("new/recut.cue") == """
      PERFORMER "The Fermatas"
      FILE "01 Ballad.wav" WAVE
        TRACK 01 AUDIO
          TITLE "Ballad"
          PERFORMER "Zoë"
          INDEX 00 00:00:00
          INDEX 01 00:12:73
      FILE "02 Opener.wav" WAVE
        TRACK 02 AUDIO
          TITLE "Opener"
          INDEX 01 00:00:00

      """
    expect read_file("new/ranges.csv") == """
      track,source,start,end,target,at,start_time,end_time,at_time
      1,live.wav,14101,31500,01 Ballad.wav,0,03:08:01,07:00:00,00:00:00
      2,live.wav,0,14101,02 Opener.wav,0,00:00:00,03:08:01,00:00:00

      """
  })
}

test "a draft can be cut once its gaps are described" with scenarios {
  with_tool(() => {
    drafted = run_command("draft live.cue --length live.wav=07:00:00").stdout
    write_file("order.txt", drafted)
    expect run_command(cut_command).stderr.contains("say what the gap before track 2 is")
    write_file("order.txt", drafted.replace("gap 2 ?", "gap 2 applause"))
    expect run_command(cut_command) == CommandResult {}
  })
}

test "a Ctrl-Z at the end of a sheet or a running order is ignored" with scenarios {
  with_tool(() => {
    (path, text) = each(("live.cue", concert_sheet), ("order.txt", running_order))
    write_file(path, "{text.replace("\n", "\r\n")}\u{1a}")
    expect run_command(cut_command) == CommandResult {}
  })
}

test "a line break that isn't LF doesn't hide the next line" with scenarios {
  with_tool(() => {
    end = each("\r", "\u{2028}")
    write_file("order.txt", "gap 2 intro\nplay 2  # Ballad{end}play 1\n")
    if each(false, true) {
      write_file("live.cue", concert_sheet.replace("Zoë\"\n", "Zoë\"{end}"))
    }

    expect run_command(cut_command) == CommandResult {}
    expect read_file("new/ranges.csv") == """
      track,source,start,end,target,at,start_time,end_time,at_time
      1,live.wav,13500,31500,recut.wav,0,03:00:00,07:00:00,00:00:00
      2,live.wav,0,13500,recut.wav,18000,00:00:00,03:00:00,04:00:00

      """
  })
}

table LineBreak       | characters: Str {
  lf                  | "\n"
  cr_lf               | "\r\n"
  cr                  | "\r"
  line_separator      | "\u{2028}"
  paragraph_separator | "\u{2029}"
}

// Ends the lines with each of these breaks in turn, or with LF if there are none.
fn with_breaks(text: Str, breaks: [LineBreak]) -> Text {
  if breaks.is_empty() { return text }
  var result = ""
  for at, line in text.lines() { result.add("{line}{breaks[at % breaks.size].characters}") }
  result
}

test "any concert comes out as the model says, frame for frame" (
  first: Performance,
  rest: List<Performance>,
  is_one_file: Bool,
  line_breaks: List<LineBreak>,
) with scenarios {
  expected = Model([first] + rest, is_one_file)
  options = "--layout {if is_one_file { "one-file" } else { "file-per-track" }}"
  with_tool(() => {
    for at, text in expected.sheets { write_file("{at}.cue", with_breaks(text, line_breaks)) }
    write_file("order.txt", with_breaks(expected.order.replace("\n", " # ok\n"), line_breaks))
    expect run_command("cut {expected.arguments()} --order order.txt --out new {options}")
      == CommandResult {}
    expect read_file("new/recut.cue") == expected.new_sheet
    expect model.copy_ranges(read_file("new/ranges.csv") else "") == expected.new_audio
  })
}
