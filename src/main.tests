// These tests run the real main on a simulated machine.
import server/scenarios {
  CommandResult, check_all_or_nothing, check_concurrent, main_host, read_file, read_file_bytes,
  run_command, start_command, wait, write_file,
}
import ./model { Model, Performance }
import ./samples { letters_wav }
import ./scenes/helpers {
  all_files, cut_again, drafted_songs, expect_refusal, files_in, most_disk_calls, move_it, one_song,
  refused, run_with_failing_call, with_earlier_cut, with_letters,
}

pub const concert_sheet = """
  PERFORMER "The Fermatas"
  FILE "live.wav" WAVE
    TRACK 01 AUDIO
      TITLE "Opener"
      INDEX 01 00:00:00
    TRACK 02 AUDIO
      TITLE "Ballad"
      PERFORMER "Zoë"
      INDEX 00 03:00:00
      INDEX 01 03:20:74

  """

pub const running_order = "play 2\nplay 1\ngap 2 split 00:08:01\n"
pub const cut_command = "cut live.cue --length live.wav=07:00:00 --order order.txt --out new"

// The machine has live.cue and order.txt, but no recording.
pub fn with_tool(scene: fn()) {
  scenarios.run(
    main,
    autostart: false,
    files: [("live.cue", concert_sheet), ("order.txt", running_order)],
    scene,
  )
}

test "cut writes the new sheet and the ranges" with scenarios {
  with_tool(() => {
    expect run_command("{cut_command} --layout file-per-track").exit_code == 0
    expect read_file("new/recut.cue") == """
      PERFORMER "The Fermatas"
      FILE "01 Ballad.wav" WAVE
        TRACK 01 AUDIO
          TITLE "Ballad"
          PERFORMER "Zoë"
          INDEX 00 00:00:00
          INDEX 01 00:12:73
      FILE "02 Opener.wav" WAVE
        TRACK 02 AUDIO
          TITLE "Opener"
          INDEX 01 00:00:00

      """
    expect read_file("new/ranges.csv") == """
      track,source,start,end,target,at,start_time,end_time,at_time
      1,live.wav,14101,31500,01 Ballad.wav,0,03:08:01,07:00:00,00:00:00
      2,live.wav,0,14101,02 Opener.wav,0,00:00:00,03:08:01,00:00:00

      """
  })
}

test "a mistake says which file it's in, and nothing is written" with scenarios {
  with_tool(() => {
    write_file("order.txt", "play 1\nplay 1")
    expect run_command(cut_command) == refused("order.txt: line 2: track 1 is played twice")
    write_file("order.txt", "p\0l\0")
    expect run_command(cut_command)
      == refused("order.txt: this isn't plain text. If it's in UTF-16, save it as UTF-8")
    write_file("live.cue", "TRACK 01 AUDIO")
    expect run_command(cut_command) == refused("live.cue: line 1: a TRACK needs a FILE above it")
    expect run_command("cut x.cue --order order.txt --out new")
      == refused("x.cue: no such file or folder")
    expect read_file("new/recut.cue") is none
  })
}

test "a wrong command line exits with 2" with scenarios {
  with_tool(() => {
    expect run_command(
      each("draft", "cut live.cue --out new", "{cut_command} --layout x")
    ).exit_code == 2
  })
}

test "nothing that exists is replaced" with scenarios {
  with_tool(() => {
    write_file("old/recut.cue", "precious")
    out = each("old", "live.cue", ".")
    expect run_command(cut_command.replace("--out new", "--out {out}"))
      == refused("{out} already exists. --out has to name a new or empty folder")
    expect read_file("old/recut.cue") == "precious" and read_file("live.cue") == concert_sheet
  })
}

test "whatever fails, there are both files or neither" with scenarios {
  with_tool(() => check_all_or_nothing(cut_command))
}

test "two cuts into one folder don't mix their files" with scenarios {
  with_tool(() => check_concurrent(cut_command, "{cut_command} --layout file-per-track", busy: [
    "busy",
  ]))
}

test "a draft can be cut once its gaps are described" with scenarios {
  with_tool(() => {
    drafted = run_command("draft live.cue --length live.wav=07:00:00").stdout
    write_file("order.txt", drafted)
    expect run_command(cut_command).stderr.contains("say what the gap before track 2 is")
    write_file("order.txt", drafted.replace("gap 2 ?", "gap 2 applause"))
    expect run_command(cut_command) == CommandResult {}
  })
}

const guests_sheet = """
  PERFORMER "Guest Choir"
  REM COMPOSER "Byrd"
  TITLE "Spring Sing"
  FILE "g.wav" WAVE
    TRACK 01 AUDIO
      TITLE "Ave Verum"
      INDEX 01 00:00:00
    TRACK 02 AUDIO
      TITLE "Lullaby"
      PERFORMER "Ann Okafor"
      INDEX 01 03:00:00
  """

const our_sheet = """
  REM COMPOSER "Trad."
  FILE "o.wav" WAVE
    TRACK 01 AUDIO
      TITLE "Shenandoah"
      INDEX 01 00:00:00
  """

const guests_then_ours = "guests.cue ours.cue --length g.wav=05:00:00 --length o.wav=04:00:00"

test "a song isn't credited to the people at the top of another sheet" with scenarios {
  with_tool(() => {
    write_file("guests.cue", guests_sheet)
    write_file("ours.cue", our_sheet)
    write_file("order.txt", "play 2.1\nplay 1.1\nplay 1.2\n")
    expect run_command("cut {guests_then_ours} --order order.txt --out new") == CommandResult {}
    expect read_file("new/recut.cue") == """
      REM COMPOSER "Byrd"
      TITLE "Spring Sing"
      FILE "recut.wav" WAVE
        TRACK 01 AUDIO
          TITLE "Shenandoah"
          REM COMPOSER "Trad."
          INDEX 01 00:00:00
        TRACK 02 AUDIO
          TITLE "Ave Verum"
          PERFORMER "Guest Choir"
          INDEX 01 04:00:00
        TRACK 03 AUDIO
          TITLE "Lullaby"
          PERFORMER "Ann Okafor"
          INDEX 01 07:00:00

      """
    expect drafted_songs("new/recut.cue --length new/recut.wav=09:00:00") == [
      `play 1      # 04:00:00  "Shenandoah"`,
      `play 2      # 03:00:00  "Ave Verum" (Guest Choir)`,
      `play 3      # 02:00:00  "Lullaby" (Ann Okafor)`,
    ]
  })
}

test "a draft names a performer who has left the top, in every sheet" with scenarios {
  with_tool(() => {
    write_file("guests.cue", guests_sheet)
    write_file("ours.cue", our_sheet)
    write_file("encore.cue", "PERFORMER \"Guest Choir\"\n{one_song("e.wav")}TITLE \"Encore\"")
    expect drafted_songs("{guests_then_ours} encore.cue --length e.wav=01:00:00") == [
      `play 1.1    # 03:00:00  "Ave Verum" (Guest Choir)`,
      `play 1.2    # 02:00:00  "Lullaby" (Ann Okafor)`,
      `play 2.1    # 04:00:00  "Shenandoah"`,
      `play 3.1    # 01:00:00  "Encore" (Guest Choir)`,
    ]
  })
}

test "a draft doesn't name a performer who stays on top" with scenarios {
  with_tool(() => {
    write_file("guests.cue", guests_sheet)
    write_file("ours.cue", our_sheet.replace("INDEX", "PERFORMER \"Jo Park\"\nINDEX"))
    expect drafted_songs(guests_then_ours) == [
      `play 1.1    # 03:00:00  "Ave Verum"`,
      `play 1.2    # 02:00:00  "Lullaby" (Ann Okafor)`,
      `play 2.1    # 04:00:00  "Shenandoah" (Jo Park)`,
    ]
  })
}

test "a line break that isn't LF doesn't hide the next line" with scenarios {
  with_tool(() => {
    end = each("\r", "\u{2028}")
    write_file("order.txt", "gap 2 intro\nplay 2  # Ballad{end}play 1\n")
    if each(false, true) {
      write_file("live.cue", concert_sheet.replace("Zoë\"\n", "Zoë\"{end}"))
    }

    expect run_command(cut_command) == CommandResult {}
    expect read_file("new/ranges.csv") == """
      track,source,start,end,target,at,start_time,end_time,at_time
      1,live.wav,13500,31500,recut.wav,0,03:00:00,07:00:00,00:00:00
      2,live.wav,0,13500,recut.wav,18000,00:00:00,03:00:00,04:00:00

      """
  })
}

table LineBreak       | characters: Str {
  lf                  | "\n"
  cr_lf               | "\r\n"
  cr                  | "\r"
  line_separator      | "\u{2028}"
  paragraph_separator | "\u{2029}"
}

// Ends the lines with each of these breaks in turn, or with LF if there are none.
fn with_breaks(text: Str, breaks: [LineBreak]) -> Text {
  if breaks.is_empty() { return text }
  var result = ""
  for at, line in text.lines() { result.add("{line}{breaks[at % breaks.size].characters}") }
  result
}

test "any concert comes out as the model says, frame for frame" (
  first: Performance,
  rest: List<Performance>,
  is_one_file: Bool,
  line_breaks: List<LineBreak>,
) with scenarios {
  expected = Model([first] + rest, is_one_file)
  options = "--layout {if is_one_file { "one-file" } else { "file-per-track" }}"
  with_tool(() => {
    for at, text in expected.sheets { write_file("{at}.cue", with_breaks(text, line_breaks)) }
    write_file("order.txt", with_breaks(expected.order.replace("\n", " # ok\n"), line_breaks))
    expect run_command("cut {expected.arguments()} --order order.txt --out new {options}")
      == CommandResult {}
    expect read_file("new/recut.cue") == expected.new_sheet
    expect model.copy_ranges(read_file("new/ranges.csv") else "") == expected.new_audio
  })
}

test "whatever fails, the folder holds the earlier cut or the new one" with scenarios {
  with_earlier_cut(() => check_all_or_nothing(cut_again))
}

test "a cut that can't finish writing leaves the earlier cut as it was" with scenarios {
  with_earlier_cut(() => {
    before = all_files()
    main_host().edit_disk(disk => { disk.free_bytes = each(0, 100, 250) })
    expect run_command(cut_again).exit_code == 1
    expect all_files() == before
  })
}

test "whichever call to the disk fails, a cut that fails keeps the earlier one" with scenarios {
  with_earlier_cut(() => {
    expect run_command(cut_again.replace("--out new", "--out fresh")) == CommandResult {}
    earlier = files_in("new")
    ran = run_with_failing_call(cut_again, each(0..=most_disk_calls)) else return
    if files_in("new") == earlier {
      expect ran.exit_code == 1
      return
    }

    expect files_in("new") == files_in("fresh")
    if ran != CommandResult {} {
      // All was written and the folders were swapped, but the disk didn't confirm the swap.
      expect ran == refused("can't make the new folder new: it may or may not have been done")
      aside =
        files_in(".partial-tree-of-new").map((path, bytes) => ("{path.cut('/').1 else ""}", bytes))
      expect Map.of_pairs(aside) == earlier
    }
  })
}

test "a cut makes no more calls to the disk than we try failing" with scenarios {
  with_earlier_cut(() => {
    expect run_with_failing_call(cut_again, most_disk_calls) is none
  })
}

test "two cuts that replace one folder don't mix their files" with scenarios {
  with_earlier_cut(() => {
    check_concurrent(cut_again, "cut a.cue --order order.txt --out new --audio --replace", busy: [
      "busy",
    ])
  })
}

test "on a disk that can't swap folders, the earlier cut isn't lost, whatever fails"
    with scenarios {
  with_earlier_cut(() => {
    expect run_command(cut_again.replace("--out new", "--out fresh")) == CommandResult {}
    earlier = files_in("new")
    main_host().edit_disk(disk => { disk.supports_swaps = false })
    simulate(() => { _ = run_command(cut_again) })
    if files_in("new").is_empty() {
      // The folder is put back, and isn't replaced, as it wasn't there to be checked.
      expect run_command(cut_again) == refused("can't make the new folder new: it already exists")
      expect files_in("new") == earlier
    }

    expect files_in("new") == earlier or files_in("new") == files_in("fresh")
    expect run_command(cut_again) == CommandResult {}
    expect files_in("new") == files_in("fresh")
  })
}

fn in_hidden_folder(out: Str, path: Str) -> Text {
  "can't cut to {out} without deleting its hidden folder, as it holds {path}, which this cut is made from. {move_it}"
}

test "the earlier cut that a failed swap left in the hidden folder isn't deleted by a cut from it"
    with scenarios {
  with_earlier_cut(() => {
    aside = ".partial-tree-of-new/.partial-tree-1234567"
    for name, bytes in files_in("new") { write_file("{aside}/{name}", bytes) }
    write_file("order.txt", "play 1\ngap 1 neither\ngap 2 neither")
    expect_refusal(
      "cut {aside}/recut.cue --order order.txt --out new --replace",
      in_hidden_folder("new", "{aside}/recut.cue"),
    )
  })
}

// Kills a cut as it writes, and returns the hidden folder that it leaves. So the tests don't have
// to know how Stet's library names it.
fn interrupt_a_cut(out: Str) -> Text {
  before = all_files()
  running = start_command("cut a.cue --order order.txt --out {out} --audio --replace")
  loop {
    wait(1ms)
    path = all_files().keys().first_where(path => not before.has(path)) else continue
    running.signal(:kill)
    expect running.wait_for_exit(1s) == 137
    return path.cut_text("/.partial-tree-lock").0
  }
}

type Role = running_order | sheet | recording | recording_with_length

// Puts one of a cut's sources in the folder. Returns its path, and the arguments for that cut.
fn Role.put_in(self, folder: Str) -> (Text, Text) {
  (order, sheet, recording) = match self {
    :running_order => ("{folder}/b.txt", "b.cue", "b.wav")
    :sheet => ("b.txt", "{folder}/b.cue", "{folder}/b.wav")
    :recording | :recording_with_length => ("b.txt", "b.cue", "{folder}/b.wav")
  }

  write_file(order, "play 1")
  write_file(sheet, one_song(if self is :sheet { "b.wav" } else { recording }))
  write_file(recording, letters_wav(75, "ABCD"))
  path = match self {
    :running_order => order
    :sheet => sheet
    else => recording
  }

  length = if self is :recording_with_length { "--length {recording}=0:0:4" } else { "" }
  (path, "cut {sheet} --order {order} {length}")
}

test "no cut deletes what it's made from along with its hidden folder" (
  role: Role,
  is_deeper: Bool,
  has_audio: Bool,
  is_replacing: Bool,
) with scenarios {
  with_letters(() => {
    write_file("tour/dates.txt", "")
    out = each("new", "tour/new/", "x".repeat(238), "tour/{"x".repeat(239)}")
    if is_replacing {
      expect run_command("cut a.cue --order order.txt --out {out}").exit_code == 0
    }

    hidden = interrupt_a_cut(out)
    (path, command) = role.put_in(if is_deeper { "{hidden}/.partial-tree-1" } else { hidden })
    options =
      "{if has_audio { "--audio" } else { "" }} {if is_replacing { "--replace" } else { "" }}"
    expect_refusal("{command} --out {out} {options}", in_hidden_folder(out, path))

    // It can still be rescued by a cut to another name.
    source = read_file_bytes(path)
    expect run_command("{command} --out ne {options}") == CommandResult {}
    expect read_file_bytes(path) == source
  })
}

test "a failing disk doesn't hide a recording that's in the hidden folder" with scenarios {
  with_letters(() => {
    (_, command) = Role.recording_with_length.put_in(".partial-tree-of-new")
    before = all_files()
    ran = run_with_failing_call("{command} --out new", each(0..=most_disk_calls)) else return
    expect ran.exit_code == 1 and all_files() == before
  })
}

test "a Ctrl-Z at the end of a sheet or a running order is ignored" with scenarios {
  with_tool(() => {
    (path, text) = each(("live.cue", concert_sheet), ("order.txt", running_order))
    write_file(path, "{text.replace("\n", "\r\n")}\u{1a}")
    expect run_command(cut_command) == CommandResult {}
  })
}
