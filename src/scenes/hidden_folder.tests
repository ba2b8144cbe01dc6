// Saving clears the hidden folder that an earlier cut left, so a cut from in there is refused.
import server/scenarios {
  CommandResult, read_file_bytes, run_command, start_command, wait, write_file,
}
import ../main { running_order }
import ../sample_wav { letters_wav }
import ./helpers {
  all_files, expect_refusal, files_in, most_disk_calls, move_it, one_song, run_with_failing_call,
  with_earlier_cut, with_letters,
}

fn in_hidden_folder(out: Str, path: Str) -> Text {
  "can't cut to {out} without deleting its hidden folder, as it holds {path}, which this cut is made from. {move_it}"
}

test "the earlier cut that a failed swap left in the hidden folder isn't deleted by a cut from it"
    with scenarios {
  with_earlier_cut(() => {
    aside = ".partial-tree-of-new/.partial-tree-1234567"
    for name, bytes in files_in("new") { write_file("{aside}/{name}", bytes) }
    write_file("order.txt", "play 1\ngap 1 neither\ngap 2 neither")
    expect_refusal(
      "cut {aside}/recut.cue --order order.txt --out new --replace",
      in_hidden_folder("new", "{aside}/recut.cue"),
    )
  })
}

// Kills a cut as it writes, and returns the hidden folder that it leaves. So the tests don't have
// to know how Stet's library names it.
fn interrupt_a_cut(out: Str) -> Text {
  before = all_files()
  running = start_command("cut a.cue --order order.txt --out {out} --audio --replace")
  loop {
    wait(1ms)
    path = all_files().keys().first_where(path => not before.has(path)) else continue
    running.signal(:kill)
    expect running.wait_for_exit(1s) == 137
    return path.cut_text("/.partial-tree-lock").0
  }
}

type Role = running_order | sheet | recording | recording_with_length

// Puts one of a cut's sources in the folder. Returns its path, and the arguments for that cut.
fn Role.put_in(self, folder: Str) -> (Text, Text) {
  (order, sheet, recording) = match self {
    :running_order => ("{folder}/b.txt", "b.cue", "b.wav")
    :sheet => ("b.txt", "{folder}/b.cue", "{folder}/b.wav")
    :recording | :recording_with_length => ("b.txt", "b.cue", "{folder}/b.wav")
  }

  write_file(order, "play 1")
  write_file(sheet, one_song(if self is :sheet { "b.wav" } else { recording }))
  write_file(recording, letters_wav(75, "ABCD"))
  path = match self {
    :running_order => order
    :sheet => sheet
    else => recording
  }

  length = if self is :recording_with_length { "--length {recording}=0:0:4" } else { "" }
  (path, "cut {sheet} --order {order} {length}")
}

test "no cut deletes what it's made from along with its hidden folder" (
  role: Role,
  is_deeper: Bool,
  has_audio: Bool,
  is_replacing: Bool,
) with scenarios {
  with_letters(() => {
    write_file("tour/dates.txt", "")
    out = each("new", "tour/new/", "x".repeat(238), "tour/{"x".repeat(239)}")
    if is_replacing {
      expect run_command("cut a.cue --order order.txt --out {out}").exit_code == 0
    }

    hidden = interrupt_a_cut(out)
    (path, command) = role.put_in(if is_deeper { "{hidden}/.partial-tree-1" } else { hidden })
    options =
      "{if has_audio { "--audio" } else { "" }} {if is_replacing { "--replace" } else { "" }}"
    expect_refusal("{command} --out {out} {options}", in_hidden_folder(out, path))

    // It can still be rescued by a cut to another name.
    source = read_file_bytes(path)
    expect run_command("{command} --out ne {options}") == CommandResult {}
    expect read_file_bytes(path) == source
  })
}

test "a failing disk doesn't hide a recording that's in the hidden folder" with scenarios {
  with_letters(() => {
    (_, command) = Role.recording_with_length.put_in(".partial-tree-of-new")
    before = all_files()
    ran = run_with_failing_call("{command} --out new", each(0..=most_disk_calls)) else return
    expect ran.exit_code == 1 and all_files() == before
  })
}
