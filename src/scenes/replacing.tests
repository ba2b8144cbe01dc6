// Which folders --replace takes, and which of their files it may remove.
import server/scenarios {
  CommandResult, main_host, read_file_bytes, remove_file, run_command, write_file,
}
import ../main { with_tool }
import ../sample_wav { letters_wav }
import ./helpers {
  all_files, cut_again, drafted_songs, expect_refusal, files_in, most_disk_calls, move_it, one_song,
  refused, run_with_failing_call, saved_end, with_earlier_cut, with_letters,
}

test "an evening of cutting again into one folder" with scenarios {
  with_earlier_cut(() => {
    expect files_in("new").keys().sorted()
      == ["01 Three.wav", "02 One.wav", "ranges.csv", "recut.cue"]
    expect_refusal(
      cut_again.trim_suffix(" --replace"),
      "new already exists, and holds an earlier cut. Add --replace to replace it",
    )

    expect run_command(cut_again) == CommandResult {}
    expect files_in("new").keys().sorted() == ["ranges.csv", "recut.cue", "recut.wav"]
    expect read_file_bytes("new/recut.wav") == letters_wav(75, "fghijklmnop")

    write_file("again.txt", "play 2\nplay 9\ngap 2 introduction\ngap 3 applause\n")
    expect_refusal(cut_again, "again.txt: line 2: there's no track 9. They go from 1 to 3")
    expect run_command("draft new/recut.cue").stdout.ends_with("""
      play 1      # 00:00:08  "Two"

      gap 1 ?     # 00:00:03  before "Two"

      """)

    expect run_command("cut a.cue --order order.txt --out new --replace") == CommandResult {}
    expect files_in("new").keys().sorted() == ["ranges.csv", "recut.cue"]
    drafted = run_command("draft new/recut.cue")
    expect drafted.exit_code == 1 and drafted.stderr.contains("recut.wav")
  })
}

test "a replaced folder holds just what a new one would" with scenarios {
  with_earlier_cut(() => {
    if each(false, true) { write_file("new/.DS_Store", "icons") }
    options = "--layout {each("one-file", "file-per-track")} {each("", "--audio --fade 0:0:2")}"
    expect run_command("cut a.cue --order again.txt {options} --out fresh") == CommandResult {}
    expect run_command(
      "cut a.cue --order again.txt {options} --out {each("new", "./new/")} --replace"
    ) == CommandResult {}
    expect files_in("new") == files_in("fresh")
  })
}

test "--replace refuses all but an earlier cut's folder, and isn't suggested" with scenarios {
  with_letters(() => {
    (out, paths) = each(
      ("tour", "tour/ranges.csv tour/dates.txt"),
      ("tour", "tour/recut.cue"),
      ("tour", "tour/fri/recut.cue tour/fri/ranges.csv"),
      ("tour", "tour/recut.cue/a tour/ranges.csv"),
      ("tour", "tour/recut.cue tour/ranges.csv/a"),
      ("tour", "tour"),
      (".", "recut.cue ranges.csv"),
      ("tour/.", "tour/recut.cue tour/ranges.csv"),
      ("tour/fri/..", "tour/recut.cue tour/ranges.csv tour/fri/a"),
    )

    for path in paths.words() { write_file(path, "precious") }
    expect_refusal(
      "cut a.cue --order order.txt --out {out} {each("--replace", "")}",
      "{out} already exists. --out has to name a new or empty folder",
    )
  })
}

test "--replace never removes a sheet or a recording that the cut is made from" with scenarios {
  with_earlier_cut(() => {
    write_file("order.txt", "play 1.1\ngap 1.1 neither\ngap 1.2 neither")
    write_file("new/encore.cue", one_song("/gone.wav"))
    write_file("b.cue", one_song("new/tapes/b.wav"))
    write_file("new/tapes/b.wav", letters_wav(75, "ABCD"))
    (sheets, path) = each(
      ("new/recut.cue a.cue", "new/recut.cue"),
      ("a.cue ./new/../new/encore.cue --length /gone.wav=0:0:1", "./new/../new/encore.cue"),
      ("a.cue b.cue", "new/tapes/b.wav"),
      ("a.cue b.cue --length new/tapes/b.wav=0:0:1", "new/tapes/b.wav"),
    )

    expect_refusal(
      "cut {sheets} --order order.txt --out new --replace {each("", "--audio")}",
      "can't replace new, as it holds {path}, which this cut is made from. {move_it}",
    )
  })
}

test "a recording that isn't in the folder doesn't stop --replace" with scenarios {
  with_earlier_cut(() => {
    write_file("newer/b.wav", letters_wav(75, "ABCD"))
    write_file("locked.wav", letters_wav(75, "ABCD"))
    main_host().edit_disk(disk => { disk.denied = ["locked.wav"] })
    name = each("newer/b.wav", "new/../newer/b.wav", "new/gone.wav", "locked.wav")
    write_file("b.cue", one_song(name))
    write_file("order.txt", "play 1")
    expect run_command("cut b.cue --length {name}=0:0:4 --order order.txt --out new --replace")
      == CommandResult {}
    expect saved_end("new") == 4
  })
}

test "on a disk that ignores case, a sheet in the folder is noticed in any spelling"
    with scenarios {
  with_earlier_cut(() => {
    main_host().edit_disk(disk => { disk.ignores_case = true })
    write_file("order.txt", "play 1\ngap 1 neither\ngap 2 neither")
    (sheet, out) = each(("New/recut.cue", "new"), ("new/recut.cue", "NEW"))
    expect_refusal(
      "cut {sheet} --order order.txt --out {out} --replace",
      "can't replace {out}, as it holds {sheet}, which this cut is made from. {move_it}",
    )
  })
}

test "a failing disk doesn't hide a recording that's in the folder" with scenarios {
  with_earlier_cut(() => {
    write_file("b.cue", one_song("new/02 One.wav"))
    write_file("order.txt", "play 1")
    before = all_files()
    command = "cut b.cue --length 'new/02 One.wav=0:0:4' --order order.txt --out new --replace"
    ran = run_with_failing_call(command, each(0..=most_disk_calls)) else return
    expect ran.exit_code == 1 and all_files() == before
  })
}

fn not_its_own(path: Str) -> Text {
  "can't replace new, as it holds {path}, which isn't part of the earlier cut. {move_it}"
}

test "--replace doesn't delete the running order, or a recording that we keep in the folder"
    with scenarios {
  with_earlier_cut(() => {
    (path, order_path, reason) = each(
      ("new/running.txt", "new/running.txt", "this cut is made from"),
      ("new/02 Encore.wav", "again.txt", "isn't part of the earlier cut"),
    )

    write_file(path, "play 2\ngap 2 introduction\ngap 3 applause\n")
    expect_refusal(
      cut_again.replace("again.txt", order_path),
      "can't replace new, as it holds {path}, which {reason}. {move_it}",
    )
  })
}

test "a target with a comma in its name goes, but an encore beside it stops the cut"
    with scenarios {
  with_tool(() => {
    write_file("a.cue", "{one_song("a.wav")}TITLE \"Sing, Sing\"\r\n\u{1a}")
    write_file("a.wav", letters_wav(75, "abcdefgh"))
    write_file("order.txt", "play 1\n")
    command = "cut a.cue --order order.txt --out new --audio --replace"
    expect run_command("{command} --layout file-per-track") == CommandResult {}
    write_file("new/.DS_Store", "x")
    write_file("new/02 Encore.wav", letters_wav(75, "ABCD"))
    expect_refusal(command, not_its_own("new/02 Encore.wav"))
    expect drafted_songs(each("a.cue", "new/recut.cue")) == [`play 1      # 00:00:08  "Sing, Sing"`]

    remove_file("new/02 Encore.wav")
    expect run_command(command) == CommandResult {}
    expect files_in("new").keys().sorted() == ["ranges.csv", "recut.cue", "recut.wav"]
    expect read_file_bytes("new/recut.wav") == letters_wav(75, "abcdefgh")
  })
}

// The names that something could have in the folder that `with_earlier_cut` makes. A plain file is
// the earlier cut's or a file browser's, unless its name `is_ours_alone`.
table Name       | spelling: Str   | is_ours_alone: Bool {
  first_target   | "01 Three.wav"  | false
  second_target  | "02 One.wav"    | false
  finder         | ".DS_Store"     | false
  thumbnails     | "Thumbs.db"     | false
  explorer       | "desktop.ini"   | false
  other_layout   | "recut.wav"     | true
  next_track     | "03 Two.wav"    | true
  part_of_target | "One.wav"       | true
  in_other_case  | "02 one.wav"    | true
  source         | "a.wav"         | true
  column         | "target"        | true
  backup         | "recut.cue.bak" | true
  hidden         | ".notes"        | true
}

type Thing = nothing | file | empty_folder | folder_of_music

test "--replace removes only an earlier cut's own files, whatever else is in the folder" (
  changes: List<(Name, Thing)>,
) with scenarios {
  with_earlier_cut(() => {
    var ours = List<Text>()
    for name, thing in Map.of_pairs(changes) {
      path = "new/{name.spelling}"
      if read_file_bytes(path) is not none { remove_file(path) }
      match thing {
        :nothing => continue
        :file => write_file(path, "precious")
        :empty_folder => main_host().edit_disk(disk => { disk.folders[path] = true })
        :folder_of_music => write_file("{path}/01 Three.wav", "precious")
      }

      if name.is_ours_alone or thing is not :file { ours.push(path) }
    }

    before = all_files()
    ran = run_command(cut_again)
    if ours.is_empty() {
      expect ran == CommandResult {}
      expect files_in("new").keys().sorted() == ["ranges.csv", "recut.cue", "recut.wav"]
    } else {
      expect all_files() == before
      expect ours.any(path => ran == refused(not_its_own(path)))
    }
  })
}

test "--replace doesn't delete the running order, even under a name that it may remove"
    with scenarios {
  with_earlier_cut(() => {
    path = "new/{each(Name.all).spelling}"
    write_file(path, "play 2\ngap 2 introduction\ngap 3 applause\n")
    expect_refusal(
      cut_again.replace("again.txt", "'{path}'"),
      "can't replace new, as it holds {path}, which this cut is made from. {move_it}",
    )
  })
}

test "a list of ranges that was edited or damaged gives up only WAV files that are its targets"
    with scenarios {
  with_earlier_cut(() => {
    remove_file("new/01 Three.wav")
    remove_file("new/02 One.wav")
    (list, name) = each(
      ("target\nnotes.txt\n", "notes.txt"),
      ("target,source\nb.wav,a.wav\n", "a.wav"),
      ("target\nold/a.wav\n", "a.wav"),
      ("source\na.wav\n", "a.wav"),
      ("source,target\na.wav\n", "a.wav"),
      ("target\n\"a.wav\n", "a.wav"),
      ("\0", "a.wav"),
      ("", "a.wav"),
    )

    write_file("new/ranges.csv", list)
    write_file("new/{name}", "precious")
    expect_refusal(cut_again, not_its_own("new/{name}"))
    remove_file("new/{name}")
    expect run_command(cut_again) == CommandResult {}
  })
}
