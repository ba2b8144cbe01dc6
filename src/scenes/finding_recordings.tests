// Which file a sheet's FILE line stands for, and that none is in the concert twice.
import server/scenarios { CommandResult, read_file, read_file_bytes, run_command, write_file }
import ../main { with_tool }
import ../sample_wav { letters_wav, silent_wav }
import ./helpers { one_song, refused }

test "each sheet's audio is measured in that sheet's folder" with scenarios {
  with_tool(() => {
    write_file("fri/a.cue", one_song("live.wav"))
    write_file("fri/live.wav", silent_wav(750, 100))
    write_file("sat/a.cue", "\u{feff}{one_song(".\\live.wav")}")
    write_file("sat/live.wav", silent_wav(750, 209))
    write_file("order.txt", "play 2.1\nplay 1.1")
    expect run_command("cut fri/a.cue sat/a.cue --order order.txt --out new").exit_code == 0
    expect read_file("new/ranges.csv") == """
      track,source,start,end,target,at,start_time,end_time,at_time
      1,sat/live.wav,0,20,recut.wav,0,00:00:00,00:00:20,00:00:00
      2,fri/live.wav,0,10,recut.wav,20,00:00:00,00:00:10,00:00:20

      """
  })
}

test "audio in the sheet's folder is found, and listed by its real path" with scenarios {
  with_tool(() => {
    (name, path) = each(("1: Opener.wav", "fri/1: Opener.wav"), ("wav/./a.wav", "fri/wav/a.wav"))
    write_file("fri/a.cue", one_song(name))
    write_file(path, silent_wav(750, 100))
    write_file("order.txt", "play 1")
    expect run_command("cut fri/a.cue --order order.txt --out new") == CommandResult {}
    expect (read_file("new/ranges.csv") else "").contains("\n1,{path},0,10,")
  })
}

type Letters = List<Letter> where 1 <= it.size <= 3
type Route = List<(Separator, Letters)> where 1 <= it.size <= 3

table Letter | character: Str {
  capital    | "C"
  digit      | "1"
  colon      | ":"
  dot        | "."
  space      | " "
  equals     | "="
  accented   | "ë"
}

table Separator | characters: Str | at_start: Str {
  slash         | "/"             | ""
  backslash     | "\\"            | ".\\"
  doubled       | "//"            | ".//"
  dotted        | "/./"           | "././"
}

test "a range's source is the file that its sheet leads to" (route: Route) with scenarios {
  var name = "", path = "fri"
  for at, (separator, letters) in route {
    // The last letter keeps a name from being ., .. or a drive, which aren't in the folder.
    part = "{letters.map(letter => letter.character).join("")}x"
    name.add("{if at == 0 { separator.at_start } else { separator.characters }}{part}")
    path.add("/{part}")
  }

  with_tool(() => {
    write_file("fri/a.cue", one_song(name))
    write_file(path, silent_wav(750, 100))
    write_file("order.txt", "play 1")
    expect run_command("cut fri/a.cue --order order.txt --out new") == CommandResult {}
    expect (read_file("new/ranges.csv") else "").contains("\n1,{path},0,10,")
  })
}

test "a path that leaves the sheet's folder and comes back needs a --length, and is then copied"
    with scenarios {
  with_tool(() => {
    write_file("s/a.cue", one_song("../s/a.wav"))
    write_file("s/a.wav", letters_wav(75, "abcdefgh"))
    write_file("order.txt", "play 1")
    path = "s/../s/a.wav"
    expect run_command("draft s/a.cue") == refused(
      "can't tell how long {path} is: it isn't inside the sheet's folder. Add --length \"{path}=MM:SS:FF\""
    )

    expect run_command("cut s/a.cue --length {path}=00:00:06 --order order.txt --out new --audio")
      == CommandResult {}
    expect read_file_bytes("new/recut.wav") == letters_wav(75, "abcdef")
  })
}

test "a recording can't be in the concert twice, however its path is spelled" with scenarios {
  with_tool(() => {
    write_file("fri/a.cue", one_song("live.wav"))
    write_file("fri/live.wav", silent_wav(750, 100))
    write_file("order.txt", "play 1.1\nplay 2.1")
    (second_sheet, ending) = each(
      ("fri/a.cue", ""),
      ("./fri/a.cue", ", the second time as ./fri/live.wav"),
      ("fri/../fri/a.cue", ", the second time as fri/../fri/live.wav"),
    )

    expect run_command("cut fri/a.cue {second_sheet} --order order.txt --out new")
      == refused("fri/live.wav is used twice{ending}")
  })
}

test "a --length doesn't let a recording into the concert twice" with scenarios {
  with_tool(() => {
    write_file("fri/a.cue", one_song("live.mp3"))
    if each(true, false) { write_file("fri/live.mp3", "sound") }
    write_file("order.txt", "play 1.1\nplay 2.1")
    lengths = "--length fri/live.mp3=1:0:0 --length ./fri/live.mp3=1:0:0"
    expect run_command("cut fri/a.cue ./fri/a.cue {lengths} --order order.txt --out new")
      == refused("fri/live.mp3 is used twice, the second time as ./fri/live.mp3")
  })
}
