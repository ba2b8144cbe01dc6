// What --fade does at each kind of splice. The model in copying_audio.tests covers fades too.
import server/scenarios { CommandResult, read_file_bytes, run_command, write_file }
import ../main { with_tool }
import ../sample_wav { letters_wav }
import ./helpers { click_warning, one_song, with_applause_across_recordings, with_letters }

test "--fade needs --audio, and a time" with scenarios {
  with_letters(() => {
    (options, message) = each(
      ("--fade 00:01:00", "--fade needs --audio"),
      ("--fade 00:00:00", "--fade needs --audio"),
      ("--audio --fade 2", "has to be MM:SS:FF"),
      ("--audio --fade 00:00:75", "has to be MM:SS:FF"),
    )

    ran = run_command("cut a.cue --order order.txt --out new {options}")
    expect ran.exit_code == 2 and ran.stderr.contains(message)
  })
}

test "introductions fade in and applause fades out, in a file for each track" with scenarios {
  with_letters(() => {
    expect run_command(
      "cut a.cue --order order.txt --out new --audio --layout file-per-track --fade 00:00:02"
    ) == CommandResult {}
    expect read_file_bytes("new/01 Three.wav") == letters_wav(75, concat([[128, 120], "pqrst"]))
    expect read_file_bytes("new/02 One.wav")
      == letters_wav(75, concat([[128, 113], "cdef", [116, 128]]))
  })
}

test "a long fade touches no song, and no gap between tracks that stay together" with scenarios {
  with_letters(() => {
    write_file("order.txt", "play 1\nplay 2\ngap 1 intro\ngap 2 split 00:00:01\ngap 3 applause")
    expect run_command("cut a.cue --order order.txt --out new --audio --fade 00:03:00")
      == CommandResult {}
    expect read_file_bytes("new/recut.wav")
      == letters_wav(75, concat([[128, 113], "cdefghijkl", [114, 119, 124, 128]]))
  })
}

test "a fade runs on across a change of recording" with scenarios {
  with_applause_across_recordings(() => {
    expect run_command("cut p.cue --order order.txt --out new --audio --fade 00:01:00")
      == CommandResult { stderr: click_warning }
    expect read_file_bytes("new/recut.wav")
      == letters_wav(300, concat(["abcd", [105, 109, 113, 116, 105, 113, 121, 128], "IJKL"]))
  })
}

test "leaving out part of a frame, or sound past a --length, doesn't make a splice" with scenarios {
  with_tool(() => {
    (sound, length) = each(("abcdxyz", ""), ("abcdwxyz", "--length a.wav=0:0:1"))
    write_file("a.cue", one_song("a.wav"))
    write_file("b.cue", one_song("b.wav").replace("00:00:00", "00:00:01"))
    write_file("a.wav", letters_wav(300, sound))
    write_file("b.wav", letters_wav(300, "ABCDEFGH"))
    write_file("order.txt", "play 1.1\nplay 2.1\ngap 2.1 introduction")
    expect run_command(
      "cut a.cue b.cue {length} --order order.txt --out new --audio --fade 00:01:00"
    ) == CommandResult {}
    expect read_file_bytes("new/recut.wav") == letters_wav(300, "abcdABCDEFGH")
  })
}
