// Runs the real main on a simulated machine, and tests how it reports a mistake. The tests of each
// other subject are in scenes/.
import server/scenarios { read_file, run_command, write_file }
import ./scenes/helpers { refused }

pub const concert_sheet = """
  PERFORMER "The Fermatas"
  FILE "live.wav" WAVE
    TRACK 01 AUDIO
      TITLE "Opener"
      INDEX 01 00:00:00
    TRACK 02 AUDIO
      TITLE "Ballad"
      PERFORMER "Zoë"
      INDEX 00 03:00:00
      INDEX 01 03:20:74

  """

pub const running_order = "play 2\nplay 1\ngap 2 split 00:08:01\n"
pub const cut_command = "cut live.cue --length live.wav=07:00:00 --order order.txt --out new"

// The machine has live.cue and order.txt, but no recording.
pub fn with_tool(scene: fn()) {
  scenarios.run(
    main,
    autostart: false,
    files: [("live.cue", concert_sheet), ("order.txt", running_order)],
    scene,
  )
}

test "a mistake says which file it's in, and nothing is written" with scenarios {
  with_tool(() => {
    write_file("order.txt", "play 1\nplay 1")
    expect run_command(cut_command) == refused("order.txt: line 2: track 1 is played twice")
    write_file("order.txt", "p\0l\0")
    expect run_command(cut_command)
      == refused("order.txt: this isn't plain text. If it's in UTF-16, save it as UTF-8")
    write_file("live.cue", "TRACK 01 AUDIO")
    expect run_command(cut_command) == refused("live.cue: line 1: a TRACK needs a FILE above it")
    expect run_command("cut x.cue --order order.txt --out new")
      == refused("x.cue: no such file or folder")
    expect read_file("new/recut.cue") is none
  })
}

test "a wrong command line exits with 2" with scenarios {
  with_tool(() => {
    expect run_command(
      each("draft", "cut live.cue --out new", "{cut_command} --layout x")
    ).exit_code == 2
  })
}
