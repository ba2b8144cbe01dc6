// The credits that each song shows, when a concert's sheets disagree.
import server/scenarios { CommandResult, read_file, run_command, write_file }
import ../main { with_tool }
import ./helpers { drafted_songs, one_song }

const guests_sheet = """
  PERFORMER "Guest Choir"
  REM COMPOSER "Byrd"
  TITLE "Spring Sing"
  FILE "g.wav" WAVE
    TRACK 01 AUDIO
      TITLE "Ave Verum"
      INDEX 01 00:00:00
    TRACK 02 AUDIO
      TITLE "Lullaby"
      PERFORMER "Ann Okafor"
      INDEX 01 03:00:00
  """

const our_sheet = """
  REM COMPOSER "Trad."
  FILE "o.wav" WAVE
    TRACK 01 AUDIO
      TITLE "Shenandoah"
      INDEX 01 00:00:00
  """

const guests_then_ours = "guests.cue ours.cue --length g.wav=05:00:00 --length o.wav=04:00:00"

test "a song isn't credited to the people at the top of another sheet" with scenarios {
  with_tool(() => {
    write_file("guests.cue", guests_sheet)
    write_file("ours.cue", our_sheet)
    write_file("order.txt", "play 2.1\nplay 1.1\nplay 1.2\n")
    expect run_command("cut {guests_then_ours} --order order.txt --out new") == CommandResult {}
    expect read_file("new/recut.cue") == """
      REM COMPOSER "Byrd"
      TITLE "Spring Sing"
      FILE "recut.wav" WAVE
        TRACK 01 AUDIO
          TITLE "Shenandoah"
          REM COMPOSER "Trad."
          INDEX 01 00:00:00
        TRACK 02 AUDIO
          TITLE "Ave Verum"
          PERFORMER "Guest Choir"
          INDEX 01 04:00:00
        TRACK 03 AUDIO
          TITLE "Lullaby"
          PERFORMER "Ann Okafor"
          INDEX 01 07:00:00

      """
    expect drafted_songs("new/recut.cue --length new/recut.wav=09:00:00") == [
      `play 1      # 04:00:00  "Shenandoah"`,
      `play 2      # 03:00:00  "Ave Verum" (Guest Choir)`,
      `play 3      # 02:00:00  "Lullaby" (Ann Okafor)`,
    ]
  })
}

test "a draft names a performer who has left the top, in every sheet" with scenarios {
  with_tool(() => {
    write_file("guests.cue", guests_sheet)
    write_file("ours.cue", our_sheet)
    write_file("encore.cue", "PERFORMER \"Guest Choir\"\n{one_song("e.wav")}TITLE \"Encore\"")
    expect drafted_songs("{guests_then_ours} encore.cue --length e.wav=01:00:00") == [
      `play 1.1    # 03:00:00  "Ave Verum" (Guest Choir)`,
      `play 1.2    # 02:00:00  "Lullaby" (Ann Okafor)`,
      `play 2.1    # 04:00:00  "Shenandoah"`,
      `play 3.1    # 01:00:00  "Encore" (Guest Choir)`,
    ]
  })
}

test "a draft doesn't name a performer who stays on top" with scenarios {
  with_tool(() => {
    write_file("guests.cue", guests_sheet)
    write_file("ours.cue", our_sheet.replace("INDEX", "PERFORMER \"Jo Park\"\nINDEX"))
    expect drafted_songs(guests_then_ours) == [
      `play 1.1    # 03:00:00  "Ave Verum"`,
      `play 1.2    # 02:00:00  "Lullaby" (Ann Okafor)`,
      `play 2.1    # 04:00:00  "Shenandoah" (Jo Park)`,
    ]
  })
}
