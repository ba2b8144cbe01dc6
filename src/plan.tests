import ./ranges_csv
import ./sample_concerts { source, three_songs }

fn plan_for(whole: Concert, text: Str, new_layout: Layout) -> Plan {
  make(whole, order.parse(text, whole), new_layout)
}

const three_then_one = "play 3\nplay 1\ngap 1 neither\ngap 2 applause\ngap 3 introduction"

test "a recut into one file" {
  plan = plan_for(three_songs(), three_then_one, :one_file)
  expect plan.sheet.format() == """
    TITLE "Winter"
    FILE "recut.wav" WAVE
      TRACK 01 AUDIO
        TITLE "Three"
        REM SOLOIST "Cy"
        INDEX 00 00:00:00
        INDEX 01 00:00:10
      TRACK 02 AUDIO
        TITLE "One"
        PERFORMER "Ann"
        INDEX 01 00:00:22

    """
  expect ranges_csv.format(plan, three_songs()) == """
    track,source,start,end,target,at,start_time,end_time,at_time
    1,a.wav,50,55,recut.wav,0,00:00:50,00:00:55,00:00:00
    1,b.wav,0,17,recut.wav,5,00:00:00,00:00:17,00:00:05
    2,a.wav,5,30,recut.wav,22,00:00:05,00:00:30,00:00:22

    """
}

test "a recut into a file for each track" {
  plan = plan_for(three_songs(), three_then_one, :file_per_track)
  expect plan.sheet.files == ["01 Three.wav", "02 One.wav"]
  expect ranges_csv.format(plan, three_songs()).lines().last()
    == "2,a.wav,5,30,02 One.wav,0,00:00:05,00:00:30,00:00:00"
}

test "a gap that isn't described is asked about" {
  expect plan_for(three_songs(), "play 3", :one_file) fails Problem {
    message: "say what the gap before track 3 is, as in `gap 3 introduction` or `gap 3 applause`",
  }

  expect plan_for(three_songs(), "play 1", :one_file) fails Problem {
    message: "say what the gap before track 1 is, as in `gap 1 introduction` or `gap 1 neither`",
  }
}

fn one_song(header: Str, tags: Str) -> Concert {
  Concert([source("{header}\nFILE a WAVE\nTRACK 1 AUDIO\n{tags}\nINDEX 1 0:0:0", [10])])
}

fn name_for(tags: Str) -> Text {
  plan_for(one_song("", tags), "play 1", :file_per_track).sheet.files[0]
}

test "any title makes a usable file name" {
  expect name_for("") == "01.wav"
  expect name_for("TITLE \"../Why? \"Zoë\"\t\"") == "01 .._Why_ _Zoë__.wav"
  expect name_for("TITLE x{"é".repeat(300)}") == "01 x{"é".repeat(99)}.wav"
}

test "tags that identify the old order of tracks are left out" {
  whole = one_song("REM DISCID{each(" ", "\t")}0A0B\nCDTEXTFILE a.cdt\nREM DATE 2026", "")
  expect plan_for(whole, "play 1", :one_file).sheet.tags == [Tag("REM", "DATE 2026")]
}
