// Concerts for the tests. Their times are all under a second, so they read as counts of frames.
import ./concert { AudioFile, Concert, Source }
import ./frames { Frames }
import ./sheet

pub fn source(text: Str, lengths: [Frames]) -> Source {
  parsed = sheet.parse(text)
  files = List.filled_by(lengths.size, i => AudioFile { path: parsed.files[i], length: lengths[i] })
  Source { path: "in.cue", sheet: parsed, files }
}

// On the timeline, the gaps are 0..5, 20..30 and 50..60, and b.wav begins at 55.
pub fn three_songs() -> Concert {
  text = """
    TITLE "Winter"
    FILE "a.wav" WAVE
      TRACK 01 AUDIO
        TITLE "One"
        PERFORMER "Ann"
        INDEX 01 00:00:05
      TRACK 02 AUDIO
        TITLE "Two"
        INDEX 00 00:00:20
        INDEX 01 00:00:30
        INDEX 02 00:00:41
      TRACK 03 AUDIO
        TITLE "Three"
        REM SOLOIST "Cy"
        INDEX 00 00:00:50
    FILE "b.wav" WAVE
        INDEX 01 00:00:05
    """
  Concert([source(text, [55, 17])])
}
