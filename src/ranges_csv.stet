// The format of ranges.csv, which is the list of ranges to copy.
import csv
import ./concert { Concert }
import ./frames
import ./plan { Plan }

// Each position is given twice: as a count of frames for scripts, and as MM:SS:FF for people.
pub fn format(recut: Plan, whole: Concert) -> Text {
  var out = csv.Writer.for_programs(',', line_ending: :lf)
  out.write_row([
    "track", "source", "start", "end", "target", "at", "start_time", "end_time", "at_time",
  ])
  for placed in recut.placements {
    for range in placed.ranges {
      out.write_row([
        "{placed.track.number}",
        whole.recordings[range.recording].path,
        "{range.start}",
        "{range.end}",
        recut.sheet.files[placed.track.start.file],
        "{range.at}",
        frames.format(range.start),
        frames.format(range.end),
        frames.format(range.at),
      ])
    }
  }

  out.take_text()
}

// Reads a list of ranges back, for its targets. One that's been damaged has none.
pub fn targets_in(ranges_text: Str) -> Set<Text> {
  rows = csv.rows(ranges_text, ',') catch csv.ParseError(_) { return Set() }
  column = rows.first()?.find("target") else return Set()
  Set.of(rows[1..].filter_map(row => row.get(column)))
}
