// Turns a stretch of the timeline back into ranges of the recordings' own files.
import ./concert { Recording, are_end_to_end, total_length }
import ./frames { Frames }

// Copy the frames from `start` up to `end` of one recording, and put them at `at` in the new file.
// `recording` is a position in the concert's recordings.
pub data Range { recording: Size, start: Frames, end: Frames, at: Frames } where start < end

pub spec fn end_in_new_file(range: Range) -> Int { range.at + range.end - range.start }

// The ranges cover the new file from `start` to `end`, in order, with no hole and no overlap.
pub spec fn fill(ranges: [Range], start: Int, end: Int) -> Bool {
  ranges.size > 0
    and ranges[0].at == start
    and end_in_new_file(ranges[ranges.size - 1]) == end
    and every i in 1..ranges.size { ranges[i].at == end_in_new_file(ranges[i - 1]) }
}

// Each range starts after all of the earlier ones have ended, and not just the last of them.
pub proof fn filled_in_order(ranges: [Range], start: Int, end: Int) {
  require fill(ranges, start, end)
  claim every range in ranges { start <= range.at and end_in_new_file(range) <= end }
  claim every j in 0..ranges.size {
    every i in 0..j { end_in_new_file(ranges[i]) <= ranges[j].at }
  }

  last = ranges.size - 1
  if last > 0 { filled_in_order(ranges[..last], start, ranges[last].at) }
}

// Each range is inside its recording, and moves its frames `shift` later than on the timeline.
pub spec fn move_by(ranges: [Range], recordings: [Recording], shift: Int) -> Bool {
  every range in ranges {
    range.recording < recordings.size
      and recordings[range.recording].start + range.end <= recordings[range.recording].end
      and recordings[range.recording].start + range.start + shift == range.at
  }
}

// Returns the ranges that put the timeline's frames from `start` up to `end` at `at`.
pub fn to_copy(recordings: [Recording], start: Frames, end: Frames, at: Frames) -> List<Range> {
  proved require are_end_to_end(recordings) and start < end <= total_length(recordings)
  claim fill(result, at, at + end - start)
  claim move_by(result, recordings, at - start)

  var ranges = List<Range>(), next = start
  for position, recording in recordings {
    // Everything that the earlier recordings hold of the stretch has been copied.
    invariant next == max(start, min(end, total_length(recordings[..position])))
    invariant if next == start { ranges.is_empty() } else { fill(ranges, at, at + next - start) }

    until = min(end, recording.end)
    if next < until {
      ranges.push(Range {
        recording: position,
        start: next - recording.start,
        end: until - recording.start,
        at: at + (next - start),
      })

      next = until
    }
  }

  ranges
}
