// Finds where the new audio may click, because part of a frame was left out in mid-track.
import ./concert { Concert }
import ./frames
import ./plan { Plan }

pub fn warnings(recut: Plan, whole: Concert) -> List<Text> {
  var found = List<Text>()
  for placed in recut.placements {
    for at in 1..placed.ranges.size {
      (before, after) = (placed.ranges[at - 1], placed.ranges[at])
      click = "{recut.sheet.files[placed.track.start.file]} may click at {frames.format(after.at)}"

      // A recording that's shorter than a frame has no range, but the track runs through it too.
      for position in before.recording..after.recording {
        (recording, next) = (whole.recordings[position], whole.recordings[position + 1])
        if recording.spare_samples > 0 and next.sheet == recording.sheet {
          lost =
            "{recording.spare_samples} sample{if recording.spare_samples > 1 { "s" } else { "" }}"
          found.push("{click}, where it leaves out {lost} from the end of {recording.path}")
        }
      }
    }
  }

  found
}
