// Positions and lengths, which are always whole frames, and how a CUE sheet writes them.

pub const frames_per_second = 75

pub type Frames = Int where it >= 0

// The three parts of MM:SS:FF. A long recording has more than 99 minutes.
pub data Time { minutes: Int, seconds: Int, frames: Int }

// These numbers are written out, so that a slip in the code's constants can't change the claims.
spec fn is_valid(time: Time) -> Bool {
  time.minutes >= 0 and 0 <= time.seconds < 60 and 0 <= time.frames < 75
}

spec fn exact_frames(time: Time) -> Int { time.minutes * 4500 + time.seconds * 75 + time.frames }

pub fn to_time(count: Frames) -> Time {
  claim is_valid(result) and exact_frames(result) == count

  seconds = count / frames_per_second
  Time { minutes: seconds / 60, seconds: seconds % 60, frames: count % frames_per_second }
}

// Returns none if a part is out of range, or if there are too many frames to count.
pub fn from_time(time: Time) -> Frames? {
  claim (result is not none) == (is_valid(time) and exact_frames(time) <= Int.max_value())
  claim if result is some(count) { count == exact_frames(time) }

  if time.minutes < 0 or not 0 <= time.seconds < 60 or not 0 <= time.frames < frames_per_second {
    return none
  }

  whole_minutes = try time.minutes.checked_mul(60 * frames_per_second)
  try whole_minutes.checked_add(time.seconds * frames_per_second + time.frames)
}

pub proof fn a_time_never_drifts(count: Frames) { claim from_time(to_time(count)) == count }

// Reads MM:SS:FF.
pub fn parse(text: Str) -> Frames? {
  [minutes, seconds, frames] = text.split(':').list() else return none
  from_time(Time {
    minutes: try minutes.parse_digits(10),
    seconds: try seconds.parse_digits(10),
    frames: try frames.parse_digits(10),
  })
}

// Writes MM:SS:FF.
pub fn format(count: Frames) -> Text {
  time = to_time(count)
  "{time.minutes.zero_pad(2)}:{time.seconds.zero_pad(2)}:{time.frames.zero_pad(2)}"
}
