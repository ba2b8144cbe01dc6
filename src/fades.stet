// Decides which parts of each track fade in and out, and fades them.
import ./concert { Concert }
import ./excerpts { holds_its_song }
import ./frames { Frames }
import ./layout { Placement }
import ./volume { Gain }
import ./wav { Sampling }

// A track fades in from `start` up to `full_start`, and out from `full_end` up to `end`. These are
// frames of its new file, and either fade may be empty.
pub data Envelope { start: Frames, full_start: Frames, full_end: Frames, end: Frames }
  where start <= full_start < full_end <= end

// The placement is as long as its excerpt, which has the whole of its song.
pub spec fn is_whole(placed: Placement, whole: Concert) -> Bool {
  holds_its_song(placed.excerpt, whole)
    and placed.end - placed.start == placed.excerpt.end - placed.excerpt.start
}

// There are tracks at `at` and after it, which followed one another with nothing between them.
spec fn runs_into_next(placements: [Placement], at: Int) -> Bool {
  0 <= at < placements.size - 1 and placements[at].excerpt.end == placements[at + 1].excerpt.start
}

// Returns the envelope of the placement at `at`.
pub fn envelope(placements: [Placement], at: Size, whole: Concert, fade: Frames) -> Envelope {
  proved require at < placements.size and is_whole(placements[at], whole)
  claim result.start == placements[at].start and result.end == placements[at].end

  // Only at a splice does an introduction fade in, or applause fade out.
  claim {
    kept = placements[at].excerpt
    introduction = whole.songs[kept.song].start - kept.start
    applause = kept.end - whole.songs[kept.song].end
    result.full_start - result.start
        == (if runs_into_next(placements, at - 1) { 0 } else { min(fade, introduction) })
      and result.end - result.full_end
        == (if runs_into_next(placements, at) { 0 } else { min(fade, applause) })
  }

  placed = placements[at]
  song = whole.songs[placed.excerpt.song]
  fade_in = if is_splice(placements, at) { min(fade, song.start - placed.excerpt.start) } else { 0 }
  fade_out = if is_splice(placements, at + 1) {
    min(fade, placed.excerpt.end - song.end)
  } else {
    0
  }

  Envelope {
    start: placed.start,
    full_start: placed.start + fade_in,
    full_end: placed.end - fade_out,
    end: placed.end,
  }
}

// `place` is how many tracks come before it.
fn is_splice(placements: [Placement], place: Int) -> Bool {
  place == 0
    or place == placements.size
    or placements[place - 1].excerpt.end != placements[place].excerpt.start
}

// `block` has whole samples of the track, beginning with sample `first` of its new file.
pub fn Envelope.apply(self, edit block: [u8], first: Int, sampling: Sampling) {
  // Between the fades, not a bit changes.
  claim every at, byte in block {
    in_file = first * sampling.bytes_per_sample() + at
    frame_size = sampling.samples_per_frame() * sampling.bytes_per_sample()
    if @full_start * frame_size <= in_file < @full_end * frame_size { byte == (old block)[at] }
  }

  (per_frame, size) = (sampling.samples_per_frame(), sampling.bytes_per_sample())
  count = block.size / size

  // These count samples from the start of the block, and may be outside it.
  (start, full_start) = (@start * per_frame - first, @full_start * per_frame - first)
  (full_end, end) = (@full_end * per_frame - first, @end * per_frame - first)
  for at in 0..min(count, full_start) {
    gain = Gain { numerator: at - start, denominator: full_start - start }
    gain.apply(edit block[at * size..(at + 1) * size], sampling)
  }

  for at in max(0, full_end)..count {
    gain = Gain { numerator: end - 1 - at, denominator: end - full_end }
    gain.apply(edit block[at * size..(at + 1) * size], sampling)
  }
}
