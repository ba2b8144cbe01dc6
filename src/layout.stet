// Places the excerpts in the new files, and recomputes every index.
import ./concert { Concert }
import ./excerpts { Excerpt, holds_its_song }
import ./frames { Frames }
import ./ranges { Range }
import ./sheet { Index, Track }

pub type Layout = one_file | file_per_track

// A track of the new sheet, and the ranges that put its excerpt in its file, from `start` to `end`.
pub data Placement {
  track: Track,
  excerpt: Excerpt,
  start: Frames,
  end: Frames,
  ranges: List<Range>,
}

// The ranges copy the excerpt and nothing else, and each index moves just as far as the sound does.
spec fn reproduces(placed: Placement, file: Int, excerpt: Excerpt, whole: Concert) -> Bool {
  song = whole.songs[excerpt.song]
  shift = placed.start - excerpt.start
  placed.excerpt == excerpt
    and placed.end == excerpt.end + shift
    and ranges.fill(placed.ranges, placed.start, placed.end)
    and ranges.move_by(placed.ranges, whole.recordings, shift)
    and points_at(placed.track.first_index(), file, excerpt.start + shift)
    and (placed.track.gap is not none) == (excerpt.start < song.start)
    and points_at(placed.track.start, file, song.start + shift)
    and placed.track.later_indexes.size == song.later_indexes.size
    and every i, index in placed.track.later_indexes {
      points_at(index, file, song.later_indexes[i] + shift)
    }
}

pub spec fn points_at(index: Index, file: Int, frame: Int) -> Bool {
  index.file == file and index.frame == frame
}

// Returns a placement for each excerpt.
pub fn arrange(whole: Concert, excerpts: [Excerpt], layout: Layout) -> List<Placement> {
  proved require every excerpt in excerpts { holds_its_song(excerpt, whole) }
  claim result.size == excerpts.size

  // Tracks are numbered afresh, and keep their titles and credits.
  claim every i, placed in result {
    placed.track.number == i + 1 and placed.track.tags == whole.songs[excerpts[i].song].tags
  }

  claim every i, placed in result {
    reproduces(placed, if layout is :one_file { 0 } else { i }, excerpts[i], whole)
  }

  // Each file is filled from its first frame, and each track begins just where the last one ended.
  claim every i, placed in result {
    placed.start == if layout is :one_file and i > 0 { result[i - 1].end } else { 0 }
  }

  var placements = List<Placement>()
  for at, excerpt in excerpts {
    start = match layout {
      :one_file => Index { file: 0, frame: placements.last()?.end else 0 }
      :file_per_track => Index { file: at, frame: 0 }
    }

    placements.push(place(whole, excerpt, at + 1, start))
  }

  placements
}

fn place(whole: Concert, excerpt: Excerpt, number: Int, start: Index) -> Placement {
  proved require holds_its_song(excerpt, whole)
  claim reproduces(result, start.file, excerpt, whole) and result.start == start.frame
  claim result.track.number == number and result.track.tags == whole.songs[excerpt.song].tags

  song = whole.songs[excerpt.song]
  track = Track {
    number,
    tags: song.tags,
    gap: if excerpt.start < song.start { start } else { none },
    start: start.later_by(song.start - excerpt.start),
    later_indexes: song.later_indexes.map(frame => start.later_by(frame - excerpt.start)),
  }

  Placement {
    track,
    excerpt,
    start: start.frame,
    end: start.frame + (excerpt.end - excerpt.start),
    ranges: ranges.to_copy(whole.recordings, excerpt.start, excerpt.end, start.frame),
  }
}
