// Follows a track the whole way, from the sheet that it was read from to the new sheet and its
// ranges. The first claim doesn't mention the timeline, so it would show up a slip in how it's
// defined.
import ./concert { AudioFile, Concert, Recording, Source, are_end_to_end, file_count, track_count }
import ./credits
import ./fades
import ./frames { Frames }
import ./layout { Placement, Layout }
import ./order { Order, is_order_for }
import ./plan
import ./ranges { Range, end_in_new_file }
import ./sheet { Index }

// One of the ranges copies this frame of the file at `path` to the frame `to` of the new file.
spec fn is_copied(
  path: Str,
  frame: Int,
  to: Int,
  copied: [Range],
  recordings: [Recording],
) -> Bool {
  any range in copied {
    recordings.get(range.recording) is some(recording)
      and recording.path == path
      and range.start <= frame < range.end
      and range.at + (frame - range.start) == to
  }
}

spec fn is_same_sound(
  new: Index,
  was: Index,
  source: Source,
  placed: Placement,
  whole: Concert,
) -> Bool {
  source.files.get(was.file) is some(file)
    and is_copied(file.path, was.frame, new.frame, placed.ranges, whole.recordings)
}

// The track at `track_at` of the sheet at `sheet_at` is played at `new_at`.
pub proof fn a_track_keeps_its_sound_and_its_credits(
  sources: [Source],
  running_order: Order,
  new_layout: Layout,
  sheet_at: Size,
  track_at: Size,
  new_at: Size,
) {
  require sheet_at < sources.size and track_at < sources[sheet_at].sheet.tracks.size
  require new_at < running_order.songs.size
  require running_order.songs[new_at] == track_count(sources[..sheet_at]) + track_at

  claim if Concert(sources) returns whole
      and is_order_for(running_order, whole)
      and plan.make(whole, running_order, new_layout) returns recut {
    source = sources[sheet_at]
    was = source.sheet.tracks[track_at]
    new = recut.sheet.tracks[new_at]
    placed = recut.placements[new_at]
    is_same_sound(new.start, was.start, source, placed, whole)
      and new.later_indexes.size == was.later_indexes.size
      and every i, index in was.later_indexes {
        is_same_sound(new.later_indexes[i], index, source, placed, whole)
      }
      and credits.keeps_tags(new.tags, recut.sheet.tags, was.tags, source.sheet.tags)
  }

  if Concert(sources) returns whole
      and is_order_for(running_order, whole)
      and plan.make(whole, running_order, new_layout) returns recut {
    source = sources[sheet_at]
    was = source.sheet.tracks[track_at]
    song = whole.songs[running_order.songs[new_at]]
    placed = recut.placements[new_at]
    first_file = file_count(sources[..sheet_at])
    shift = placed.track.start.frame - song.start
    prove concert.has_sheet(whole.recordings, whole.songs, sources, sheet_at)
    prove concert.is_placed(
      song,
      was,
      track_at == 0,
      whole.recordings[first_file..first_file + source.files.size],
    )
    prove recut.sheet.tracks[new_at] == placed.track
    prove plan.plays(
      placed,
      if new_layout is :one_file { 0 } else { new_at },
      running_order.songs[new_at],
      whole,
      running_order.marks,
    )
    a_frame_is_copied(placed, whole.recordings, shift, first_file + was.start.file, was.start.frame)
    prove every i, index in was.later_indexes {
      is_same_sound(placed.track.later_indexes[i], index, source, placed, whole)
    } by {
      prove song.start < song.later_indexes[i] < song.end
      a_frame_is_copied(placed, whole.recordings, shift, first_file + index.file, index.frame)
    }

    prove credits.keeps_tags(placed.track.tags, whole.tags, was.tags, source.sheet.tags)
  }
}

// Whatever the rule for fades says, each frame of any song that a range copies is at full volume.
pub proof fn a_fade_never_touches_a_song(
  whole: Concert,
  running_order: Order,
  new_layout: Layout,
  fade: Frames,
  new_at: Size,
) {
  require is_order_for(running_order, whole) and new_at < running_order.songs.size

  claim if plan.make(whole, running_order, new_layout) returns recut {
    envelope = fades.envelope(recut.placements, new_at, whole, fade)
    every range in recut.placements[new_at].ranges {
      every frame in range.start..range.end {
        every song in whole.songs {
          if song.start <= whole.recordings[range.recording].start + frame < song.end {
            envelope.full_start <= range.at + (frame - range.start) < envelope.full_end
          }
        }
      }
    }
  }

  if plan.make(whole, running_order, new_layout) returns recut {
    placed = recut.placements[new_at]
    ranges.filled_in_order(placed.ranges, placed.start, placed.end)
  }
}

proof fn a_frame_is_copied(
  placed: Placement,
  recordings: [Recording],
  shift: Int,
  at: Int,
  frame: Int,
) {
  require are_end_to_end(recordings) and 0 <= at < recordings.size
  require ranges.fill(placed.ranges, placed.start, placed.end)
    and ranges.move_by(placed.ranges, recordings, shift)
  require 0 <= frame < recordings[at].end - recordings[at].start
  require placed.start <= recordings[at].start + frame + shift < placed.end
  claim is_copied(
    recordings[at].path,
    frame,
    recordings[at].start + frame + shift,
    placed.ranges,
    recordings,
  )

  to = recordings[at].start + frame + shift
  if placed.ranges.first_where(range => range.at <= to < end_in_new_file(range)) is some(range) {
    recordings_are_apart(recordings, min(at, range.recording), max(at, range.recording))
  }
}

proof fn recordings_are_apart(recordings: [Recording], i: Int, j: Int) {
  require are_end_to_end(recordings) and 0 <= i <= j < recordings.size
  claim i == j or recordings[i].end <= recordings[j].start
  decreases j

  if i < j { recordings_are_apart(recordings, i, j - 1) }
}
