// Lays the recordings of all the sheets end to end on one timeline. From here on, it doesn't matter
// how the concert was split into files.
import ./frames { Frames }
import ./problem { Problem, problem }
import ./sheet { Index, Sheet, Tag, Track }
import ./credits

// `spare_samples` follow the last whole frame, and are left out. They aren't counted if the user
// gave the length.
pub data AudioFile { path: Text, length: Frames, spare_samples: Int = 0 }

// A sheet, and an AudioFile for each of its FILE lines.
pub data Source { path: Text, sheet: Sheet, files: List<AudioFile> }
  where files.size == sheet.files.size

// Where an audio file is on the timeline. Here and elsewhere, `end` is the first frame after it.
// `sheet` is a position in the concert's sheets.
pub data Recording { path: Text, sheet: Size, start: Frames, end: Frames, spare_samples: Int = 0 }
  where start <= end

// The gap before a song runs from `gap_start` to `start`, and may be empty. `name` is what the
// running order calls it: its track number, such as 3, or with several sheets, such as 2.3.
pub data Song {
  name: Text,
  tags: List<Tag>,
  gap_start: Frames,
  start: Frames,
  later_indexes: List<Frames>,
  end: Frames,
} where gap_start <= start < end, every index in later_indexes { start < index < end }

// Every frame is in exactly one recording, and in exactly one song or gap.
pub data Concert { tags: List<Tag>, recordings: List<Recording>, songs: List<Song> }
  where are_end_to_end(recordings),
    songs.size > 0,
    songs[songs.size - 1].end == total_length(recordings),
    every i in 1..songs.size { songs[i - 1].end == songs[i].gap_start }

pub fn are_end_to_end(recordings: [Recording]) -> Bool {
  recordings.size > 0
    and recordings[0].start == 0
    and every i in 1..recordings.size { recordings[i - 1].end == recordings[i].start }
}

pub fn total_length(recordings: [Recording]) -> Frames { recordings.last()?.end else 0 }

pub fn Song.gap_length(self) -> Frames { @start - @gap_start }

// The sheets' files are the concert's recordings, in order, and their tracks are its songs. So
// these counts, of the sheets before one, say where its own begin.
pub spec fn file_count(sources: [Source]) -> Int { sources.sum(source => source.files.size) }

pub spec fn track_count(sources: [Source]) -> Int {
  sources.sum(source => source.sheet.tracks.size)
}

// The recordings from `first` on are these files.
pub spec fn has_files(recordings: [Recording], first: Int, files: [AudioFile]) -> Bool {
  0 <= first <= recordings.size - files.size and every i, file in files {
    recordings[first + i].path == file.path
      and recordings[first + i].end - recordings[first + i].start == file.length
  }
}

// This frame of the timeline is the one that the index names. `own` is its sheet's recordings.
pub spec fn is_at(frame: Int, index: Index, own: [Recording]) -> Bool {
  index.file < own.size and frame == own[index.file].start + index.frame
}

pub spec fn is_sound_at(frame: Int, index: Index, own: [Recording]) -> Bool {
  is_at(frame, index, own) and frame < own[index.file].end
}

// A song's `end` is settled by Concert's own rule, as it's where the next gap begins.
pub spec fn is_placed(song: Song, track: Track, is_first: Bool, own: [Recording]) -> Bool {
  is_sound_at(song.start, track.start, own)
    and (if is_first {
      song.gap_start == own[0].start
    } else {
      is_at(song.gap_start, track.gap else track.start, own)
    })
    and song.later_indexes.size == track.later_indexes.size
    and every i, index in track.later_indexes { is_sound_at(song.later_indexes[i], index, own) }
}

// The songs from `first` on are these tracks.
pub spec fn has_tracks(songs: [Song], first: Int, tracks: [Track], own: [Recording]) -> Bool {
  0 <= first <= songs.size - tracks.size
    and every i, track in tracks { is_placed(songs[first + i], track, i == 0, own) }
}

pub spec fn has_sheet(recordings: [Recording], songs: [Song], sources: [Source], at: Int) -> Bool {
  require 0 <= at < sources.size

  source = sources[at]
  first_file = file_count(sources[..at])
  has_files(recordings, first_file, source.files)
    and has_tracks(
      songs,
      track_count(sources[..at]),
      source.sheet.tracks,
      recordings[first_file..first_file + source.files.size],
    )
}

pub spec fn has_tags(songs: [Song], new_top: [Tag], first: Int, source: Sheet) -> Bool {
  0 <= first <= songs.size - source.tracks.size and every i, track in source.tracks {
    credits.keeps_tags(songs[first + i].tags, new_top, track.tags, source.tags)
  }
}

pub spec fn are_all_different(recordings: [Recording]) -> Bool {
  every i, a in recordings {
    every j, b in recordings { i == j or a.path != b.path }
  }
}

// The sheets have to come from `sheet.parse`, and be in the order in which they were recorded.
pub fn Concert.new(sources: [Source]) -> Concert {
  require sources.size > 0
  claim if succeeds {
    result.recordings.size == file_count(sources) and result.songs.size == track_count(sources)
  }

  // Each index is at the frame of the file that its sheet named.
  claim if succeeds {
    every at in 0..sources.size { has_sheet(result.recordings, result.songs, sources, at) }
  }

  // The top is the first sheet's, without the credits that a later sheet's song would gain from it.
  claim if succeeds {
    result.tags == sources[0].sheet.tags.filter(tag => not credits.leaves_top(tag.kind, sources))
  }

  // Each song has its own track's title and credits, whichever sheet it's from.
  claim if succeeds {
    every at, source in sources {
      has_tags(result.songs, result.tags, track_count(sources[..at]), source.sheet)
    }
  }

  claim if succeeds { are_all_different(result.recordings) }

  top = credits.shared_top(sources)
  var recordings = List<Recording>(), songs = List<Song>()
  for at, source in sources {
    invariant recordings.size == file_count(sources[..at])
    invariant songs.size == track_count(sources[..at])

    // Adding a sheet leaves the earlier ones where they were.
    invariant every done in 0..at { has_sheet(recordings, songs, sources, done) }

    first_file = recordings.size
    add_recordings(edit recordings, source.files, at)
    prefix = if sources.size > 1 { "{at + 1}." } else { "" }
    songs.append(credited_songs(source, top, recordings[first_file..], prefix))
  }

  check_used_once(recordings)
  Concert { tags: top, recordings, songs }
}

fn check_used_once(recordings: [Recording]) {
  claim if succeeds { are_all_different(recordings) }

  var paths = Set<Text>()
  for recording in recordings {
    if paths.has(recording.path) { fail problem("{recording.path} is used twice") }
    paths.add(recording.path)
  }
}

fn credited_songs(source: Source, top: [Tag], recordings: [Recording], prefix: Str) -> List<Song> {
  proved require credits.lends_nothing(top, source.sheet)
  claim if succeeds {
    result.size == source.sheet.tracks.size
      and has_tracks(result, 0, source.sheet.tracks, recordings)
      and has_tags(result, top, 0, source.sheet)
  }

  found = find_songs(source.sheet, recordings, prefix) catch e { fail e.at(source.path) }
  defaults = credits.own_credits(source.sheet, top)
  found.map(song => song.with_default_tags(defaults))
}

fn Song.with_default_tags(self, defaults: [Tag]) -> Song {
  claim every kind: Text {
    credits.lines(result.tags, kind) == credits.shown(@tags, defaults, kind)
  }

  claim result == Song { ..self, tags: result.tags } and @tags.is_prefix_of(result.tags)

  missing = defaults.filter(tag => not credits.has_kind(@tags, tag.kind))
  Song { ..self, tags: @tags + missing }
}

fn add_recordings(edit recordings: List<Recording>, files: [AudioFile], sheet_at: Size) {
  claim if succeeds {
    recordings.size == old recordings.size + files.size
      and (old recordings).is_prefix_of(recordings)
      and has_files(recordings, old recordings.size, files)
  }

  for file in files {
    start = total_length(recordings)
    end = start.checked_add(file.length) else fail problem("the recordings are too long to add up")
    recordings.push(Recording {
      path: file.path,
      sheet: sheet_at,
      start,
      end,
      spare_samples: file.spare_samples,
    })
  }
}

fn find_songs(source: Sheet, recordings: [Recording], prefix: Str) -> List<Song> {
  claim if succeeds {
    result.size == source.tracks.size and has_tracks(result, 0, source.tracks, recordings)
  }

  claim if succeeds {
    every i, song in result { song.tags == source.tracks[i].tags }
  }

  for track in source.tracks {
    check_fits(track, recordings) catch e { fail e.at("track {track.number}") }
  }

  var songs = List<Song>(), gap_start = recordings[0].start
  for at, track in source.tracks {
    invariant if at == 0 { gap_start == recordings[0].start }
    invariant if 0 < at < source.tracks.size {
      is_at(gap_start, source.tracks[at].first_index(), recordings)
    }

    next = source.tracks.get(at + 1)
    end = next.map(next_track => place(next_track.first_index(), recordings))
      else total_length(recordings)
    songs.push(Song {
      name: "{prefix}{track.number}",
      tags: track.tags,
      gap_start,
      start: place(track.start, recordings),
      later_indexes: track.later_indexes.map(index => place(index, recordings)),
      end,
    })

    gap_start = end
  }

  songs
}

fn place(index: Index, recordings: [Recording]) -> Frames {
  recordings[index.file].start + index.frame
}

spec fn is_inside(index: Index, own: [Recording]) -> Bool {
  index.file < own.size and own[index.file].start + index.frame < own[index.file].end
}

spec fn has_sound(track: Track, own: [Recording]) -> Bool {
  is_inside(track.start, own) and every index in track.later_indexes { is_inside(index, own) }
}

fn check_fits(track: Track, recordings: [Recording]) {
  claim if succeeds { has_sound(track, recordings) }

  // A gap may begin just as its file ends, but there has to be sound at any other index.
  if track.gap is some(gap) and gap.frame > recordings[gap.file].length() {
    fail past_the_end(gap, recordings)
  }

  for index in [track.start] + track.later_indexes {
    if index.frame >= recordings[index.file].length() { fail past_the_end(index, recordings) }
  }
}

pub fn Recording.length(self) -> Frames { @end - @start }

fn past_the_end(index: Index, recordings: [Recording]) -> Problem {
  recording = recordings[index.file]
  length = frames.format(recording.length())
  problem("there's an index at {frames.format(index.frame)}, but {recording.path} ends at {length}")
}
