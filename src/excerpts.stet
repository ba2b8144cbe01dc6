// Decides which stretch of the concert travels with each song.
import ./concert { Concert, Song, total_length }
import ./frames { Frames }
import ./order { Mark, Order, is_order_for }

// A song with what travels with it. Its introduction begins at `start`, and its applause ends at
// `end`. `song` is a position in the concert's songs.
pub data Excerpt { song: Size, start: Frames, end: Frames } where start < end

// Nobody has said what the gap before this song is.
pub data UndescribedGap { song: Size }

// The spec's rules, frame by frame.

spec fn is_introduction(frame: Int, song_after: Song, mark: Mark?) -> Bool {
  song_after.gap_start <= frame < song_after.start and match mark {
    some(:introduction) => true
    some(:split(applause)) => frame - song_after.gap_start >= applause
    else => false
  }
}

spec fn is_applause(frame: Int, song_after: Song, mark: Mark?) -> Bool {
  song_after.gap_start <= frame < song_after.start and match mark {
    some(:applause) => true
    some(:split(applause)) => frame - song_after.gap_start < applause
    else => false
  }
}

pub spec fn travels_with(frame: Int, at: Int, songs: [Song], marks: [Mark?]) -> Bool {
  songs[at].start <= frame < songs[at].end
    or is_introduction(frame, songs[at], marks[at])
    or (at + 1 < songs.size and is_applause(frame, songs[at + 1], marks[at + 1]))
}

spec fn is_settled(gap: Int, songs: [Song], marks: [Mark?]) -> Bool {
  gap == songs.size or songs[gap].gap_start == songs[gap].start or marks[gap] is not none
}

// The gaps on both sides of every kept song are described, or else are empty.
pub spec fn leaves_no_doubt(order: Order, whole: Concert) -> Bool {
  every at in order.songs {
    is_settled(at, whole.songs, order.marks) and is_settled(at + 1, whole.songs, order.marks)
  }
}

pub spec fn holds_its_song(excerpt: Excerpt, whole: Concert) -> Bool {
  excerpt.song < whole.songs.size
    and excerpt.start <= whole.songs[excerpt.song].start
    and whole.songs[excerpt.song].end <= excerpt.end <= total_length(whole.recordings)
}

// Returns an excerpt for each song of the running order.
pub fn select(whole: Concert, order: Order) -> List<Excerpt> {
  proved require is_order_for(order, whole)

  // A gap is never guessed at, and nothing else is refused.
  claim succeeds == leaves_no_doubt(order, whole)

  claim if succeeds {
    result.size == order.songs.size and every i, kept in result { kept.song == order.songs[i] }
  }

  claim if succeeds {
    every kept in result { holds_its_song(kept, whole) }
  }

  // An excerpt has its song, the introduction before it and the applause after it, and no more.
  claim if succeeds {
    every kept in result {
      every frame: Int {
        (kept.start <= frame < kept.end) == travels_with(frame, kept.song, whole.songs, order.marks)
      }
    }
  }

  // Whatever the rule says, no other song comes along, and no frame is in two excerpts.
  claim if succeeds {
    every kept in result {
      every at, other in whole.songs {
        at == kept.song or other.end <= kept.start or kept.end <= other.start
      }
    }
  }

  claim if succeeds {
    every i, a in result {
      every j, b in result { i == j or a.end <= b.start or b.end <= a.start }
    }
  }

  var excerpts = List<Excerpt>()
  for at in order.songs { excerpts.push(excerpt(whole, order.marks, at)) }
  excerpts
}

fn excerpt(whole: Concert, marks: [Mark?], at: Size) -> Excerpt {
  start = divide_gap(whole, marks, at).introduction_start
  is_last = at + 1 == whole.songs.size
  end = if is_last { whole.songs[at].end } else { divide_gap(whole, marks, at + 1).applause_end }
  Excerpt { song: at, start, end }
}

// A gap begins with its applause and ends with its introduction. Either may be empty.
data Division { applause_end: Frames, introduction_start: Frames }

fn divide_gap(whole: Concert, marks: [Mark?], at: Size) -> Division {
  song = whole.songs[at]
  match marks[at] {
    some(:applause) => divided_at(song.start)
    some(:introduction) => divided_at(song.gap_start)
    some(:split(applause)) => divided_at(song.gap_start + applause)
    some(:neither) => Division { applause_end: song.gap_start, introduction_start: song.start }
    none if song.gap_length() == 0 => divided_at(song.start)
    none => fail UndescribedGap { song: at }
  }
}

fn divided_at(frame: Frames) -> Division {
  Division { applause_end: frame, introduction_start: frame }
}
