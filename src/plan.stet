// Puts the whole recut together: the new sheet, and the list of ranges to copy.
import ./concert { Concert }
import ./credits
import ./excerpts { UndescribedGap, travels_with }
import ./layout { Placement, Layout, points_at }
import ./order { Mark, Order, is_order_for }
import ./problem { Problem, problem }
import ./ranges { Range }
import ./sheet { Sheet, Tag, Track }

pub data Plan { sheet: Sheet, placements: List<Placement> }

// The placement holds the song at `at` and what travels with it, in the order that they were
// recorded, and nothing else. Its indexes have moved just as far as that sound has.
pub spec fn plays(placed: Placement, file: Int, at: Int, whole: Concert, marks: [Mark?]) -> Bool {
  require 0 <= at < whole.songs.size and marks.size == whole.songs.size

  song = whole.songs[at]
  track = placed.track
  shift = track.start.frame - song.start
  ranges.fill(placed.ranges, placed.start, placed.end)
    and ranges.move_by(placed.ranges, whole.recordings, shift)
    and every frame: Int {
      (placed.start <= frame + shift < placed.end) == travels_with(frame, at, whole.songs, marks)
    }
    and placed.start <= track.start.frame
    and song.end + shift <= placed.end
    and track.start.file == file
    and (if track.gap is some(gap) {
      points_at(gap, file, placed.start) and placed.start < track.start.frame
    } else {
      placed.start == track.start.frame
    })
    and track.later_indexes.size == song.later_indexes.size
    and every i, index in track.later_indexes {
      points_at(index, file, song.later_indexes[i] + shift)
    }
}

// No frame of a recording is in two ranges, whether of one placement or of two.
spec fn repeats_nothing(placements: [Placement]) -> Bool {
  every i, placed in placements {
    every j, other in placements {
      every m, a in placed.ranges {
        every n, b in other.ranges { (i == j and m == n) or are_apart(a, b) }
      }
    }
  }
}

spec fn are_apart(a: Range, b: Range) -> Bool {
  a.recording != b.recording or a.end <= b.start or b.end <= a.start
}

spec fn keeps_top(new: [Tag], top: [Tag]) -> Bool {
  every kind: Text {
    kind == "REM DISCID"
      or kind == "CDTEXTFILE"
      or credits.lines(new, kind) == credits.lines(top, kind)
  }
}

pub fn make(whole: Concert, running_order: Order, new_layout: Layout) -> Plan {
  proved require is_order_for(running_order, whole)

  // The sheet has the very tracks that the ranges were worked out for.
  claim if succeeds {
    result.sheet.tracks == result.placements.map(placed => placed.track)
  }

  // A gap is never guessed at, and nothing else is refused.
  claim succeeds == excerpts.leaves_no_doubt(running_order, whole)

  // The tracks are the songs of the running order, each with its own sound, title and credits.
  claim if succeeds {
    result.placements.size == running_order.songs.size and every i, placed in result.placements {
      placed.track.number == i + 1 and placed.track.tags == whole.songs[running_order.songs[i]].tags
    }
  }

  claim if succeeds {
    every i, placed in result.placements {
      plays(
        placed,
        if new_layout is :one_file { 0 } else { i },
        running_order.songs[i],
        whole,
        running_order.marks,
      )
    }
  }

  // Each placement says which song it has, and where on the timeline its sound is from.
  claim if succeeds {
    every i, placed in result.placements {
      shift = placed.track.start.frame - whole.songs[running_order.songs[i]].start
      placed.excerpt.song == running_order.songs[i]
        and placed.excerpt.start + shift == placed.start
        and placed.excerpt.end + shift == placed.end
    }
  }

  // Whatever the rules above say, nothing is heard twice.
  claim if succeeds { repeats_nothing(result.placements) }

  // There's one new file, or one for each track, and each is filled with no hole and no overlap.
  claim if succeeds {
    result.sheet.files.size == if new_layout is :one_file { 1 } else { result.placements.size }
  }

  // Two files with one name would be copied over each other.
  claim if succeeds {
    every i, a in result.sheet.files {
      every j, b in result.sheet.files { i == j or a != b }
    }
  }

  claim if succeeds {
    every i, placed in result.placements {
      placed.start
        == if new_layout is :one_file and i > 0 { result.placements[i - 1].end } else { 0 }
    }
  }

  // The top of the sheet keeps the concert's title and credits.
  claim if succeeds { keeps_top(result.sheet.tags, whole.tags) }

  kept = excerpts.select(whole, running_order) catch gap { fail ask_about(gap, whole) }
  placements = layout.arrange(whole, kept, new_layout)

  // Excerpts never overlap, so a frame could only be repeated within one placement.
  prove every placed in placements {
    every n, b in placed.ranges {
      placed.start <= b.at
        and ranges.end_in_new_file(b) <= placed.end
        and every m in 0..n { ranges.end_in_new_file(placed.ranges[m]) <= b.at }
    }
  } by {
    ranges.filled_in_order(placed.ranges, placed.start, placed.end)
  }

  tracks = placements.map(placed => placed.track)
  files: List<Text> = match new_layout {
    :one_file => ["recut.wav"]
    :file_per_track => tracks.map(file_name)
  }

  // Each name begins with its own track's number.
  prove if new_layout is :file_per_track {
    every i, a in files {
      every j, b in files { i == j or a != b }
    }
  } by {
    prove every i, a in files {
      every j, b in files { i == j or a != b }
    } by {
      has_one_number(a.bytes, i + 1, j + 1)
    }
  }

  Plan { sheet: Sheet { tags: new_top(whole.tags), files, tracks }, placements }
}

fn new_top(top: [Tag]) -> List<Tag> {
  claim keeps_top(result, top)

  top.filter(tag => not is_about_old_tracks(tag))
}

fn ask_about(gap: UndescribedGap, whole: Concert) -> Problem {
  name = whole.songs[gap.song].name
  example = if gap.song == 0 { "neither" } else { "applause" }
  problem(
    "say what the gap before track {name} is, as in `gap {name} introduction` or `gap {name} {example}`"
  )
}

// A player would use these to look up titles, and find them in the old order.
fn is_about_old_tracks(tag: Tag) -> Bool { tag.kind == "CDTEXTFILE" or tag.kind == "REM DISCID" }

// This keeps a whole name within the 255 bytes that file systems allow.
const max_title_bytes_in_name = 200

// The name begins with this number, and no other digit follows it.
spec fn is_numbered(name: [u8], number: Int) -> Bool {
  digits = zero_padded(number, 2)
  digits.is_prefix_of(name) and name.size > digits.size and name[digits.size] is ' ' | '.'
}

proof fn has_one_number(name: [u8], a: Int, b: Int) {
  require a > 0 and b > 0
  claim if is_numbered(name, a) and is_numbered(name, b) { a == b }
}

// The number makes each name different, whatever the titles are.
fn file_name(track: Track) -> Text {
  claim if track.number > 0 { is_numbered(result.bytes, track.number) }

  title = sheet.find_tag(track.tags, "TITLE") else ""
  var name = "{track.number.zero_pad(2)} "
  for c in title.first_bytes(max_title_bytes_in_name).chars {
    is_unsafe = c.is_unsafe_to_print() or c is '/' | '\\' | ':' | '*' | '?' | '"' | '<' | '>' | '|'
    name.push_char(if is_unsafe { '_' } else { c })
  }

  "{name.trim()}.wav"
}
