// Decides which credits at the top of a sheet have to move into its tracks.
import ./concert { Source }
import ./sheet { Sheet, Tag }

pub spec fn lines(tags: [Tag], kind: Str) -> [Tag] { tags.filter(tag => tag.kind == kind) }

// What a player shows for a track: its own lines, or else those at the top of its sheet.
pub spec fn shown(own: [Tag], top: [Tag], kind: Str) -> [Tag] {
  if lines(own, kind).is_empty() { lines(top, kind) } else { lines(own, kind) }
}

// These are written out, so that a slip in `credit_kinds` can't change the claims.
spec fn is_credit(kind: Str) -> Bool {
  kind == "PERFORMER"
    or kind == "SONGWRITER"
    or kind == "COMPOSER"
    or kind == "ARRANGER"
    or kind == "REM SOLOIST"
    or kind == "REM COMPOSER"
    or kind == "REM ARRANGER"
}

// Under the new top, the track shows just the credits that it showed under its own sheet's. Every
// other kind of line is just as the track had it, and its own lines come first.
pub spec fn keeps_tags(new: [Tag], new_top: [Tag], own: [Tag], top: [Tag]) -> Bool {
  opaque

  own.is_prefix_of(new) and every kind: Text {
    if is_credit(kind) and lines(own, kind).is_empty() {
      shown(new, new_top, kind) == lines(top, kind)
    } else {
      lines(new, kind) == lines(own, kind)
    }
  }
}

// Left on top, a credit of this kind would be shown for a track of a later sheet that has none.
pub spec fn leaves_top(kind: Str, sources: [Source]) -> Bool {
  is_credit(kind) and any at in 1..sources.size { has_uncredited_track(sources[at].sheet, kind) }
}

spec fn has_uncredited_track(source: Sheet, kind: Str) -> Bool {
  any track in source.tracks { shown(track.tags, source.tags, kind).is_empty() }
}

// No track of the sheet would get a credit from this top, of a kind that it shows nothing of.
pub spec fn lends_nothing(top: [Tag], source: Sheet) -> Bool {
  every kind: Text {
    if is_credit(kind) and has_uncredited_track(source, kind) { lines(top, kind).is_empty() }
  }
}

const credit_kinds: List<Text> = [
  "PERFORMER", "SONGWRITER", "COMPOSER", "ARRANGER", "REM SOLOIST", "REM COMPOSER", "REM ARRANGER",
]

// Returns the lines at the top of the first sheet that can stand above the tracks of them all.
pub fn shared_top(sources: [Source]) -> List<Tag> {
  require sources.size > 0
  claim result == sources[0].sheet.tags.filter(tag => not leaves_top(tag.kind, sources))
  claim every source in sources { lends_nothing(result, source.sheet) }

  leaving = credit_kinds.filter(
    kind => sources[1..].any(later => not credits_every_track(later.sheet, kind))
  )
  sources[0].sheet.tags.filter(tag => not leaving.has(tag.kind))
}

fn credits_every_track(source: Sheet, kind: Str) -> Bool {
  claim result == not has_uncredited_track(source, kind)

  has_kind(source.tags, kind) or source.tracks.all(track => has_kind(track.tags, kind))
}

// A credit at the top of a sheet covers all of its tracks. The concert only has `new_top`, so the
// credits that this returns have to move into the tracks. A track's credit hides all of the top's
// of that kind, so two arrangers move together or not at all.
pub fn own_credits(source: Sheet, new_top: [Tag]) -> List<Tag> {
  claim every kind: Text {
    if is_credit(kind) and lines(source.tags, kind) != lines(new_top, kind) {
      lines(result, kind) == lines(source.tags, kind)
    } else {
      lines(result, kind).is_empty()
    }
  }

  moving = credit_kinds.filter(kind => of_kind(source.tags, kind) != of_kind(new_top, kind))
  credits = source.tags.filter(tag => moving.has(tag.kind))
  prove every kind: Text {
    lines(credits, kind) == if moving.has(kind) { lines(source.tags, kind) } else { [] }
  } by {
    lines_of_filter(source.tags, word => moving.has(word), kind)
  }

  credits
}

proof fn lines_of_filter(tags: [Tag], keep: fn(Str) -> Bool, kind: Str) {
  claim lines(tags.filter(tag => keep(tag.kind)), kind)
    == if keep(kind) { lines(tags, kind) } else { [] }
}

fn of_kind(tags: [Tag], kind: Str) -> List<Tag> {
  claim result == lines(tags, kind)

  tags.filter(tag => tag.kind == kind)
}

pub fn has_kind(tags: [Tag], kind: Str) -> Bool {
  claim result == not lines(tags, kind).is_empty()

  tags.any(tag => tag.kind == kind)
}
