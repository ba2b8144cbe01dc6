// Decides which credits at the top of a sheet have to move into its tracks.
import ./sheet { Sheet, Tag }

pub spec fn lines(tags: [Tag], kind: Str) -> [Tag] { tags.filter(tag => tag.kind == kind) }

// What a player shows for a track: its own lines, or else those at the top of its sheet.
pub spec fn shown(own: [Tag], top: [Tag], kind: Str) -> [Tag] {
  if lines(own, kind).is_empty() { lines(top, kind) } else { lines(own, kind) }
}

// These are written out, so that a slip in `credit_kinds` can't change the claims.
spec fn is_credit(kind: Str) -> Bool {
  kind == "PERFORMER"
    or kind == "SONGWRITER"
    or kind == "COMPOSER"
    or kind == "ARRANGER"
    or kind == "REM SOLOIST"
    or kind == "REM COMPOSER"
    or kind == "REM ARRANGER"
}

// Under the new top, the track shows just the credits that it showed under its own sheet's. Every
// other kind of line is just as the track had it, and its own lines come first.
pub spec fn keeps_tags(new: [Tag], new_top: [Tag], own: [Tag], top: [Tag]) -> Bool {
  opaque

  own.is_prefix_of(new) and every kind: Text {
    if is_credit(kind) and lines(own, kind).is_empty() {
      shown(new, new_top, kind) == lines(top, kind)
    } else {
      lines(new, kind) == lines(own, kind)
    }
  }
}

const credit_kinds: List<Text> = ["PERFORMER", "SONGWRITER", "COMPOSER", "ARRANGER"]

// A credit at the top of a sheet covers all of its tracks. The concert only keeps the top of the
// first sheet, so the credits that this returns have to move into the tracks. A track's credit
// hides all of the top's of that kind, so two arrangers move together or not at all.
pub fn own_credits(source: Sheet, first: Sheet) -> List<Tag> {
  claim every kind: Text {
    if is_credit(kind) and lines(source.tags, kind) != lines(first.tags, kind) {
      lines(result, kind) == lines(source.tags, kind)
    } else {
      lines(result, kind).is_empty()
    }
  }

  credits = source.tags.filter(tag => is_own_credit(tag.kind, source, first))
  prove every kind: Text {
    lines(credits, kind)
      == if is_own_credit(kind, source, first) { lines(source.tags, kind) } else { [] }
  } by {
    lines_of_filter(source.tags, word => is_own_credit(word, source, first), kind)
  }

  credits
}

fn is_own_credit(kind: Str, source: Sheet, first: Sheet) -> Bool {
  claim result == (is_credit(kind) and lines(source.tags, kind) != lines(first.tags, kind))

  credit_kinds.has(kind) and of_kind(source.tags, kind) != of_kind(first.tags, kind)
}

proof fn lines_of_filter(tags: [Tag], keep: fn(Str) -> Bool, kind: Str) {
  claim lines(tags.filter(tag => keep(tag.kind)), kind)
    == if keep(kind) { lines(tags, kind) } else { [] }
}

fn of_kind(tags: [Tag], kind: Str) -> List<Tag> {
  claim result == lines(tags, kind)

  tags.filter(tag => tag.kind == kind)
}
