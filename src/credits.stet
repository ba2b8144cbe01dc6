// Decides which credits at the top of a sheet have to move into its tracks.
import ./sheet { Sheet, Tag }

pub spec fn lines(tags: [Tag], keyword: Str) -> [Tag] { tags.filter(tag => tag.keyword == keyword) }

// What a player shows for a track: its own lines, or else those at the top of its sheet.
pub spec fn shown(own: [Tag], top: [Tag], keyword: Str) -> [Tag] {
  if lines(own, keyword).is_empty() { lines(top, keyword) } else { lines(own, keyword) }
}

// These are written out, so that a slip in `credit_keywords` can't change the claims.
spec fn is_credit(keyword: Str) -> Bool {
  keyword == "PERFORMER"
    or keyword == "SONGWRITER"
    or keyword == "COMPOSER"
    or keyword == "ARRANGER"
}

// A credit that the track had from the top of its sheet is still shown under the new top. Every
// other kind of line is just as the track had it.
pub spec fn keeps_tags(new: [Tag], new_top: [Tag], own: [Tag], top: [Tag]) -> Bool {
  opaque

  every keyword: Text {
    if is_credit(keyword)
        and lines(own, keyword).is_empty()
        and not lines(top, keyword).is_empty() {
      shown(new, new_top, keyword) == lines(top, keyword)
    } else {
      lines(new, keyword) == lines(own, keyword)
    }
  }
}

const credit_keywords: List<Text> = ["PERFORMER", "SONGWRITER", "COMPOSER", "ARRANGER"]

// A credit at the top of a sheet covers all of its tracks. The concert only keeps the top of the
// first sheet, so the credits that this returns have to move into the tracks. A track's credit
// hides all of the top's with that keyword, so two arrangers move together or not at all.
pub fn own_credits(source: Sheet, first: Sheet) -> List<Tag> {
  claim every keyword: Text {
    if is_credit(keyword) and lines(source.tags, keyword) != lines(first.tags, keyword) {
      lines(result, keyword) == lines(source.tags, keyword)
    } else {
      lines(result, keyword).is_empty()
    }
  }

  credits = source.tags.filter(tag => is_own_credit(tag.keyword, source, first))
  prove every keyword: Text {
    lines(credits, keyword)
      == if is_own_credit(keyword, source, first) { lines(source.tags, keyword) } else { [] }
  } by {
    lines_of_filter(source.tags, word => is_own_credit(word, source, first), keyword)
  }

  credits
}

fn is_own_credit(keyword: Str, source: Sheet, first: Sheet) -> Bool {
  claim result == (is_credit(keyword) and lines(source.tags, keyword) != lines(first.tags, keyword))

  credit_keywords.has(keyword)
    and with_keyword(source.tags, keyword) != with_keyword(first.tags, keyword)
}

proof fn lines_of_filter(tags: [Tag], keep: fn(Str) -> Bool, keyword: Str) {
  claim lines(tags.filter(tag => keep(tag.keyword)), keyword)
    == if keep(keyword) { lines(tags, keyword) } else { [] }
}

fn with_keyword(tags: [Tag], keyword: Str) -> List<Tag> {
  claim result == lines(tags, keyword)

  tags.filter(tag => tag.keyword == keyword)
}
