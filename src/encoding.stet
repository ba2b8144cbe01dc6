// Turns the bytes of a text file into text.
import ./problem { problem }

// What Windows-1252 has for the bytes from 0x80 to 0x9f. Its other bytes are as in Latin-1.
const windows_chars: List<Char> =
  "€\u{81}‚ƒ„…†‡ˆ‰Š‹Œ\u{8d}Ž\u{8f}\u{90}‘’“”•–—˜™š›œ\u{9d}žŸ".char_list()

// Reads UTF-8, or else Windows-1252, in which many programs still save their sheets.
pub fn decode(bytes: [u8]) -> Text {
  if bytes.has(0) {
    fail problem("this isn't plain text. If it's in UTF-16, save it as UTF-8")
  }

  if bytes.utf8() is some(text) { return text }
  if bytes.starts_with("\u{feff}") { fail problem("this is marked as UTF-8, but is damaged") }

  var text = ""
  for byte in bytes {
    text.push_char(if byte is 0x80..=0x9f { windows_chars[byte - 0x80] } else { Char(byte) })
  }

  text
}

// Some old Windows programs end a text file with a Ctrl-Z.
pub fn without_end_mark(bytes: [u8]) -> [u8] { bytes.strip_suffix("\u{1a}") else bytes }

// An editor shows each of these as a line break, so a comment or a title has to end there.
pub fn with_plain_line_breaks(text: Str) -> Text {
  text.replace("\r\n", "\n").replace("\r", "\n").replace("\u{2028}", "\n").replace("\u{2029}", "\n")
}

test "CR LF is one line break, so that lines are counted as an editor counts them" {
  expect with_plain_line_breaks("a\r\nb\n\rc") == "a\nb\n\nc"
}

test "reads UTF-8 and Windows-1252" {
  expect decode("Zoë’s") == "Zoë’s"
  expect decode(['Z', 'o', 0xeb, 0x92, 's', 0x80, 0x9f, 0xa1]) == "Zoë’s€Ÿ¡"
}

test "refuses UTF-16 and damaged UTF-8" {
  expect decode([0xff, 0xfe, 'R', 0]) fails _
  expect decode([0xef, 0xbb, 0xbf, 0xeb]) fails _
}
