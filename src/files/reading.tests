import system { FakeDisk }

// Returns the text, or else why it was refused.
fn text_of(bytes: [u8]) -> Text {
  io.save("a.cue", bytes)
  read_text("a.cue") catch e { e.message }
}

test "in any encoding, a Ctrl-Z is ignored just if it's the last byte" (start: List<u8>, end: Text)
    with Fs, Disk, FileInfo, FileControl = FakeDisk.new() {
  bytes = concat([each(start, []), end, "."])
  expect text_of(concat([bytes, "\u{1a}"])) == text_of(bytes)
  expect text_of("\u{1a}") == ""

  kept = "TITLE {each("", "\u{1a}")}{each("", "\n", "ë")}"
  expect text_of("{kept}\u{1a}") == kept and text_of("{kept}\u{1a}\n") == "{kept}\u{1a}\n"
}
