import system { FakeDisk }
import ./samples { letters_wav }

test "audio is named from the working folder" {
  expect audio_path(".", "a.wav") == "a.wav"
  expect audio_path("friday", "audio\\a.wav") == "friday/audio/a.wav"
  expect audio_path("/", "a.wav") == "/a.wav"
  expect audio_path("friday", "C:\\a.wav") == "C:\\a.wav"
}

test "a recording that changes after its header was read isn't copied"
    with Fs, Disk, FileInfo, FileControl = FakeDisk.new() {
  io.save("a.wav", letters_wav(75, "abcd"))
  input = read_input("a.wav", ".")
  expect read_block(input, input.sound.at, 4) == "abcd".bytes

  (sound, nanoseconds_later, reason) = each(
    ("ab", 0, "it ends too soon"),
    ("ABCD", 1, "it changed while it was being read"),
    ("ABCDEF", 0, "it changed while it was being read"),
  )

  Fs.time += nanoseconds_later
  io.save("a.wav", letters_wav(75, sound))
  expect read_block(input, input.sound.at, 4) fails Problem {
    message: "can't copy from a.wav: {reason}",
  }
}

// Returns the text, or else why it was refused.
fn text_of(bytes: [u8]) -> Text {
  io.save("a.cue", bytes)
  read_text("a.cue") catch e { e.message }
}

test "in any encoding, a Ctrl-Z is ignored just if it's the last byte" (start: List<u8>, end: Text)
    with Fs, Disk, FileInfo, FileControl = FakeDisk.new() {
  bytes = concat([each(start, []), end, "."])
  expect text_of(concat([bytes, "\u{1a}"])) == text_of(bytes)
  expect text_of("\u{1a}") == ""

  kept = "TITLE {each("", "\u{1a}")}{each("", "\n", "ë")}"
  expect text_of("{kept}\u{1a}") == kept and text_of("{kept}\u{1a}\n") == "{kept}\u{1a}\n"
}
