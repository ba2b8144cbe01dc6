import system { FakeDisk }
import ../sample_wav { letters_wav }

test "a recording that changes after its header was read isn't copied"
    with Fs, Disk, FileInfo, FileControl = FakeDisk.new() {
  io.save("a.wav", letters_wav(75, "abcd"))
  input = read_input("a.wav", ".")
  expect read_block(input, input.sound.at, 4) == "abcd".bytes

  (sound, nanoseconds_later, reason) = each(
    ("ab", 0, "it ends too soon"),
    ("ABCD", 1, "it changed while it was being read"),
    ("ABCDEF", 0, "it changed while it was being read"),
  )

  Fs.time += nanoseconds_later
  io.save("a.wav", letters_wav(75, sound))
  expect read_block(input, input.sound.at, 4) fails Problem {
    message: "can't copy from a.wav: {reason}",
  }
}
