test "audio is named from the working folder" {
  expect audio_path(".", "a.wav") == "a.wav"
  expect audio_path("friday", "audio\\a.wav") == "friday/audio/a.wav"
  expect audio_path("/", "a.wav") == "/a.wav"
  expect audio_path("friday", "C:\\a.wav") == "C:\\a.wav"
}
