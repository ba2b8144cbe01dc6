// What holds for both formats. Each one's own tests are beside its module, and use these helpers.
import ./problem { Problem }
import ./sample_flac { flac_file }
import ./sample_wav { format_chunk, riff, silent_wav, stereo }

// Measures a file that has `extra` bytes of audio after these.
pub fn measure(bytes: [u8], extra: Size = 0) -> Int { length_of(bytes, extra).frames }

pub fn length_of(bytes: [u8], extra: Size = 0) -> Length {
  length(bytes.size + extra, (at, count) => bytes.slice(at, at + count).map(part => copy part))
}

pub fn most_in(bytes: [u8], extra: Size = 0) -> Int {
  capacity(bytes.size + extra, (at, count) => bytes.slice(at, at + count).map(part => copy part))
}

pub fn sound_in(bytes: [u8]) -> Sound {
  find_sound((at, count) => bytes.slice(at, at + count).map(part => copy part))
}

test "only a WAV file's whole frames count" {
  expect measure(silent_wav(44_100, 588 * 3)) == 3
  expect measure(silent_wav(44_100, 588 * 3 - 1)) == 2
  expect measure(silent_wav(48_000, 48_000)) == 75
}

test "the samples after the last whole frame are counted" {
  spare: u32 = each(0, 1, 587)
  expect length_of(silent_wav(44_100, 588 * 3 + spare))
    == Length { frames: 3, spare_samples: spare }
  expect length_of(flac_file(7, 16, false)) == Length { frames: 0, spare_samples: 7 }
}

test "only a WAV file's sound can be copied" {
  expect sound_in(flac_file(40, 16, false)) fails Problem {
    message: "it's a FLAC file, and has to be a WAV file",
  }

  expect sound_in("ID3".repeat(20)) fails Problem { message: "it isn't a WAV file" }
  expect sound_in("RIFF") fails Problem { message: "it's too short to be audio" }
}

test "a recording is measured exactly if it's whole, and not at all wherever it's cut short" {
  samples: u32 = each(1, 192, 576, 1000, 2309)
  block_size: u16 = each(16, 192, 256, 576, 1000)
  bytes = each(silent_wav(750, samples), flac_file(samples, block_size, each(false, true)))
  expect measure(bytes) == samples / 10
  for size in 0..bytes.size { expect measure(bytes[..size]) fails Problem { .. } }
}

test "a header that can't be trusted gives no length" {
  compressed = format_chunk([0x55, 0, 2, 0, 0x44, 0xac, 0, 0, 0x80, 0x3e, 0, 0, 1, 0, 0, 0])
  expect measure(riff(compressed)) fails Problem {
    message: "it's compressed, or its header is damaged",
  }

  expect measure(silent_wav(44_100, 588)[..100]) fails Problem {
    message: "it's shorter than its header says",
  }

  expect measure(silent_wav(44_100, 0), extra: 9000) fails Problem {
    message: "its header doesn't give a length",
  }

  expect measure(riff(format_chunk(stereo(44_100)))) fails Problem {
    message: "its header is damaged",
  }

  expect measure("RIFF") fails Problem { message: "it's too short to be audio" }
  expect measure("ID3".repeat(20)) fails Problem { message: "it isn't a WAV or a FLAC file" }
}

// Reads a file that has these bytes and then 2 GiB of one other byte, and counts the reads.
fn reads_to_measure(start: [u8], filler: u8) -> Int {
  var reads = 0
  _ = (length(start.size + (1 << 31), (at, count) => {
    reads += 1
    if reads > 1000 or at + count > start.size + (1 << 31) { return none }
    var bytes = copy start[min(at, start.size)..].first_items(count)
    bytes.grow_to(count, filler)
    bytes
  }).frames) catch _ {
    0
  }

  reads
}

test "a WAV file that's blank after its format is given up on at once" {
  expect reads_to_measure(riff(format_chunk(stereo(44_100))), 0) <= 4
}

test "wherever a header is cut off, the sound after it isn't read through" {
  start = each(silent_wav(75, 4), flac_file(40, 16, false))
  filler: u8 = each(0, 1, ' ', 0x80, 0xff)
  for kept in 0..=start.size { expect reads_to_measure(start[..kept], filler) <= 10 }
}

test "a damaged header doesn't cause a panic" (changes: List<(u8, u8)>) {
  var bytes = each(silent_wav(75, 4), flac_file(40, 16, false))
  for (at, byte) in changes { bytes[Int(at) % bytes.size] = byte }
  _ = measure(bytes) catch _ { 0 }
  _ = most_in(bytes) catch _ { 0 }
  _ = (sound_in(bytes).at) catch _ { 0 }
}
