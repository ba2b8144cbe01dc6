// Reads how long a WAV or a FLAC file is, and where a WAV file's sound is, without decoding it.
import ./flac
import ./frames { Frames, frames_per_second }
import ./problem { problem }
import ./wav { Format, max_format_bytes, parse_format }

// `spare_samples` follow the last whole frame.
pub data Length { frames: Frames, spare_samples: Int }

// `read(at, count)` returns that many of the file's bytes, or none if the file ends first.
pub fn length<E>(file_size: Size, read: fn(Int, Int) -> List<u8>? fails E) -> Length {
  start = read(0, 26) else fail problem("it's too short to be audio")
  if is_wav(start) { return wav_length(wav_header(read), file_size) }
  if not start.starts_with("fLaC") { fail problem("it isn't a WAV or a FLAC file") }
  flac_length(start, file_size, read)
}

// The most that the file can hold. A WAV file's header may never have been finished, so all that
// follows the start of its sound counts.
pub fn capacity<E>(file_size: Size, read: fn(Int, Int) -> List<u8>? fails E) -> Frames {
  if not (read(0, 12) is some(start) and is_wav(start)) { return length(file_size, read).frames }
  header = wav_header(read)
  samples = (file_size - header.sound_at) / header.format.bytes_per_sample
  if samples > 0 { whole_frames(samples, header.format.samples_per_second) } else { 0 }
}

// The samples begin at byte `at` of the file.
pub data Sound { format: Format, at: Int }

// Fails unless the file's samples are of a kind that we can copy.
pub fn find_sound<E>(read: fn(Int, Int) -> List<u8>? fails E) -> Sound {
  start = read(0, 12) else fail problem("it's too short to be audio")
  if start.starts_with("fLaC") { fail problem("it's a FLAC file, and has to be a WAV file") }
  if not is_wav(start) { fail problem("it isn't a WAV file") }
  header = wav_header(read)
  body = read(header.format.at, min(header.format.size, max_format_bytes))
    else fail problem("its header is damaged")
  Sound { format: parse_format(body), at: header.sound_at }
}

fn is_wav(start: [u8]) -> Bool {
  (start[..4].utf8() else "") is "RIFF" | "RF64" | "BW64" and start[8..].starts_with("WAVE")
}

fn Length.new(samples: Size, samples_per_second: Int) -> Length {
  frames = whole_frames(samples, samples_per_second)
  Length { frames, spare_samples: samples - frames * samples_per_second / frames_per_second }
}

// Part of a frame at the end isn't counted, so no range can reach past the last sample.
fn whole_frames(samples: Size, samples_per_second: Int) -> Frames {
  claim if succeeds {
    result * samples_per_second <= samples * 75 < (result + 1) * samples_per_second
  }

  // A recorder that's interrupted leaves a zero in the header.
  if samples == 0 or samples_per_second <= 0 { fail problem("its header doesn't give a length") }
  samples * frames_per_second / samples_per_second
}

fn flac_length<E>(start: [u8], file_size: Size, read: fn(Int, Int) -> List<u8>? fails E) -> Length {
  // `bits` has the rate in 20 bits, the channels in 3, their depth in 5, and the samples in 36.
  (some(block_size), some(bits)) =
    (start.be16(10), start.be64(18)) else panic("the caller read 26 bytes")
  samples = Int(bits & 0xf_ffff_ffff)
  stated = Length(samples, Int(bits >> 44))

  stream = flac.Stream { samples, block_size, depth: Int((bits >> 36) & 0x1f) + 1 }
  if not stream.fills(file_size, read) { fail problem("it doesn't end where its header says") }
  stated
}

// This is enough to measure a file by. The whole chunk has `size` bytes, from byte `at`.
data WavFormat { samples_per_second: Int, bytes_per_sample: Int, at: Int, size: Int }
  where bytes_per_sample > 0

// The sizes are those that the header gives for the sound, in bytes.
data WavHeader { format: WavFormat, sound_at: Int, size: u32, large_size: u64? }

fn wav_length(header: WavHeader, file_size: Size) -> Length {
  room = file_size - header.sound_at
  if header.large_size is none and room > u32.max_value() {
    fail problem("it's too large for its header to be right")
  }

  bytes = header.large_size else u64(header.size)
  if bytes > room { fail problem("it's shorter than its header says") }
  Length(Int(bytes) / header.format.bytes_per_sample, header.format.samples_per_second)
}

fn wav_header<E>(read: fn(Int, Int) -> List<u8>? fails E) -> WavHeader {
  var format: WavFormat? = none, large_size: u64? = none, at = 12
  while read(at, 8) is some(header) {
    // A chunk's name is printable. Silence would otherwise pass for millions of empty chunks.
    if not header[..4].all(byte => byte is ' '..='~') { break }

    body = at + 8
    size = header.le32(4) else panic("8 bytes were read")
    match header[..4].utf8() else "" {
      "fmt " => format = wav_format(read(body, 16) else break, body, size)
      // RF64 keeps the audio's size here, as it may not fit in 32 bits.
      "ds64" => large_size = (read(body, 16) else break).le64(8)
      "data" => return WavHeader { format: format else break, sound_at: body, size, large_size }
      else => {}
    }

    at = body + Int(size).round_up(2)
  }

  fail problem("its header is damaged")
}

fn wav_format(body: [u8], at: Int, size: Int) -> WavFormat {
  (some(rate), some(bytes_per_second), some(bytes_per_sample)) =
    (body.le32(4), body.le32(8), body.le16(12)) else panic("the caller read 16 bytes")
  if bytes_per_sample == 0 or Int(rate) * bytes_per_sample != bytes_per_second {
    fail problem("it's compressed, or its header is damaged")
  }

  WavFormat { samples_per_second: rate, bytes_per_sample, at, size }
}
