// Tells a WAV file from a FLAC file, and how many frames it has. Each format has its own module.
import ./flac { is_flac }
import ./frames { Frames, frames_per_second }
import ./problem { problem }
import ./wav { Sound, is_wav }

// `spare_samples` follow the last whole frame.
pub data Length { frames: Frames, spare_samples: Int }

// `read(at, count)` returns that many of the file's bytes, or none if the file ends first.
pub fn length<E>(file_size: Size, read: fn(Int, Int) -> List<u8>? fails E) -> Length {
  start = read(0, flac.header_bytes) else fail problem("it's too short to be audio")
  if is_wav(start) {
    header = wav.read_header(read)
    return Length(header.samples(file_size), header.rate())
  }

  if not is_flac(start) { fail problem("it isn't a WAV or a FLAC file") }
  stream = flac.Stream(start)
  stated = Length(stream.samples, stream.rate)
  if not stream.fills(file_size, read) { fail problem("it doesn't end where its header says") }
  stated
}

// The most that the file can hold. For a WAV file, that may be more than its header says.
pub fn capacity<E>(file_size: Size, read: fn(Int, Int) -> List<u8>? fails E) -> Frames {
  if not (read(0, 12) is some(start) and is_wav(start)) { return length(file_size, read).frames }
  header = wav.read_header(read)
  samples = header.most_samples(file_size)
  if samples > 0 { whole_frames(samples, header.rate()) } else { 0 }
}

// Fails unless the file's samples are of a kind that we can copy.
pub fn find_sound<E>(read: fn(Int, Int) -> List<u8>? fails E) -> Sound {
  start = read(0, 12) else fail problem("it's too short to be audio")
  if is_flac(start) { fail problem("it's a FLAC file, and has to be a WAV file") }
  if not is_wav(start) { fail problem("it isn't a WAV file") }
  wav.read_header(read).sound_to_copy(read)
}

fn Length.new(samples: Size, samples_per_second: Int) -> Length {
  frames = whole_frames(samples, samples_per_second)
  Length { frames, spare_samples: samples - frames * samples_per_second / frames_per_second }
}

// Part of a frame at the end isn't counted, so no range can reach past the last sample.
fn whole_frames(samples: Size, samples_per_second: Int) -> Frames {
  claim if succeeds {
    result * samples_per_second <= samples * 75 < (result + 1) * samples_per_second
  }

  // A recorder that's interrupted leaves a zero in the header.
  if samples == 0 or samples_per_second <= 0 { fail problem("its header doesn't give a length") }
  samples * frames_per_second / samples_per_second
}
