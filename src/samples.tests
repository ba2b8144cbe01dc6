// Concerts for the tests. Their times are all under a second, so they read as counts of frames.
import ./concert { AudioFile, Concert, Source }
import ./frames { Frames }
import ./sheet

pub fn source(text: Str, lengths: [Frames]) -> Source {
  parsed = sheet.parse(text)
  files = List.filled_by(lengths.size, i => AudioFile { path: parsed.files[i], length: lengths[i] })
  Source { path: "in.cue", sheet: parsed, files }
}

// On the timeline, the gaps are 0..5, 20..30 and 50..60, and b.wav begins at 55.
pub fn three_songs() -> Concert {
  text = """
    TITLE "Winter"
    FILE "a.wav" WAVE
      TRACK 01 AUDIO
        TITLE "One"
        PERFORMER "Ann"
        INDEX 01 00:00:05
      TRACK 02 AUDIO
        TITLE "Two"
        INDEX 00 00:00:20
        INDEX 01 00:00:30
        INDEX 02 00:00:41
      TRACK 03 AUDIO
        TITLE "Three"
        REM SOLOIST "Cy"
        INDEX 00 00:00:50
    FILE "b.wav" WAVE
        INDEX 01 00:00:05
    """
  Concert([source(text, [55, 17])])
}

pub fn chunk(name: Str, size: u32, body: [u8]) -> List<u8> { concat([name, size.le_bytes(), body]) }

// A file of these chunks, whose header gives no size for the whole.
pub fn riff(chunks: [u8]) -> List<u8> { chunk("RIFF", 0, concat(["WAVE", chunks])) }

// The format chunk of uncompressed 16-bit stereo.
pub fn format_chunk(rate: u32) -> List<u8> {
  chunk("fmt ", 16, concat([[1, 0, 2, 0], rate.le_bytes(), (rate * 4).le_bytes(), [4, 0, 16, 0]]))
}

// The body of a format chunk. The tag is 1 for integers, and 3 for floats.
pub fn plain_format(tag: Int, channels: Int, rate: Int, bits: Int) -> List<u8> {
  var body = List<u8>()
  body.put_le16(u16(tag))
  body.put_le16(u16(channels))
  body.put_le32(u32(rate))
  body.put_le32(u32(rate * channels * bits / 8))
  body.put_le16(u16(channels * bits / 8))
  body.put_le16(u16(bits))
  body
}

// A plain header gives only the bits that are used. Its other sizes are those that are stored.
pub fn with_used_bits(plain: [u8], used_bits: Int) -> List<u8> {
  concat([plain[..14], u16(used_bits).le_bytes()])
}

pub fn extensible(plain: [u8], used_bits: Int, channel_mask: u32) -> List<u8> {
  guid = concat([plain[..2], [0, 0, 0, 0, 16, 0, 128, 0, 0, 170, 0, 56, 155, 113]])
  concat([[254, 255], plain[2..], [22, 0, u8(used_bits), 0], channel_mask.le_bytes(), guid])
}

// A whole file, with no other chunks. `format` is the body of its format chunk.
pub fn wav_file(format: [u8], sound: [u8]) -> List<u8> {
  body = concat([
    "WAVE",
    chunk("fmt ", u32(format.size), format),
    chunk("data", u32(sound.size), sound),
    List.filled(sound.size % 2, u8(0)),
  ])
  chunk("RIFF", u32(body.size), body)
}

// Each byte is one sample.
pub fn letters_wav(rate: Int, sound: [u8]) -> List<u8> {
  wav_file(plain_format(1, 1, rate, 8), sound)
}

pub fn silent_wav(rate: u32, samples: u32) -> List<u8> {
  silence = List.filled(samples * 4, u8(0))
  chunk("RIFF", 36 + samples * 4, concat([
    "WAVE",
    format_chunk(rate),
    chunk("data", samples * 4, silence),
  ]))
}

// This goes a bit at a time, so that it shares nothing with the code.
pub fn checksum(bytes: [u8], polynomial: Int, width: u8) -> Int {
  var sum = 0
  for byte in bytes {
    sum = sum ^ (Int(byte) << (width - 8))
    for _ in 0..8 {
      sum = if sum >> (width - 1) == 1 { (sum << 1) ^ polynomial } else { sum << 1 }
    }
  }

  sum
}

pub data FlacFormat { rate: u32, channels: u8, bits: u8 }

// There are 10 samples to the frame.
const slow_mono = FlacFormat { rate: 750, channels: 1, bits: 16 }

// One channel whose samples are all the same. The sample looks like the start of a block.
pub const steady_sound: List<u8> = [0, 0xff, 0xf8]

pub fn flac_header(samples: Int, block_size: u16, format: FlacFormat = slow_mono) -> List<u8> {
  bits = (u64(format.rate) << 44)
    | (u64(format.channels - 1) << 41)
    | (u64(format.bits - 1) << 36)
    | u64(samples)
  sizes = concat([block_size.be_bytes(), block_size.be_bytes()])
  concat(["fLaC", [0x80, 0, 0, 34], sizes, [0; 6], bits.be_bytes(), [0; 16]])
}

// This is UTF-8, stretched to 36 bits.
pub fn coded_number(number: Int) -> List<u8> {
  if number < 128 { return [u8(number)] }
  var bytes = List<u8>(), rest = number, room = 64
  while rest >= room {
    bytes.push(u8(128 + rest % 64))
    rest /= 64
    room /= 2
  }

  bytes.push(u8(256 - room * 2 + rest))
  bytes.reversed()
}

pub fn flac_block(
  number: Int,
  size: Int,
  is_numbered_by_sample: Bool,
  format: FlacFormat = slow_mono,
  sound: [u8] = steady_sound,
) -> List<u8> {
  (code, spelled_out): (u8, List<u8>) = match size {
    192 => (1, [])
    576 => (2, [])
    256 => (8, [])
    4096 => (12, [])
    1..=255 => (6, [u8(size - 1)])
    else => (7, concat([u16(size - 1).be_bytes()]))
  }

  // The zeros leave the rate and the size of a sample to the file's header.
  start: List<u8> = [
    0xff,
    if is_numbered_by_sample { 0xf9 } else { 0xf8 },
    code << 4,
    (format.channels - 1) << 4,
  ]
  var block = concat([start, coded_number(number), spelled_out])
  block.push(u8(checksum(block, 0x107, 8)))
  block.extend(sound)
  block.put_be16(u16(checksum(block, 0x1_8005, 16)))
  block
}

// Every block holds the same `sound`.
pub fn flac_file(
  samples: Int,
  block_size: u16,
  is_numbered_by_sample: Bool,
  format: FlacFormat = slow_mono,
  sound: [u8] = steady_sound,
) -> List<u8> {
  var bytes = flac_header(samples, block_size, format)
  for at in 0..samples.ceil_div(block_size) {
    first = at * block_size
    number = if is_numbered_by_sample { first } else { at }
    size = min(block_size, samples - first)
    bytes.extend(flac_block(number, size, is_numbered_by_sample, format, sound))
  }

  bytes
}
