// Builds WAV files for the tests.

pub fn chunk(name: Str, size: u32, body: [u8]) -> List<u8> { concat([name, size.le_bytes(), body]) }

// A file of these chunks, whose header gives no size for the whole.
pub fn riff(chunks: [u8]) -> List<u8> { chunk("RIFF", 0, concat(["WAVE", chunks])) }

// The format chunk of uncompressed 16-bit stereo.
pub fn format_chunk(rate: u32) -> List<u8> {
  chunk("fmt ", 16, concat([[1, 0, 2, 0], rate.le_bytes(), (rate * 4).le_bytes(), [4, 0, 16, 0]]))
}

// The body of a format chunk. The tag is 1 for integers, and 3 for floats.
pub fn plain_format(tag: Int, channels: Int, rate: Int, bits: Int) -> List<u8> {
  var body = List<u8>()
  body.put_le16(u16(tag))
  body.put_le16(u16(channels))
  body.put_le32(u32(rate))
  body.put_le32(u32(rate * channels * bits / 8))
  body.put_le16(u16(channels * bits / 8))
  body.put_le16(u16(bits))
  body
}

// A plain header gives only the bits that are used. Its other sizes are those that are stored.
pub fn with_used_bits(plain: [u8], used_bits: Int) -> List<u8> {
  concat([plain[..14], u16(used_bits).le_bytes()])
}

pub fn extensible(plain: [u8], used_bits: Int, channel_mask: u32) -> List<u8> {
  guid = concat([plain[..2], [0, 0, 0, 0, 16, 0, 128, 0, 0, 170, 0, 56, 155, 113]])
  concat([[254, 255], plain[2..], [22, 0, u8(used_bits), 0], channel_mask.le_bytes(), guid])
}

// A whole file, with no other chunks. `format` is the body of its format chunk.
pub fn wav_file(format: [u8], sound: [u8]) -> List<u8> {
  body = concat([
    "WAVE",
    chunk("fmt ", u32(format.size), format),
    chunk("data", u32(sound.size), sound),
    List.filled(sound.size % 2, u8(0)),
  ])
  chunk("RIFF", u32(body.size), body)
}

// Each byte is one sample.
pub fn letters_wav(rate: Int, sound: [u8]) -> List<u8> {
  wav_file(plain_format(1, 1, rate, 8), sound)
}

pub fn silent_wav(rate: u32, samples: u32) -> List<u8> {
  silence = List.filled(samples * 4, u8(0))
  chunk("RIFF", 36 + samples * 4, concat([
    "WAVE",
    format_chunk(rate),
    chunk("data", samples * 4, silence),
  ]))
}
