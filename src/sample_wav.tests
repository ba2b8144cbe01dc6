// Builds WAV files for the tests. Choose a format, and pass it to `wav_file` with the sound. For an
// odd header, put the chunks together yourself.

// The body of a format chunk. The tag is 1 for integers, and 3 for floats.
pub fn plain_format(tag: Int, channels: Int, rate: Int, bits: Int) -> List<u8> {
  var body = List<u8>()
  body.put_le16(u16(tag))
  body.put_le16(u16(channels))
  body.put_le32(u32(rate))
  body.put_le32(u32(rate * channels * bits / 8))
  body.put_le16(u16(channels * bits / 8))
  body.put_le16(u16(bits))
  body
}

// It has 16 bits, so a sample takes 4 bytes.
pub fn stereo(rate: Int) -> List<u8> { plain_format(1, 2, rate, 16) }

// A plain header gives only the bits that are used. Its other sizes are those that are stored.
pub fn with_used_bits(plain: [u8], used_bits: Int) -> List<u8> {
  concat([plain[..14], u16(used_bits).le_bytes()])
}

pub fn extensible(plain: [u8], used_bits: Int, channel_mask: u32) -> List<u8> {
  guid = concat([plain[..2], [0, 0, 0, 0, 16, 0, 128, 0, 0, 170, 0, 56, 155, 113]])
  concat([[254, 255], plain[2..], [22, 0, u8(used_bits), 0], channel_mask.le_bytes(), guid])
}

pub fn chunk(name: Str, size: u32, body: [u8]) -> List<u8> { concat([name, size.le_bytes(), body]) }

pub fn format_chunk(format: [u8]) -> List<u8> { chunk("fmt ", u32(format.size), format) }

// A file of these chunks, whose header gives no size for the whole.
pub fn riff(chunks: [u8]) -> List<u8> { chunk("RIFF", 0, concat(["WAVE", chunks])) }

// A whole file, with no other chunks. With a `stated_size`, its header says that the sound has that
// many bytes, whatever it really has.
pub fn wav_file(format: [u8], sound: [u8], stated_size: u32? = none) -> List<u8> {
  size = stated_size else u32(sound.size)
  padding = List.filled(sound.size % 2, u8(0))
  header = concat(["WAVE", format_chunk(format), chunk("data", size, [])])
  chunk("RIFF", u32(header.size + size + padding.size), concat([header, sound, padding]))
}

// Each byte is one sample.
pub fn letters_wav(rate: Int, sound: [u8]) -> List<u8> {
  wav_file(plain_format(1, 1, rate, 8), sound)
}

pub fn silent_wav(rate: Int, samples: Int) -> List<u8> {
  wav_file(stereo(rate), List.filled(samples * 4, u8(0)))
}
