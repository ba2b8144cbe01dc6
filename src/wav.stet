// The kinds of WAV sound that we can copy, and how a new file of it begins and ends.
import ./frames { frames_per_second }
import ./problem { problem }

// A sample has a value for each channel. A value is stored in `bits`, and uses the top `used_bits`.
// Samples of two recordings can share a file just if their encodings are equal.
pub data Encoding { rate: Int, channels: Int, bits: Int, used_bits: Int, is_float: Bool }
  where rate > 0,
    rate % frames_per_second == 0,
    channels > 0,
    is_supported(bits, is_float),
    0 < used_bits <= bits

fn is_supported(bits: Int, is_float: Bool) -> Bool {
  bits == 32 or (not is_float and bits is 8 | 16 | 24)
}

pub fn Encoding.samples_per_frame(self) -> Int { @rate / frames_per_second }

pub fn Encoding.bytes_per_value(self) -> Int { @bits / 8 }

pub fn Encoding.bytes_per_sample(self) -> Int { @channels * @bytes_per_value() }

pub fn Encoding.describe(self) -> Text {
  text = "{@rate} Hz, {@channels.with_noun("channel", "channels")}, {kind_of(@bits, @is_float)}"
  if @used_bits == @bits { text } else { "{text} with {@used_bits} bits used" }
}

fn kind_of(bits: Int, is_float: Bool) -> Text {
  "{bits}-bit {if is_float { "float" } else { "integer" }}"
}

// `chunk` is the body of a format chunk that says so, and has any channel mask.
pub data Format { encoding: Encoding, chunk: List<u8> }

const integer_tag = 1
const float_tag = 3
const extensible_tag = 0xfffe

// An extensible format chunk ends with a GUID, which is the real tag and then these bytes.
const guid_ending: List<u8> = [0, 0, 0, 0, 0x10, 0, 0x80, 0, 0, 0xaa, 0, 0x38, 0x9b, 0x71]

// This is as much of a format chunk as `parse_format` looks at.
pub const max_format_bytes = 40

// Reads the body of a format chunk.
pub fn parse_format(body: [u8]) -> Format {
  damaged = problem("its header is damaged")
  (some(channels), some(rate), some(bytes_per_sample), some(stated_bits)) =
    (body.le16(2), body.le32(4), body.le16(12), body.le16(14)) else fail damaged
  is_extensible = body.le16(0) == extensible_tag
  if is_extensible and body.size < max_format_bytes { fail damaged }

  tag = body.le16(if is_extensible and body[26..].starts_with(guid_ending) { 24 } else { 0 })
  is_float = tag == float_tag
  if not is_float and tag != integer_tag {
    fail problem("its samples aren't plain integers or floats")
  }

  // A plain header gives the bits that are used, and they're stored in whole bytes.
  bits = if is_extensible { Int(stated_bits) } else { Int(stated_bits).round_up(8) }
  if not is_supported(bits, is_float) {
    supported = "8, 16, 24 or 32-bit integer, or 32-bit float"
    fail problem("its samples are {kind_of(stated_bits, is_float)}, and have to be {supported}")
  }

  if rate % frames_per_second != 0 { fail problem("its rate of {rate} Hz isn't a multiple of 75") }

  // Some programs leave a zero here, if all of the bits are used.
  used_bits = if is_extensible and body.le16(18) is some(used) and used > 0 {
    used
  } else {
    stated_bits
  }

  if rate == 0 or channels == 0 or used_bits > bits { fail damaged }
  encoding = Encoding { rate, channels, bits, used_bits, is_float }
  if bytes_per_sample != encoding.bytes_per_sample() { fail damaged }
  Format { encoding, chunk: without_extras(body, is_extensible) }
}

// After its first 16 bytes, a chunk may count the rest, which may include a recorder's own data.
fn without_extras(body: [u8], is_extensible: Bool) -> List<u8> {
  if body.size < 18 { return copy body[..16] }
  rest = body[18..if is_extensible { max_format_bytes } else { 18 }]
  concat([body[..16], u16(rest.size).le_bytes(), rest])
}

// Returns all that comes before the sound, in a file of this many samples.
pub fn Format.header(self, samples: Int) -> List<u8> {
  sound_size = samples * @encoding.bytes_per_sample()
  format_chunk = chunk("fmt ", @chunk)

  // This counts all that follows it in the file: "WAVE", the format, and the data chunk.
  size = 4 + format_chunk.size + 8 + sound_size + @padding(samples).size
  if u32.of(size) is some(small) {
    start = concat(["RIFF", small.le_bytes(), "WAVE"])
    return concat([start, format_chunk, "data", u32(sound_size).le_bytes()])
  }

  // RF64 keeps the sizes in a chunk of 36 bytes, which ends with an empty table of other chunks.
  var sizes = List<u8>()
  for number in [size + 36, sound_size, samples] { sizes.put_le64(u64(number)) }
  sizes.put_le32(0)
  too_large = u32.max_value().le_bytes()
  concat(["RF64", too_large, "WAVE", chunk("ds64", sizes), format_chunk, "data", too_large])
}

// Returns all that comes after the sound. A chunk has to end at an even byte.
pub fn Format.padding(self, samples: Int) -> List<u8> {
  List.filled(samples * @encoding.bytes_per_sample() % 2, u8(0))
}

fn chunk(name: Str, body: [u8]) -> List<u8> { concat([name, u32(body.size).le_bytes(), body]) }
