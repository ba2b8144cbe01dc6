// The WAV format: reading a file's header, the kinds of sound that we can copy, and how a new file
// begins and ends.
//
// We can measure more files than we can copy, such as one at 32 kHz or of 64-bit floats. So a
// format chunk is read in two steps. Any uncompressed file has a `FormatChunk`, which is enough to
// measure it by. Only to copy the file do we read the rest, and refuse it or get a `Format`.
import ./frames { frames_per_second }
import ./problem { problem }

const damaged = problem("its header is damaged")

// `start` has at least the first 12 bytes of a file.
pub fn is_wav(start: [u8]) -> Bool {
  (start[..4].utf8() else "") is "RIFF" | "RF64" | "BW64" and start[8..].starts_with("WAVE")
}

// The chunk's body has `size` bytes, from byte `at` of the file.
data FormatChunk { at: Int, size: Int, rate: Int, bytes_per_sample: Int } where bytes_per_sample > 0

// The sizes are those that the header gives for the sound, in bytes.
pub type Header { format_chunk: FormatChunk, sound_at: Int, size: u32, large_size: u64? }

// `read(at, count)` returns that many of the file's bytes, or none if the file ends first.
pub fn read_header<E>(read: fn(Int, Int) -> List<u8>? fails E) -> Header {
  var format: FormatChunk? = none, large_size: u64? = none, at = 12
  while read(at, 8) is some(header) {
    // A chunk's name is printable. Silence would otherwise pass for millions of empty chunks.
    if not header[..4].all(byte => byte is ' '..='~') { break }

    body = at + 8
    size = header.le32(4) else panic("8 bytes were read")
    match header[..4].utf8() else "" {
      "fmt " => format = FormatChunk(read(body, 16) else break, body, size)
      // RF64 keeps the audio's size here, as it may not fit in 32 bits.
      "ds64" => large_size = (read(body, 16) else break).le64(8)
      "data" => return Header { format_chunk: format else break, sound_at: body, size, large_size }
      else => {}
    }

    at = body + Int(size).round_up(2)
  }

  fail damaged
}

fn FormatChunk.new(start: [u8], at: Int, size: Int) -> FormatChunk {
  (some(rate), some(bytes_per_second), some(bytes_per_sample)) =
    (start.le32(4), start.le32(8), start.le16(12)) else panic("the caller read 16 bytes")
  if bytes_per_sample == 0 or Int(rate) * bytes_per_sample != bytes_per_second {
    fail problem("it's compressed, or its header is damaged")
  }

  FormatChunk { at, size, rate, bytes_per_sample }
}

pub fn Header.rate(self) -> Int { @format_chunk.rate }

// Returns how many samples the header says there are, if the file bears that out.
pub fn Header.samples(self, file_size: Size) -> Int {
  room = file_size - @sound_at
  if @large_size is none and room > u32.max_value() {
    fail problem("it's too large for its header to be right")
  }

  bytes = @large_size else u64(@size)
  if bytes > room { fail problem("it's shorter than its header says") }
  Int(bytes) / @format_chunk.bytes_per_sample
}

// The header may never have been finished, so all that follows the start of the sound counts.
pub fn Header.most_samples(self, file_size: Size) -> Int {
  (file_size - @sound_at) / @format_chunk.bytes_per_sample
}

// The samples begin at byte `at` of the file.
pub data Sound { format: Format, at: Int }

// Fails unless the file's samples are of a kind that we can copy.
pub fn Header.sound_to_copy<E>(self, read: fn(Int, Int) -> List<u8>? fails E) -> Sound {
  body = read(@format_chunk.at, min(@format_chunk.size, max_format_bytes)) else fail damaged
  Sound { format: parse_format(body), at: @sound_at }
}

// How sound is held as samples. A sample has a value for each channel. A value is stored in `bits`,
// and uses the top `used_bits`. Samples of two recordings can share a file just if their samplings
// are equal.
pub data Sampling { rate: Int, channels: Int, bits: Int, used_bits: Int, is_float: Bool }
  where rate > 0,
    rate % frames_per_second == 0,
    channels > 0,
    is_supported(bits, is_float),
    0 < used_bits <= bits

fn is_supported(bits: Int, is_float: Bool) -> Bool {
  bits == 32 or (not is_float and bits is 8 | 16 | 24)
}

pub fn Sampling.samples_per_frame(self) -> Int { @rate / frames_per_second }

pub fn Sampling.bytes_per_value(self) -> Int { @bits / 8 }

pub fn Sampling.bytes_per_sample(self) -> Int { @channels * @bytes_per_value() }

pub fn Sampling.describe(self) -> Text {
  text = "{@rate} Hz, {@channels.with_noun("channel", "channels")}, {kind_of(@bits, @is_float)}"
  if @used_bits == @bits { text } else { "{text} with {@used_bits} bits used" }
}

fn kind_of(bits: Int, is_float: Bool) -> Text {
  "{bits}-bit {if is_float { "float" } else { "integer" }}"
}

// `chunk` is the body of a format chunk that says so, and has any channel mask.
pub data Format { sampling: Sampling, chunk: List<u8> }

const integer_tag = 1
const float_tag = 3
const extensible_tag = 0xfffe

// An extensible format chunk ends with a GUID, which is the real tag and then these bytes.
const guid_ending: List<u8> = [0, 0, 0, 0, 0x10, 0, 0x80, 0, 0, 0xaa, 0, 0x38, 0x9b, 0x71]

// This is as much of a format chunk as `parse_format` looks at.
const max_format_bytes = 40

// Reads the body of a format chunk.
pub fn parse_format(body: [u8]) -> Format {
  (some(channels), some(rate), some(bytes_per_sample), some(stated_bits)) =
    (body.le16(2), body.le32(4), body.le16(12), body.le16(14)) else fail damaged
  is_extensible = body.le16(0) == extensible_tag
  if is_extensible and body.size < max_format_bytes { fail damaged }

  tag = body.le16(if is_extensible and body[26..].starts_with(guid_ending) { 24 } else { 0 })
  is_float = tag == float_tag
  if not is_float and tag != integer_tag {
    fail problem("its samples aren't plain integers or floats")
  }

  // A plain header gives the bits that are used, and they're stored in whole bytes.
  bits = if is_extensible { Int(stated_bits) } else { Int(stated_bits).round_up(8) }
  if not is_supported(bits, is_float) {
    supported = "8, 16, 24 or 32-bit integer, or 32-bit float"
    fail problem("its samples are {kind_of(stated_bits, is_float)}, and have to be {supported}")
  }

  if rate % frames_per_second != 0 { fail problem("its rate of {rate} Hz isn't a multiple of 75") }

  // Some programs leave a zero here, if all of the bits are used.
  used_bits = if is_extensible and body.le16(18) is some(used) and used > 0 {
    used
  } else {
    stated_bits
  }

  if rate == 0 or channels == 0 or used_bits > bits { fail damaged }
  sampling = Sampling { rate, channels, bits, used_bits, is_float }
  if bytes_per_sample != sampling.bytes_per_sample() { fail damaged }
  Format { sampling, chunk: without_extras(body, is_extensible) }
}

// After its first 16 bytes, a chunk may count the rest, which may include a recorder's own data.
fn without_extras(body: [u8], is_extensible: Bool) -> List<u8> {
  if body.size < 18 { return copy body[..16] }
  rest = body[18..if is_extensible { max_format_bytes } else { 18 }]
  concat([body[..16], u16(rest.size).le_bytes(), rest])
}

// Returns all that comes before the sound, in a file of this many samples.
pub fn Format.header(self, samples: Int) -> List<u8> {
  sound_size = samples * @sampling.bytes_per_sample()
  format_chunk = new_chunk("fmt ", @chunk)

  // This counts all that follows it in the file: "WAVE", the format, and the data chunk.
  size = 4 + format_chunk.size + 8 + sound_size + @padding(samples).size
  if u32.of(size) is some(small) {
    start = concat(["RIFF", small.le_bytes(), "WAVE"])
    return concat([start, format_chunk, "data", u32(sound_size).le_bytes()])
  }

  // RF64 keeps the sizes in a chunk of 36 bytes, which ends with an empty table of other chunks.
  var sizes = List<u8>()
  for number in [size + 36, sound_size, samples] { sizes.put_le64(u64(number)) }
  sizes.put_le32(0)
  too_large = u32.max_value().le_bytes()
  concat(["RF64", too_large, "WAVE", new_chunk("ds64", sizes), format_chunk, "data", too_large])
}

// Returns all that comes after the sound. A chunk has to end at an even byte.
pub fn Format.padding(self, samples: Int) -> List<u8> {
  List.filled(samples * @sampling.bytes_per_sample() % 2, u8(0))
}

fn new_chunk(name: Str, body: [u8]) -> List<u8> { concat([name, u32(body.size).le_bytes(), body]) }
