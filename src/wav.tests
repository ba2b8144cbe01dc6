import ./audio { measure, most_in, sound_in }
import ./problem { Problem }
import ./sample_wav {
  chunk, extensible, format_chunk, letters_wav, plain_format, riff, stereo, with_used_bits,
}

test "a recorder's own chunks are skipped, with their padding" {
  header = riff(chunk("bext", 3, "abc\0") + format_chunk(stereo(44_100)) + chunk("data", 2352, []))
  expect measure(header, extra: 2352 + 9000) == 1
}

test "a recording of more than 4 GiB needs an RF64 header" {
  bytes: u64 = 48_000 * 4 * 3600 * 7
  sizes = chunk("ds64", 16, concat([u64(0).le_bytes(), bytes.le_bytes()]))
  rest = format_chunk(stereo(48_000)) + chunk("data", u32.max_value(), [])
  expect measure(chunk("RF64", 0, concat(["WAVE", sizes, rest])), extra: Int(bytes))
    == 75 * 3600 * 7
  expect measure(riff(rest), extra: Int(bytes)) fails Problem {
    message: "it's too large for its header to be right",
  }
}

test "a WAV file holds all of its sound, even past 4 GiB" {
  header = riff(format_chunk(stereo(48_000)) + chunk("data", each(0, 4, u32.max_value()), []))
  expect most_in(header, extra: 48_000 * 4 * 3600 * 7 - 1) == 75 * 3600 * 7 - 1
}

test "the sound is found after any other chunks, in each kind of WAV file" {
  format = extensible(plain_format(1, 2, 48_000, 24), 24, 3)
  chunks = concat([chunk("ds64", 28, [0; 28]), format_chunk(format), chunk("bext", 1, "a\0")])
  bytes = chunk(each("RIFF", "RF64", "BW64"), 0, concat(["WAVE", chunks, chunk("data", 0, [])]))
  expect sound_in(bytes).at == bytes.size and sound_in(bytes).format.chunk == format
}

test "a file that can't be copied can still be measured" {
  bytes = letters_wav(100, "x".repeat(42))
  expect measure(bytes) == 31
  expect sound_in(bytes) fails Problem { message: "its rate of 100 Hz isn't a multiple of 75" }
}

test "each kind of sample is read from a plain header or an extensible one" {
  (tag, bits) = each((1, 8), (1, 16), (1, 24), (1, 32), (3, 32))
  plain = plain_format(tag, 6, 48_000, bits)
  chunk = each(plain, concat([plain, [0, 0]]), extensible(plain, each(0, bits), 0x3f))
  sampling = Sampling { rate: 48_000, channels: 6, bits, used_bits: bits, is_float: tag == 3 }
  expect parse_format(chunk) == Format { sampling, chunk }
}

test "a recorder's own data in a format chunk isn't kept" {
  plain = plain_format(1, 2, 44_100, 16)
  expect parse_format(concat([plain, [3, 0], "abc"])).chunk == concat([plain, [0, 0]])
  long = extensible(plain, 16, 3)
  expect parse_format(concat([long[..16], [25, 0], long[18..], "abc"])).chunk == long
}

test "bits that aren't used are part of a sampling" {
  expect parse_format(extensible(plain_format(1, 1, 75, 32), 24, 4)).sampling.describe()
    == "75 Hz, 1 channel, 32-bit integer with 24 bits used"
}

fn refusal(body: [u8]) -> Text? {
  _ = parse_format(body) catch e { return e.message }
  none
}

test "samples that we can't copy are refused, with the reason" {
  supported = "and have to be 8, 16, 24 or 32-bit integer, or 32-bit float"
  expect refusal(plain_format(3, 2, 75, 64)) == "its samples are 64-bit float, {supported}"
  expect refusal(plain_format(3, 2, 75, 16)) == "its samples are 16-bit float, {supported}"
  expect refusal(plain_format(1, 2, 75, 36)) == "its samples are 36-bit integer, {supported}"
  expect refusal(extensible(plain_format(1, 2, 75, 12), 12, 3))
    == "its samples are 12-bit integer, {supported}"
  expect refusal(plain_format(1, 2, 32_000, 16)) == "its rate of 32000 Hz isn't a multiple of 75"

  a_law = plain_format(6, 1, 75, 8)
  other_guid = concat([extensible(plain_format(1, 1, 75, 8), 8, 0)[..39], "x"])
  expect refusal(each(a_law, extensible(a_law, 8, 0), other_guid))
    == "its samples aren't plain integers or floats"
}

test "a plain header is read as an extensible one is, just if it stores no whole byte unused" {
  (bits, used_bits) = (each(8, 16, 24, 32), each(1..=32))
  full = plain_format(1, each(1, 2, 6), 48_000, bits)
  chunk = with_used_bits(full, used_bits)
  if 0 <= bits - used_bits < 8 {
    sampling = parse_format(extensible(full, used_bits, 0)).sampling
    expect parse_format(chunk) == Format { sampling, chunk }
  } else {
    expect refusal(chunk) == "its header is damaged"
  }
}

test "a format that makes no sense is refused" {
  good = plain_format(1, 2, 75, 16)
  expect refusal(
    each(
      copy good[..15],
      copy extensible(good, 16, 3)[..39],
      extensible(good, 17, 3),
      plain_format(1, 2, 75, 12),
      plain_format(1, 0, 75, 16),
      plain_format(1, 2, 0, 16),
      concat([good[..14], [8, 0]]),
    )
  ) == "its header is damaged"
}

fn one_byte_samples() -> Format { parse_format(plain_format(1, 1, 75, 8)) }

test "a header counts the padding in the file's size, but not in the sound's" {
  format = one_byte_samples()
  expect format.header(15) == concat([
    "RIFF",
    [52, 0, 0, 0],
    "WAVEfmt ",
    [16, 0, 0, 0],
    format.chunk,
    "data",
    [15, 0, 0, 0],
  ])
  expect format.padding(15) == [0] and format.padding(16).is_empty()
}

test "a file is RF64 only if it's too large for an ordinary header" {
  most = 0xffff_fffe - 36
  largest = one_byte_samples().header(most)
  expect largest.starts_with("RIFF") and largest.le32(4) == 0xffff_fffe
  expect one_byte_samples().header(most + 1).starts_with("RF64")
}

test "an RF64 header has the real sizes" {
  format = parse_format(extensible(plain_format(1, 1, 48_000, 24), 24, 4))
  header = format.header(2_000_000_001)
  expect header[..20] == concat(["RF64", [255; 4], "WAVEds64", [28, 0, 0, 0]])
  expect header.le64(20) == u64(header.size - 8 + 6_000_000_004)
  expect header.le64(28) == 6_000_000_003 and header.le64(36) == 2_000_000_001
  expect header[44..] == concat([[0; 4], "fmt ", [40, 0, 0, 0], format.chunk, "data", [255; 4]])
}
