import ./samples { extensible, plain_format }

test "each kind of sample is read from a plain header or an extensible one" {
  (tag, bits) = each((1, 8), (1, 16), (1, 24), (1, 32), (3, 32))
  plain = plain_format(tag, 6, 48_000, bits)
  chunk = each(plain, concat([plain, [0, 0]]), extensible(plain, each(0, bits), 0x3f))
  encoding = Encoding { rate: 48_000, channels: 6, bits, used_bits: bits, is_float: tag == 3 }
  expect parse_format(chunk) == Format { encoding, chunk }
}

test "a recorder's own data in a format chunk isn't kept" {
  plain = plain_format(1, 2, 44_100, 16)
  expect parse_format(concat([plain, [3, 0], "abc"])).chunk == concat([plain, [0, 0]])
  long = extensible(plain, 16, 3)
  expect parse_format(concat([long[..16], [25, 0], long[18..], "abc"])).chunk == long
}

test "bits that aren't used are part of an encoding" {
  expect parse_format(extensible(plain_format(1, 1, 75, 32), 24, 4)).encoding.describe()
    == "75 Hz, 1 channel, 32-bit integer with 24 bits used"
}

fn refusal(body: [u8]) -> Text? {
  _ = parse_format(body) catch e { return e.message }
  none
}

test "samples that we can't copy are refused, with the reason" {
  supported = "and have to be 8, 16, 24 or 32-bit integer, or 32-bit float"
  expect refusal(plain_format(3, 2, 75, 64)) == "its samples are 64-bit float, {supported}"
  expect refusal(plain_format(3, 2, 75, 16)) == "its samples are 16-bit float, {supported}"
  expect refusal(plain_format(1, 2, 75, 12)) == "its samples are 12-bit integer, {supported}"
  expect refusal(plain_format(1, 2, 32_000, 16)) == "its rate of 32000 Hz isn't a multiple of 75"

  a_law = plain_format(6, 1, 75, 8)
  other_guid = concat([extensible(plain_format(1, 1, 75, 8), 8, 0)[..39], "x"])
  expect refusal(each(a_law, extensible(a_law, 8, 0), other_guid))
    == "its samples aren't plain integers or floats"
}

test "a format that makes no sense is refused" {
  good = plain_format(1, 2, 75, 16)
  expect refusal(
    each(
      copy good[..15],
      copy extensible(good, 16, 3)[..39],
      extensible(good, 17, 3),
      plain_format(1, 0, 75, 16),
      plain_format(1, 2, 0, 16),
      concat([good[..14], [8, 0]]),
    )
  ) == "its header is damaged"
}
