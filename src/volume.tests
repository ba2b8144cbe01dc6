fn scaled(sample: [u8], gain: Gain, bits: Int, used_bits: Int, is_float: Bool = false) -> List<u8> {
  var bytes = copy sample
  channels = sample.size * 8 / bits
  gain.apply(edit bytes, Sampling { rate: 75, channels, bits, used_bits, is_float })
  bytes
}

const half = Gain { numerator: 1, denominator: 2 }

test "integers round toward silence, in every channel" {
  expect scaled([0, 125, 127, 128, 131, 255], half, 8, 8) == [64, 127, 128, 128, 129, 191]
  expect scaled([0, 0x80, 0xfd, 0xff, 0xff, 0x7f], half, 16, 16)
    == [0, 0xc0, 0xff, 0xff, 0xff, 0x3f]
  expect scaled([1, 0, 0x80, 0xff, 0xff, 0x7f], half, 24, 24) == [1, 0, 0xc0, 0xff, 0xff, 0x3f]
  expect scaled([0xff, 0xff, 0xff, 0xff], half, 32, 32) == [0, 0, 0, 0]
}

test "bits that aren't used stay zero" {
  expect scaled([0, 3, 0, 0, 0, 0xfd, 0xff, 0xff], half, 32, 24)
    == [0, 1, 0, 0, 0, 0xff, 0xff, 0xff]
}

test "the loudest value doesn't overflow in the longest fade" {
  nearly_one = Gain { numerator: (1 << 56) - 1, denominator: 1 << 56 }
  expect scaled([0, 0, 0, 0x80], nearly_one, 32, 32) == [1, 0, 0, 0x80]
}

test "a float isn't clipped, or rounded to an integer" {
  value: F32 = each(0.75, -3.0)
  expect scaled(value.bits().le_bytes(), half, 32, 32, true) == (value / 2.0).bits().le_bytes()
}
