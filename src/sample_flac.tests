// Builds FLAC files for the tests.

// This goes a bit at a time, so that it shares nothing with the code.
pub fn checksum(bytes: [u8], polynomial: Int, width: u8) -> Int {
  var sum = 0
  for byte in bytes {
    sum = sum ^ (Int(byte) << (width - 8))
    for _ in 0..8 {
      sum = if sum >> (width - 1) == 1 { (sum << 1) ^ polynomial } else { sum << 1 }
    }
  }

  sum
}

pub data FlacFormat { rate: u32, channels: u8, bits: u8 }

// There are 10 samples to the frame.
const slow_mono = FlacFormat { rate: 750, channels: 1, bits: 16 }

// One channel whose samples are all the same. The sample looks like the start of a block.
pub const steady_sound: List<u8> = [0, 0xff, 0xf8]

pub fn flac_header(samples: Int, block_size: u16, format: FlacFormat = slow_mono) -> List<u8> {
  bits = (u64(format.rate) << 44)
    | (u64(format.channels - 1) << 41)
    | (u64(format.bits - 1) << 36)
    | u64(samples)
  sizes = concat([block_size.be_bytes(), block_size.be_bytes()])
  concat(["fLaC", [0x80, 0, 0, 34], sizes, [0; 6], bits.be_bytes(), [0; 16]])
}

// This is UTF-8, stretched to 36 bits.
pub fn coded_number(number: Int) -> List<u8> {
  if number < 128 { return [u8(number)] }
  var bytes = List<u8>(), rest = number, room = 64
  while rest >= room {
    bytes.push(u8(128 + rest % 64))
    rest /= 64
    room /= 2
  }

  bytes.push(u8(256 - room * 2 + rest))
  bytes.reversed()
}

pub fn flac_block(
  number: Int,
  size: Int,
  is_numbered_by_sample: Bool,
  format: FlacFormat = slow_mono,
  sound: [u8] = steady_sound,
) -> List<u8> {
  (code, spelled_out): (u8, List<u8>) = match size {
    192 => (1, [])
    576 => (2, [])
    256 => (8, [])
    4096 => (12, [])
    1..=255 => (6, [u8(size - 1)])
    else => (7, concat([u16(size - 1).be_bytes()]))
  }

  // The zeros leave the rate and the size of a sample to the file's header.
  start: List<u8> = [
    0xff,
    if is_numbered_by_sample { 0xf9 } else { 0xf8 },
    code << 4,
    (format.channels - 1) << 4,
  ]
  var block = concat([start, coded_number(number), spelled_out])
  block.push(u8(checksum(block, 0x107, 8)))
  block.extend(sound)
  block.put_be16(u16(checksum(block, 0x1_8005, 16)))
  block
}

// Every block holds the same `sound`.
pub fn flac_file(
  samples: Int,
  block_size: u16,
  is_numbered_by_sample: Bool,
  format: FlacFormat = slow_mono,
  sound: [u8] = steady_sound,
) -> List<u8> {
  var bytes = flac_header(samples, block_size, format)
  for at in 0..samples.ceil_div(block_size) {
    first = at * block_size
    number = if is_numbered_by_sample { first } else { at }
    size = min(block_size, samples - first)
    bytes.extend(flac_block(number, size, is_numbered_by_sample, format, sound))
  }

  bytes
}
