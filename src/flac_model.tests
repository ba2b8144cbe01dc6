// Writes whole FLAC files that use every way of storing a block. Like the other models, it calls
// none of the program's code. It follows RFC 9639, and its sound is noise.
import random
import cursor/bits
import ./sample_flac { FlacFormat, checksum, coded_number, flac_header }

// `starts` has the first sample of each block. There are 10 samples to the frame.
pub data Flac { metadata: List<u8>, blocks: List<List<u8>>, starts: List<Int>, samples: Int }

pub fn Flac.bytes(self) -> List<u8> { @metadata + @blocks.flat_map(block => block) }

const depth_codes: List<(Int, Int)> = [(8, 1), (12, 2), (16, 4), (20, 5), (24, 6), (32, 7), (5, 0)]

pub fn Flac.new(seed: u16) -> Flac {
  var rng = random.new(seed)
  (depth, depth_code) = depth_codes[rng.below(depth_codes.size)]
  channels = if rng.below(2) == 0 { 2 } else { 1 + rng.below(8) }
  format = FlacFormat { rate: 750, channels: u8(channels), bits: u8(depth) }
  block_size = [16, 40, 192, 256, 576][rng.below(5)]
  is_numbered_by_sample = rng.below(2) == 0
  count = 1 + rng.below(5)

  var blocks = List<List<u8>>(), starts = List<Int>(), samples = 0
  for at in 0..count {
    is_full = not is_numbered_by_sample and at < count - 1
    size = if is_full or rng.below(2) == 0 { block_size } else { 1 + rng.below(block_size) }
    var writer = Writer { rng: random.new(rng.below(1 << 30)), out: bits.Writer.new(), size }
    writer.out.put(if is_numbered_by_sample { 0xfff9 } else { 0xfff8 }, 16)
    writer.add_block(if is_numbered_by_sample { samples } else { at }, format, depth_code)
    blocks.push(copy writer.out.bytes())
    starts.push(samples)
    samples += size
  }

  var metadata = flac_header(samples, u16(block_size), format)
  if rng.below(2) == 0 {
    // An application's own data may hold anything, even what looks like sound.
    metadata[4] = 0
    body = concat(["DEMO", blocks[count - 1], blocks[0]])
    metadata.extend(concat([[2], u32(body.size).be_bytes()[1..], body, [0x81, 0, 0, 2, 0, 0]]))
  }

  Flac { metadata, blocks, starts, samples }
}

// Writes one block of `size` samples.
type Writer { rng: random.Rng, out: bits.Writer, size: Int }

fn Writer.add_block(edit self, number: Int, format: FlacFormat, depth_code: Int) {
  size_code = match @size {
    192 => 1
    576 => 2
    256 => 8
    1..=255 => 6 + @rng.below(2)
    else => 7
  }

  rate_code = [0, 13, 14][@rng.below(3)]
  channel_code = if format.channels == 2 {
    [1, 8, 9, 10][@rng.below(4)]
  } else {
    Int(format.channels) - 1
  }

  for code in [size_code, rate_code, channel_code] { @out.put(code, 4) }
  @out.put(if @rng.below(2) == 0 { depth_code * 2 } else { 0 }, 4)
  for byte in coded_number(number) { @out.put(byte, 8) }
  if size_code is 6 | 7 { @out.put(@size - 1, (size_code - 5) * 8) }
  if rate_code > 0 {
    @out.put(if rate_code == 13 { 750 } else { 75 }, 16)
  }

  @add_checksum(0x107, 8)

  // The difference between two channels needs one more bit.
  difference = match channel_code {
    8 | 10 => 1
    9 => 0
    else => -1
  }

  for channel in 0..Int(format.channels) {
    @add_channel(Int(format.bits) + if channel == difference { 1 } else { 0 })
  }

  @add_checksum(0x1_8005, 16)
}

fn Writer.add_checksum(edit self, polynomial: Int, width: u8) {
  @out.align()
  @out.put(checksum(@out.bytes(), polynomial, width), width)
  @out.align()
}

fn Writer.add_noise(edit self, count: Int) {
  for _ in 0..count { @out.put(@rng.below(2), 1) }
}

type Coding = constant | verbatim | fixed | linear

fn Writer.add_channel(edit self, depth: Int) {
  coding = Coding.all[@rng.below(if @size > 1 { 4 } else { 3 })]
  (code, order) = match coding {
    :constant => (0, 1)
    :verbatim => (1, @size)
    :fixed => (8, @rng.below(min(5, @size)))
    :linear => (31, 1 + @rng.below(min(32, @size - 1)))
  }

  is_predicted = coding is :fixed | :linear
  @out.put(if is_predicted { code + order } else { code }, 7)
  wasted = if @rng.below(2) == 0 { 0 } else { @rng.below(depth) }
  @out.put(min(wasted, 1), 1)
  if wasted > 0 { @out.unary(u32(wasted - 1)) }
  @add_noise(order * (depth - wasted))
  if coding is :linear {
    precision = 1 + @rng.below(15)
    @out.put(precision - 1, 4)
    @out.put(@rng.below(16), 5)
    @add_noise(order * precision)
  }

  if is_predicted { @add_residual(order) }
}

fn Writer.add_residual(edit self, order: Int) {
  width = 4 + @rng.below(2)
  var halvings = 0
  while @size % (2 << halvings) == 0 and @size / (2 << halvings) > order and @rng.below(3) > 0 {
    halvings += 1
  }

  @out.put(width - 4, 2)
  @out.put(halvings, 4)
  for part in 0..1 << halvings {
    count = (@size >> halvings) - if part == 0 { order } else { 0 }
    if @rng.below(4) == 0 {
      plain_bits = @rng.below(32)
      @out.put(-1, width)
      @out.put(plain_bits, 5)
      @add_noise(count * plain_bits)
      continue
    }

    low_bits = @rng.below((1 << width) - 1)
    @out.put(low_bits, width)
    for _ in 0..count {
      @out.unary(u32(@rng.below(if @rng.below(20) == 0 { 200 } else { 3 })))
      @add_noise(low_bits)
    }
  }
}
