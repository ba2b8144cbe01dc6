// Reads a FLAC file's header, and checks that the file has all of its sound, and no more. It's
// compressed, so its size doesn't tell us. RFC 9639 has the format, and calls a block a frame.
import crc
import cursor
import cursor/bits

pub fn is_flac(start: [u8]) -> Bool { start.starts_with("fLaC") }

// What a file's header says of its sound. `depth` is how many bits a sample has for each channel.
pub data Stream { samples: Int, rate: Int, block_size: u16, depth: Int }

// This is as much of the start of a file as `Stream.new` needs.
pub const header_bytes = 26

pub fn Stream.new(start: [u8]) -> Stream {
  // `packed` has the rate in 20 bits, the channels in 3, their depth in 5, and the samples in 36.
  (some(block_size), some(packed)) =
    (start.be16(10), start.be64(18)) else panic("the caller read `header_bytes`")
  Stream {
    samples: Int(packed & 0xf_ffff_ffff),
    rate: Int(packed >> 44),
    block_size,
    depth: Int((packed >> 36) & 0x1f) + 1,
  }
}

// A block of samples is no larger than 65,535 of them for 8 channels of 32 bits.
const max_block_bytes = 3_000_000

// A header and a block each end with their checksum, so the checksum of all of either is zero.
const header_checksum = crc.HighCrc.of(0x07, 8)
const block_checksum = crc.HighCrc.of(0x8005, 16)

// Some programs add an ID3v1 tag, though it isn't part of the format.
const tag_bytes = 128

// The blocks have to be in order, and the file has to end with the one that has the last sample.
// Damage before that is passed over. `read(at, count)` returns that many of the file's bytes.
pub fn Stream.fills<E>(self, file_size: Size, read: fn(Int, Int) -> List<u8>? fails E) -> Bool {
  // This saves reading through most files that were cut short.
  count = min(file_size, max_block_bytes)
  if not (read(file_size - count, count) is some(ending) and @has_last_header(ending)) {
    return false
  }

  var at = first_block_at(read) else return false
  var window = List<u8>(), window_at = at, next_sample = 0, misread_bytes = 0
  while at < file_size {
    window_end = window_at + window.size
    if window_end < min(at + max_block_bytes, file_size) {
      window.remove_range(0, at - window_at)
      window.append(
        read(window_end, min(max_block_bytes, file_size - window_end)) else return false
      )
      window_at = at
    }

    bytes = window[at - window_at..]
    var reader = bits.reader(bytes)
    block = @read_block(bytes, edit reader) else {
      // A file can be made of nothing but false starts, each of which is slow to rule out.
      misread_bytes += reader.position / 8
      if misread_bytes > file_size + max_block_bytes { return false }
      at += 1 + bytes[1..].find_or_end(0xff)
      continue
    }

    size = reader.position / 8
    at += size
    if block.first < next_sample { return false }
    next_sample = block.end()
    if next_sample >= @samples {
      has_tag = file_size - at == tag_bytes and bytes[size..].starts_with("TAG")
      return next_sample == @samples and (at == file_size or has_tag)
    }
  }

  false
}

fn Stream.has_last_header(self, ending: [u8]) -> Bool {
  var start = 0
  while @next_header(ending, start) is some((at, block)) {
    if block.end() == @samples { return true }
    start = at + 1
  }

  false
}

// After "fLaC", each piece of metadata begins with whether it's the last, its kind and its size.
fn first_block_at<E>(read: fn(Int, Int) -> List<u8>? fails E) -> Int? {
  var at = 4
  loop {
    header = try read(at, 4)?.be32(0)
    at += 4 + Int(header & 0xff_ffff)
    if header >> 31 == 1 { return at }
  }
}

// It has `size` samples, from number `first`. `depths` has the bits that each channel takes.
data Block { first: Int, size: Int, depths: List<Int> }

fn Block.end(self) -> Int { @first + @size }

// `reader` is at the start of `bytes`. Returns none unless a whole, undamaged block begins there.
fn Stream.read_block(self, bytes: [u8], edit reader: bits.Reader) -> Block? {
  {
    block = try @read_header(edit reader)

    // Nothing says how many bytes a block has. Usually the next one's header shows us.
    if @next_header(bytes, reader.position / 8) is some((size, next))
        and next.first == block.end() < @samples
        and block_checksum.update_raw(0, bytes[..size]) == 0 {
      reader.skip(size * 8 - reader.position)
      return block
    }

    // Otherwise we have to go through its sound, which is exact but several times slower.
    for depth in block.depths {
      if not skip_channel(edit reader, block.size, depth) { return none }
    }

    _ = reader.align()
    reader.skip(16)
    if block_checksum.update_raw(0, reader.bytes_read()) == 0 { block } else { none }
  } catch cursor.Error(_) {
    none
  }
}

// Returns the first thing from `start` on that looks like a block's header, and where it is.
fn Stream.next_header(self, bytes: [u8], start: Int) -> (Int, Block)? {
  var at = start
  while bytes[at..].find(0xff) is some(skipped) {
    at += skipped
    var reader = bits.reader(bytes[at..])
    header = @read_header(edit reader) catch cursor.Error(_) { none }
    if header is some(block) { return (at, block) }
    at += 1
  }

  none
}

fn Stream.read_header(self, edit reader: bits.Reader) -> Block? {
  // We only look at the marker, so that bytes that plainly aren't a block don't count as misread.
  if reader.peek() >> 48 is not 0xfff8 | 0xfff9 { return none }
  is_numbered_by_sample = reader.unsigned(16) == 0xfff9
  size_code = reader.unsigned(4)
  rate_code = reader.unsigned(4)
  channel_code = reader.unsigned(4)
  depth = match reader.unsigned(3) {
    0 => @depth
    1 => 8
    2 => 12
    4 => 16
    5 => 20
    6 => 24
    7 => 32
    else => return none
  }

  depths = try channel_depths(channel_code, depth)
  reader.skip(1)
  number = try read_number(edit reader)
  size = match size_code {
    0 => return none
    1 => 192
    2..=5 => 144 << size_code
    6 => reader.unsigned(8) + 1
    7 => reader.unsigned(16) + 1
    else => 1 << size_code
  }

  reader.skip(match rate_code {
    12 => 8
    13 | 14 => 16
    else => 0
  })

  reader.skip(8)
  if header_checksum.update_raw(0, reader.bytes_read()) != 0 { return none }
  Block { first: if is_numbered_by_sample { number } else { number * @block_size }, size, depths }
}

// One of two channels may be stored as their difference, which takes one more bit.
fn channel_depths(code: Int, depth: Int) -> List<Int>? {
  match code {
    0..=7 => List.filled(code + 1, depth)
    8 | 10 => [depth, depth + 1]
    9 => [depth + 1, depth]
    else => none
  }
}

// The number is coded as a character is in UTF-8, but may have up to 36 bits.
fn read_number(edit reader: bits.Reader) -> Int? {
  first = u8(reader.unsigned(8))
  byte_count = (~first).leading_zeros()
  if byte_count == 1 or byte_count > 7 { return none }

  var number = Int(first) & (0x7f >> byte_count)
  for _ in 1..byte_count { number = number * 64 + (reader.unsigned(8) & 0x3f) }
  number
}

// Returns false if the bits make no sense as `size` samples of one channel.
fn skip_channel(edit reader: bits.Reader, size: Int, depth: Int) -> Bool {
  coding = reader.unsigned(7)
  unused_bits = if reader.unsigned(1) == 1 { reader.unary() + 1 } else { 0 }
  stored_bits = depth - unused_bits
  if stored_bits <= 0 { return false }

  // A predictor begins with `order` plain samples, and then has the error in each prediction.
  match coding {
    0 => reader.skip(stored_bits)
    1 => reader.skip(stored_bits * size)
    8..=12 => {
      order = coding - 8
      reader.skip(stored_bits * order)
      return skip_errors(edit reader, size, order)
    }
    32..=63 => {
      order = coding - 31
      reader.skip(stored_bits * order)
      coefficient_bits = reader.unsigned(4) + 1
      reader.skip(5 + coefficient_bits * order)
      return skip_errors(edit reader, size, order)
    }
    else => return false
  }

  true
}

// The errors come in parts. Each has a parameter for Rice's code, or else all ones and a plain
// size.
fn skip_errors(edit reader: bits.Reader, size: Int, order: Int) -> Bool {
  parameter_bits = 4 + reader.unsigned(2)
  parts = 1 << reader.unsigned(4)
  if parameter_bits > 5 or size % parts != 0 or size / parts < order { return false }

  for part in 0..parts {
    count = size / parts - if part == 0 { order } else { 0 }
    low_bits = reader.unsigned(parameter_bits)
    if low_bits == (1 << parameter_bits) - 1 {
      reader.skip(reader.unsigned(5) * count)
      continue
    }

    for _ in 0..count {
      _ = reader.unary()
      reader.skip(low_bits)
    }
  }

  true
}
