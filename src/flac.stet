// Checks that a FLAC file is all there. It's compressed, so its size doesn't tell us.
import crc
import cursor

// The last block of samples is no larger than 65,535 of them for 8 channels of 32 bits.
pub const max_ending_bytes = 3_000_000

const block_checksum = crc.HighCrc.of(0x8005, 16)

// Some programs add an ID3v1 tag, though it isn't part of the format.
const tag_bytes = 128

// `ending` is the file's last bytes. They have to end with a whole block, which has to end at the
// last of the `samples` that the file's header promises. `block_size` is from that header too.
pub fn is_complete(ending: [u8], samples: Int, block_size: u16) -> Bool {
  has_tag = ending.size >= tag_bytes and ending.last_items(tag_bytes).starts_with("TAG")
  blocks = if has_tag { ending[..ending.size - tag_bytes] } else { ending }
  for at in reverse 0..blocks.size {
    end = block_end(blocks[at..], block_size) catch cursor.Error(_) { continue }

    // A block ends with its checksum, so the checksum of all of it is zero.
    if end == samples { return block_checksum.update_raw(0, blocks[at..]) == 0 }
  }

  false
}

// If these bytes begin like a block, returns how many samples there are up to its end.
fn block_end(bytes: [u8], block_size: u16) -> Int? {
  var header = cursor.new(bytes)
  marker = header.be16()
  if marker is not 0xfff8 | 0xfff9 { return none }

  size_code = Int(header.be16() >> 12)
  number = try read_number(edit header)
  size = match size_code {
    0 => return none
    1 => 192
    2..=5 => 144 << size_code
    6 => Int(header.u8()) + 1
    7 => Int(header.be16()) + 1
    else => 1 << size_code
  }

  is_numbered_by_sample = marker == 0xfff9
  size + if is_numbered_by_sample { number } else { number * block_size }
}

// The number is coded as a character is in UTF-8, but may have up to 36 bits.
fn read_number(edit header: cursor.Cursor) -> Int? {
  first = header.u8()
  byte_count = (~first).leading_zeros()
  if byte_count == 1 or byte_count > 7 { return none }

  var number = Int(first) & (0x7f >> byte_count)
  for _ in 1..byte_count { number = number * 64 + Int(header.u8() & 0x3f) }
  number
}
