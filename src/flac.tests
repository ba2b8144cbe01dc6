import codec
import random
import ./audio { Length, length_of, measure }
import ./flac_model { Flac }
import ./frames
import ./problem { Problem }
import ./sample_flac { FlacFormat, flac_block, flac_file, flac_header, steady_sound }

fn measured(bytes: [u8]) -> Int? {
  measure(bytes) catch Problem(_) { none }
}

const id3_tag = "TAG".pad_end(128)

test "reads a FLAC file's length" {
  // 44,100 Hz, 16-bit stereo, and 88,200 samples.
  bits: u64 = 0x0ac4_42f0_0001_5888
  header = concat(["fLaC", [0x80, 0, 0, 34], [0x10, 0, 0x10, 0], [0; 6], bits.be_bytes(), [0; 16]])
  earlier_blocks = List.filled(each(0, 4_000_000), u8(0xff))
  tag = each("", "TAG".pad_end(128))
  expect measure(concat([header, earlier_blocks, flac_block(21, 2184, false), tag])) == 150
}

// The first example in RFC 9639, which has one sample.
fn smallest_flac() -> List<u8> {
  metadata = "664c6143800000221000100000000f00000f0ac442f0000000013e84b41807dc690307586a3dad1a2e0f"
  codec.from_hex("{metadata}fff869180000bf0358fd03128baa9a") else panic("it's hex")
}

// The other two examples have predictors, and the first of them is from the reference encoder.
const examples_in_rfc: List<(Text, Int)> = [
  (
    """
      664c614300000022001000100000170000440ac442f000000013d5b0564975e98b8d8b930422757b8103
      03000012000000000000000000000000000000000010
      0400003a200000007265666572656e6365206c6962464c414320312e332e33203230313930383034
      010000000e0000005449544c453dd7a9d79cd795d79d81000006000000000000
      fff86998000f9912086701623d1442998f5df70d6fe00c17caeb21000ee7a77a24a1590c1217b603097b
      784faa9a33d285e070ad5b1b4851b4010d99d2cd1a68f1e6b810
      fff869180102a402c382c40bc14a03ee48dd03b67c1330
      """,
    19,
  ),
  (
    """
      664c6143800000221000100000001f00001f07d0007000000018f8f9e396f5cbcfc6dc807f9977906b32
      fff868020017e944004f6f313d1047d227cb6d090831452bdc2822228057a3
      """,
    24,
  ),
]

test "the format's own examples are measured, but not with a block more" {
  (hex, samples) = each(examples_in_rfc)
  bytes = codec.from_hex(hex.replace("\n", "")) else panic("it's hex")
  expect length_of(bytes) == Length { frames: 0, spare_samples: samples }
  for block in hex.split_text("fff8").list()[1..] {
    more = codec.from_hex("fff8{block.replace("\n", "")}") else panic("it's hex")
    expect measured(bytes + more) is none
  }
}

test "a FLAC file that's cut short gives no length" {
  expect measure(smallest_flac()) == 0
  expect measure(smallest_flac()[..each(42, 56)]) fails Problem {
    message: "it doesn't end where its header says",
  }
}

test "a whole FLAC file is measured, however its sound is stored" (seed: u16) {
  file = Flac(seed)
  expect measured(concat([file.bytes(), each("", id3_tag)])) == file.samples / 10
}

test "damage before a FLAC file's last block isn't noticed" (seed: u16, at: u16, byte: u8) {
  var file = Flac(seed)
  if file.blocks.size == 1 { return }
  edit block = file.blocks[Int(at) % (file.blocks.size - 1)]
  if each(true, false) { block[Int(at) % block.size] = byte } else { block.clear() }
  expect measured(file.bytes()) == file.samples / 10
}

// Ways for a FLAC file to hold more than its header counts.
type Excess =
  | joined_to_itself
  | joined_after_a_tag
  | joined_to_another(seed: u16)
  | joined_when_cut_short
  | repeats_a_block
  | repeats_all_blocks
  | counts_too_few
  | padded(zeros: u8)
  | followed_by(first: u8, rest: List<u8>)

// `at` is one of the file's blocks.
fn Excess.added_to(self, file: Flac, at: Int) -> List<u8> {
  whole = file.bytes()
  match self {
    :joined_to_itself => whole + whole
    :joined_after_a_tag => concat([whole, id3_tag, whole])
    :joined_to_another(seed) => whole + Flac(seed).bytes()
    :joined_when_cut_short => Flac { ..file, blocks: copy file.blocks[..=at] }.bytes() + whole
    :repeats_a_block => Flac { ..file, blocks: file.blocks[..=at] + file.blocks[at..] }.bytes()
    :repeats_all_blocks => Flac { ..file, blocks: file.blocks + file.blocks }.bytes()
    :counts_too_few => concat([whole[..22], u32(file.starts[at]).be_bytes(), whole[26..]])
    :padded(zeros) => whole + List.filled(Int(zeros) + 1, u8(0))
    :followed_by(first, rest) => concat([whole, [first], rest])
  }
}

test "a FLAC file that holds more than its header counts is never measured" (
  seed: u16,
  excess: Excess,
) {
  file = Flac(seed)
  bytes = excess.added_to(file, each(0..file.blocks.size))
  expect measured(concat([bytes, each("", id3_tag)])) is none
}

const cd = FlacFormat { rate: 44_100, channels: 2, bits: 16 }

// Noise can't be compressed, so each channel's samples are stored as they are.
fn noisy_flac(blocks: Int, block_size: u16, format: FlacFormat) -> List<u8> {
  var rng = random.new(1), sound = List<u8>()
  for _ in 0..format.channels {
    sound.push(2)
    for _ in 0..Int(block_size) * format.bits / 8 { sound.push(u8(rng.below(256))) }
  }

  flac_file(blocks * block_size, block_size, false, format, sound)
}

test "a FLAC file of noise is measured" {
  expect frames.format(measure(noisy_flac(147, 4096, cd))) == "00:13:49"
}

test "a FLAC file that ends with the largest block is measured" {
  expect measure(noisy_flac(1, 65_535, FlacFormat { rate: 65_535, channels: 8, bits: 32 })) == 75
}

test "a FLAC file's sound may look like blocks, or like a tag" {
  format = FlacFormat { rate: 750, channels: 1, bits: 8 }
  inner = each(flac_file(500, 250, false, format), copy "TAG".pad_end(126).bytes)
  sound = concat([[2], List.filled(250 - inner.size, u8(0)), inner])
  expect measure(flac_file(500, 250, false, format, sound)) == 50
}

test "a FLAC file of nothing but false starts is given up on" {
  false_start = flac_block(0, 65_535, false, cd, [2])
  blocks = List.filled(100_000, false_start).flat_map(block => block)
  last_block = flac_block(1, 1, false, cd, steady_sound + steady_sound)
  expect measured(concat([flac_header(65_536, 65_535, cd), blocks, last_block])) is none
}

test "a two-hour FLAC file is measured" {
  bytes = flac_file(44_100 * 7200, 4096, false, cd, steady_sound + steady_sound)
  expect frames.format(measure(bytes)) == "120:00:00"
}

// The earlier blocks are too many to build, and aren't missed.
test "every bit of a FLAC file's count of samples is read" {
  samples = (1 << each(1..=36)) - 1
  header = flac_header(samples, 4096, FlacFormat { rate: 75, channels: 1, bits: 16 })
  size = samples % 4096
  last_block = each(flac_block(samples / 4096, size, false), flac_block(samples - size, size, true))
  expect measure(header + last_block) == samples
}

test "a damaged FLAC file doesn't cause a panic" (seed: u16, changes: List<(u16, u8)>) {
  var bytes = Flac(seed).bytes()
  for (at, byte) in changes { bytes[Int(at) % bytes.size] = byte }
  _ = measured(bytes)
}
