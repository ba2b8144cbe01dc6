// The audio files that the new sheet names, and how to copy their samples.
import system
import ./concert { Concert }
import ./fades { Envelope }
import ./frames { Frames }
import ./plan { Plan }
import ./problem { problem }
import ./ranges { Range }
import ./wav { Sound }

// A recording that we can copy from. `stat` is from when its header was read.
pub data Input { path: Text, stat: system.Stat, sound: Sound }

// A range, the recording that it's from, and how its track fades.
data Piece { input: Input, range: Range, envelope: Envelope }

pub type NewFile { pub readonly name: Text, pieces: List<Piece> }
  // Whichever recording a sample is from, the file's header says rightly how to play it.
  claim @pieces.size > 0 and every piece in @pieces {
    piece.input.sound.format.sampling == @pieces[0].input.sound.format.sampling
  }

// `inputs` has each recording that a range uses, by its position in the concert.
pub fn assemble(
  recut: Plan,
  whole: Concert,
  inputs: Map<Size, Input>,
  fade: Frames,
) -> List<NewFile> {
  proved require every placed in recut.placements { fades.is_whole(placed, whole) }

  var files = List<NewFile>()
  for at, placed in recut.placements {
    envelope = fades.envelope(recut.placements, at, whole, fade)
    target = placed.track.start.file
    for range in placed.ranges {
      input = inputs.get(range.recording) else panic("each range's recording has been looked at")
      piece = Piece { input, range, envelope }
      if target == files.size {
        files.push(NewFile { name: recut.sheet.files[target], pieces: [piece] })
      } else {
        files[target].add(piece)
      }
    }
  }

  files
}

fn NewFile.add(edit self, take piece: Piece) {
  first = @pieces[0].input
  if piece.input.sound.format.sampling != first.sound.format.sampling {
    fail problem("{first.describe()} and {piece.input.describe()} can't both go into {@name}")
  }

  @pieces.push(piece)
}

fn Input.describe(self) -> Text { "{@path} ({@sound.format.sampling.describe()})" }

// Passes the whole file to `add`, and holds only about `block_bytes` of it at a time.
// `read(input, at, count)` returns that many of a recording's bytes.
pub fn NewFile.write<E>(
  self,
  read: fn(Input, Int, Int) -> List<u8> fails E,
  add: fn([u8]) fails E,
  block_bytes: Int = 1 << 20,
) {
  format = @pieces[0].input.sound.format
  samples_per_frame = format.sampling.samples_per_frame()
  bytes_per_sample = format.sampling.bytes_per_sample()
  block_samples = block_bytes.ceil_div(bytes_per_sample)
  samples = @pieces.sum(piece => piece.range.end - piece.range.start) * samples_per_frame

  add(format.header(samples))
  for piece in @pieces {
    (start, end) = (piece.range.start * samples_per_frame, piece.range.end * samples_per_frame)
    for first in start..end by block_samples {
      at = piece.input.sound.at + first * bytes_per_sample
      var block = read(piece.input, at, min(block_samples, end - first) * bytes_per_sample)
      in_new_file = piece.range.at * samples_per_frame + (first - start)
      piece.envelope.apply(edit block, in_new_file, format.sampling)
      add(block)
    }
  }

  add(format.padding(samples))
}
