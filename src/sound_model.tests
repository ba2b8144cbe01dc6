// Gives real samples to the frames of a `Model`, and works out the WAV files that `--audio` should
// write. Like that model, it calls none of the program's code.
import random
import ./model { Model, Song, Sound }
import ./sample_wav { chunk, extensible, plain_format, wav_file, with_used_bits }

pub table Depth | tag: Int | bytes: Int {
  eight         | 1        | 1
  sixteen       | 1        | 2
  twenty_four   | 1        | 3
  thirty_two    | 1        | 4
  float         | 3        | 4
}

type UnusedBits = Int where 0 <= it <= 7
pub type Few = Int where 1 <= it <= 3

// The seed settles the sound, and all that differs from one recording to the next.
pub data Recorder {
  depth: Depth,
  unused_bits: UnusedBits,
  channels: Few,
  samples_per_frame: Few,
  seed: u8,
}

// `spare_samples` follow the last whole frame.
data Take { format: List<u8>, sound: List<u8>, frames: Int, spare_samples: Int, has_length: Bool }

pub type SoundModel { recorder: Recorder, takes: Map<Text, Take> }

pub fn SoundModel.new(concert: Model, recorder: Recorder) -> SoundModel {
  var rng = random.new(recorder.seed), takes = Map<Text, Take>()
  bits = recorder.depth.bytes * 8
  plain = plain_format(recorder.depth.tag, recorder.channels, recorder.samples_per_frame * 75, bits)
  used_bits = bits - recorder.unused_bits
  for at, frames in concert.lengths {
    spare_samples = rng.below(recorder.samples_per_frame)
    size = (frames * recorder.samples_per_frame + spare_samples) * recorder.channels * bits / 8
    takes["{at}.wav"] = Take {
      format: if rng.below(2) == 0 {
        with_used_bits(plain, used_bits)
      } else {
        extensible(plain, used_bits, u32(at))
      },
      sound: List.filled_by(size, _ => u8(rng.below(256))),
      frames,
      spare_samples,
      has_length: size == 0 or rng.below(3) == 0,
    }
  }

  SoundModel { recorder, takes }
}

// Each has a recorder's notes, both before its sound and after it.
pub fn SoundModel.recordings(self) -> List<(Text, List<u8>)> {
  notes = chunk("LIST", 3, "abc\0")
  @takes.map((name, recorded) => {
    body = concat(["WAVE", notes, wav_file(recorded.format, recorded.sound)[12..], notes])
    (name, chunk("RIFF", u32(body.size), body))
  })
}

pub fn SoundModel.length_options(self) -> Text {
  @takes
    .filter_map((name, recorded) => {
      if recorded.has_length { "--length {name}={model.time(recorded.frames)}" } else { none }
    })
    .join(" ")
}

fn SoundModel.recording(self, name: Str) -> read Take {
  @takes.get(name) else panic("every frame is from a recording")
}

pub fn SoundModel.new_file(self, concert: Model, name: Str, fade: Int) -> List<u8> {
  var samples = List<Sample>()
  for at, track in concert.played {
    if track.file != name { continue }
    song = track.song
    fade_in = if is_splice(concert.played.get(at - 1)?.song, song) { fade } else { 0 }
    fade_out = if is_splice(song, concert.played.get(at + 1)?.song) { fade } else { 0 }
    samples.append(@faded_in(@samples_of(song.introduction), fade_in))
    for section in song.sections { samples.append(@samples_of(section)) }
    samples.append(@faded_in(@samples_of(song.applause).reversed(), fade_out).reversed())
  }

  frames = concert.new_audio.get(name) else panic("it's one of the concert's new files")
  wav_file(@recording(frames[0].0).format, samples.flat_map(sample => sample))
}

fn is_splice(before: Song?, after: Song?) -> Bool {
  (some(first), some(second)) = (before, after) else return true
  second.number != first.number + 1 or second.is_gap_left_out
}

// The bytes of every channel.
type Sample = List<u8>

fn SoundModel.samples_of(self, frames: [Sound]) -> List<Sample> {
  size = @recorder.channels * @recorder.depth.bytes
  per_frame = @recorder.samples_per_frame
  frames.flat_map(((source, frame)) => List.filled_by(per_frame, i => {
    copy @recording(source).sound[(frame * per_frame + i) * size..][..size]
  }))
}

fn SoundModel.faded_in(self, samples: [Sample], fade: Int) -> List<Sample> {
  n = min(fade * @recorder.samples_per_frame, samples.size)
  var faded = copy samples
  for k in 0..n {
    faded[k] = []
    for value in samples[k].chunks(@recorder.depth.bytes) {
      faded[k].append(@recorder.depth.multiply(value, k, n, 1 << @recorder.unused_bits))
    }
  }

  faded
}

// An integer comes out as a multiple of `step`.
fn Depth.multiply(self, value: [u8], k: Int, n: Int, step: Int) -> List<u8> {
  if self is :eight {
    return [u8(128 + (Int(value[0]) - 128) * k / (n * step) * step)]
  }

  if self is :float and value.le32(0) is some(bits) {
    return concat([F32(F64(F32.from_bits(bits)) * F64(k) / F64(n)).bits().le_bytes()])
  }

  var level = Int(i8.wrap(value[@bytes - 1]))
  for byte in reverse value[..@bytes - 1] { level = level * 256 + byte }
  copy u64.wrap(level * k / (n * step) * step).le_bytes()[..@bytes]
}

fn number_of(name: Str) -> Int {
  name.trim_suffix(".wav").to_int() else panic("it's like 0.wav")
}

pub fn SoundModel.warnings(self, concert: Model) -> Text {
  var text = ""
  for track in concert.played {
    sources = track.song.frames().map(((name, _)) => number_of(name))
    for name, recorded in @takes {
      number = number_of(name)
      heard = sources.count(source => source <= number)
      runs_on = 0 < heard < sources.size
        and concert.sheet_of_file[number] == concert.sheet_of_file[number + 1]
      if runs_on and not recorded.has_length and recorded.spare_samples > 0 {
        lost = "{recorded.spare_samples} sample{if recorded.spare_samples == 1 { "" } else { "s" }}"
        text.add("recut: warning: {track.file} may click at {model.time(track.start + heard)}, ")
        text.add("where it leaves out {lost} from the end of {name}\n")
      }
    }
  }

  text
}
