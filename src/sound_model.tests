// Gives real samples to the frames of a `Model`, and works out the WAV files that `--audio` should
// write. Like that model, it calls none of the program's code.
import random
import ./model { Model }
import ./samples { chunk, extensible, plain_format, wav_file }

pub table Depth | tag: Int | bytes: Int {
  eight         | 1        | 1
  sixteen       | 1        | 2
  twenty_four   | 1        | 3
  thirty_two    | 1        | 4
  float         | 3        | 4
}

pub type Few = Int where 1 <= it <= 3

// The seed settles the sound, and all that differs from one recording to the next.
pub data Recorder { depth: Depth, channels: Few, samples_per_frame: Few, seed: u8 }

// `spare_samples` follow the last whole frame.
data Take { format: List<u8>, sound: List<u8>, frames: Int, spare_samples: Int, has_length: Bool }

pub type SoundModel { recorder: Recorder, takes: Map<Text, Take> }

pub fn SoundModel.new(concert: Model, recorder: Recorder) -> SoundModel {
  var rng = random.new(recorder.seed), takes = Map<Text, Take>()
  bits = recorder.depth.bytes * 8
  plain = plain_format(recorder.depth.tag, recorder.channels, recorder.samples_per_frame * 75, bits)
  for at, frames in concert.lengths {
    spare_samples = rng.below(recorder.samples_per_frame)
    size = (frames * recorder.samples_per_frame + spare_samples) * recorder.channels * bits / 8
    takes["{at}.wav"] = Take {
      format: if rng.below(2) == 0 { plain } else { extensible(plain, bits, u32(at)) },
      sound: List.filled_by(size, _ => u8(rng.below(256))),
      frames,
      spare_samples,
      has_length: size == 0 or rng.below(3) == 0,
    }
  }

  SoundModel { recorder, takes }
}

// Each has a recorder's notes, both before its sound and after it.
pub fn SoundModel.recordings(self) -> List<(Text, List<u8>)> {
  notes = chunk("LIST", 3, "abc\0")
  @takes.map((name, recorded) => {
    body = concat(["WAVE", notes, wav_file(recorded.format, recorded.sound)[12..], notes])
    (name, chunk("RIFF", u32(body.size), body))
  })
}

pub fn SoundModel.length_options(self) -> Text {
  @takes
    .filter_map((name, recorded) => {
      if recorded.has_length { "--length {name}={model.time(recorded.frames)}" } else { none }
    })
    .join(" ")
}

fn SoundModel.recording(self, name: Str) -> read Take {
  @takes.get(name) else panic("every frame is from a recording")
}

pub fn SoundModel.new_file(self, concert: Model, name: Str) -> List<u8> {
  frames = concert.new_audio.get(name) else panic("it's one of the concert's new files")
  size = @recorder.samples_per_frame * @recorder.channels * @recorder.depth.bytes
  var sound = List<u8>()
  for (source, frame) in frames {
    sound.extend(@recording(source).sound[frame * size..][..size])
  }

  wav_file(@recording(frames[0].0).format, sound)
}

fn number_of(name: Str) -> Int {
  name.trim_suffix(".wav").to_int() else panic("it's like 0.wav")
}

pub fn SoundModel.warnings(self, concert: Model) -> Text {
  var text = ""
  for track in concert.played {
    sources = track.song.frames().map(((name, _)) => number_of(name))
    for name, recorded in @takes {
      number = number_of(name)
      heard = sources.count(source => source <= number)
      runs_on = 0 < heard < sources.size
        and concert.sheet_of_file[number] == concert.sheet_of_file[number + 1]
      if runs_on and not recorded.has_length and recorded.spare_samples > 0 {
        lost = "{recorded.spare_samples} sample{if recorded.spare_samples == 1 { "" } else { "s" }}"
        text.add("recut: warning: {track.file} may click at {model.time(track.start + heard)}, ")
        text.add("where it leaves out {lost} from the end of {name}\n")
      }
    }
  }

  text
}
