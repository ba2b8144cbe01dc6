// Reads the recordings' sound, for --audio.
import io
import ../audio
import ../new_audio { Input }
import ../plan { Plan }
import ../problem { Problem, problem }
import ./audio_paths { as_path, open_if_ends_inside }
import ./originals { Originals }

// Returns each recording that a range uses, by its position in the concert.
pub fn read_inputs(originals: Originals, recut: Plan) -> Map<Size, Input> {
  var inputs = Map<Size, Input>()
  for range in recut.placements.flat_map(placed => placed.ranges) {
    if inputs.has(range.recording) { continue }
    recording = originals.concert.recordings[range.recording]
    folder = originals.sheets[recording.sheet].setting().parent_folder()
    inputs[range.recording] = read_input(recording.path, "{folder}")
  }

  inputs
}

fn read_input(path: Str, folder: Path) -> Input {
  {
    file = open_if_ends_inside(folder, as_path(path))
    stat = file.stat()
    Input { path, stat, sound: audio.find_sound((at, count) => file.read_exact(at, count)) }
  } catch e {
    fail match e {
      Problem(reason) => cannot_copy(path, reason.message)
      io.Error(failure) => cannot_copy(path, "{failure.reason}")
    }
  }
}

// The file is opened for each block, as a concert may have more recordings than can be open at
// once.
internal fn read_block(input: Input, at: Int, count: Int) -> List<u8> {
  {
    file = io.open(as_path(input.path))
    block = file.read_exact(at, count) else fail cannot_copy(input.path, "it ends too soon")

    // The inode isn't compared, because on a recorder's FAT card it can change by itself.
    stat = file.stat()
    if stat.size != input.stat.size or stat.modified != input.stat.modified {
      fail cannot_copy(input.path, "it changed while it was being read")
    }

    block
  } catch io.Error(e) {
    fail cannot_copy(input.path, "{e.reason}")
  }
}

fn cannot_copy(path: Str, reason: Str) -> Problem { problem("can't copy from {path}: {reason}") }
