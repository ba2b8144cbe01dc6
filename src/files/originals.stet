// What a cut is made from, and whether deleting a folder would take any of it along.
import cli
import io
import ../concert { Concert }
import ../problem { problem }
import ./audio_paths { as_path }

// The running order, the sheets, and the concert that was read from them, with its recordings.
pub data Originals { order: cli.File, sheets: [cli.File], concert: read Concert }

// Returns the first of the files that really lies in the folder or below it.
internal fn Originals.first_inside(self, folder: Path) -> Path? {
  claim if succeeds and result is none {
    is_spared(folder, @order.path())
      and every file in @sheets { is_spared(folder, file.path()) }
      and every recording in @concert.recordings { is_spared(folder, as_path(recording.path)) }
  }

  if holds(folder, @order.path()) { return @order.path() }
  for file in @sheets {
    if holds(folder, file.path()) { return file.path() }
  }

  for recording in @concert.recordings {
    if holds(folder, as_path(recording.path)) { return as_path(recording.path) }
  }

  none
}

spec fn is_spared(folder: Path, path: Path) -> Bool {
  is_at_hand(path) returned false or io.is_within(path, folder) returned false
}

fn holds(folder: Path, path: Path) -> Bool {
  claim if succeeds and not result { is_spared(folder, path) }

  (is_at_hand(path) and io.is_within(path, folder)) catch e { fail problem(e.unquoted()) }
}

// A recording that has a --length may be missing, or out of our reach. Any other failure, as of the
// disk, doesn't show that it isn't there.
fn is_at_hand(path: Path) -> Bool {
  stat = io.stat(path) catch io.Error { reason: :denied | :invalid, .. } { none }
  if stat is none { return false }

  // Something may be there and yet in no folder, as when /dev/fd/63 is a pipe.
  _ = io.real_path(path) catch io.Error { reason: :missing | :denied, .. } { return false }
  true
}
