// Reads the sheets and the running order, and finds out how long each recording is.
import cli
import io
import system
import ../audio { Length }
import ../concert { AudioFile, Concert, Source }
import ../encoding
import ../frames { Frames }
import ../problem { problem }
import ../sheet
import ./audio_paths { as_path, audio_path, names_in, open_if_ends_inside, open_if_never_outside }

pub fn read_text(path: Path) -> Text {
  bytes = io.read(path) catch e { fail problem(e.unquoted()) }
  text = encoding.decode(encoding.without_end_mark(bytes)) catch e { fail e.at(path.display()) }
  encoding.with_plain_line_breaks(text)
}

// A recording has no --length, and we can't tell how long it is.
pub data Unmeasured { path: Text, reason: Text }

// `lengths` has the lengths that the user gave, by the audio files' paths. We measure the rest.
pub fn read_concert(sheets: [cli.File], lengths: Map<Text, Frames>) -> Concert {
  var sources = List<Source>(), seen = Map<Identity, Text>()
  for file in sheets { sources.push(read_source(file, lengths, edit seen)) }

  whole = Concert(sources)
  for path, _ in lengths {
    if not whole.recordings.any(recording => recording.path == path) {
      fail problem("--length names {path}, which isn't in any of the sheets")
    }
  }

  whole
}

// This is the same for one file, however its path is spelled. A file that isn't at hand can only be
// known by the names in its path.
type Identity = on_disk(device: Int, inode: Int) | absent(is_absolute: Bool, names: List<Text>)

// `seen` has the path of each audio file so far.
fn read_source(
  file: cli.File,
  lengths: Map<Text, Frames>,
  edit seen: Map<Identity, Text>,
) -> Source {
  text = read_text(file.path())
  parsed = sheet.parse(text) catch e { fail e.at(file.text()) }
  folder = file.setting().parent_folder()
  if folder.exact_bytes().utf8() is none {
    fail problem("its folder's name isn't UTF-8, so the list of ranges couldn't name its audio")
      .at(file.text())
  }

  var audio_files = List<AudioFile>()
  for name in parsed.files {
    path = audio_path(folder, name)
    (length, identity) = if lengths.get(path) is some(given) {
      check_length(given, path, folder)
      (Length { frames: given, spare_samples: 0 }, identify(path))
    } else {
      measure(folder, name) catch e { fail Unmeasured { path, reason: e.message } }
    }

    if seen.put(identity, path) is some(other) and other != path {
      fail problem("{other} is used twice, the second time as {path}")
    }

    audio_files.push(AudioFile { path, length: length.frames, spare_samples: length.spare_samples })
  }

  Source { path: file.text(), sheet: parsed, files: audio_files }
}

// Looks a file up without opening it. --length is also for files that we can't reach, whatever the
// reason is.
fn identify(typed_path: Str) -> Identity {
  found = io.stat(as_path(typed_path)) catch _ { none }
  stat = found else return :absent(typed_path.starts_with("/"), names_in(typed_path))
  :on_disk(stat.device, stat.inode)
}

// A length is trusted if we can't tell what its file holds, whatever the reason is.
fn check_length(given: Frames, typed_path: Str, folder: system.Setting) {
  most = capacity(as_path(typed_path), "{folder}") catch _ { return }
  if given > most {
    (typed, held) = (frames.format(given), frames.format(most))
    fail problem("the --length of {typed_path} is {typed}, but it holds at most {held}")
  }
}

fn capacity(path: Path, folder: Path) -> Frames {
  file = open_if_ends_inside(folder, path)
  audio.capacity(file.size(), (at, count) => file.read_exact(at, count))
}

fn measure(folder: system.Setting, name: Str) -> (Length, Identity) {
  {
    file = open_if_never_outside(folder, name)
    stat = file.stat()
    length = audio.length(file.size(), (at, count) => file.read_exact(at, count))
    (length, Identity.on_disk(stat.device, stat.inode))
  } catch io.Error(e) {
    fail problem("{e.reason}")
  }
}
