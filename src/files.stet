// All of the program's reading and writing of files.
import cli
import file_trees
import io
import system
import ./concert { AudioFile, Concert, Source }
import ./encoding
import ./frames { Frames }
import ./problem { problem }
import ./sheet

pub fn read_text(path: Path) -> Text {
  bytes = io.read(path) catch e { fail problem(e.unquoted()) }
  encoding.decode(bytes) catch e { fail e.at(path.display()) }
}

// `lengths` has the lengths that the user gave, by the audio files' paths.
pub fn read_concert(sheets: [cli.File], lengths: Map<Text, Frames>) -> Concert {
  var sources = List<Source>()
  for file in sheets { sources.push(read_source(file, lengths)) }
  whole = Concert(sources)
  for path, _ in lengths {
    if not whole.recordings.any(recording => recording.path == path) {
      fail problem("--length names {path}, which isn't in any of the sheets")
    }
  }

  whole
}

fn read_source(file: cli.File, lengths: Map<Text, Frames>) -> Source {
  text = read_text(file.path())
  parsed = sheet.parse(text) catch e { fail e.at(file.text()) }
  folder = file.setting().parent_folder()
  var audio_files = List<AudioFile>()
  for name in parsed.files {
    path = audio_path(folder, name)
    length = lengths.get(path) else fail problem(
      "can't tell how long {path} is. Give its length by --length \"{path}=MM:SS:FF\""
    )

    audio_files.push(AudioFile { path, length })
  }

  Source { path: file.text(), sheet: parsed, files: audio_files }
}

// A sheet names its audio from its own folder. Two sheets in different folders may well use the
// same name, so we name it from the working folder.
fn audio_path(folder: Str, name: Str) -> Text {
  is_absolute = name.get(0) is some('/' | '\\') or name.get(1) == ':'
  if is_absolute { return name }
  relative = name.replace("\\", "/")
  if folder == "." { relative } else { "{folder.trim_suffix("/")}/{relative}" }
}

// The folder appears with both files or not at all, and never replaces anything.
pub fn save(folder: Path, sheet_text: Str, ranges_text: Str) {
  // The save would refuse too, but for some names, such as `.`, it gives a confusing reason.
  is_taken = holds_anything(folder) catch e { fail problem(e.unquoted()) }
  if is_taken {
    fail problem("{folder} already exists. --out has to name a new or empty folder")
  }

  options = system.TreeOptions {
    max_total_bytes: Size.largest(),
    mode: 0o666,
    allow_empty_target: true,
  }

  file_trees.save_tree_with(folder, options, (edit tree) => {
    tree.add_file("recut.cue", add => add(sheet_text))
    tree.add_file("ranges.csv", add => add(ranges_text))
  }) catch e {
    fail problem("can't make the new folder {folder}: {e.reason}")
  }
}

fn holds_anything(path: Path) -> Bool {
  stat = io.stat(path) else return false
  stat.kind is not :folder or not io.list_names(path).is_empty()
}
