// All of the program's reading and writing of files.
import cli
import file_trees
import io
import system
import ./audio
import ./concert { AudioFile, Concert, Source }
import ./encoding
import ./frames { Frames }
import ./problem { problem }
import ./sheet

pub fn read_text(path: Path) -> Text {
  bytes = io.read(path) catch e { fail problem(e.unquoted()) }
  text = encoding.decode(bytes) catch e { fail e.at(path.display()) }
  encoding.with_plain_line_breaks(text)
}

// `lengths` has the lengths that the user gave, by the audio files' paths. We measure the rest.
pub fn read_concert(sheets: [cli.File], lengths: Map<Text, Frames>) -> Concert {
  var sources = List<Source>(), seen = Map<Identity, Text>()
  for file in sheets { sources.push(read_source(file, lengths, edit seen)) }
  whole = Concert(sources)
  for path, _ in lengths {
    if not whole.recordings.any(recording => recording.path == path) {
      fail problem("--length names {path}, which isn't in any of the sheets")
    }
  }

  whole
}

// This is the same for one file, however its path is spelled. A file that isn't at hand can only be
// known by the names in its path.
type Identity = on_disk(device: Int, inode: Int) | absent(is_absolute: Bool, names: List<Text>)

// `seen` has the path of each audio file so far.
fn read_source(
  file: cli.File,
  lengths: Map<Text, Frames>,
  edit seen: Map<Identity, Text>,
) -> Source {
  text = read_text(file.path())
  parsed = sheet.parse(text) catch e { fail e.at(file.text()) }
  folder = file.setting().parent_folder()
  if folder.exact_bytes().utf8() is none {
    fail problem("its folder's name isn't UTF-8, so the list of ranges couldn't name its audio")
      .at(file.text())
  }

  var audio_files = List<AudioFile>()
  for name in parsed.files {
    path = audio_path(folder, name)
    (length, identity) = if lengths.get(path) is some(given) {
      check_length(given, path, folder)
      (given, identify(path))
    } else {
      measure(folder, name) catch e {
        fail problem("can't tell how long {path} is: {e.message}. Add --length \"{path}=MM:SS:FF\"")
      }
    }

    if seen.put(identity, path) is some(other) and other != path {
      fail problem("{other} is used twice, the second time as {path}")
    }

    audio_files.push(AudioFile { path, length })
  }

  Source { path: file.text(), sheet: parsed, files: audio_files }
}

// A sheet names its audio from its own folder. Two sheets in different folders may well use the
// same name, so we name it from the working folder.
fn audio_path(folder: Str, name: Str) -> Text {
  relative = relative_path(name) else return name
  if folder == "." { relative } else { "{folder.trim_suffix("/")}/{relative}" }
}

// Returns none for an absolute path. The sheet may have been written on Windows.
fn relative_path(name: Str) -> Text? {
  path = name.replace("\\", "/")
  is_on_a_drive = path.bytes is [letter, ':', '/', ..] and letter.is_letter()
  if path.starts_with("/") or is_on_a_drive { return none }
  names_in(path).join("/")
}

// Returns the names in a path, without those that lead nowhere, as in a/./b and a//b.
fn names_in(path: Str) -> List<Text> {
  path.split('/').filter(name => name != "" and name != ".").map(name => "{name}")
}

// The file may be anywhere, so only pass a path that the user has typed after --length.
fn as_path(typed_path: Str) -> Path { system.any_path(typed_path) }

// Looks a file up without opening it. --length is also for files that we can't reach, whatever the
// reason is.
fn identify(typed_path: Str) -> Identity {
  found = io.stat(as_path(typed_path)) catch _ { none }
  stat = found else return :absent(typed_path.starts_with("/"), names_in(typed_path))
  :on_disk(stat.device, stat.inode)
}

// A length is trusted if we can't tell what its file holds, whatever the reason is.
fn check_length(given: Frames, typed_path: Str, folder: system.Setting) {
  found = capacity(as_path(typed_path), "{folder}") catch _ { none }
  if found is some(most) and given > most {
    (typed, held) = (frames.format(given), frames.format(most))
    fail problem("the --length of {typed_path} is {typed}, but it holds at most {held}")
  }
}

// Only a plain file in the sheet's folder is opened. To read a pipe would wait for its writer.
fn capacity(path: Path, folder: Path) -> Frames? {
  stat = try io.stat(path)
  if stat.kind is not :file or not io.is_within(path, folder) { return none }
  file = io.open(path)
  audio.capacity(file.size(), (at, count) => file.read_exact(at, count))
}

// The sheet may be someone else's, so it can only have us open files that are in its own folder.
fn measure(folder: system.Setting, name: Str) -> (Frames, Identity) {
  outside = problem("it isn't inside the sheet's folder")
  relative = relative_path(name) else fail outside
  path = folder.inside(relative) else fail outside
  {
    file = io.open(path)
    stat = file.stat()
    length = audio.length(file.size(), (at, count) => file.read_exact(at, count))
    (length, Identity.on_disk(stat.device, stat.inode))
  } catch io.Error(e) {
    fail problem("{e.reason}")
  }
}

// The folder appears with both files or not at all, and never replaces anything.
pub fn save(folder: Path, sheet_text: Str, ranges_text: Str) {
  claim never uses files except [
    files.read,
    file_trees.save_tree_with,
    file_trees.TreeWriter.add_file,
  ]
  claim before file_trees.save_tree_with(target, tree_options, _) {
    target == folder and not tree_options.replace_target
  }

  claim if succeeds { file_trees.save_tree_with returned _ }

  // The save would refuse too, but for some names, such as `.`, it gives a confusing reason.
  is_taken = holds_anything(folder) catch e { fail problem(e.unquoted()) }
  if is_taken {
    fail problem("{folder} already exists. --out has to name a new or empty folder")
  }

  options = system.TreeOptions {
    max_total_bytes: Size.largest(),
    mode: 0o666,
    allow_empty_target: true,
  }

  file_trees.save_tree_with(folder, options, (edit tree) => {
    tree.add_file("recut.cue", add => add(sheet_text))
    tree.add_file("ranges.csv", add => add(ranges_text))
  }) catch e {
    fail problem("can't make the new folder {folder}: {e.reason}")
  }
}

fn holds_anything(path: Path) -> Bool {
  stat = io.stat(path) else return false
  stat.kind is not :folder or not io.list_names(path).is_empty()
}
