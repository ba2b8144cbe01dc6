// All of the program's reading and writing of files.
import cli
import error
import file_details
import file_trees
import io
import system
import unix { Process }
import ./audio { Length }
import ./concert { AudioFile, Concert, Source }
import ./encoding
import ./frames { Frames }
import ./new_audio { Input, NewFile }
import ./plan { Plan }
import ./problem { Problem, problem }
import ./sheet

const sheet_name = "recut.cue"
const ranges_name = "ranges.csv"
const file_browser_names: List<Text> = [".DS_Store", "Thumbs.db", "desktop.ini"]
const move_it = "Move it, or use another --out"

pub fn read_text(path: Path) -> Text {
  bytes = io.read(path) catch e { fail problem(e.unquoted()) }
  text = encoding.decode(encoding.without_end_mark(bytes)) catch e { fail e.at(path.display()) }
  encoding.with_plain_line_breaks(text)
}

// `lengths` has the lengths that the user gave, by the audio files' paths. We measure the rest.
// `is_copying` only changes the advice, if we can't.
pub fn read_concert(sheets: [cli.File], lengths: Map<Text, Frames>, is_copying: Bool) -> Concert {
  var sources = List<Source>(), seen = Map<Identity, Text>()
  for file in sheets {
    sources.push(read_source(file, lengths, is_copying, edit seen))
  }

  whole = Concert(sources)
  for path, _ in lengths {
    if not whole.recordings.any(recording => recording.path == path) {
      fail problem("--length names {path}, which isn't in any of the sheets")
    }
  }

  whole
}

// This is the same for one file, however its path is spelled. A file that isn't at hand can only be
// known by the names in its path.
type Identity = on_disk(device: Int, inode: Int) | absent(is_absolute: Bool, names: List<Text>)

// `seen` has the path of each audio file so far.
fn read_source(
  file: cli.File,
  lengths: Map<Text, Frames>,
  is_copying: Bool,
  edit seen: Map<Identity, Text>,
) -> Source {
  text = read_text(file.path())
  parsed = sheet.parse(text) catch e { fail e.at(file.text()) }
  folder = file.setting().parent_folder()
  if folder.exact_bytes().utf8() is none {
    fail problem("its folder's name isn't UTF-8, so the list of ranges couldn't name its audio")
      .at(file.text())
  }

  var audio_files = List<AudioFile>()
  for name in parsed.files {
    path = audio_path(folder, name)
    (length, identity) = if lengths.get(path) is some(given) {
      check_length(given, path, folder)
      (Length { frames: given, spare_samples: 0 }, identify(path))
    } else {
      measure(folder, name) catch e { fail cannot_measure(path, e.message, is_copying) }
    }

    if seen.put(identity, path) is some(other) and other != path {
      fail problem("{other} is used twice, the second time as {path}")
    }

    audio_files.push(AudioFile { path, length: length.frames, spare_samples: length.spare_samples })
  }

  Source { path: file.text(), sheet: parsed, files: audio_files }
}

fn cannot_measure(path: Str, reason: Str, is_copying: Bool) -> Problem {
  message = "can't tell how long {path} is: {reason}. Add --length \"{path}=MM:SS:FF\""
  if not is_copying { return problem(message) }
  problem(
    "{message}. With --audio, a recording has to be a WAV file in its sheet's folder to be copied"
  )
}

// A sheet names its audio from its own folder. Two sheets in different folders may well use the
// same name, so we name it from the working folder.
fn audio_path(folder: Str, name: Str) -> Text {
  relative = relative_path(name) else return name
  if folder == "." { relative } else { "{folder.trim_suffix("/")}/{relative}" }
}

// Returns none for an absolute path. The sheet may have been written on Windows.
fn relative_path(name: Str) -> Text? {
  path = name.replace("\\", "/")
  is_on_a_drive = path.bytes is [letter, ':', '/', ..] and letter.is_letter()
  if path.starts_with("/") or is_on_a_drive { return none }
  names_in(path).join("/")
}

// Returns the names in a path, without those that lead nowhere, as in a/./b and a//b.
fn names_in(path: Str) -> List<Text> {
  path.split('/').filter(name => name != "" and name != ".").map(name => "{name}")
}

// The file may be anywhere, so only pass a path that the user has typed after --length, or one that
// `measure` has accepted. Each of a concert's recordings has one or the other.
fn as_path(path: Str) -> Path { system.any_path(path) }

// Looks a file up without opening it. --length is also for files that we can't reach, whatever the
// reason is.
fn identify(typed_path: Str) -> Identity {
  found = io.stat(as_path(typed_path)) catch _ { none }
  stat = found else return :absent(typed_path.starts_with("/"), names_in(typed_path))
  :on_disk(stat.device, stat.inode)
}

// A length is trusted if we can't tell what its file holds, whatever the reason is.
fn check_length(given: Frames, typed_path: Str, folder: system.Setting) {
  most = capacity(as_path(typed_path), "{folder}") catch _ { return }
  if given > most {
    (typed, held) = (frames.format(given), frames.format(most))
    fail problem("the --length of {typed_path} is {typed}, but it holds at most {held}")
  }
}

fn capacity(path: Path, folder: Path) -> Frames {
  file = open_inside(path, folder)
  audio.capacity(file.size(), (at, count) => file.read_exact(at, count))
}

// Only a plain file in the sheet's folder is opened. To read a pipe would wait for its writer.
fn open_inside(path: Path, folder: Path) -> io.File {
  stat = io.stat(path) else fail io.error(path, :missing)
  if stat.kind is not :file { fail problem("it isn't a plain file") }
  if not io.is_within(path, folder) { fail problem("it isn't inside the sheet's folder") }
  io.open(path)
}

// The sheet may be someone else's, so it can only have us open files that are in its own folder.
fn measure(folder: system.Setting, name: Str) -> (Length, Identity) {
  outside = problem("it isn't inside the sheet's folder")
  relative = relative_path(name) else fail outside
  path = folder.inside(relative) else fail outside
  {
    if leads_out("{folder}", relative) { fail outside }
    file = io.open(path)
    stat = file.stat()
    length = audio.length(file.size(), (at, count) => file.read_exact(at, count))
    (length, Identity.on_disk(stat.device, stat.inode))
  } catch io.Error(e) {
    fail problem("{e.reason}")
  }
}

// Linux takes more links than this in one path for a loop.
const max_links = 40

// Whether a link on the way leaves the folder, even to come back. Stet's library wouldn't follow it
// either, but would print advice for programmers.
fn leads_out(folder: Path, relative: Str) -> Bool {
  var passed = List<Text>(), ahead = names_in(relative), links = 0
  while not ahead.is_empty() and links <= max_links {
    name = ahead.remove(0)
    if name == ".." {
      if passed.pop() is none { return true }
      continue
    }

    passed.push(name)
    path = folder.inside(passed.join("/")) else return true
    kind = io.stat_no_follow(path)?.kind
    if kind == :folder { continue }
    if kind != :link { return false }

    _ = passed.pop()
    links += 1
    target = system.decode_file_name(file_details.link_target(path))
    var names = names_in(target)
    if target.starts_with("/") {
      // It has to name the folder before it has any `..`.
      end = names.find("..") else names.size
      below = absolute(folder)
          .relative_path_of("/{names[..end].join("/")}") catch system.OutsideError(_) {
        return true
      }

      names = names_in(below) + names[end..]
      passed.clear()
    }

    ahead = names + ahead
  }

  false
}

// This leaves any links in the path as they are.
fn absolute(path: Path) -> Path {
  if path.display().starts_with("/") { return path }
  system.any_path("{io.real_path(".")}/{names_in(path.display()).join("/")}")
}

// Returns each recording that a range uses, by its position in the concert.
pub fn read_inputs(sheets: [cli.File], whole: Concert, recut: Plan) -> Map<Size, Input> {
  var inputs = Map<Size, Input>()
  for range in recut.cuts.flat_map(cut => cut.ranges) {
    if inputs.has(range.recording) { continue }
    recording = whole.recordings[range.recording]
    folder = sheets[recording.sheet].setting().parent_folder()
    inputs[range.recording] = read_input(recording.path, "{folder}")
  }

  inputs
}

fn read_input(path: Str, folder: Path) -> Input {
  {
    file = open_inside(as_path(path), folder)
    stat = file.stat()
    Input { path, stat, sound: audio.find_sound((at, count) => file.read_exact(at, count)) }
  } catch e {
    fail match e {
      Problem(reason) => cannot_copy(path, reason.message)
      io.Error(failure) => cannot_copy(path, "{failure.reason}")
    }
  }
}

// The file is opened for each block, as a concert may have more recordings than can be open at
// once.
fn read_block(input: Input, at: Int, count: Int) -> List<u8> {
  {
    file = io.open(as_path(input.path))
    block = file.read_exact(at, count) else fail cannot_copy(input.path, "it ends too soon")

    // The inode isn't compared, because on a recorder's FAT card it can change by itself.
    stat = file.stat()
    if stat.size != input.stat.size or stat.modified != input.stat.modified {
      fail cannot_copy(input.path, "it changed while it was being read")
    }

    block
  } catch io.Error(e) {
    fail cannot_copy(input.path, "{e.reason}")
  }
}

fn cannot_copy(path: Str, reason: Str) -> Problem { problem("can't copy from {path}: {reason}") }

// The folder appears with all of its files or not at all. If `is_replacing`, it takes the place of
// the one that's there, whatever that holds.
pub fn save(
  out: cli.File,
  is_replacing: Bool,
  sheet_text: Str,
  ranges_text: Str,
  new_files: [NewFile],
) {
  claim never uses files except [
    files.read,
    file_trees.save_tree_with,
    file_trees.TreeWriter.add_file,
  ]
  claim before file_trees.save_tree_with(target, tree_options, _) {
    target == out.path() and tree_options.replace_target == is_replacing
  }

  claim if succeeds { file_trees.save_tree_with returned _ }

  // The save would refuse too, but for some names, such as `.`, it gives a confusing reason.
  if not is_replacing { check_free(out) }

  folder = out.path()
  options = system.TreeOptions {
    max_total_bytes: Size.largest(),
    max_entries: Size.largest(),
    mode: 0o666,
    allow_empty_target: true,
    replace_target: is_replacing,
  }

  file_trees.save_tree_with(folder, options, (edit tree) => {
    tree.add_file(sheet_name, add => add(sheet_text))
    tree.add_file(ranges_name, add => add(ranges_text))
    for file in new_files { tree.add_file(file.name, add => file.write(read_block, add)) }
  }) catch error.Error(e) {
    if is_replacing and e.cause is :denied and is_shared(out) {
      advice = "Delete it, or use another --out"
      fail problem("can't replace {folder}, as it's shared with another group. {advice}")
    }

    fail problem("can't make the new folder {folder}: {e.reason}")
  }
}

// The library won't replace a folder of ours if that would change what its group may do, but only
// says that access is denied. If we can't tell whether that's why, its reason will have to do.
fn is_shared(out: cli.File) -> Bool {
  folder = (file_details.metadata(out.path(), true) catch _ { none }) else return false
  above: Path = "{out.setting().parent_folder()}"
  parent = (file_details.metadata(above, true) catch _ { none }) else return false

  passes_on_its_group = parent.mode & 0o2000 != 0
  new_group = if passes_on_its_group { parent.group } else { Process.group() }
  has_own_permissions = (folder.mode >> 3) & 7 != folder.mode & 7
  folder.user == Process.user() and folder.group != new_group and has_own_permissions
}

fn check_free(out: cli.File) {
  folder = out.path()
  is_taken = holds_anything(folder) catch e { fail problem(e.unquoted()) }
  if not is_taken { return }
  if is_earlier_cut(out) {
    fail problem("{folder} already exists, and holds an earlier cut. Add --replace to replace it")
  }

  fail problem("{folder} already exists. --out has to name a new or empty folder")
}

fn holds_anything(path: Path) -> Bool {
  stat = io.stat(path) else return false
  stat.kind is not :folder or not io.list_names(path).is_empty()
}

// An earlier cut's folder has to be named by its own name, and not by `.` or a link.
pub fn is_earlier_cut(out: cli.File) -> Bool {
  name = out.path().name() else return false

  // This drops any slash from the end, which would lead through a link.
  folder: Path = "{out.setting().parent_folder()}/{name}"
  {
    io.stat_no_follow(folder)?.kind == :folder
      and io.stat_no_follow("{folder}/{sheet_name}")?.kind == :file
      and io.stat_no_follow("{folder}/{ranges_name}")?.kind == :file
  } catch e {
    fail problem(e.unquoted())
  }
}

// Replacing a folder removes all that it holds, so it mustn't hold anything of the user's own.
pub fn check_holds_only_a_cut(path: Path) {
  claim if succeeds {
    last io.Folder.open_to_read(path) returned _
      and last read_targets returned targets
      and last io.Folder.list(_, "") returned entries
      and every entry in entries { may_be_removed(entry, targets) }
  }

  stranger = {
    folder = io.Folder.open_to_read(path)
    targets = read_targets(folder)
    folder.list().first_where(entry => not may_be_removed(entry, targets))?.name
  } catch e {
    // The list was there a moment ago, so another cut is replacing the folder.
    if e.reason is :missing { fail problem(io.error(path, :busy).unquoted()) }
    fail problem(e.unquoted())
  }

  if stranger is some(name) {
    shown = "{path.display().trim_suffix("/")}/{name}"
    fail problem(
      "can't replace {path}, as it holds {shown}, which isn't part of the earlier cut. {move_it}"
    )
  }
}

fn read_targets(folder: io.Folder) -> Set<Text> {
  plan.targets_in(folder.read(ranges_name).utf8_lossy())
}

fn may_be_removed(entry: io.Entry, targets: Set<Text>) -> Bool {
  is_new_audio = targets.has(entry.name) and entry.name.lower_ascii().ends_with(".wav")
  is_text = entry.name == sheet_name or entry.name == ranges_name
  entry.stat.kind is :file and (is_new_audio or is_text or file_browser_names.has(entry.name))
}

// Stet's library builds a folder inside a hidden one, which has this prefix and then the same name.
// If that would be too long for a disk, the hidden name ends with a hash instead.
const hidden_prefix = ".partial-tree-of-"
const max_name_bytes = 255

// Returns the hidden folders, left by earlier cuts, that saving `out` may delete.
pub fn hidden_folders(out: cli.File) -> List<Path> {
  name = out.path().name() else return []
  parent = out.setting().parent_folder()
  {
    candidates: List<Path> = if hidden_prefix.size + name.bytes.size <= max_name_bytes {
      ["{parent}/{hidden_prefix}{name}"]
    } else {
      io.list_names("{parent}")
        .filter(other => file_trees.is_unfinished(other) and not other.starts_with(hidden_prefix))
        .map(other => "{parent}/{other}")
    }

    candidates.filter(path => io.stat_no_follow(path)?.kind == :folder)
  } catch e {
    // Then the save can't reach them either, and will say why.
    if e.reason is :missing | :not_folder | :denied | :invalid { return [] }
    fail problem(e.unquoted())
  }
}

// A folder that's about to be deleted mustn't hold what the cut is made from. `refusal` says what
// we can't do if it does.
pub fn check_all_outside(
  folder: Path,
  order: Path,
  sheets: [cli.File],
  whole: Concert,
  refusal: Str,
) {
  claim if succeeds {
    is_spared(folder, order)
      and every file in sheets { is_spared(folder, file.path()) }
      and every recording in whole.recordings { is_spared(folder, as_path(recording.path)) }
  }

  check_outside(folder, order, refusal)
  for file in sheets { check_outside(folder, file.path(), refusal) }
  for recording in whole.recordings { check_outside(folder, as_path(recording.path), refusal) }
}

spec fn is_spared(folder: Path, path: Path) -> Bool {
  is_at_hand(path) returned false or io.is_within(path, folder) returned false
}

fn check_outside(folder: Path, path: Path, refusal: Str) {
  claim if succeeds { is_spared(folder, path) }

  is_inside = (is_at_hand(path) and io.is_within(path, folder)) catch e {
    fail problem(e.unquoted())
  }

  if is_inside {
    fail problem("{refusal}, as it holds {path}, which this cut is made from. {move_it}")
  }
}

// A recording that has a --length may be missing, or out of our reach. Any other failure, as of the
// disk, doesn't show that it isn't there.
fn is_at_hand(path: Path) -> Bool {
  stat = io.stat(path) catch io.Error { reason: :denied | :invalid, .. } { none }
  if stat is none { return false }

  // Something may be there and yet in no folder, as when /dev/fd/63 is a pipe.
  _ = io.real_path(path) catch io.Error { reason: :missing | :denied, .. } { return false }
  true
}
