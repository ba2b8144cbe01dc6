// Guards the --out folder, and saves it.
import cli
import error
import file_details
import file_trees
import io
import system
import unix { Process }
import ../new_audio { NewFile }
import ../plan { Plan }
import ../problem { problem }
import ../ranges_csv
import ./copying { read_block }
import ./originals { Originals }

const sheet_name = "recut.cue"
const ranges_name = "ranges.csv"
const file_browser_names: List<Text> = [".DS_Store", "Thumbs.db", "desktop.ini"]
const move_it = "Move it, or use another --out"

// Saves the cut in the folder, if `check_writable` allows it.
pub fn save(
  out: cli.File,
  may_replace: Bool,
  originals: Originals,
  recut: Plan,
  new_files: [NewFile],
) {
  claim never uses files except [files.read, write]
  claim before write(target, is_replacing, sheet_text, ranges_text, written_files) {
    target == out
      and last check_writable(out, may_replace, originals) returned is_replacing
      and sheet_text == recut.sheet.format()
      and ranges_text == ranges_csv.format(recut, originals.concert)
      and written_files == new_files
  }

  claim if succeeds { write returned _ }

  is_replacing = check_writable(out, may_replace, originals)
  write(
    out,
    is_replacing,
    recut.sheet.format(),
    ranges_csv.format(recut, originals.concert),
    new_files,
  )
}

// These are all of our rules for when a folder may be written. Returns whether an earlier cut is to
// be replaced. Stet's library has a few rules of its own, which `write` reports: it refuses a
// folder that's another user's, is shared with another group, or holds the working folder.
fn check_writable(out: cli.File, may_replace: Bool, originals: Originals) -> Bool {
  // Saving clears the hidden folder, with or without --replace, so our originals aren't there.
  claim if succeeds {
    last hidden_folders(out) returned hidden
      and every folder in hidden { Originals.first_inside(originals, folder) returned none }
  }

  // Only an earlier cut is replaced, only if we were asked to, and never along with our originals
  // or anything else of the user's.
  claim if succeeds and result {
    may_replace
      and last is_earlier_cut(out) returned true
      and Originals.first_inside(originals, out.path()) returned none
      and first_stranger(out.path()) returned none
  }

  folder = out.path()
  hidden = hidden_folders(out)
  for at, leftover in hidden {
    invariant every done in hidden[..at] { Originals.first_inside(originals, done) returned none }

    if originals.first_inside(leftover) is some(path) {
      fail problem(
        "can't cut to {folder} without deleting its hidden folder, {as_it_holds_original(path)}"
      )
    }
  }

  if may_replace and is_earlier_cut(out) {
    if originals.first_inside(folder) is some(path) {
      fail problem("can't replace {folder}, {as_it_holds_original(path)}")
    }

    if first_stranger(folder) is some(name) {
      fail problem("can't replace {folder}, {as_it_holds_stranger(folder, name)}")
    }

    return true
  }

  // The library would refuse too, but for some names, such as `.`, it gives a confusing reason.
  if not holds_anything(folder) { return false }
  if is_earlier_cut(out) {
    fail problem("{folder} already exists, and holds an earlier cut. Add --replace to replace it")
  }

  fail problem("{folder} already exists. --out has to name a new or empty folder")
}

fn as_it_holds_original(path: Path) -> Text {
  "as it holds {path}, which this cut is made from. {move_it}"
}

fn as_it_holds_stranger(folder: Path, name: Str) -> Text {
  path = "{folder.display().trim_suffix("/")}/{name}"
  "as it holds {path}, which isn't part of the earlier cut. {move_it}"
}

fn holds_anything(path: Path) -> Bool {
  {
    stat = io.stat(path) else return false
    stat.kind is not :folder or not io.list_names(path).is_empty()
  } catch e {
    fail problem(e.unquoted())
  }
}

// An earlier cut's folder has to be named by its own name, and not by `.` or a link.
fn is_earlier_cut(out: cli.File) -> Bool {
  name = out.path().name() else return false

  // This drops any slash from the end, which would lead through a link.
  folder: Path = "{out.setting().parent_folder()}/{name}"
  {
    io.stat_no_follow(folder)?.kind == :folder
      and io.stat_no_follow("{folder}/{sheet_name}")?.kind == :file
      and io.stat_no_follow("{folder}/{ranges_name}")?.kind == :file
  } catch e {
    fail problem(e.unquoted())
  }
}

// Returns the name of something in an earlier cut's folder that replacing it mustn't remove.
fn first_stranger(path: Path) -> Text? {
  claim if succeeds and result is none {
    last io.Folder.open_to_read(path) returned _
      and last read_targets returned targets
      and last io.Folder.list(_, "") returned entries
      and every entry in entries { may_be_removed(entry, targets) }
  }

  {
    folder = io.Folder.open_to_read(path)
    targets = read_targets(folder)
    folder.list().first_where(entry => not may_be_removed(entry, targets))?.name
  } catch e {
    // The list was there a moment ago, so another cut is replacing the folder.
    if e.reason is :missing { fail problem(io.error(path, :busy).unquoted()) }
    fail problem(e.unquoted())
  }
}

fn read_targets(folder: io.Folder) -> Set<Text> {
  ranges_csv.targets_in(folder.read(ranges_name).utf8_lossy())
}

fn may_be_removed(entry: io.Entry, targets: Set<Text>) -> Bool {
  is_new_audio = targets.has(entry.name) and entry.name.lower_ascii().ends_with(".wav")
  is_text = entry.name == sheet_name or entry.name == ranges_name
  entry.stat.kind is :file and (is_new_audio or is_text or file_browser_names.has(entry.name))
}

// Stet's library builds a folder inside a hidden one, which has this prefix and then the same name.
// If that would be too long for a disk, the hidden name ends with a hash instead.
const hidden_prefix = ".partial-tree-of-"
const max_name_bytes = 255

// Returns the hidden folders, left by earlier cuts, that saving `out` may delete.
fn hidden_folders(out: cli.File) -> List<Path> {
  name = out.path().name() else return []
  parent = out.setting().parent_folder()
  {
    candidates: List<Path> = if hidden_prefix.size + name.bytes.size <= max_name_bytes {
      ["{parent}/{hidden_prefix}{name}"]
    } else {
      io.list_names("{parent}")
        .filter(other => file_trees.is_unfinished(other) and not other.starts_with(hidden_prefix))
        .map(other => "{parent}/{other}")
    }

    candidates.filter(path => io.stat_no_follow(path)?.kind == :folder)
  } catch e {
    // Then the save can't reach them either, and will say why.
    if e.reason is :missing | :not_folder | :denied | :invalid { return [] }
    fail problem(e.unquoted())
  }
}

// The folder appears with all of its files or not at all. If `is_replacing`, it takes the place of
// the one that's there, whatever that holds.
fn write(
  out: cli.File,
  is_replacing: Bool,
  sheet_text: Str,
  ranges_text: Str,
  new_files: [NewFile],
) {
  claim never uses files except [
    files.read,
    file_trees.save_tree_with,
    file_trees.TreeWriter.add_file,
  ]
  claim before file_trees.save_tree_with(target, tree_options, _) {
    target == out.path() and tree_options.replace_target == is_replacing
  }

  claim if succeeds { file_trees.save_tree_with returned _ }

  folder = out.path()
  options = system.TreeOptions {
    max_total_bytes: Size.largest(),
    max_entries: Size.largest(),
    mode: 0o666,
    allow_empty_target: true,
    replace_target: is_replacing,
  }

  file_trees.save_tree_with(folder, options, (edit tree) => {
    tree.add_file(sheet_name, add => add(sheet_text))
    tree.add_file(ranges_name, add => add(ranges_text))
    for file in new_files { tree.add_file(file.name, add => file.write(read_block, add)) }
  }) catch error.Error(e) {
    if is_replacing and e.cause is :denied and is_shared(out) {
      advice = "Delete it, or use another --out"
      fail problem("can't replace {folder}, as it's shared with another group. {advice}")
    }

    fail problem("can't make the new folder {folder}: {e.reason}")
  }
}

// The library won't replace a folder of ours if that would change what its group may do, but only
// says that access is denied. If we can't tell whether that's why, its reason will have to do.
fn is_shared(out: cli.File) -> Bool {
  folder = (file_details.metadata(out.path(), true) catch _ { none }) else return false
  above: Path = "{out.setting().parent_folder()}"
  parent = (file_details.metadata(above, true) catch _ { none }) else return false

  passes_on_its_group = parent.mode & 0o2000 != 0
  new_group = if passes_on_its_group { parent.group } else { Process.group() }
  has_own_permissions = (folder.mode >> 3) & 7 != folder.mode & 7
  folder.user == Process.user() and folder.group != new_group and has_own_permissions
}
