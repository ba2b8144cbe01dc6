// Guards the --out folder, and saves it.
import cli
import error
import file_details
import file_trees
import io
import system
import unix { Process }
import ../concert { Concert }
import ../new_audio { NewFile }
import ../plan
import ../problem { problem }
import ./audio_paths { as_path }
import ./copying { read_block }

const sheet_name = "recut.cue"
const ranges_name = "ranges.csv"
const file_browser_names: List<Text> = [".DS_Store", "Thumbs.db", "desktop.ini"]
const move_it = "Move it, or use another --out"

// The folder appears with all of its files or not at all. If `is_replacing`, it takes the place of
// the one that's there, whatever that holds.
pub fn save(
  out: cli.File,
  is_replacing: Bool,
  sheet_text: Str,
  ranges_text: Str,
  new_files: [NewFile],
) {
  claim never uses files except [
    files.read,
    file_trees.save_tree_with,
    file_trees.TreeWriter.add_file,
  ]
  claim before file_trees.save_tree_with(target, tree_options, _) {
    target == out.path() and tree_options.replace_target == is_replacing
  }

  claim if succeeds { file_trees.save_tree_with returned _ }

  // The save would refuse too, but for some names, such as `.`, it gives a confusing reason.
  if not is_replacing { check_free(out) }

  folder = out.path()
  options = system.TreeOptions {
    max_total_bytes: Size.largest(),
    max_entries: Size.largest(),
    mode: 0o666,
    allow_empty_target: true,
    replace_target: is_replacing,
  }

  file_trees.save_tree_with(folder, options, (edit tree) => {
    tree.add_file(sheet_name, add => add(sheet_text))
    tree.add_file(ranges_name, add => add(ranges_text))
    for file in new_files { tree.add_file(file.name, add => file.write(read_block, add)) }
  }) catch error.Error(e) {
    if is_replacing and e.cause is :denied and is_shared(out) {
      advice = "Delete it, or use another --out"
      fail problem("can't replace {folder}, as it's shared with another group. {advice}")
    }

    fail problem("can't make the new folder {folder}: {e.reason}")
  }
}

// The library won't replace a folder of ours if that would change what its group may do, but only
// says that access is denied. If we can't tell whether that's why, its reason will have to do.
fn is_shared(out: cli.File) -> Bool {
  folder = (file_details.metadata(out.path(), true) catch _ { none }) else return false
  above: Path = "{out.setting().parent_folder()}"
  parent = (file_details.metadata(above, true) catch _ { none }) else return false

  passes_on_its_group = parent.mode & 0o2000 != 0
  new_group = if passes_on_its_group { parent.group } else { Process.group() }
  has_own_permissions = (folder.mode >> 3) & 7 != folder.mode & 7
  folder.user == Process.user() and folder.group != new_group and has_own_permissions
}

fn check_free(out: cli.File) {
  folder = out.path()
  is_taken = holds_anything(folder) catch e { fail problem(e.unquoted()) }
  if not is_taken { return }
  if is_earlier_cut(out) {
    fail problem("{folder} already exists, and holds an earlier cut. Add --replace to replace it")
  }

  fail problem("{folder} already exists. --out has to name a new or empty folder")
}

fn holds_anything(path: Path) -> Bool {
  stat = io.stat(path) else return false
  stat.kind is not :folder or not io.list_names(path).is_empty()
}

// An earlier cut's folder has to be named by its own name, and not by `.` or a link.
pub fn is_earlier_cut(out: cli.File) -> Bool {
  name = out.path().name() else return false

  // This drops any slash from the end, which would lead through a link.
  folder: Path = "{out.setting().parent_folder()}/{name}"
  {
    io.stat_no_follow(folder)?.kind == :folder
      and io.stat_no_follow("{folder}/{sheet_name}")?.kind == :file
      and io.stat_no_follow("{folder}/{ranges_name}")?.kind == :file
  } catch e {
    fail problem(e.unquoted())
  }
}

// Replacing a folder removes all that it holds, so it mustn't hold anything of the user's own.
pub fn check_holds_only_a_cut(path: Path) {
  claim if succeeds {
    last io.Folder.open_to_read(path) returned _
      and last read_targets returned targets
      and last io.Folder.list(_, "") returned entries
      and every entry in entries { may_be_removed(entry, targets) }
  }

  stranger = {
    folder = io.Folder.open_to_read(path)
    targets = read_targets(folder)
    folder.list().first_where(entry => not may_be_removed(entry, targets))?.name
  } catch e {
    // The list was there a moment ago, so another cut is replacing the folder.
    if e.reason is :missing { fail problem(io.error(path, :busy).unquoted()) }
    fail problem(e.unquoted())
  }

  if stranger is some(name) {
    shown = "{path.display().trim_suffix("/")}/{name}"
    fail problem(
      "can't replace {path}, as it holds {shown}, which isn't part of the earlier cut. {move_it}"
    )
  }
}

fn read_targets(folder: io.Folder) -> Set<Text> {
  plan.targets_in(folder.read(ranges_name).utf8_lossy())
}

fn may_be_removed(entry: io.Entry, targets: Set<Text>) -> Bool {
  is_new_audio = targets.has(entry.name) and entry.name.lower_ascii().ends_with(".wav")
  is_text = entry.name == sheet_name or entry.name == ranges_name
  entry.stat.kind is :file and (is_new_audio or is_text or file_browser_names.has(entry.name))
}

// Stet's library builds a folder inside a hidden one, which has this prefix and then the same name.
// If that would be too long for a disk, the hidden name ends with a hash instead.
const hidden_prefix = ".partial-tree-of-"
const max_name_bytes = 255

// Returns the hidden folders, left by earlier cuts, that saving `out` may delete.
pub fn hidden_folders(out: cli.File) -> List<Path> {
  name = out.path().name() else return []
  parent = out.setting().parent_folder()
  {
    candidates: List<Path> = if hidden_prefix.size + name.bytes.size <= max_name_bytes {
      ["{parent}/{hidden_prefix}{name}"]
    } else {
      io.list_names("{parent}")
        .filter(other => file_trees.is_unfinished(other) and not other.starts_with(hidden_prefix))
        .map(other => "{parent}/{other}")
    }

    candidates.filter(path => io.stat_no_follow(path)?.kind == :folder)
  } catch e {
    // Then the save can't reach them either, and will say why.
    if e.reason is :missing | :not_folder | :denied | :invalid { return [] }
    fail problem(e.unquoted())
  }
}

// A folder that's about to be deleted mustn't hold what the cut is made from. `refusal` says what
// we can't do if it does.
pub fn check_all_outside(
  folder: Path,
  order: Path,
  sheets: [cli.File],
  whole: Concert,
  refusal: Str,
) {
  claim if succeeds {
    is_spared(folder, order)
      and every file in sheets { is_spared(folder, file.path()) }
      and every recording in whole.recordings { is_spared(folder, as_path(recording.path)) }
  }

  check_outside(folder, order, refusal)
  for file in sheets { check_outside(folder, file.path(), refusal) }
  for recording in whole.recordings { check_outside(folder, as_path(recording.path), refusal) }
}

spec fn is_spared(folder: Path, path: Path) -> Bool {
  is_at_hand(path) returned false or io.is_within(path, folder) returned false
}

fn check_outside(folder: Path, path: Path, refusal: Str) {
  claim if succeeds { is_spared(folder, path) }

  is_inside = (is_at_hand(path) and io.is_within(path, folder)) catch e {
    fail problem(e.unquoted())
  }

  if is_inside {
    fail problem("{refusal}, as it holds {path}, which this cut is made from. {move_it}")
  }
}

// A recording that has a --length may be missing, or out of our reach. Any other failure, as of the
// disk, doesn't show that it isn't there.
fn is_at_hand(path: Path) -> Bool {
  stat = io.stat(path) catch io.Error { reason: :denied | :invalid, .. } { none }
  if stat is none { return false }

  // Something may be there and yet in no folder, as when /dev/fd/63 is a pipe.
  _ = io.real_path(path) catch io.Error { reason: :missing | :denied, .. } { return false }
  true
}
