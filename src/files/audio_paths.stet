// Finds the recordings that a sheet names, and keeps to that sheet's folder.
import file_details
import io
import system
import ../problem { problem }

// A sheet names its audio from its own folder. Two sheets in different folders may well use the
// same name, so we name it from the working folder.
internal fn audio_path(folder: Str, name: Str) -> Text {
  relative = relative_path(name) else return name
  if folder == "." { relative } else { "{folder.trim_suffix("/")}/{relative}" }
}

// Returns none for an absolute path. The sheet may have been written on Windows.
fn relative_path(name: Str) -> Text? {
  path = name.replace("\\", "/")
  is_on_a_drive = path.bytes is [letter, ':', '/', ..] and letter.is_letter()
  if path.starts_with("/") or is_on_a_drive { return none }
  names_in(path).join("/")
}

// Returns the names in a path, without those that lead nowhere, as in a/./b and a//b.
internal fn names_in(path: Str) -> List<Text> {
  path.split('/').filter(name => name != "" and name != ".").map(name => "{name}")
}

// The file may be anywhere, so only pass a path that the user has typed after --length, or one that
// `open_if_never_outside` has accepted. Each of a concert's recordings has one or the other.
internal fn as_path(path: Str) -> Path { system.any_path(path) }

// Two rules keep a sheet to its own folder. They differ on purpose for a path that leaves the
// folder and comes back, such as ../friday/a.wav in a sheet in friday:
// - The sheet may be someone else's, so its word alone never has us look outside. To measure a
//   file, `open_if_never_outside` refuses such a path without following it.
// - Once the user has typed the path after --length, we may follow it anywhere. To check that
//   length or to copy the sound, `open_if_ends_inside` only asks where the file really lies.
const outside = problem("it isn't inside the sheet's folder")

// `name` is as the sheet has it.
internal fn open_if_never_outside(folder: system.Setting, name: Str) -> io.File {
  relative = relative_path(name) else fail outside
  path = folder.inside(relative) else fail outside
  if leads_out("{folder}", relative) { fail outside }
  io.open(path)
}

// `path` is a recording's, as for `as_path`. Only a plain file is opened, since to read a pipe
// would wait for its writer.
internal fn open_if_ends_inside(folder: Path, path: Path) -> io.File {
  stat = io.stat(path) else fail io.error(path, :missing)
  if stat.kind is not :file { fail problem("it isn't a plain file") }
  if not io.is_within(path, folder) { fail outside }
  io.open(path)
}

// Linux takes more links than this in one path for a loop.
const max_links = 40

// Whether a link on the way leaves the folder, even to come back. Stet's library wouldn't follow it
// either, but would print advice for programmers.
fn leads_out(folder: Path, relative: Str) -> Bool {
  var passed = List<Text>(), ahead = names_in(relative), links = 0
  while not ahead.is_empty() and links <= max_links {
    name = ahead.remove(0)
    if name == ".." {
      if passed.pop() is none { return true }
      continue
    }

    passed.push(name)
    path = folder.inside(passed.join("/")) else return true
    kind = io.stat_no_follow(path)?.kind
    if kind == :folder { continue }
    if kind != :link { return false }

    _ = passed.pop()
    links += 1
    target = system.decode_file_name(file_details.link_target(path))
    var names = names_in(target)
    if target.starts_with("/") {
      // It has to name the folder before it has any `..`.
      end = names.find("..") else names.size
      below = absolute(folder)
          .relative_path_of("/{names[..end].join("/")}") catch system.OutsideError(_) {
        return true
      }

      names = names_in(below) + names[end..]
      passed.clear()
    }

    ahead = names + ahead
  }

  false
}

// This leaves any links in the path as they are.
fn absolute(path: Path) -> Path {
  if path.display().starts_with("/") { return path }
  system.any_path("{io.real_path(".")}/{names_in(path.display()).join("/")}")
}
