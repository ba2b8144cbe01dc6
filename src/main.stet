// The command line. The modules in files/ do the reading and writing, and the rest use no ports.
import cli
import io
import system
import ./clicks
import ./draft
import ./files/copying
import ./files/out_folder
import ./files/reading { Unmeasured }
import ./frames { Frames }
import ./layout { Layout }
import ./new_audio { NewFile }
import ./order
import ./plan
import ./problem { Problem }

// Only `out_folder.save` changes the disk, and it only makes or replaces the --out folder.
claim never uses files except [files.read, out_folder.save]

// Drops and reorders the songs of a live concert's CUE sheets.
data Options {
  length: List<Text>,  // how long an audio file is, if its header can't tell us
  command: Command,
}

type Command =
  | draft(sheet: Sheets)     // print a running order to start from
  | cut(sheet: Sheets, Cut)  // write the new sheet, and the list of audio ranges to copy

type Sheets = List<cli.File> where it.size > 0

data Cut {
  order: cli.File,             // the running order
  out: cli.File,               // a new folder, for recut.cue and ranges.csv
  replace: Bool,               // replace an earlier cut's folder, if it holds nothing else
  layout: Layout = :one_file,  // how the new audio is divided into files
  audio: Bool,                 // write the new WAV files too
  fade: FadeTime?,             // fade applause and introductions over this long at each splice
} where audio or fade is none, "--fade needs --audio"

data FadeTime { count: Frames }

FadeTime is Shown, FromText {
  misfit = "has to be MM:SS:FF"
  fn text(self) -> Text { frames.format(@count) }
  fn read(text: Str) -> FadeTime? { FadeTime { count: try frames.parse(text) } }
}

Options is cli.Cli { length as "--length AUDIO=MM:SS:FF", command as "COMMAND" }

Cut is cli.Cli {
  order as "--order FILE", out as "--out FOLDER", layout as "--layout", fade as "--fade MM:SS:FF"
}

fn parse_lengths(arguments: [Text]) -> Map<Text, Frames> {
  var lengths = Map<Text, Frames>()
  for argument in arguments {
    (path, time) = argument.cut_last('=')
    length =
      frames.parse(time else "") else fail cli.invalid("recut", "--length needs AUDIO=MM:SS:FF")
    if lengths.has(path) {
      fail cli.invalid("recut", "--length is given twice for {path}")
    }

    lengths[path] = length
  }

  lengths
}

fn print_draft(sheets: [cli.File], lengths: Map<Text, Frames>) {
  Console.print(draft.format(reading.read_concert(sheets, lengths)).trim_end())
}

fn cut(sheets: [cli.File], lengths: Map<Text, Frames>, options: Cut) {
  // All the files are written from one plan, which was made from this run's sheets, order and
  // layout.
  claim before out_folder.save(out, _, sheet_text, ranges_text, new_files) {
    out == options.out
      and last reading.read_concert(sheets_read, lengths_used) returned concert
      and sheets_read == sheets
      and lengths_used == lengths
      and last reading.read_text(order_path) returned order_text
      and order_path == options.order.path()
      and last order.parse(parsed_text, parsed_for) returned running_order
      and parsed_text == order_text
      and parsed_for == concert
      and last plan.make(planned, planned_order, new_layout) returned made
      and planned == concert
      and planned_order == running_order
      and new_layout == options.layout
      and sheet_text == made.sheet.format()
      and ranges_text == made.format_ranges(concert)
      and if options.audio {
        last copying.read_inputs(input_sheets, input_concert, input_plan) returned inputs
          and input_sheets == sheets
          and input_concert == concert
          and input_plan == made
          and last new_audio.assemble(
            audio_plan, audio_concert, audio_inputs, fade,
          ) returned assembled
          and audio_plan == made
          and audio_concert == concert
          and audio_inputs == inputs
          and fade == (options.fade?.count else 0)
          and new_files == assembled
      } else {
        new_files.is_empty()
      }
  }

  // Only an earlier cut is replaced, only if we were asked to, and never along with our sources or
  // anything else of the user's.
  claim before out_folder.save(_, is_replacing, _, _, _) {
    if is_replacing {
      options.replace
        and last out_folder.is_earlier_cut(options.out) returned true
        and last reading.read_concert(_, _) returned concert
        and out_folder.check_all_outside(
          options.out.path(),
          options.order.path(),
          sheets,
          concert,
          _,
        ) returned _
        and out_folder.check_holds_only_a_cut(options.out.path()) returned _
    }
  }

  // Saving also clears the hidden folder, with or without --replace, so our sources aren't there.
  claim before out_folder.save(_, _, _, _, _) {
    last out_folder.hidden_folders(options.out) returned hidden
      and last reading.read_concert(_, _) returned concert
      and every folder in hidden {
        out_folder.check_all_outside(folder, options.order.path(), sheets, concert, _) returned _
      }
  }

  claim if succeeds { out_folder.save returned _ }

  whole = reading.read_concert(sheets, lengths)
  text = reading.read_text(options.order.path())
  recut = plan.make(whole, order.parse(text, whole), options.layout) catch e {
    fail e.at(options.order.text())
  }

  var new_files = List<NewFile>()
  if options.audio {
    inputs = copying.read_inputs(sheets, whole, recut)
    new_files = new_audio.assemble(recut, whole, inputs, options.fade?.count else 0)
  }

  out = options.out.path()
  hidden = out_folder.hidden_folders(options.out)
  for at, folder in hidden {
    invariant every done in hidden[..at] {
      out_folder.check_all_outside(done, options.order.path(), sheets, whole, _) returned _
    }

    refusal = "can't cut to {out} without deleting its hidden folder"
    out_folder.check_all_outside(folder, options.order.path(), sheets, whole, refusal)
  }

  is_replacing = options.replace and out_folder.is_earlier_cut(options.out)
  if is_replacing {
    out_folder.check_all_outside(out, options.order.path(), sheets, whole, "can't replace {out}")
    out_folder.check_holds_only_a_cut(out)
  }

  out_folder.save(
    options.out,
    is_replacing,
    recut.sheet.format(),
    recut.format_ranges(whole),
    new_files,
  )
  if options.audio {
    for warning in clicks.warnings(recut, whole) {
      Log.line("recut: warning: {system.unquoted_line(warning)}")
    }
  }
}

fn ask_for_length(recording: Unmeasured, command: Command) -> Text {
  path = recording.path
  advice = "can't tell how long {path} is: {recording.reason}. Add --length \"{path}=MM:SS:FF\""
  if command is :cut(_, options) and options.audio {
    "{advice}. With --audio, a recording has to be a WAV file in its sheet's folder to be copied"
  } else {
    advice
  }
}

fn main() -> u8 {
  options = cli.read<Options>("recut") catch e { return cli.report(e) }
  lengths = parse_lengths(options.length) catch e { return cli.report(e) }
  match options.command {
    :draft(sheets) => print_draft(sheets, lengths)
    :cut(sheets, cut_options) => cut(sheets, lengths, cut_options)
  } catch e {
    message = match e {
      Problem(mistake) => mistake.message
      Unmeasured(recording) => ask_for_length(recording, options.command)
    }

    return io.report(1, "recut: {system.unquoted_line(message)}")
  }

  0
}
