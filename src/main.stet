// The command line. The modules in files/ do the reading and writing, and the rest use no ports.
import cli
import io
import system
import ./clicks
import ./concert { Concert }
import ./draft
import ./files/copying
import ./files/originals { Originals }
import ./files/out_folder
import ./files/reading { Unmeasured }
import ./frames { Frames }
import ./layout { Layout }
import ./new_audio { NewFile }
import ./order
import ./plan { Plan }
import ./problem { Problem }

// Only `out_folder.save` changes the disk, and it only makes or replaces the --out folder.
claim never uses files except [files.read, out_folder.save]

// Drops and reorders the songs of a live concert's CUE sheets.
data Options {
  length: List<Text>,  // how long an audio file is, if its header can't tell us
  command: Command,
}

type Command =
  | draft(sheet: Sheets)            // print a running order to start from
  | cut(sheet: Sheets, CutOptions)  // write the new sheet, and the list of audio ranges to copy

type Sheets = List<cli.File> where it.size > 0

data CutOptions {
  order: cli.File,             // the running order
  out: cli.File,               // a new folder, for recut.cue and ranges.csv
  replace: Bool,               // replace an earlier cut's folder, if it holds nothing else
  layout: Layout = :one_file,  // how the new audio is divided into files
  audio: Bool,                 // write the new WAV files too
  fade: FadeTime?,             // fade applause and introductions over this long at each splice
} where audio or fade is none, "--fade needs --audio"

data FadeTime { count: Frames }

FadeTime is Shown, FromText {
  misfit = "has to be MM:SS:FF"
  fn text(self) -> Text { frames.format(@count) }
  fn read(text: Str) -> FadeTime? { FadeTime { count: try frames.parse(text) } }
}

Options is cli.Cli { length as "--length AUDIO=MM:SS:FF", command as "COMMAND" }

CutOptions is cli.Cli {
  order as "--order FILE", out as "--out FOLDER", layout as "--layout", fade as "--fade MM:SS:FF"
}

fn parse_lengths(arguments: [Text]) -> Map<Text, Frames> {
  var lengths = Map<Text, Frames>()
  for argument in arguments {
    (path, time) = argument.cut_last('=')
    length =
      frames.parse(time else "") else fail cli.invalid("recut", "--length needs AUDIO=MM:SS:FF")
    if lengths.has(path) {
      fail cli.invalid("recut", "--length is given twice for {path}")
    }

    lengths[path] = length
  }

  lengths
}

fn print_draft(sheets: [cli.File], lengths: Map<Text, Frames>) {
  Console.print(draft.format(reading.read_concert(sheets, lengths)).trim_end())
}

fn cut(sheets: [cli.File], lengths: Map<Text, Frames>, options: CutOptions) {
  // All the files are written from one plan, which was made from this run's sheets, order and
  // layout. Those are also the originals that the save has to spare.
  claim before out_folder.save(out, may_replace, originals, recut, new_files) {
    out == options.out
      and may_replace == options.replace
      and were_read(originals, options.order, sheets, lengths)
      and was_planned(recut, originals, options.layout)
      and if options.audio {
        were_assembled(new_files, recut, originals, options.fade?.count else 0)
      } else {
        new_files.is_empty()
      }
  }

  claim if succeeds { out_folder.save returned _ }

  whole = reading.read_concert(sheets, lengths)
  text = reading.read_text(options.order.path())
  recut = plan.make(whole, order.parse(text, whole), options.layout) catch e {
    fail e.at(options.order.text())
  }

  originals = Originals { order: options.order, sheets, concert: whole }
  var new_files = List<NewFile>()
  if options.audio {
    inputs = copying.read_inputs(originals, recut)
    new_files = new_audio.assemble(recut, whole, inputs, options.fade?.count else 0)
  }

  out_folder.save(options.out, options.replace, originals, recut, new_files)
  if options.audio { warn_of_clicks(recut, whole) }
}

fn warn_of_clicks(recut: Plan, whole: Concert) {
  for warning in clicks.warnings(recut, whole) {
    Log.line("recut: warning: {system.unquoted_line(warning)}")
  }
}

fn ask_for_length(recording: Unmeasured, command: Command) -> Text {
  path = recording.path
  advice = "can't tell how long {path} is: {recording.reason}. Add --length \"{path}=MM:SS:FF\""
  if command is :cut(_, options) and options.audio {
    "{advice}. With --audio, a recording has to be a WAV file in its sheet's folder to be copied"
  } else {
    advice
  }
}

fn main() -> u8 {
  options = cli.read<Options>("recut") catch e { return cli.report(e) }
  lengths = parse_lengths(options.length) catch e { return cli.report(e) }
  match options.command {
    :draft(sheets) => print_draft(sheets, lengths)
    :cut(sheets, cut_options) => cut(sheets, lengths, cut_options)
  } catch e {
    message = match e {
      Problem(mistake) => mistake.message
      Unmeasured(recording) => ask_for_length(recording, options.command)
    }

    return io.report(1, "recut: {system.unquoted_line(message)}")
  }

  0
}

// The terms of `cut`'s claim. Each says which calls a value has come from.

spec fn were_read(
  originals: Originals,
  order_file: cli.File,
  sheets: [cli.File],
  lengths: Map<Text, Frames>,
) -> Bool {
  last reading.read_concert(sheets_read, lengths_used) returned concert_read
    and sheets_read == sheets
    and lengths_used == lengths
    and originals.concert == concert_read
    and originals.sheets == sheets
    and originals.order == order_file
}

spec fn was_planned(recut: Plan, originals: Originals, new_layout: Layout) -> Bool {
  last reading.read_text(order_path) returned order_text
    and order_path == originals.order.path()
    and last order.parse(parsed_text, parsed_for) returned running_order
    and parsed_text == order_text
    and parsed_for == originals.concert
    and last plan.make(planned, planned_order, planned_layout) returned made
    and planned == originals.concert
    and planned_order == running_order
    and planned_layout == new_layout
    and recut == made
}

spec fn were_assembled(
  new_files: [NewFile],
  recut: Plan,
  originals: Originals,
  fade: Frames,
) -> Bool {
  last copying.read_inputs(input_originals, input_plan) returned inputs
    and input_originals == originals
    and input_plan == recut
    and last new_audio.assemble(
      audio_plan, audio_concert, audio_inputs, audio_fade,
    ) returned assembled
    and audio_plan == recut
    and audio_concert == originals.concert
    and audio_inputs == inputs
    and audio_fade == fade
    and new_files == assembled
}
