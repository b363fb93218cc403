// tombframe SURVEY ARCHIVE
//
// Reads the survey's tables, and writes the archive's. This is the only module that uses files.
import cli
import file_trees
import io
import system
import ./archive
import ./conversion { Inputs, Tolerances }
import ./measures { Degrees, Gap, Millimetres }
import ./report
import ./sheets { Invalid }

// Converts the scans in the folder SURVEY to one site frame, and writes the new folder ARCHIVE.
data Options {
  survey: cli.File,
  archive: cli.File,
  max_shift: Distance = 10.0,  // how far an unused link may be from the chains, in millimetres
  max_turn: Angle = 0.1,       // how far it may be turned from them, in degrees
  margin: Distance = 50.0,     // how close to a boundary counts as near it, in millimetres
  vet: Bool,                   // weigh the links' errors, and discard outvoted links
}

type Distance = Millimetres where it >= 0, "can't be negative"
type Angle = Degrees where it >= 0, "can't be negative"

Options is cli.Cli { survey as "SURVEY", archive as "ARCHIVE" }

type OutputFailed { message: Text }

// Only `save` changes any file.
claim never uses files except [files.read, save]

fn read_table(folder: Path, name: Str) -> Text {
  bytes = io.read("{folder}/{name}") catch e { fail Invalid { message: "{e}" } }
  sheets.decode(name, bytes)
}

// The folder appears whole or not at all, and never replaces one that has anything in it.
fn save(folder: Path, tables: [archive.Table], summary: Str) {
  claim never uses files except [file_trees.save_tree_with, file_trees.TreeWriter.add_file]
  claim before file_trees.save_tree_with(to, how, _) { to == folder and not how.replace_target }
  claim if succeeds { file_trees.save_tree_with returned _ }
  claim file_trees.save_tree_with.calls.size <= 1

  options = system.TreeOptions {
    max_total_bytes: Size.largest(),
    mode: 0o666,
    allow_empty_target: true,
  }

  file_trees.save_tree_with(folder, options, (edit tree) => {
    for each in tables { tree.add_file(each.name, fill: add => add(each.text())) }
    tree.add_file("report.txt", fill: add => add(summary))
  }) catch e {
    fail OutputFailed { message: "can't create \"{folder}\": {e}" }
  }
}

// Returns whether the archive needs someone's attention.
fn run(options: Options) -> Bool {
  // What's saved is the tables of a finished conversion, and a run only succeeds if they were.
  claim before save(_, tables, _) {
    any conversion.convert(_, _) returned done { tables == archive.tables(done) }
  }

  claim if succeeds { save returned _ }
  claim before save(to, _, _) { to == options.archive.path() }

  // The limits are the ones that the user gave.
  claim before conversion.convert(_, limits) {
    limits.gap.shift == options.max_shift
      and limits.gap.turn == options.max_turn
      and limits.margin == options.margin
      and limits.vet == options.vet
  }

  folder = options.survey.path()
  inputs = Inputs {
    scans: read_table(folder, "scans.csv"),
    markers: read_table(folder, "markers.csv"),
    links: read_table(folder, "links.csv"),
    chambers: read_table(folder, "chambers.csv"),
    annotations: read_table(folder, "annotations.csv"),
  }

  gap = Gap { shift: options.max_shift, turn: options.max_turn }
  done = conversion.convert(inputs, Tolerances { gap, margin: options.margin, vet: options.vet })
  summary = report.text(done)
  save(options.archive.path(), archive.tables(done), summary)
  io.with_stdout(add => add(summary)) catch e {
    fail OutputFailed { message: "the archive was saved, but its report wasn't printed: {e}" }
  }

  done.needs_attention()
}

fn report_error(exit_code: u8, message: Str) -> u8 {
  io.report(exit_code, "tombframe: {system.unquoted_line(message)}")
}

fn main() -> u8 {
  claim save.calls.size <= 1

  options = cli.read<Options>("tombframe") catch e { return cli.report(e) }
  needs_attention = run(options) catch failure {
    return match failure {
      Invalid(invalid) => report_error(2, invalid.message)
      OutputFailed(failed) => report_error(3, failed.message)
    }
  }

  if needs_attention { 1 } else { 0 }
}
