// codecount --languages FILE [--as NAME] [--by file|folder] [--depth N] [--csv]
//   [--exclude PATTERN]... PATH...
import cli
import io
import printf
import ./breakdown { Grouping }
import ./compiled { Compiled }
import ./counting
import ./description
import ./exclusions { Exclusions, Pattern }
import ./inputs
import ./open_files
import ./report
import ./summary
import ./syntax
import ./unread_pipes

// Counts the lines of code, comment and blank space in each language.
data Options {
  languages: cli.File,          // the file that describes the languages
  language: Text?,              // read every file as this language, whatever its name
  by: Unit?,                    // give rows to each file, or add files up by folder
  depth: Depth?,                // with --by folder, how far to go below each PATH (default 1)
  csv: Bool,                    // print comma-separated values, with no total
  exclude: List<Pattern>,       // leave out what has this name, or an ending such as .min.js
  paths: List<cli.FileOrDash>,  // files and folders, or - for standard input
}
  where paths.size > 0, "name at least one PATH to count",
    depth is none or by == :folder, "--depth needs --by folder"

Options is cli.Cli {
  languages as "-l --languages FILE",
  language as "--as NAME",
  by as "--by UNIT",
  depth as "--depth N",
  exclude as "--exclude PATTERN",
  paths as "PATH"
}

type Unit = file | folder

type Depth { levels: Size }

Depth is Shown {
  fn text(self) -> Text { "{@levels}" }
}

Depth is FromText {
  misfit = "has to be a whole number from 0 up"

  // No folder is deep enough to tell one huge number from another.
  fn read(text: Str) -> Depth? {
    Depth { levels: try text.trim_prefix("+").parse_size_clamped(10) }
  }
}

fn Options.grouping(self) -> Grouping {
  match @by {
    none => :by_language
    some(:file) => :by_file
    some(:folder) => :by_folder(@depth?.levels else 1)
  }
}

table Outcome      | exit_code: u8 {
  all_counted      | 0
  some_not_counted | 1
  could_not_start  | 2
  output_lost      | 3
}

// Names and markers come from files, so they mustn't be able to add a line or control the terminal.
fn print_message(message: Str) { io.print_error(printf.replace_control_chars(message)) }

fn complain(outcome: Outcome, message: Str) -> Outcome {
  print_message("codecount: {message}")
  outcome
}

fn count(compiled: Compiled, chosen: Size?, options: Options) -> Outcome {
  chooser = inputs.Chooser(compiled.languages, chosen, Exclusions(options.exclude))
  named = inputs.named_by(options.paths, chooser)
  streams = named.streams()
  unread = unread_pipes.among(options.paths, named, streams)
  for name in unread {
    print_message(
      "codecount: {name}: this pipe won't be counted, so its writer could hold up the others"
    )
  }

  if not unread.is_empty() { return :could_not_start }
  open_files.make_room(streams) catch e {
    return complain(
      :could_not_start,
      "can't have {e.count.with_noun("pipe", "pipes")} open at once, so raise the limit on open files"
        + " (ulimit -n), which is {e.limit}",
    )
  }

  results = counting.count_all(compiled, chooser, options.grouping(), named)

  for warning in summary.in_order(results.warnings) { print_message(warning) }
  var outcome = Outcome.all_counted
  for problem in summary.in_order(results.not_found) + summary.in_order(results.not_read) {
    outcome = complain(:some_not_counted, problem)
  }

  counts = if options.csv {
    report.counts_csv(compiled.languages, results)
  } else {
    report.counts_table(compiled.languages, results)
  }

  io.write_stdout(counts) catch e { return complain(:output_lost, e.unquoted()) }

  outcome
}

fn run(options: Options) -> Outcome {
  source = options.languages.text()
  text = io.read_text(options.languages.path()) catch e {
    return complain(:could_not_start, e.unquoted())
  }

  languages = description.parse(text) catch e {
    return complain(:could_not_start, "{source}:{e.line_number}: {e.problem.message()}")
  }

  if languages.is_empty() {
    return complain(:could_not_start, "{source} describes no language")
  }

  var chosen: Size? = none
  if options.language is some(name) {
    chosen = syntax.find_by_name(languages, name)
    if chosen is none {
      return complain(:could_not_start, "{source} doesn't describe {name}")
    }
  }

  count(Compiled(languages), chosen, options)
}

fn main() -> u8 {
  options = cli.read<Options>("codecount") catch e { return cli.report(e) }
  run(options).exit_code
}
