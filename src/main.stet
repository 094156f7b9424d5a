// codecount --languages FILE [--as NAME] [--by file] PATH...
import cli
import io
import printf
import ./breakdown { Grouping }
import ./compiled { Compiled }
import ./description
import ./inputs
import ./open_files
import ./report
import ./summary
import ./syntax
import ./walk

// Counts the lines of code, comment and blank space in each language.
data Options {
  languages: cli.File,          // the file that describes the languages
  language: Text?,              // read every file as this language, whatever its name
  by: Unit?,                    // give rows to each file
  paths: List<cli.FileOrDash>,  // files and folders, or - for standard input
} where paths.size > 0, "name at least one PATH to count"

Options is cli.Cli {
  languages as "-l --languages FILE", language as "--as NAME", by as "--by", paths as "PATH"
}

type Unit = | file

fn Options.grouping(self) -> Grouping {
  match @by {
    none => :by_language
    some(:file) => :by_file
  }
}

table Outcome      | exit_code: u8 {
  all_counted      | 0
  some_not_counted | 1
  could_not_start  | 2
  output_lost      | 3
}

// Names and markers come from files, so they mustn't be able to add a line or control the terminal.
fn print_message(message: Str) { io.print_error(printf.replace_control_chars(message)) }

fn complain(outcome: Outcome, message: Str) -> Outcome {
  print_message("codecount: {message}")
  outcome
}

fn count(
  compiled: Compiled,
  chosen: Size?,
  grouping: Grouping,
  paths: [cli.FileOrDash],
) -> Outcome {
  chooser = inputs.Chooser(compiled.languages, chosen)
  named = inputs.named_by(paths, chooser)
  open_files.make_room_for_pipes(named.files) catch e {
    return complain(
      :could_not_start,
      "can't have {e.count.with_noun("pipe", "pipes")} open at once, so raise the limit on open files"
        + " (ulimit -n), which is {e.limit}",
    )
  }

  results = walk.count(compiled, chooser, grouping, named)

  for warning in summary.in_order(results.warnings) { print_message(warning) }
  var outcome = Outcome.all_counted
  for problem in summary.in_order(results.not_found) + summary.in_order(results.not_read) {
    outcome = complain(:some_not_counted, problem)
  }

  io.write_stdout(report.counts_table(compiled.languages, results)) catch e {
    return complain(:output_lost, e.unquoted())
  }

  outcome
}

fn run(options: Options) -> Outcome {
  source = options.languages.text()
  text = io.read_text(options.languages.path()) catch e {
    return complain(:could_not_start, e.unquoted())
  }

  languages = description.parse(text) catch e {
    return complain(:could_not_start, "{source}:{e.line_number}: {e.problem.message()}")
  }

  if languages.is_empty() {
    return complain(:could_not_start, "{source} describes no language")
  }

  var chosen: Size? = none
  if options.language is some(name) {
    chosen = syntax.find_by_name(languages, name)
    if chosen is none {
      return complain(:could_not_start, "{source} doesn't describe {name}")
    }
  }

  count(Compiled(languages), chosen, options.grouping(), options.paths)
}

fn main() -> u8 {
  options = cli.read<Options>("codecount") catch e { return cli.report(e) }
  run(options).exit_code
}
