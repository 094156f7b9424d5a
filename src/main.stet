// codecount --languages FILE [--as NAME] PATH...
import cli
import io
import printf
import ./compiled { Compiled }
import ./description
import ./inputs
import ./report
import ./scanner { Scan, Scanner }
import ./syntax { Language }
import ./tally { Tally }

const chunk_size = 64 * 1024
const byte_order_mark = "\u{feff}"

// Counts the lines of code, comment and blank space in each language.
data Options {
  languages: cli.File,          // the file that describes the languages
  language: Text?,              // read every file as this language, whatever its name
  paths: List<cli.FileOrDash>,  // files and folders, or - for standard input
} where paths.size > 0, "name at least one PATH to count"

Options is cli.Cli {
  languages as "-l --languages FILE", language as "--as NAME", paths as "PATH"
}

table Outcome      | exit_code: u8 {
  all_counted      | 0
  some_not_counted | 1
  could_not_start  | 2
  output_lost      | 3
}

// Names and markers come from files, so they mustn't be able to add a line or control the terminal.
fn print_message(message: Str) { io.print_error(printf.replace_control_chars(message)) }

fn complain(outcome: Outcome, message: Str) -> Outcome {
  print_message("codecount: {message}")
  outcome
}

// Reads standard input if there's no path.
fn scan_file(compiled: Compiled, language: Size, path: Path?) -> Scan {
  var input = io.reader_or_stdin(path), scan = Scanner(compiled, language)
  _ = input.fill(byte_order_mark.size)
  if input.buffered().starts_with(byte_order_mark) { input.skip(byte_order_mark.size) }

  while input.fill(chunk_size) > 0 {
    chunk = input.buffered().first_items(chunk_size)
    scan.add(chunk)
    input.skip(chunk.size)
  }

  scan.finish()
}

fn count(compiled: Compiled, chosen: Size?, paths: [cli.FileOrDash]) -> Outcome {
  found = inputs.find(compiled.languages, chosen, paths)
  var totals = Tally(compiled.languages.size), outcome = Outcome.all_counted
  for problem in found.problems { outcome = complain(:some_not_counted, problem) }
  for input in found.inputs {
    scan = scan_file(compiled, input.language, input.path) catch e {
      outcome = complain(:some_not_counted, e.unquoted())
      continue
    }

    totals.add(scan.by_language)
    for open in scan.unclosed { print_message(report.warning(input.name, open)) }
  }

  io.write_stdout(report.counts_table(compiled.languages, totals.by_language)) catch e {
    return complain(:output_lost, e.unquoted())
  }

  outcome
}

fn run(options: Options) -> Outcome {
  source = options.languages.text()
  text = io.read_text(options.languages.path()) catch e {
    return complain(:could_not_start, e.unquoted())
  }

  languages = description.parse(text) catch e {
    return complain(:could_not_start, "{source}:{e.line_number}: {e.problem.message()}")
  }

  if languages.is_empty() {
    return complain(:could_not_start, "{source} describes no language")
  }

  var chosen: Size? = none
  if options.language is some(name) {
    chosen = syntax.find_by_name(languages, name)
    if chosen is none {
      return complain(:could_not_start, "{source} doesn't describe {name}")
    }
  }

  count(Compiled(languages), chosen, options.paths)
}

fn main() -> u8 {
  options = cli.read<Options>("codecount") catch e { return cli.report(e) }
  run(options).exit_code
}
