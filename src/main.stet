// codecount --languages FILE [--as NAME] PATH...
import cli
import cores
import io
import printf
import ./compiled { Compiled }
import ./description
import ./inputs { Input }
import ./machine { Machine }
import ./report
import ./scanner { Scan, Scanner }
import ./sieve { Symbol }
import ./syntax { Language }
import ./tally { Tally }

const chunk_size = 64 * 1024
const byte_order_mark = "\u{feff}"

// Counts the lines of code, comment and blank space in each language.
data Options {
  languages: cli.File,          // the file that describes the languages
  language: Text?,              // read every file as this language, whatever its name
  paths: List<cli.FileOrDash>,  // files and folders, or - for standard input
} where paths.size > 0, "name at least one PATH to count"

Options is cli.Cli {
  languages as "-l --languages FILE", language as "--as NAME", paths as "PATH"
}

table Outcome      | exit_code: u8 {
  all_counted      | 0
  some_not_counted | 1
  could_not_start  | 2
  output_lost      | 3
}

// Names and markers come from files, so they mustn't be able to add a line or control the terminal.
fn print_message(message: Str) { io.print_error(printf.replace_control_chars(message)) }

fn complain(outcome: Outcome, message: Str) -> Outcome {
  print_message("codecount: {message}")
  outcome
}

fn scan_file(compiled: Compiled, file: Input) -> Scan {
  var input = io.reader_or_stdin(file.path), scan = Scanner(compiled, file.language)
  _ = input.fill(byte_order_mark.size)
  if input.buffered().starts_with(byte_order_mark) { input.skip(byte_order_mark.size) }

  var machine = Machine(compiled, file.language), symbols = List<Symbol>()
  while input.fill(chunk_size) > 0 {
    chunk = input.buffered().first_items(chunk_size)
    symbols.clear()
    machine.sieve.sift(chunk, edit symbols)
    machine.run(compiled, symbols, edit scan)
    input.skip(chunk.size)
  }

  scan.finish(compiled)
}

type FileResult = scanned(name: Text, Scan) | failed(io.Error)

type Summary { totals: Tally, warnings: List<Text> = [], problems: List<Text> }

fn Summary.add(edit self, file: FileResult) {
  match file {
    :scanned(name, scan) => {
      @totals.add(scan.by_language)
      for open in scan.unclosed { @warnings.push(report.warning(name, open)) }
    }
    :failed(e) => @problems.push(e.unquoted())
  }
}

fn count(compiled: Compiled, chosen: Size?, paths: [cli.FileOrDash]) -> Outcome {
  found = inputs.find(compiled.languages, chosen, paths)

  // Files are read on all cores, and added up in order, so that the output is always the same.
  summary = cores.fold(
    found.inputs,
    :in_order,
    Summary { totals: Tally(compiled.languages.size), problems: found.problems },
    input => FileResult.scanned(input.name, scan_file(compiled, input)) catch e { :failed(e) },
    (edit so_far, take file) => so_far.add(file),
  )

  for warning in summary.warnings { print_message(warning) }
  var outcome = Outcome.all_counted
  for problem in summary.problems { outcome = complain(:some_not_counted, problem) }

  io.write_stdout(report.counts_table(compiled.languages, summary.totals.by_language)) catch e {
    return complain(:output_lost, e.unquoted())
  }

  outcome
}

fn run(options: Options) -> Outcome {
  source = options.languages.text()
  text = io.read_text(options.languages.path()) catch e {
    return complain(:could_not_start, e.unquoted())
  }

  languages = description.parse(text) catch e {
    return complain(:could_not_start, "{source}:{e.line_number}: {e.problem.message()}")
  }

  if languages.is_empty() {
    return complain(:could_not_start, "{source} describes no language")
  }

  var chosen: Size? = none
  if options.language is some(name) {
    chosen = syntax.find_by_name(languages, name)
    if chosen is none {
      return complain(:could_not_start, "{source} doesn't describe {name}")
    }
  }

  count(Compiled(languages), chosen, options.paths)
}

fn main() -> u8 {
  options = cli.read<Options>("codecount") catch e { return cli.report(e) }
  run(options).exit_code
}
