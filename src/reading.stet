// Counts a list of files on all cores.
import cores
import io
import ./compiled { Compiled }
import ./counter { Counter }
import ./inputs { Input }
import ./pieces
import ./scanner { Scan }
import ./summary { Note, Summary }

type Progress { taken: Size = 0, summary: Summary }

fn Progress.take_number(edit self) -> Size {
  @taken += 1
  @taken - 1
}

fn Progress.hand_in(edit self, take part: Summary) { @summary.add(part) }
fn Progress.outcome(self) -> Summary { @summary }

locked port Shared = Progress { take_number, hand_in, outcome }

// A file of this size is worth all the cores by itself.
const large_size = 8 * 1024 * 1024

fn is_large(input: Input) -> Bool { input.size is some(size) and size >= large_size }

pub fn count(compiled: Compiled, inputs: [Input]) -> Summary {
  var found = count_side_by_side(compiled, inputs)
  for input in inputs {
    if is_large(input) { record(edit found, input, () => scan_large(compiled, input)) }
  }

  found
}

fn record(edit found: Summary, input: Input, scan: fn() -> Scan fails io.Error) {
  found.add_scan(scan(), () => input.origin) catch e {
    found.not_read.push(Note { origin: input.origin, message: e.unquoted() })
  }
}

// Counts all but the large files, each on one core.
fn count_side_by_side(compiled: Compiled, inputs: [Input]) -> Summary {
  with Shared = Progress { summary: Summary(compiled.languages.size) } {
    cores.each(min(cores.count(), inputs.count(input => not is_large(input))), _ => {
      var counter = Counter(), part = Summary(compiled.languages.size)
      while inputs.get(Shared.take_number()) is some(input) {
        if is_large(input) { continue }
        record(edit part, input, () => counter.scan_path(compiled, input.language, input.path))
      }

      Shared.hand_in(part)
    })

    Shared.outcome()
  }
}

fn scan_large(compiled: Compiled, input: Input) -> Scan {
  opened = if input.path is some(path) { io.open(path) } else { io.open_stdin() }
  file = opened else {
    var counter = Counter()
    return counter.scan_path(compiled, input.language, input.path)
  }

  size = file.size()
  pieces.scan(compiled, input.language, file.handle, size) catch reason { fail file.error(reason) }
}
