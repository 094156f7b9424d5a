// Counts a list of files on all cores.
import cores
import io
import system { FsError }
import tasks
import ./breakdown { Grouping }
import ./compiled { Compiled }
import ./counter { Counter, Utf16, has_utf16_mark }
import ./inputs { Input }
import ./pieces
import ./piped
import ./scanner { Scan }
import ./summary { Note, Summary }

type Progress { taken: Size = 0, summary: Summary }

fn Progress.take_number(edit self) -> Size {
  @taken += 1
  @taken - 1
}

fn Progress.hand_in(edit self, take part: Summary) { @summary.add(part) }
fn Progress.outcome(self) -> Summary { @summary }

locked port Shared = Progress { take_number, hand_in, outcome }

// A file of this size is worth all the cores by itself.
const large_size = 8 * 1024 * 1024

type Route = on_one_core | in_pieces | through_pipe

// Several pipes are read at the same time, since one program may be writing to them all.
fn route_of(input: Input, pipe_count: Size) -> Route {
  match input.size {
    some(size) => if size >= large_size { :in_pieces } else { :on_one_core }
    none => if input.path is none and pipe_count == 1 { :through_pipe } else { :on_one_core }
  }
}

pub fn count(compiled: Compiled, grouping: Grouping, take inputs: List<Input>) -> Summary {
  pipe_count = inputs.count(input => input.size is none)
  var found = Summary(compiled.languages.size, grouping)
  for input in inputs {
    match route_of(input, pipe_count) {
      :in_pieces => record(edit found, input, () => scan_large(compiled, input))
      :through_pipe => record(edit found, input, () => piped.scan(compiled, input.language))
      :on_one_core => {}
    }
  }

  inputs.retain(input => route_of(input, pipe_count) is :on_one_core)
  found.add(count_side_by_side(compiled, grouping, inputs))
  found
}

fn record(edit found: Summary, input: Input, scan: fn() -> Scan fails io.Error | Utf16) {
  {
    if input.may_be_partial and is_stdin_from_utf16_file() { fail Utf16 {} }
    found.add_scan(scan(), () => input.origin)
  } catch e {
    name: Text = if input.path is none { io.stdin().name } else { input.origin.name }
    message = match e {
      io.Error(failure) => failure.unquoted()
      Utf16(_) => "{name}: it's UTF-16, so convert it to UTF-8"
    }

    found.not_read.push(Note { origin: input.origin, message })
  }
}

// Looks at the start of the file itself, since the caller may have read past the mark.
fn is_stdin_from_utf16_file() -> Bool {
  // The rest can still be read if this user may not open the file.
  start = io.open("/dev/stdin").read_exact(0, 2) catch _ { none }
  start is some(bytes) and has_utf16_mark(bytes)
}

// Each reader takes one input after another. There's a reader for every pipe, even if they have to
// share cores, since a pipe's writer may be waiting for any of the others to be read.
fn count_side_by_side(compiled: Compiled, grouping: Grouping, inputs: [Input]) -> Summary {
  reader_count = max(min(cores.count(), inputs.size), inputs.count(input => input.size is none))
  core_count = min(cores.count(), reader_count)
  with Shared = Progress { summary: Summary(compiled.languages.size, grouping) } {
    cores.each(core_count, _ => {
      tasks.each_index(
        reader_count.ceil_div(core_count),
        _ => run_reader(compiled, grouping, inputs),
      )
    })

    Shared.outcome()
  }
}

fn run_reader(compiled: Compiled, grouping: Grouping, inputs: [Input]) {
  var counter = Counter(compiled), part = Summary(compiled.languages.size, grouping)
  while inputs.get(Shared.take_number()) is some(input) {
    record(edit part, input, () => counter.scan_path(input.language, input.path))
  }

  Shared.hand_in(part)
}

fn scan_large(compiled: Compiled, input: Input) -> Scan {
  opened = if input.path is some(path) { io.open(path) } else { io.open_stdin() }
  file = opened else {
    var counter = Counter(compiled)
    return counter.scan_path(input.language, input.path)
  }

  size = file.size()
  pieces.scan(compiled, input.language, file.handle, size) catch FsError(reason) {
    fail file.error(reason)
  }
}
