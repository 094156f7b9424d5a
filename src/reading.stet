// Counts a list of files on all cores.
import cores
import io
import system { FsError }
import tasks
import ./breakdown { Grouping }
import ./changes
import ./compiled { Compiled }
import ./counter { Counter, Utf16, has_utf16_mark }
import ./inputs { Input, Names }
import ./pieces
import ./piped
import ./scanner { Scan }
import ./summary { Note, Summary }

type Progress { taken: Size = 0, summary: Summary }

fn Progress.take_number(edit self) -> Size {
  @taken += 1
  @taken - 1
}

fn Progress.hand_in(edit self, take part: Summary) { @summary.add(part) }
fn Progress.outcome(self) -> Summary { @summary }

locked port Shared = Progress { take_number, hand_in, outcome }

// A file of this size is worth all the cores by itself.
const large_size = 8 * 1024 * 1024

type Route = on_one_core | in_pieces | through_pipe

// Standard input only gets several cores if it's the only stream. Otherwise they're all read side
// by side, since one program may be writing to them all.
fn route_of(input: Input, stream_count: Size) -> Route {
  if input.kind is :file(size) {
    return if size >= large_size { :in_pieces } else { :on_one_core }
  }

  if input.source is :standard_input and stream_count == 1 { :through_pipe } else { :on_one_core }
}

fn count_streams(files: [Names]) -> Size { files.count(names => names[0].kind.is_stream()) }

pub fn count(compiled: Compiled, grouping: Grouping, take files: List<Names>) -> Summary {
  stream_count = count_streams(files)
  var found = Summary(compiled.languages.size, grouping)
  for names in files {
    match route_of(names[0], stream_count) {
      :in_pieces =>
        record(edit found, names, (language, file) => scan_large(compiled, language, file))
      :through_pipe => record(edit found, names, (language, _) => piped.scan(compiled, language))
      :on_one_core => {}
    }
  }

  files.retain(names => route_of(names[0], stream_count) is :on_one_core)
  found.add(count_side_by_side(compiled, grouping, files))
  found
}

// Counts a file once, or reports why it can't.
fn record(
  edit found: Summary,
  names: Names,
  scan: fn(Size, read io.File?) -> Scan fails io.Error | Utf16,
) {
  changes.open_each_file(names, edit found, (input, file, edit summary) => {
    scanned = scan_open_file(input, file, scan) catch e {
      message = match e {
        io.Error(failure) => failure.unquoted()
        Utf16(_) => utf16_message(input)
      }

      return summary.not_read.push(Note { origin: input.origin, message })
    }

    summary.add_scan(scanned, () => input.origin)
  })
}

fn scan_open_file(
  input: Input,
  file: read io.File?,
  scan: fn(Size, read io.File?) -> Scan fails io.Error | Utf16,
) -> Scan {
  if input.kind is :rest_of_file and is_stdin_from_utf16_file() { fail Utf16 {} }
  changes.read_until_whole(input, file, () => scan(input.language, file))
}

fn utf16_message(input: Input) -> Text {
  name: Text = if input.source is :standard_input { io.stdin().name } else { input.origin.name }
  "{name}: it's UTF-16, so convert it to UTF-8"
}

// Looks at the start of the file itself, since the caller may have read past the mark.
fn is_stdin_from_utf16_file() -> Bool {
  // The rest can still be read if this user may not open the file.
  start = io.open(inputs.standard_input_path).read_exact(0, 2) catch _ { none }
  start is some(bytes) and has_utf16_mark(bytes)
}

// Each reader takes one input after another. There's a reader for every pipe, even if they have to
// share cores, since a pipe's writer may be waiting for any of the others to be read.
fn count_side_by_side(compiled: Compiled, grouping: Grouping, files: [Names]) -> Summary {
  reader_count = max(min(cores.count(), files.size), count_streams(files))
  core_count = min(cores.count(), reader_count)
  with Shared = Progress { summary: Summary(compiled.languages.size, grouping) } {
    cores.each(core_count, _ => {
      tasks.each_index(
        reader_count.ceil_div(core_count),
        _ => run_reader(compiled, grouping, files),
      )
    })

    Shared.outcome()
  }
}

fn run_reader(compiled: Compiled, grouping: Grouping, files: [Names]) {
  var counter = Counter(compiled), part = Summary(compiled.languages.size, grouping)
  while files.get(Shared.take_number()) is some(names) {
    record(edit part, names, (language, file) => counter.scan_in_order(language, file))
  }

  Shared.hand_in(part)
}

fn scan_large(compiled: Compiled, language: Size, opened: read io.File?) -> Scan {
  file = opened else {
    var counter = Counter(compiled)
    return counter.scan_in_order(language, none)
  }

  size = file.size()
  pieces.scan(compiled, language, file.handle, size) catch FsError(reason) {
    fail file.error(reason)
  }
}
