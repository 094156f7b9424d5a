// Finds the pipes that are named but won't be read. Their writer would wait forever, and so would
// the command, if that program has yet to write to a pipe that's counted.
import cli
import io
import system { Stdin }
import unix { FileInfo }
import ./inputs { FileId, Input }

// Returns the arguments that name one, or none of them if there's no pipe to count. Opens no pipe.
pub fn among(arguments: [cli.FileOrDash], files: [Input]) -> List<Text> {
  var counted = Set<FileId?>()
  for names in inputs.by_file(files.filter(input => input.size is none)) {
    if pipe_at(names[0].path) is some(pipe) and not is_denied(names[0].path) {
      counted.add(pipe.id)
    }
  }

  if counted.is_empty() { return [] }
  arguments
    .filter(argument => pipe_at(argument.path()) is some(pipe) and not counted.has(pipe.id))
    .map(argument => argument.text())
}

fn is_denied(given: Path?) -> Bool {
  given is some(path) and FileInfo.check_access(path, :read) is :failed(:denied)
}

type Pipe { id: FileId? }

// There's no path for standard input. That counts as a pipe if it's a socket, as some shells make
// it, or can't be looked up.
fn pipe_at(given: Path?) -> Pipe? {
  if given is some(path) {
    stat = try (io.stat(path) catch _ { none })
    return if stat.kind is :pipe { Pipe { id: FileId.of(stat) } } else { none }
  }

  if Stdin.stat_file() is :ok(_) { return none }
  stat = inputs.stat_of_streamed_input() else return Pipe { id: none }
  if stat.kind is :pipe | :socket { Pipe { id: FileId.of(stat) } } else { none }
}
