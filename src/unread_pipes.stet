// Finds the pipes that are named but won't be read. Their writer would wait forever, and so would
// the command, if that program has yet to write to a pipe that's counted.
import cli
import file_details
import unix { FileInfo }
import ./inputs { FileId, Input, Named, Names, Target }

// Returns the arguments that name one, or none of them if there's no pipe to count. Opens no pipe.
pub fn among(arguments: [cli.FileOrDash], named: Named, streams: [Names]) -> List<Text> {
  var counted = Set<FileId?>()
  for names in streams {
    if names[0].kind is :pipe and not is_denied(names[0]) { counted.add(names[0].id) }
  }

  if counted.is_empty() { return [] }
  arguments
    .filter(argument => {
      target_of(argument, named) is some(target)
        and target.kind is :pipe
        and not counted.has(target.id)
    })
    .map(argument => argument.text())
}

fn is_denied(pipe: Input) -> Bool {
  pipe.source is :path(path) and FileInfo.check_access(path, :read) is :failed(:denied)
}

// A path has to be looked up here, since one that's left out hasn't been yet.
fn target_of(argument: cli.FileOrDash, named: Named) -> Target? {
  path = argument.path() else return named.standard_input
  details = try (file_details.metadata(path, follow: true) catch _ { none })
  Target.of(details)
}
