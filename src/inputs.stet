// Finds the files that a command line asks for, and the language of each.
import cli
import file_details
import io
import ./summary { Note, Origin }
import ./syntax { Language }

// A file to count, or standard input if there's no path.
pub data Input { origin: Origin, path: Path?, language: Size }

// `problems` has a message for each thing that was asked for and can't be counted.
pub data Found { inputs: List<Input> = [], problems: List<Note> = [] }

// `chosen` is the language of every file, if the user gave one.
pub fn find(languages: [Language], chosen: Size?, arguments: [cli.FileOrDash]) -> Found {
  var finder = Finder { patterns: syntax.Patterns(languages), chosen }
  for index, argument in arguments {
    finder.argument = index
    finder.add_argument(argument) catch e { finder.complain(argument.text(), e.unquoted()) }
  }

  finder.found
}

type Identity = standard_input | file(device: Int, inode: Int)

type Finder {
  patterns: syntax.Patterns,
  chosen: Size?,
  argument: Size = 0,
  found: Found = Found {},
  seen: Set<Identity> = Set(),
}

fn Finder.origin(self, name: Str) -> Origin { Origin { argument: @argument, name } }

fn Finder.complain(edit self, name: Str, message: Str) {
  @found.problems.push(Note { origin: @origin(name), message })
}

fn Finder.add_argument(edit self, argument: cli.FileOrDash) {
  name = argument.text()
  var identity = Identity.standard_input
  if argument.path() is some(path) {
    stat = io.stat(path) else fail io.error(path, :missing)
    if stat.kind is :folder { return @add_folder(name, path) }
    identity = :file(stat.device, stat.inode)
  }

  if @language_of(name) is some(language) {
    @add_once(identity, Input { origin: @origin(name), path: argument.path(), language })
  } else {
    @complain(name, "{name}: its language is unknown, so use --as")
  }
}

// This doesn't use `io.walk`, which gives up on a whole folder if one entry can't be looked up.
fn Finder.add_folder(edit self, name: Str, folder: Path) {
  for entry in io.list_names(folder) {
    below = "{name.trim_suffix("/")}/{entry}"
    @add_entry(below, "{folder}/{entry}") catch e { @complain(below, e.unquoted()) }
  }
}

fn Finder.add_entry(edit self, name: Str, path: Path) {
  details = file_details.metadata(path, follow: false) else fail io.error(path, :missing)
  if details.kind is :folder and not syntax.last_name(name).starts_with(".") {
    @add_folder(name, path)
  } else if details.kind is :file and @language_of(name) is some(language) {
    @add_once(:file(details.device, details.inode), Input { origin: @origin(name), path, language })
  }
}

fn Finder.language_of(self, name: Str) -> Size? {
  @chosen else @patterns.find(syntax.last_name(name))
}

// Arguments can overlap, as `src src/a.ql` do, and no line may be counted twice.
fn Finder.add_once(edit self, identity: Identity, take input: Input) {
  if @seen.has(identity) { return }
  @seen.add(identity)
  @found.inputs.push(input)
}
