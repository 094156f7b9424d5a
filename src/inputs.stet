// What a command line asks for, and the language of each file.
import cli
import io
import system { Stdin }
import unix
import ./exclusions { Exclusions }
import ./real_paths { Resolver }
import ./summary { Note, Origin }
import ./syntax { Language, Patterns }

pub data FileId { device: Int, inode: Int }

pub fn FileId.of(stat: system.Stat) -> FileId { FileId { device: stat.device, inode: stat.inode } }

pub fn FileId.of_metadata(details: unix.Metadata) -> FileId {
  FileId { device: details.device, inode: details.inode }
}

// Has a bit for each file, since the inodes in a tree tend to be close together.
pub type FileSet { words: Map<(Int, Int), u64> }

pub fn FileSet.new() -> FileSet {
  claim every id: FileId { not result.has(id) }

  FileSet { words: Map() }
}

pub fn FileSet.has(self, id: FileId) -> Bool {
  (((@words.get((id.device, id.inode >> 6)) else 0) >> (id.inode & 63)) & 1) != 0
}

// Returns false if the file was already there.
pub fn FileSet.add(edit self, id: FileId) -> Bool {
  claim result == not (old self).has(id)

  // No file is mistaken for another, even one whose bit is in the same word.
  claim every other: FileId { @has(other) == (other == id or (old self).has(other)) }

  edit word = @words.get_or_insert((id.device, id.inode >> 6), 0)
  before = word
  word |= u64(1) << (id.inode & 63)
  word != before
}

pub type Source = path(Path) | standard_input

pub const standard_input_path: Path = "/dev/stdin"

pub type Kind =
  | file(size: Size)
  | rest_of_file  // A file on standard input that's been partly read, or is open for writing too.
  | pipe          // Its writer may be waiting for it to be read.
  | other         // A device, for example.

// A stream can only be read in order, and its size isn't known.
pub table Kind.is_stream(self) -> Bool {
  :file(_)                         => false
  :rest_of_file or :pipe or :other => true
}

// What a name led to when it was looked up. Only standard input can lack an id.
pub data Target { kind: Kind, id: FileId? }

pub fn Target.of(details: unix.Metadata) -> Target {
  kind: Kind = match details.kind {
    :file => :file(details.size)
    :pipe => :pipe
    else => :other
  }

  Target { kind, id: FileId.of_metadata(details) }
}

fn Target.of_standard_input() -> Target {
  if Stdin.stat_file() is :ok(stat) {
    return Target { kind: :file(stat.size), id: FileId.of(stat) }
  }

  // It can still be read on a system that doesn't let it be looked up, and may well be a pipe.
  stat = (io.stat(standard_input_path) catch _ { none })
    else return Target { kind: :pipe, id: none }
  kind: Kind = match stat.kind {
    :file => :rest_of_file
    :pipe | :socket => :pipe  // Some shells make their pipes from sockets.
    else => :other
  }

  Target { kind, id: FileId.of(stat) }
}

// What an argument names, and its real path as the run began. Only a file or a folder has one.
pub data Top { path: Path, real_path: Text? = none }

// One name of something to count, which an argument gave or a search found.
pub data Input {
  origin: Origin,
  top: Frozen<Top>,
  source: Source,
  kind: Kind,
  id: FileId?,
  language: Size,
}

pub fn Input.new(
  take origin: Origin,
  take top: Frozen<Top>,
  take source: Source,
  target: Target,
  language: Size,
) -> Input {
  Input { origin, top, source, kind: target.kind, id: target.id, language }
}

// A file's names all have one real path, apart from its hard links.
pub fn Input.real_path(self) -> Text? {
  real_path = try @top.real_path
  if @origin.is_named() { real_path } else { "{real_path}/{@origin.below_argument()}" }
}

pub data Folder { origin: Origin, path: Path, top: Frozen<Top> }

pub fn Folder.named(origin: Origin, path: Path, real_path: Text?) -> Folder {
  claim result.origin == origin

  Folder { origin, path, top: Frozen.of(Top { path, real_path }) }
}

pub fn Folder.origin_of(self, entry: Str) -> Origin {
  name = "{@origin.name.trim_suffix("/")}/{entry}"
  Origin { argument: @origin.argument, name, depth: @origin.depth + 1 }
}

pub fn Folder.path_of(self, entry: Str) -> Path { "{@path}/{entry}" }

pub fn Folder.subfolder(self, entry: Str) -> Folder {
  Folder { origin: @origin_of(entry), path: @path_of(entry), top: @top }
}

// `chosen` is the language of every file, if the user gave one.
pub type Chooser { patterns: Patterns, chosen: Size?, pub readonly excluded: Exclusions }

pub fn Chooser.new(languages: [Language], chosen: Size?, take excluded: Exclusions) -> Chooser {
  Chooser { patterns: Patterns(languages), chosen, excluded }
}

pub fn Chooser.language_of(self, file_name: Str) -> Size? { @chosen else @patterns.find(file_name) }

pub data Named {
  files: List<Input> = [],
  folders: List<Folder> = [],
  problems: List<Note> = [],       // One for each thing that was named and can't be counted.
  standard_input: Target? = none,  // It's here if `-` was named, even if that can't be counted.
}

// Returns the streams to count, each with all its names.
pub fn Named.streams(self) -> List<Names> {
  by_file(@files.filter(input => input.kind.is_stream()))
}

spec fn Named.count_from(self, argument: Int) -> Int {
  @files.count(file => file.origin.argument == argument)
    + @folders.count(folder => folder.origin.argument == argument)
    + @problems.count(note => note.origin.argument == argument)
}

pub fn named_by(arguments: [cli.FileOrDash], chooser: Chooser) -> Named {
  // An argument that's left out gives no file, folder or problem, and any other gives exactly one.
  claim every index in 0..arguments.size {
    result.count_from(index) == if is_left_out(arguments[index], chooser.excluded) { 0 } else { 1 }
  }

  var named = Named {}, resolver = Resolver {}
  for index, argument in arguments {
    invariant every other: Int {
      named.count_from(other)
        == if 0 <= other < index and not is_left_out(arguments[other], chooser.excluded) {
          1
        } else {
          0
        }
    }

    if is_left_out(argument, chooser.excluded) { continue }
    origin = Origin { argument: u32(index), name: argument.text() }
    named.add(origin, argument.path(), chooser, edit resolver) catch e {
      named.problems.push(Note { origin, message: e.unquoted() })
    }
  }

  named
}

fn is_left_out(argument: cli.FileOrDash, excluded: Exclusions) -> Bool {
  // Standard input never is, and any path goes by how it's spelled.
  claim if argument.path() is none {
    not result
  } else {
    result == excluded.has_path(system.raw_name_bytes(argument.text()))
  }

  argument.path() is not none and excluded.has_path(system.raw_name_bytes(argument.text()))
}

fn Named.add(edit self, origin: Origin, given: Path?, chooser: Chooser, edit resolver: Resolver) {
  claim every argument: Int {
    @count_from(argument)
      == (old self).count_from(argument)
        + if succeeds and argument == origin.argument { 1 } else { 0 }
  }

  path = given else {
    target = Target.of_standard_input()
    @standard_input = target
    is_file = target.kind is :file(_) | :rest_of_file
    real_path = if is_file { real_paths.of(standard_input_path) } else { none }
    top = Top { path: standard_input_path, real_path }
    return @add_file(origin, top, :standard_input, target, chooser)
  }

  (details, real_path) = resolver.resolve(path)
  if details.kind is :folder { return @folders.push(Folder.named(origin, path, real_path)) }
  @add_file(origin, Top { path, real_path }, :path(path), Target.of(details), chooser)
}

fn Named.add_file(
  edit self,
  origin: Origin,
  take top: Top,
  take source: Source,
  target: Target,
  chooser: Chooser,
) {
  claim every argument: Int {
    @count_from(argument)
      == (old self).count_from(argument) + if argument == origin.argument { 1 } else { 0 }
  }

  if chooser.language_of(syntax.last_name(origin.name)) is some(language) {
    @files.push(Input(origin, Frozen.of(top), source, target, language))
  } else {
    @problems.push(Note { origin, message: "{origin.name}: its language is unknown, so use --as" })
  }
}

// Names that led to one file when they were looked up, in the order to try them. That may since
// have changed, and a file that was replaced meanwhile may even have passed its id to another.
pub type Names = List<Input> where it.size > 0

// Arguments can overlap, as `src src/a.ql` do, and no line may be counted twice. This puts each
// file's names together, beginning with the first that's sure to give all of it, if any is.
pub fn by_file(take inputs: List<Input>) -> List<Names> {
  // No real path is in two groups, even if a file was saved there between two look-ups. Nor is any
  // id, if none was.
  claim every j in 0..result.size {
    every i in 0..j {
      every one in result[i] {
        every other in result[j] {
          not one.shares_real_path_with(other) and (one.id != other.id or shows_a_save(old inputs))
        }
      }
    }
  }

  // No name is dropped, and none is made up.
  claim every input in old inputs {
    any names in result { names.has(input) }
  }

  claim every names in result {
    every input in names { (old inputs).has(input) }
  }

  // A part of a file never comes before the whole.
  claim every names in result { has_parts_last(names) }

  inputs.sort_with((a, b) => a.origin.is_before(b.origin))
  prove every name in inputs { (old inputs).has(name) }
  inputs.sort_by(input => input.kind is :rest_of_file)
  prove every name in inputs { (old inputs).has(name) }
  var files = List<Names>(), numbers = Map<FileId?, Size>(), first_ids = Map<Text, FileId?>()
  spec sorted = inputs
  prove has_parts_last(sorted)
  for at, input in take inputs {
    invariant every id: FileId? {
      if numbers.get(id) is some(number) { number < files.size }
    }

    // Each name is in the group of the first id that was seen at its real path, or else of its own.
    invariant every number in 0..files.size {
      every name in files[number] {
        if name.real_path() is some(real_path) {
          first_ids.get(real_path) is some(id) and numbers.get(id) == number
        } else {
          numbers.get(name.id) == number
        }
      }
    }

    invariant every real_path: Text {
      if first_ids.get(real_path) is some(id) {
        any name in old inputs { name.real_path() == real_path and name.id == id }
      }
    }

    invariant every i in 0..at {
      any names in files { names.has(sorted[i]) }
    }

    invariant every names in files {
      every name in names { (old inputs).has(name) }
    }

    invariant every names in files { has_parts_last(names) }
    invariant every names in files {
      every name in names {
        every i in at..sorted.size {
          sorted[i].kind is :rest_of_file or name.kind is not :rest_of_file
        }
      }
    }

    id = if input.real_path() is some(real_path) {
      first_ids.get_or_insert(real_path, input.id)
    } else {
      input.id
    }

    number = numbers.get_or_insert(id, files.size)
    if number == files.size { files.push([input]) } else { files[number].push(input) }
  }

  files
}

spec fn Input.shares_real_path_with(self, other: Input) -> Bool {
  @real_path() is not none and @real_path() == other.real_path()
}

spec fn has_parts_last(names: [Input]) -> Bool {
  every j in 0..names.size {
    every i in 0..j {
      names[j].kind is :rest_of_file or names[i].kind is not :rest_of_file
    }
  }
}

spec fn shows_a_save(inputs: [Input]) -> Bool {
  any one in inputs {
    any other in inputs { one.shares_real_path_with(other) and one.id != other.id }
  }
}
