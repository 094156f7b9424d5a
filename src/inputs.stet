// What a command line asks for, and the language of each file.
import cli
import io
import system { Stdin }
import ./changes { Places, Top }
import ./exclusions { Exclusions }
import ./summary { Note, Origin }
import ./syntax { Language, Patterns }

pub data FileId { device: Int, inode: Int }

pub fn FileId.of(stat: system.Stat) -> FileId { FileId { device: stat.device, inode: stat.inode } }

// Has a bit for each file, since the inodes in a tree tend to be close together.
pub type FileSet { words: Map<(Int, Int), u64> }

pub fn FileSet.new() -> FileSet {
  claim every id: FileId { not result.has(id) }

  FileSet { words: Map() }
}

pub fn FileSet.has(self, id: FileId) -> Bool {
  (((@words.get((id.device, id.inode >> 6)) else 0) >> (id.inode & 63)) & 1) != 0
}

// Returns false if the file was already there.
pub fn FileSet.add(edit self, id: FileId) -> Bool {
  claim result == not (old self).has(id)

  // No file is mistaken for another, even one whose bit is in the same word.
  claim every other: FileId { @has(other) == (other == id or (old self).has(other)) }

  edit word = @words.get_or_insert((id.device, id.inode >> 6), 0)
  before = word
  word |= u64(1) << (id.inode & 63)
  word != before
}

// A file to count, or standard input if there's no path. Only that can lack an id. A pipe or a
// device has no size.
pub data Input {
  origin: Origin,
  top: Frozen<Top>,
  path: Path?,
  id: FileId?,
  size: Size?,
  language: Size,
  may_be_partial: Bool = false,  // It's a file on standard input, whose start may have been read.
}

// A file's names all have one place, apart from its hard links.
pub fn Input.place(self) -> Text? {
  place = try @top.place
  if @origin.is_named() { place } else { "{place}/{@origin.below_argument()}" }
}

pub data Folder { origin: Origin, path: Path, top: Frozen<Top> }

pub fn Folder.named(origin: Origin, path: Path, place: Text?) -> Folder {
  claim result.origin == origin

  Folder { origin, path, top: Frozen.of(Top { path, place }) }
}

pub fn Folder.origin_of(self, entry: Str) -> Origin {
  name = "{@origin.name.trim_suffix("/")}/{entry}"
  Origin { argument: @origin.argument, name, depth: @origin.depth + 1 }
}

pub fn Folder.path_of(self, entry: Str) -> Path { "{@path}/{entry}" }

pub fn Folder.subfolder(self, entry: Str) -> Folder {
  Folder { origin: @origin_of(entry), path: @path_of(entry), top: @top }
}

// `chosen` is the language of every file, if the user gave one.
pub type Chooser { patterns: Patterns, chosen: Size?, pub readonly excluded: Exclusions }

pub fn Chooser.new(languages: [Language], chosen: Size?, take excluded: Exclusions) -> Chooser {
  Chooser { patterns: Patterns(languages), chosen, excluded }
}

pub fn Chooser.language_of(self, file_name: Str) -> Size? { @chosen else @patterns.find(file_name) }

// `problems` has a note for each thing that was named and can't be counted.
pub data Named { files: List<Input> = [], folders: List<Folder> = [], problems: List<Note> = [] }

spec fn Named.count_from(self, argument: Int) -> Int {
  @files.count(file => file.origin.argument == argument)
    + @folders.count(folder => folder.origin.argument == argument)
    + @problems.count(note => note.origin.argument == argument)
}

pub fn named_by(arguments: [cli.FileOrDash], chooser: Chooser) -> Named {
  // An argument that's left out gives no file, folder or problem, and any other gives exactly one.
  claim every index in 0..arguments.size {
    result.count_from(index) == if is_left_out(arguments[index], chooser.excluded) { 0 } else { 1 }
  }

  var named = Named {}, places = Places {}
  for index, argument in arguments {
    invariant every other: Int {
      named.count_from(other)
        == if 0 <= other < index and not is_left_out(arguments[other], chooser.excluded) {
          1
        } else {
          0
        }
    }

    if is_left_out(argument, chooser.excluded) { continue }
    origin = Origin { argument: u32(index), name: argument.text() }
    named.add(origin, argument.path(), chooser, edit places) catch e {
      named.problems.push(Note { origin, message: e.unquoted() })
    }
  }

  named
}

fn is_left_out(argument: cli.FileOrDash, excluded: Exclusions) -> Bool {
  // Standard input never is, and any path goes by how it's spelled.
  claim if argument.path() is none {
    not result
  } else {
    result == excluded.has_path(system.raw_name_bytes(argument.text()))
  }

  argument.path() is not none and excluded.has_path(system.raw_name_bytes(argument.text()))
}

const standard_input: Path = "/dev/stdin"

fn Named.add(edit self, origin: Origin, given: Path?, chooser: Chooser, edit places: Places) {
  claim every argument: Int {
    @count_from(argument)
      == (old self).count_from(argument)
        + if succeeds and argument == origin.argument { 1 } else { 0 }
  }

  var id: FileId? = none, size: Size? = none, place: Text? = none, may_be_partial = false
  if given is some(path) {
    (details, found_place) = places.look_up(path)
    place = found_place
    if details.kind is :folder { return @folders.push(Folder.named(origin, path, place)) }
    id = FileId { device: details.device, inode: details.inode }
    if details.kind is :file { size = details.size }
  } else if Stdin.stat_file() is :ok(stat) {
    id = FileId.of(stat)
    size = stat.size
    place = changes.place_of(standard_input)
  } else if stat_of_streamed_input() is some(stat) {
    id = FileId.of(stat)
    may_be_partial = stat.kind is :file
    if may_be_partial { place = changes.place_of(standard_input) }
  }

  if chooser.language_of(syntax.last_name(origin.name)) is some(language) {
    top = Frozen.of(Top { path: given else standard_input, place })
    @files.push(Input { origin, top, path: given, id, size, language, may_be_partial })
  } else {
    @problems.push(Note { origin, message: "{origin.name}: its language is unknown, so use --as" })
  }
}

// Standard input can have other names even if it has to be read in order. It's then a pipe, a
// device, or a file that's been partly read or is open for writing too.
pub fn stat_of_streamed_input() -> system.Stat? {
  // It can still be read on a system that doesn't let it be looked up.
  io.stat(standard_input) catch _ { none }
}

// Names that led to one file when they were looked up, in the order to try them. That may since
// have changed, and a file that was replaced meanwhile may even have passed its id to another.
pub type Names = List<Input> where it.size > 0

// Arguments can overlap, as `src src/a.ql` do, and no line may be counted twice. This puts each
// file's names together, beginning with the first that's sure to give all of it, if any is.
pub fn by_file(take inputs: List<Input>) -> List<Names> {
  // No place is in two groups, even if a file was saved there between two look-ups. Nor is any id,
  // if none was.
  claim every j in 0..result.size {
    every i in 0..j {
      every one in result[i] {
        every other in result[j] {
          not one.shares_place_with(other) and (one.id != other.id or shows_a_save(old inputs))
        }
      }
    }
  }

  // No name is dropped, and none is made up.
  claim every input in old inputs {
    any names in result { names.has(input) }
  }

  claim every names in result {
    every input in names { (old inputs).has(input) }
  }

  // A part of a file never comes before the whole.
  claim every names in result { has_parts_last(names) }

  inputs.sort_with((a, b) => a.origin.is_before(b.origin))
  prove every name in inputs { (old inputs).has(name) }
  inputs.sort_by(input => input.may_be_partial)
  prove every name in inputs { (old inputs).has(name) }
  var files = List<Names>(), numbers = Map<FileId?, Size>(), first_ids = Map<Text, FileId?>()
  spec sorted = inputs
  prove has_parts_last(sorted)
  for at, input in take inputs {
    invariant every id: FileId? {
      if numbers.get(id) is some(number) { number < files.size }
    }

    // Each name is in the group of the first id that was seen at its place, or else of its own.
    invariant every number in 0..files.size {
      every name in files[number] {
        if name.place() is some(place) {
          first_ids.get(place) is some(id) and numbers.get(id) == number
        } else {
          numbers.get(name.id) == number
        }
      }
    }

    invariant every place: Text {
      if first_ids.get(place) is some(id) {
        any name in old inputs { name.place() == place and name.id == id }
      }
    }

    invariant every i in 0..at {
      any names in files { names.has(sorted[i]) }
    }

    invariant every names in files {
      every name in names { (old inputs).has(name) }
    }

    invariant every names in files { has_parts_last(names) }
    invariant every names in files {
      every name in names {
        every i in at..sorted.size { sorted[i].may_be_partial or not name.may_be_partial }
      }
    }

    id = if input.place() is some(place) {
      first_ids.get_or_insert(place, input.id)
    } else {
      input.id
    }

    number = numbers.get_or_insert(id, files.size)
    if number == files.size { files.push([input]) } else { files[number].push(input) }
  }

  files
}

spec fn Input.shares_place_with(self, other: Input) -> Bool {
  @place() is not none and @place() == other.place()
}

spec fn has_parts_last(names: [Input]) -> Bool {
  every j in 0..names.size {
    every i in 0..j { names[j].may_be_partial or not names[i].may_be_partial }
  }
}

spec fn shows_a_save(inputs: [Input]) -> Bool {
  any one in inputs {
    any other in inputs { one.shares_place_with(other) and one.id != other.id }
  }
}
