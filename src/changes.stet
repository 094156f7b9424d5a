// Copes with other programs changing the files during a run. What was looked up earlier may have
// been saved, removed or replaced by the time that it's listed, opened or read.
import file_details
import io
import system { FileKind }
import unix { FileInfo }
import ./inputs { FileId, Folder, Input, Names, Top }
import ./real_paths
import ./summary { Note, Origin, Summary }

// A step is tried again if what it looked at was replaced meanwhile, but a program that never stops
// doing that mustn't hang the run. Reading a file takes longer, so that gets fewer tries.
pub const max_attempts = 1000
const max_reads = 20

// Returns what's at a path now. A link there is only followed if it was named.
pub fn metadata_now(origin: Origin, path: Path) -> unix.Metadata {
  file_details.metadata(path, follow: origin.is_named()) else fail io.error(path, :missing)
}

// What was being done with a name when it failed.
pub type Step = examining | listing | opening

table Step.expects(self, kind: FileKind) -> Bool {
  :examining | :file or :folder => true
  :listing   | :folder          => true
  :opening   | :file            => true
  _          | _                => false
}

// True if a failure only means that what the step expected is no longer where a search of `top`
// found it. A link may have taken its name, or that of a folder on the way.
fn has_vanished(step: Step, origin: Origin, top: Top, error: io.Error) -> Bool {
  if error.reason is :missing | :not_folder { return true }
  if origin.is_named() { return false }
  now = io.Folder.open_to_read(top.path).stat(origin.below_argument()) catch e {
    return e.reason is :missing | :not_folder | :link
  }

  not (now is some(stat) and step.expects(stat.kind))
}

pub type Failure { step: Step, note: Note, has_vanished: Bool }

pub fn Failure.new(step: Step, origin: Origin, top: Top, error: io.Error) -> Failure {
  note = Note { origin, message: error.unquoted() }
  Failure { step, note, has_vanished: has_vanished(step, origin, top, error) }
}

// What a search finds and then loses was never there, so it gets no message. All else is reported.
pub fn Failure.add_to(self, edit found: Summary) {
  if @has_vanished and not @note.origin.is_named() {
    found.vanished_from.add(@note.origin.argument)
  } else if @step is :opening {
    found.not_read.push(@note)
  } else {
    found.not_found.push(@note)
  }
}

// If a named folder goes during the run, its files all vanish without a message. So once everything
// has been read, this reports each one that lost something and is itself gone.
pub fn report_lost_folders(named: [Folder], edit found: Summary) {
  for Folder { origin, path, .. } in named {
    if not found.vanished_from.has(origin.argument) { continue }
    _ = io.Folder.open_to_read(path) catch e {
      found.not_found.push(Note { origin, message: e.unquoted() })
    }
  }
}

// A folder that's removed or replaced once it's open may look empty, so this checks that it's still
// at its path afterward.
pub fn open_and_list(folder: Folder) -> (io.Folder, List<unix.Entry>) {
  for _ in 0..max_attempts {
    opened = io.Folder.open_to_read(folder.path)
    entries = match take FileInfo.read_folder(opened.handle) {
      :ok(all) => all
      :failed(reason) => fail io.error(folder.path, reason)
    }

    now = metadata_now(folder.origin, folder.path)
    if now.kind is not :folder { fail io.error(folder.path, :not_folder) }
    is_replaced = FileInfo.stat_of(opened.handle) is :ok(listed) and not listed.is_same_file(now)
    if not is_replaced { return (opened, entries) }
  }

  fail io.error(folder.path, :changed)
}

// Opens the file that the names lead to, and passes it to `use` with its first name. If they've
// come to lead to several files, it does so once for each. There's no file for a stream on standard
// input.
pub fn open_each_file(
  names: Names,
  edit found: Summary,
  use: fn(Input, read io.File?, edit Summary),
) {
  var left = open_first(names[0], names[1..], edit found, use)
  while not left.is_empty() { left = open_first(left[0], left[1..], edit found, use) }
}

// Returns those of the other names that are still to be tried.
fn open_first(
  first: Input,
  others: [Input],
  edit found: Summary,
  use: fn(Input, read io.File?, edit Summary),
) -> List<Input> {
  (file, id) = open(first) catch e {
    failure = Failure(:opening, first.origin, first.top, e)
    failure.add_to(edit found)

    // A file that's still there has been reported, and needn't be again under another name.
    return others.filter(other => failure.has_vanished or not leads_to(other, first.id))
  }

  // While the file is open, no other can be given its id.
  left = others.filter(other => not leads_to(other, id) and not share_a_real_path(first, other))
  use(first, file, edit found)
  left
}

fn open(input: Input) -> (io.File?, FileId?) {
  :path(path) = input.source else return (io.open_stdin(), input.id)
  file = io.open(path)
  stat = file.stat()
  id = FileId.of(stat)

  // A search passes over a link or a folder that has taken a file's name.
  if not input.origin.is_named()
      and (id != input.id or stat.kind is not :file)
      and metadata_now(input.origin, path).kind is not :file {
    fail io.error(path, :missing)
  }

  (file, id)
}

// True if a name that was grouped with this file still leads to it.
fn leads_to(name: Input, id: FileId?) -> Bool {
  :path(path) = name.source else return name.id == id
  now = metadata_now(name.origin, path) catch e {
    return not has_vanished(:opening, name.origin, name.top, e)
  }

  FileId.of_metadata(now) == id
}

// True if two names lead to one real path, where the file may have been saved or removed since.
fn share_a_real_path(one: Input, other: Input) -> Bool {
  real_path_now(one) is some(real_path) and real_path_now(other) == real_path
}

// A link may have been changed since the run began. But a file that's gone is where it was.
fn real_path_now(name: Input) -> Text? {
  first_real_path = try name.real_path()
  :path(path) = name.source else return first_real_path
  real_paths.of(path) else first_real_path
}

// Starts again if a file is cut short while it's read, as when it's saved in place. A stream can't
// be read twice.
pub fn read_until_whole<T, E>(
  input: Input,
  file: read io.File?,
  read: fn() -> T fails io.Error | E,
) -> T {
  if file is not none and input.kind is :file(_) {
    for _ in 1..max_reads {
      return read() catch io.Error { reason: :busy, .. } { continue }
    }
  }

  read()
}
