// Finds where a path leads. A real path is absolute, with no links and no slash at the end. Saving
// a file may change its id, but not its real path.
import file_details
import io
import unix { FileInfo }
import ./changes
import ./syntax

// Returns none if the system can't say, as for a file that's open but has been removed.
pub fn of(path: Path) -> Text? {
  for _ in 0..changes.max_attempts {
    // The system can only say where an open file is now, so it has to be still at the path after.
    file = io.open(path) catch _ { return none }
    answer = FileInfo.real_path_of(file.handle)
    is_still_there = (io.stat(path) is some(now) and now.is_same_file(file.stat())) catch _ {
      return none
    }

    if is_still_there {
      return if answer is :ok(real_path) { real_path.trim_suffix("/") } else { none }
    }
  }

  none
}

// Remembers the real path of each folder as it's spelled, since thousands of arguments may be in
// one.
pub data Resolver { folders: Map<Text, Text> = Map() }

// Returns what a named path leads to, and its real path if it's a file or a folder. Anything else
// has none, since finding it would open a pipe.
pub fn Resolver.resolve(edit self, path: Path) -> (unix.Metadata, Text?) {
  spelled = path.display()
  trimmed = spelled.trim_suffix("/")
  name = syntax.last_name(trimmed)

  // Most paths end in an entry of the folder before it, and so share that folder's real path. But
  // these three names aren't entries, and a link may lead anywhere. A file with a slash after its
  // name has to be reported as missing, which only the look-up that follows links will do.
  if name is not "" | "." | ".."
      and file_details.metadata(path, follow: false) is some(entry)
      and (entry.kind is :folder or (entry.kind is :file and trimmed == spelled)) {
    return (entry, @resolve_entry(trimmed.trim_suffix(name), name, path))
  }

  target = file_details.metadata(path, follow: true) else fail io.error(path, :missing)
  (target, if target.kind is :file | :folder { of(path) } else { none })
}

fn Resolver.resolve_entry(edit self, folder: Str, name: Str, path: Path) -> Text? {
  if @folders.get(folder) is some(above) { return "{above}{name}" }
  real_path = try of(path)

  // If the last name differs, as when a link has just taken it, this says nothing about the folder.
  if syntax.last_name(real_path) == name { @folders[folder] = real_path.trim_suffix(name) }
  real_path
}
