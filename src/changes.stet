// Tells what has become of a path since it was found, as other programs may be changing the files.
import file_details
import io
import system { FileKind }
import unix { FileInfo }
import ./summary { Origin }
import ./syntax

// A step is tried again if what it looked at was replaced meanwhile, but a program that never stops
// doing that mustn't hang the run.
pub const max_attempts = 1000

// What an argument names, and the place that it led to as the run began. A pipe has none.
pub data Top { path: Path, place: Text? = none }

// Returns what's at a path now. A link there is only followed if it was named.
pub fn look_up(origin: Origin, path: Path) -> unix.Metadata {
  file_details.metadata(path, follow: origin.is_named()) else fail io.error(path, :missing)
}

// Returns where a path leads, which saving a file there doesn't change. That's its absolute path
// with no links, and no slash at the end. There's none for a file that's open but has been removed.
pub fn place_of(path: Path) -> Text? {
  for _ in 0..max_attempts {
    // The system can only say where an open file is now, so it has to be still at the path after.
    file = io.open(path) catch _ { return none }
    answer = FileInfo.real_path_of(file.handle)
    is_still_there = (io.stat(path) is some(now) and now.is_same_file(file.stat())) catch _ {
      return none
    }

    if is_still_there {
      return if answer is :ok(place) { place.trim_suffix("/") } else { none }
    }
  }

  none
}

// Has the place of each folder as it's spelled, since thousands of arguments may be in one.
pub data Places { of_folders: Map<Text, Text> = Map() }

// Returns what a named path leads to, and its place if it's a file or a folder.
pub fn Places.look_up(edit self, path: Path) -> (unix.Metadata, Text?) {
  spelled = path.display()
  trimmed = spelled.trim_suffix("/")
  name = syntax.last_name(trimmed)
  if name is not "" | "." | ".."
      and file_details.metadata(path, follow: false) is some(entry)
      and (entry.kind is :folder or (entry.kind is :file and trimmed == spelled)) {
    return (entry, @place_in(trimmed.trim_suffix(name), name, path))
  }

  target = file_details.metadata(path, follow: true) else fail io.error(path, :missing)
  (target, if target.kind is :file | :folder { place_of(path) } else { none })
}

fn Places.place_in(edit self, folder: Str, name: Str, path: Path) -> Text? {
  if @of_folders.get(folder) is some(above) { return "{above}{name}" }
  place = try place_of(path)
  if syntax.last_name(place) == name { @of_folders[folder] = place.trim_suffix(name) }
  place
}

// True if a failure only means that there's no longer anything of these kinds where a search of
// `top` found it. A link may have taken its name, or that of a folder on the way.
pub fn has_vanished(origin: Origin, top: Top, kinds: [FileKind], failure: io.Error) -> Bool {
  if failure.reason is :missing | :not_folder { return true }
  if origin.is_named() { return false }
  now = io.Folder.open_to_read(top.path).stat(origin.below_argument()) catch e {
    return e.reason is :missing | :not_folder | :link
  }

  not (now is some(stat) and kinds.has(stat.kind))
}
