// Tells what has become of a path since it was found, as other programs may be changing the files.
import file_details
import io
import system { FileKind }
import unix
import ./inputs { Top }
import ./summary { Origin }

// A step is tried again if what it looked at was replaced meanwhile, but a program that never stops
// doing that mustn't hang the run.
pub const max_attempts = 1000

// Returns what's at a path now. A link there is only followed if it was named.
pub fn metadata_now(origin: Origin, path: Path) -> unix.Metadata {
  file_details.metadata(path, follow: origin.is_named()) else fail io.error(path, :missing)
}

// True if a failure only means that there's no longer anything of these kinds where a search of
// `top` found it. A link may have taken its name, or that of a folder on the way.
pub fn has_vanished(origin: Origin, top: Top, kinds: [FileKind], failure: io.Error) -> Bool {
  if failure.reason is :missing | :not_folder { return true }
  if origin.is_named() { return false }
  now = io.Folder.open_to_read(top.path).stat(origin.below_argument()) catch e {
    return e.reason is :missing | :not_folder | :link
  }

  not (now is some(stat) and kinds.has(stat.kind))
}
