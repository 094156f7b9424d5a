// Keeps the counts for each path, and decides which path a file's lines go to.
import system
import ./summary { Origin }
import ./tally { Counts }

pub type Grouping = by_language | by_file | by_folder(depth: Size)

// Returns none if the counts aren't broken down by path.
pub fn Grouping.path_of(self, find_origin: fn() -> Origin) -> List<u8>? {
  match self {
    :by_language => none
    :by_file => system.raw_name_bytes(find_origin().name)
    :by_folder(depth) => {
      origin = find_origin()
      system.raw_name_bytes(folder_of(origin, depth))
    }
  }
}

// Returns the folder that holds a file, or the one around that at `max_depth`. A file that no
// search found stands for itself.
fn folder_of(file: Origin, max_depth: Size) -> Str {
  if file.depth == 0 { return file.name }
  var folder = file.name[..]
  for _ in 0..max(file.depth - max_depth, 1) { folder = folder.cut_last('/').0 }
  file.name[..folder.size + 1]
}

// A path is kept as the system's bytes, which tell any two apart and decide their order.
pub data Heading { path: List<u8>, language: Size }

// A path only has a row for the languages that have lines in it, since there may be hundreds.
pub type Breakdown { pub readonly rows: Map<Heading, Counts> }

pub fn Breakdown.new() -> Breakdown { Breakdown { rows: Map() } }

pub fn Breakdown.add_file(edit self, path: [u8], by_language: [Counts]) {
  for language, counts in by_language {
    if counts != (Counts {}) { @add_row(Heading { path: copy path, language }, counts) }
  }
}

pub fn Breakdown.add(edit self, other: Breakdown) {
  for heading, counts in other.rows { @add_row(heading, counts) }
}

fn Breakdown.add_row(edit self, heading: Heading, counts: Counts) {
  @rows.get_or_insert(heading, Counts {}).add(counts)
}
