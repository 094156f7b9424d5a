// Keeps the counts for each path, and decides which path a file's lines go to.
import system
import ./summary { Origin }
import ./tally { Counts, Line, counted }

pub type Grouping = by_language | by_file | by_folder(depth: Size)

// Returns none if the counts aren't broken down by path.
pub fn Grouping.path_of(self, find_origin: fn() -> Origin) -> List<u8>? {
  match self {
    :by_language => none
    :by_file => system.raw_name_bytes(find_origin().name)
    :by_folder(depth) => {
      origin = find_origin()
      system.raw_name_bytes(folder_of(origin, depth))
    }
  }
}

// Returns the folder that holds a file, or the one around that at `max_depth`. A file that no
// search found stands for itself.
fn folder_of(file: Origin, max_depth: Size) -> Str {
  if file.is_named() { return file.name }
  var folder = file.name[..]
  for _ in 0..max(file.depth - max_depth, 1) { folder = folder.cut_last('/').0 }
  file.name[..folder.size + 1]
}

// A path is kept as the system's bytes, which tell any two apart and decide their order.
pub data Heading { path: List<u8>, language: Size }

// A path only has a row for the languages that have lines in it, since there may be hundreds.
pub type Breakdown { pub readonly rows: Map<Heading, Counts> }

// How many such lines there are under one path.
pub spec fn Breakdown.counted_in(self, path: List<u8>, line: Line) -> Int {
  @rows.get(Heading { path, language: line.language })?.of_kind(line.kind) else 0
}

// How many there are in all the rows together.
pub spec fn Breakdown.counted(self, line: Line) -> Int {
  @rows.entry_list().sum(row => counted_in_row(row.key.language, row.value, line))
}

pub spec fn counted_in_row(language: Size, counts: Counts, line: Line) -> Int {
  if language == line.language { counts.of_kind(line.kind) } else { 0 }
}

pub fn Breakdown.new() -> Breakdown {
  claim result.rows.is_empty()

  Breakdown { rows: Map() }
}

pub fn Breakdown.add_file(edit self, path: List<u8>, by_language: [Counts]) {
  claim every line: Line {
    @counted(line) == (old self).counted(line) + counted(by_language, line)
  }

  // The file's lines go to its own path, and to no other.
  claim every other: List<u8> {
    every line: Line {
      @counted_in(other, line)
        == (old self).counted_in(other, line)
          + if other == path { counted(by_language, line) } else { 0 }
    }
  }

  for language, counts in by_language {
    if counts != (Counts {}) { @add_row(Heading { path: copy path, language }, counts) }
  }
}

pub fn Breakdown.add(edit self, other: Breakdown) {
  claim every line: Line {
    @counted(line) == (old self).counted(line) + other.counted(line)
  }

  claim every path: List<u8> {
    every line: Line {
      @counted_in(path, line) == (old self).counted_in(path, line) + other.counted_in(path, line)
    }
  }

  for heading, counts in other.rows {
    invariant every path: List<u8> {
      every line: Line {
        @counted_in(path, line)
          == (old self).counted_in(path, line)
            + if _rest.has(Heading { path, language: line.language }) {
              0
            } else {
              other.counted_in(path, line)
            }
      }
    }

    @add_row(heading, counts)
  }
}

fn Breakdown.add_row(edit self, heading: Heading, counts: Counts) {
  claim every line: Line {
    @counted(line) == (old self).counted(line) + counted_in_row(heading.language, counts, line)
  }

  claim every path: List<u8> {
    every line: Line {
      @counted_in(path, line)
        == (old self).counted_in(path, line)
          + if path == heading.path { counted_in_row(heading.language, counts, line) } else { 0 }
    }
  }

  @rows.get_or_insert(heading, Counts {}).add(counts)
}
