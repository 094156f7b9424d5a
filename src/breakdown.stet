// Keeps the counts for each path, and decides which path a file's lines go to.
import system
import ./summary { Origin }
import ./tally { Counts }

pub type Grouping = by_language | by_file

// Returns none if the counts aren't broken down by path.
pub fn Grouping.path_of(self, find_origin: fn() -> Origin) -> List<u8>? {
  match self {
    :by_language => none
    :by_file => system.raw_name_bytes(find_origin().name)
  }
}

// A path is kept as the system's bytes, which tell any two apart and decide their order.
pub data Heading { path: List<u8>, language: Size }

// A path only has a row for the languages that have lines in it, since there may be hundreds.
pub type Breakdown { pub readonly rows: Map<Heading, Counts> }

pub fn Breakdown.new() -> Breakdown { Breakdown { rows: Map() } }

pub fn Breakdown.add_file(edit self, path: [u8], by_language: [Counts]) {
  for language, counts in by_language {
    if counts != (Counts {}) { @add_row(Heading { path: copy path, language }, counts) }
  }
}

pub fn Breakdown.add(edit self, other: Breakdown) {
  for heading, counts in other.rows { @add_row(heading, counts) }
}

fn Breakdown.add_row(edit self, heading: Heading, counts: Counts) {
  @rows.get_or_insert(heading, Counts {}).add(counts)
}
