// Gathers what the cores find, and puts it in an order that doesn't depend on their timing.
import ./breakdown { Breakdown, Grouping }
import ./report
import ./scanner { Scan }
import ./tally { Line, Tally, counted }

// How a file or a folder was reached: by which argument, and under what name. `depth` is how many
// names a search has added to the argument's. Two u32s keep a long list of files small.
pub data Origin { argument: u32, name: Text, depth: u32 = 0 }

pub fn Origin.is_named(self) -> Bool { @depth == 0 }

// Returns the names that a search has added, with a slash between each two.
pub fn Origin.below_argument(self) -> Str {
  var above = @name[..]
  for _ in 0..@depth { above = above.cut_last('/').0 }
  @name[above.size..].trim_prefix("/")
}

// Follows the command line, and lists a folder by name, with each subfolder's files in its place.
pub fn Origin.is_before(self, other: Origin) -> Bool {
  if @argument != other.argument { return @argument < other.argument }
  for at in 0..min(@name.size, other.name.size) {
    (own, others) = (@name[at], other.name[at])
    if own != others { return own == '/' or (others != '/' and own < others) }
  }

  @name.size < other.name.size
}

pub data Note { origin: Origin, message: Text }

pub fn in_order(take notes: List<Note>) -> List<Text> {
  claim result.size == (old notes).size
  claim every note in old notes { result.has(note.message) }

  notes.sort_with((a, b) => a.origin.is_before(b.origin))
  notes.map(note => note.message)
}

pub type Summary {
  pub readonly grouping: Grouping,
  pub readonly totals: Tally,
  pub readonly by_path: Breakdown = Breakdown(),
  pub warnings: List<Note> = [],
  pub not_found: List<Note> = [],  // What couldn't be looked up or listed, or has no language.
  pub not_read: List<Note> = [],
  // The arguments in which something was found, and then gone. Only src/changes.stet uses this.
  pub vanished_from: Set<u32> = Set(),
}
  // For each language, the rows add up to just what the plain table gives.
  claim @grouping is :by_language
    or every line: Line { @by_path.counted(line) == counted(@totals.by_language, line) }

pub fn Summary.new(language_count: Size, grouping: Grouping) -> Summary {
  Summary { grouping, totals: Tally(language_count) }
}

// Few files have warnings, so the origin is only worked out for those, or if the rows have paths.
pub fn Summary.add_scan(edit self, scan: Scan, find_origin: fn() -> Origin) {
  // The file's lines are added, and each thing that it left open gets a warning.
  claim every line: Line {
    counted(@totals.by_language, line)
      == counted(old @totals.by_language, line) + counted(scan.by_language, line)
  }

  claim @warnings.size == old @warnings.size + scan.unclosed.size
  claim (old @warnings).is_prefix_of(@warnings)

  @totals.add(scan.by_language)
  if @grouping.path_of(find_origin) is some(path) { @by_path.add_file(path, scan.by_language) }
  for open in scan.unclosed {
    origin = find_origin()
    @warnings.push(Note { origin, message: report.warning(origin.name, open) })
  }
}

pub fn Summary.add(edit self, take other: Summary) {
  require other.grouping == @grouping
  claim every line: Line {
    counted(@totals.by_language, line)
      == counted(old @totals.by_language, line) + counted((old other).totals.by_language, line)
  }

  claim @warnings == old @warnings + (old other).warnings
  claim @not_found == old @not_found + (old other).not_found
  claim @not_read == old @not_read + (old other).not_read

  @totals.add(other.totals.by_language)
  @by_path.add(other.by_path)
  @warnings.append(take other.warnings)
  @not_found.append(take other.not_found)
  @not_read.append(take other.not_read)
  @vanished_from.add_all(other.vanished_from)
}
