// Gathers what the cores find, and puts it in an order that doesn't depend on their timing.
import ./report
import ./scanner { Scan }
import ./tally { Tally }

// How a file or a folder was reached: by which argument, and under what name.
pub data Origin { argument: Size, name: Text }

// Follows the command line, and lists a folder by name, with each subfolder's files in its place.
pub fn Origin.is_before(self, other: Origin) -> Bool {
  if @argument != other.argument { return @argument < other.argument }
  for at in 0..min(@name.size, other.name.size) {
    (own, others) = (@name[at], other.name[at])
    if own != others { return own == '/' or (others != '/' and own < others) }
  }

  @name.size < other.name.size
}

pub data Note { origin: Origin, message: Text }

pub fn in_order(take notes: List<Note>) -> List<Text> {
  notes.sort_with((a, b) => a.origin.is_before(b.origin))
  notes.map(note => note.message)
}

pub data Summary {
  totals: Tally,
  warnings: List<Note> = [],
  not_found: List<Note> = [],  // What couldn't be looked up or listed, or has no language.
  not_read: List<Note> = [],
}

pub fn Summary.new(language_count: Size) -> Summary { Summary { totals: Tally(language_count) } }

// Few files have warnings, so the origin is only worked out for those.
pub fn Summary.add_scan(edit self, scan: Scan, find_origin: fn() -> Origin) {
  @totals.add(scan.by_language)
  for open in scan.unclosed {
    origin = find_origin()
    @warnings.push(Note { origin, message: report.warning(origin.name, open) })
  }
}

pub fn Summary.add(edit self, take other: Summary) {
  @totals.add(other.totals.by_language)
  @warnings.append(take other.warnings)
  @not_found.append(take other.not_found)
  @not_read.append(take other.not_read)
}
