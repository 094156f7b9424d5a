// The text that the command prints.
import printf
import system
import unicode
import ./breakdown { counted_in_row }
import ./scanner { Unclosed }
import ./summary { Summary }
import ./syntax { Language }
import ./tally { Counts, Line, counted }

// The path is empty if the counts aren't broken down by path.
data Row { path: List<u8> = [], language: Size, counts: Counts }

spec fn counted_in(rows: [Row], line: Line) -> Int {
  rows.sum(row => counted_in_row(row.language, row.counts, line))
}

fn rows_of(results: Summary) -> List<Row> {
  // For each language, the rows add up to the totals, whatever the grouping.
  claim every line: Line {
    counted_in(result, line) == counted(results.totals.by_language, line)
  }

  if results.grouping is not :by_language {
    return results.by_path.rows.map((heading, counts) => Row {
      path: heading.path,
      language: heading.language,
      counts,
    })
  }

  var rows = List<Row>()
  for language, counts in results.totals.by_language {
    if counts != (Counts {}) { rows.push(Row { language, counts }) }
  }

  rows
}

// Puts the paths with the most code first, and likewise each path's languages. No two rows tie, so
// it makes no difference which core found them first.
fn in_order(take rows: List<Row>, languages: [Language]) -> List<Row> {
  claim is_permutation(result, old rows)
  claim every j in 0..result.size {
    every i in 0..j { may_precede(result[i], result[j], old rows, languages) }
  }

  var code_in = Map<List<u8>, Int>()
  for at, row in rows {
    invariant every path: List<u8> { (code_in.get(path) else 0) == code_under(path, rows[..at]) }

    code_in.get_or_insert(row.path, 0) += row.counts.code
  }

  rows.sort_by(
    row => (-code_in[row.path], row.path[..], -row.counts.code, languages[row.language].name[..])
  )
  rows
}

spec fn code_under(path: List<u8>, rows: [Row]) -> Int {
  rows.sum(row => if row.path == path { row.counts.code } else { 0 })
}

spec fn may_precede(a: Row, b: Row, rows: [Row], languages: [Language]) -> Bool {
  if a.path != b.path {
    lead = code_under(a.path, rows) - code_under(b.path, rows)
    return lead > 0 or (lead == 0 and a.path < b.path)
  }

  if a.counts.code != b.counts.code { return a.counts.code > b.counts.code }
  languages.get(a.language) is some(first)
    and languages.get(b.language) is some(second)
    and first.name <= second.name
}

// The columns and the rows, which the table and the CSV each print in their own way.
type Sheet { languages: [Language], has_paths: Bool, rows: List<Row> }

fn Sheet.new(languages: [Language], results: Summary) -> Sheet {
  rows = in_order(rows_of(results), languages)
  Sheet { languages, has_paths: results.grouping is not :by_language, rows }
}

const number_headings: List<Text> = ["Lines", "Code", "Comment", "Blank"]

fn numbers(counts: Counts) -> List<Text> {
  ["{counts.lines()}", "{counts.code}", "{counts.comment}", "{counts.blank}"]
}

fn Sheet.label_headings(self) -> List<Text> {
  if @has_paths { ["Path", "Language"] } else { ["Language"] }
}

fn Sheet.labels(self, row: Row, show_path: fn([u8]) -> Text) -> List<Text> {
  name = @languages[row.language].name
  if @has_paths { [show_path(row.path), name] } else { [name] }
}

pub fn counts_table(languages: [Language], results: Summary) -> Text {
  sheet = Sheet(languages, results)
  headings = sheet.label_headings()
  var lines: List<List<Text>> = [headings + number_headings], total = Counts {}
  for row in sheet.rows {
    lines.push(sheet.labels(row, safe_for_terminal) + numbers(row.counts))
    total.add(row.counts)
  }

  var total_labels: List<Text> = ["Total"]
  total_labels.grow_to(headings.size, "")
  lines.push(total_labels + numbers(total))
  unicode.format_table(
    lines,
    headings.map(_ => unicode.Align.left) + number_headings.map(_ => unicode.Align.right),
  )
}

fn safe_for_terminal(path: [u8]) -> Text {
  printf.replace_control_chars(system.decode_file_name(path))
}

pub fn counts_csv(languages: [Language], results: Summary) -> Text {
  sheet = Sheet(languages, results)
  var csv: Text = "{(sheet.label_headings() + number_headings).join(",").lower_ascii()}\n"
  for row in sheet.rows {
    for label in take sheet.labels(row, replace_invalid_bytes) {
      csv.add(csv_field(label))
      csv.push(',')
    }

    csv.add(numbers(row.counts).join(","))
    csv.push('\n')
  }

  csv
}

// The csv library would also quote a field that begins with a byte-order mark.
fn csv_field(take text: Text) -> Text {
  needs_quotes = text.bytes.any(byte => byte is ',' | '"' | '\r' | '\n')
  if needs_quotes { "\"{text.replace("\"", "\"\"")}\"" } else { text }
}

// Each byte becomes one U+FFFD, as in a warning. `utf8_lossy` would give one for several.
fn replace_invalid_bytes(path: [u8]) -> Text {
  var text = "", at = 0
  while at < path.size {
    (character, size) = path.decode_char(at) else ('\u{fffd}', 1)
    text.push_char(character)
    at += size
  }

  text
}

pub fn warning(file_name: Str, open: Unclosed) -> Text {
  construct = match open.construct {
    :string => "string"
    :comment => "comment"
    :embedded(language) => "embedded {language}"
  }

  levels = if open.depth > 1 { " {open.depth} times" } else { "" }
  "{file_name}:{open.line_number}: warning: {construct} is still open at the end of the file"
    + " (expected `{open.close}`{levels})"
}
