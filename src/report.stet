// The text that the command prints.
import printf
import system
import unicode
import ./scanner { Unclosed }
import ./summary { Summary }
import ./syntax { Language }
import ./tally { Counts }

// The path is empty if the counts aren't broken down by path.
data Row { path: List<u8> = [], language: Size, counts: Counts }

fn rows_of(results: Summary) -> List<Row> {
  if results.grouping is not :by_language {
    return results.by_path.rows.map((heading, counts) => Row {
      path: heading.path,
      language: heading.language,
      counts,
    })
  }

  var rows = List<Row>()
  for language, counts in results.totals.by_language {
    if counts.lines() > 0 { rows.push(Row { language, counts }) }
  }

  rows
}

// Puts the paths with the most code first, and likewise each path's languages. No two rows tie, so
// it makes no difference which core found them first.
fn in_order(take rows: List<Row>, languages: [Language]) -> List<Row> {
  var code_in = Map<List<u8>, Int>()
  for row in rows { code_in.get_or_insert(row.path, 0) += row.counts.code }
  rows.sort_by(
    row => (-code_in[row.path], row.path[..], -row.counts.code, languages[row.language].name[..])
  )
  rows
}

fn numbers(counts: Counts) -> List<Text> {
  ["{counts.lines()}", "{counts.code}", "{counts.comment}", "{counts.blank}"]
}

pub fn counts_table(languages: [Language], results: Summary) -> Text {
  has_paths = results.grouping is not :by_language
  labels: List<Text> = if has_paths { ["Path", "Language"] } else { ["Language"] }
  var lines: List<List<Text>> = [labels + ["Lines", "Code", "Comment", "Blank"]], total = Counts {}
  for row in in_order(rows_of(results), languages) {
    var cells: List<Text> = [languages[row.language].name]
    if has_paths {
      cells.insert(0, printf.replace_control_chars(system.decode_file_name(row.path)))
    }

    lines.push(cells + numbers(row.counts))
    total.add(row.counts)
  }

  total_labels: List<Text> = if has_paths { ["Total", ""] } else { ["Total"] }
  lines.push(total_labels + numbers(total))
  unicode.format_table(
    lines,
    labels.map(_ => unicode.Align.left) + [:right, :right, :right, :right],
  )
}

pub fn counts_csv(languages: [Language], results: Summary) -> Text {
  has_paths = results.grouping is not :by_language
  var csv: Text = "{if has_paths { "path," } else { "" }}language,lines,code,comment,blank\n"
  for row in in_order(rows_of(results), languages) {
    if has_paths { csv.add("{csv_field(replace_invalid_bytes(row.path))},") }
    csv.add("{csv_field(languages[row.language].name)},{numbers(row.counts).join(",")}\n")
  }

  csv
}

// The csv library would also quote a field that begins with a byte-order mark.
fn csv_field(text: Str) -> Text {
  needs_quotes = text.bytes.any(byte => byte is ',' | '"' | '\r' | '\n')
  if needs_quotes { "\"{text.replace("\"", "\"\"")}\"" } else { text }
}

// Each byte becomes one U+FFFD, as in a warning. `utf8_lossy` would give one for several.
fn replace_invalid_bytes(path: [u8]) -> Text {
  var text = "", at = 0
  while at < path.size {
    (character, size) = path.decode_char(at) else ('\u{fffd}', 1)
    text.push_char(character)
    at += size
  }

  text
}

pub fn warning(file_name: Str, open: Unclosed) -> Text {
  construct = match open.construct {
    :string => "string"
    :comment => "comment"
    :embedded(language) => "embedded {language}"
  }

  levels = if open.depth > 1 { " {open.depth} times" } else { "" }
  "{file_name}:{open.line_number}: warning: {construct} is still open at the end of the file"
    + " (expected `{open.close}`{levels})"
}
