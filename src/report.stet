// The text that the command prints.
import unicode
import ./scanner { Unclosed }
import ./syntax { Language }
import ./tally { Counts }

// Has a row for each language with any lines, the most code first, and then the total.
pub fn counts_table(languages: [Language], by_language: [Counts]) -> Text {
  require languages.size == by_language.size

  var named = List<(Str, Counts)>(), total = Counts {}
  for index, counts in by_language {
    if counts.lines() > 0 { named.push((languages[index].name, counts)) }
    total.add(counts)
  }

  named.sort_by(((name, counts)) => (-counts.code, name))
  named.push(("Total", total))

  var rows: List<List<Text>> = [["Language", "Lines", "Code", "Comment", "Blank"]]
  for (name, counts) in named {
    rows.push([name, "{counts.lines()}", "{counts.code}", "{counts.comment}", "{counts.blank}"])
  }

  unicode.format_table(rows, [:left, :right, :right, :right, :right])
}

pub fn warning(file_name: Str, open: Unclosed) -> Text {
  construct = match open.construct {
    :string => "string"
    :comment => "comment"
    :embedded(language) => "embedded {language}"
  }

  levels = if open.depth > 1 { " {open.depth} times" } else { "" }
  "{file_name}:{open.line_number}: warning: {construct} is still open at the end of the file"
    + " (expected `{open.close}`{levels})"
}
