// Reads the file in which a user describes languages. README.md gives its format.
import ./syntax { BlockComment, Embedding, Language, Marker, Quotes }

pub table Directive | usage: Str {
  language          | "language NAME"
  files             | "files .ENDING-OR-NAME..."
  line_comment      | "line_comment MARKER"
  block_comment     | "block_comment OPEN CLOSE [nested]"
  string            | "string OPEN CLOSE [escape MARKER] [one_line]"
  escape            | "escape MARKER"
  embed             | "embed LANGUAGE OPEN CLOSE"
}

pub type Problem =
  | unknown_directive(Text)
  | wrong_words(Directive)
  | outside_language
  | bad_marker(Text)
  | bad_pattern(Text)
  | remark_in_patterns
  | repeated_language(Text)
  | repeated_pattern(Text)
  | repeated_marker(Text)
  | cannot_nest
  | unknown_language(Text)

pub fn Problem.message(self) -> Text {
  match self {
    :unknown_directive(word) => {
      "`{word}` isn't one of {Directive.all.map(directive => directive.name).join(", ")}"
    }
    :wrong_words(directive) => "expected `{directive.usage}`"
    :outside_language => "expected `{Directive.language.usage}` first"
    :bad_marker(word) => "the marker `{word}` begins with whitespace"
    :bad_pattern(word) => "`{word}` should be an ending such as .ql, or a name, with no * or /"
    :remark_in_patterns => {
      "a file pattern can't begin with `#`, and a remark needs a line of its own"
    }
    :repeated_language(name) => "there's already a language named {name}"
    :repeated_pattern(pattern) => "`{pattern}` files already have a language"
    :repeated_marker(marker) => "`{marker}` already starts something in this language"
    :cannot_nest => "a comment can't nest if the same marker opens and closes it"
    :unknown_language(name) => "there's no language named {name}"
  }
}

pub data Invalid { line_number: Int, problem: Problem }

pub fn parse(text: Str) -> List<Language> fails Invalid {
  var parser = Parser {}
  for index, line in text.trim_prefix("\u{feff}").lines() {
    words = line.words().list()
    if words.is_empty() or words[0].starts_with("#") { continue }
    parser.add_line(index + 1, words[0], words[1..]) catch problem {
      fail Invalid { line_number: index + 1, problem }
    }
  }

  // This waits until the end, since a language can embed one that's described after it.
  for (line_number, name) in parser.guests {
    if syntax.find_by_name(parser.languages, name) is none {
      fail Invalid { line_number, problem: :unknown_language(name) }
    }
  }

  parser.languages
}

type Parser {
  languages: List<Language> = [],
  patterns: Set<Text> = Set(),
  openers: Set<Text> = Set(),  // The markers that start something in the latest language's code.
  guests: List<(Int, Text)> = [],  // Each embedded language, with the line that names it.
}

fn Parser.add_line(edit self, line_number: Int, keyword: Str, words: [Str]) fails Problem {
  directive = Directive.from_name(keyword) else fail :unknown_directive(keyword)
  if directive is :language {
    [name] = words else fail :wrong_words(directive)
    if syntax.find_by_name(@languages, name) is not none { fail :repeated_language(name) }
    @languages.push(Language { name })
    @openers.clear()
    return
  }

  edit language = @languages.last() else fail :outside_language
  match (directive, words) {
    (:files, [_, ..]) => for pattern in words {
      if pattern.starts_with("#") { fail :remark_in_patterns }
      if pattern.has('*') or pattern.has('/') { fail :bad_pattern(pattern) }
      if @patterns.has(pattern) { fail :repeated_pattern(pattern) }
      @patterns.add(pattern)
      language.file_patterns.push(pattern)
    }
    (:line_comment, [open]) => language.line_comments.push(new_opener(edit @openers, open))
    (:escape, [open]) => language.escapes.push(new_opener(edit @openers, open))
    (:block_comment, [open, close, ..]) => language.block_comments.push(
      parse_block_comment(new_opener(edit @openers, open), parse_marker(close), words[2..])
    )
    (:string, [open, close, ..]) => language.strings.push(
      parse_quotes(new_opener(edit @openers, open), parse_marker(close), words[2..])
    )
    (:embed, [guest, open, close]) => {
      language.embeddings.push(Embedding {
        guest,
        open: new_opener(edit @openers, open),
        close: parse_marker(close),
      })

      @guests.push((line_number, guest))
    }
    else => fail :wrong_words(directive)
  }
}

fn parse_marker(word: Str) -> Marker fails Problem {
  Marker.of(word.replace(`{space}`, " ")) else fail :bad_marker(word)
}

// Reads a marker that starts something, and refuses it if it already has another meaning.
fn new_opener(edit openers: Set<Text>, word: Str) -> Marker fails Problem {
  if openers.has(word) { fail :repeated_marker(word) }
  openers.add(word)
  parse_marker(word)
}

fn parse_block_comment(open: Marker, close: Marker, options: [Str]) -> BlockComment fails Problem {
  match options {
    [] => BlockComment { open, close }
    ["nested"] if open == close => fail :cannot_nest
    ["nested"] => BlockComment { open, close, is_nested: true }
    else => fail :wrong_words(:block_comment)
  }
}

fn parse_quotes(open: Marker, close: Marker, options: [Str]) -> Quotes fails Problem {
  match options {
    [] => Quotes { open, close }
    ["one_line"] => Quotes { open, close, is_one_line: true }
    ["escape", escape] => Quotes { open, close, escape: parse_marker(escape) }
    ["escape", escape, "one_line"] | ["one_line", "escape", escape] => {
      Quotes { open, close, escape: parse_marker(escape), is_one_line: true }
    }
    else => fail :wrong_words(:string)
  }
}
