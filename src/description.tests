import random
import ./generated { Inventor }

test "every directive is read" {
  text = [
    "\u{feff}# A remark.",
    "language Quill",
    "  files .ql Quillfile",
    "",
    "  line_comment #",
    `  line_comment REM{space}`,
    "  block_comment /* */ nested",
    "\tblock_comment ### ###",
    `  string " " escape \ one_line`,
    "  string « »",
    `  escape \`,
    "  embed Quill <% %>",
  ].join("\r\n")

  quill = Language {
    name: "Quill",
    file_patterns: [".ql", "Quillfile"],
    line_comments: ["#", "REM "],
    block_comments: [
      BlockComment { open: "/*", close: "*/", is_nested: true },
      BlockComment { open: "###", close: "###" },
    ],
    strings: [
      Quotes { open: `"`, close: `"`, escape: `\`, is_one_line: true },
      Quotes { open: "«", close: "»" },
    ],
    escapes: [`\`],
    embeddings: [Embedding { guest: "Quill", open: "<%", close: "%>" }],
  }

  expect parse(text) == [quill]
}

test "a string's options can come in either order" {
  expect parse("language A\nstring ' ' one_line escape ^")
    == parse("language A\nstring ' ' escape ^ one_line")
}

fn verdict(text: Str) -> Text {
  _ = parse(text) catch e { return "{e.line_number}: {e.problem.message()}" }
  "valid"
}

test verdict {
  "language A\nembed B < >\nlanguage B"        => "valid"
  "language A\nembed B < >\nlanguage C"        => "2: there's no language named B"
  "files .a"                                   => "1: expected `language NAME` first"
  "language"                                   => "1: expected `language NAME`"
  "language A\n\nlanguage A"                   => "3: there's already a language named A"
  "language A\nfiles"                          => "2: expected `files .ENDING-OR-NAME...`"
  "language A\nfiles .a\nlanguage B\nfiles .a" => "4: `.a` files already have a language"
  "language A\nline_comment # ;"               => "2: expected `line_comment MARKER`"
  "language A\nline_comment #\nlanguage B\nline_comment #" => "valid"
  "language A\nline_comment #\nstring # #"     => "3: `#` already starts something in this language"
  "language A\nline_comment \{space}#"         => "2: the marker `\{space}#` begins with whitespace"
  "language A\nblock_comment ( ) deep"         => "2: expected `block_comment OPEN CLOSE [nested]`"
  "language A\nstring ' ' escape"              => "2: expected `string OPEN CLOSE [escape MARKER] [one_line]`"
}

expect parse("language A\nblock_comment | | nested") fails Invalid { problem: :cannot_nest, .. }
expect verdict("language A\ncomment #").starts_with("2: `comment` isn't one of language, files,")

test "a pattern that looks like a glob or a path is refused" {
  expect parse("language A\nfiles {each("*.a", "src/Afile")}") fails Invalid {
    line_number: 2,
    problem: :bad_pattern(_),
  }
}

fn word_for(marker: Marker) -> Text { marker.replace(" ", `{space}`) }

fn written(language: Language) -> Text {
  var text = "language {language.name}\n"
  for marker in language.escapes { text.add("escape {word_for(marker)}\n") }
  for marker in language.line_comments { text.add("line_comment {word_for(marker)}\n") }
  for block in language.block_comments {
    text.add("block_comment {word_for(block.open)} {word_for(block.close)}")
    text.add(if block.is_nested { " nested\n" } else { "\n" })
  }

  for quotes in language.strings {
    text.add("string {word_for(quotes.open)} {word_for(quotes.close)}")
    if quotes.escape is some(marker) { text.add(" escape {word_for(marker)}") }
    text.add(if quotes.is_one_line { " one_line\n" } else { "\n" })
  }

  for embedding in language.embeddings {
    text.add("embed {embedding.guest} {word_for(embedding.open)} {word_for(embedding.close)}\n")
  }

  text
}

fn is_ambiguous(language: Language) -> Bool {
  openers = language.escapes
    + language.line_comments
    + language.block_comments.map(block => block.open)
    + language.strings.map(quotes => quotes.open)
    + language.embeddings.map(embedding => embedding.open)

  Set.of(openers).size < openers.size
    or language.block_comments.any(block => block.is_nested and block.open == block.close)
}

test "invented languages read back as they were written, unless they're ambiguous" (seed: u64) {
  var inventor = Inventor { rng: random.new(seed) }
  for _ in 0..10 {
    languages = inventor.languages()
    text = languages.map(language => written(language)).join("")
    if languages.any(language => is_ambiguous(language)) {
      expect parse(text) fails Invalid { problem: :repeated_marker(_) | :cannot_nest, .. }
    } else {
      expect parse(text) == languages
    }
  }
}

test "a remark at the end of any directive is refused, and one below it changes nothing" (
  words: List<u8>,
) {
  directive = each(
    "language B",
    "files .a",
    "files .c# Make#file",
    "line_comment #",
    "block_comment #[ ]#",
    "block_comment ( ) nested",
    "string # #",
    "string ' ' one_line",
    "string ' ' escape #",
    "escape #",
    "embed A #< #>",
  )

  vocabulary = ["#", " ", "\t", "not", " .b", " *.c", " nested", " one_line", " escape"]
  remark = "#" + words.map(word => vocabulary[word % 9]).join("")
  text = "language A\n{directive}"
  expect parse("{text}{each(" ", "\t")}{remark}") fails Invalid { line_number: 2, .. }
  expect parse("{text}\n{remark}") == parse(text)
}
