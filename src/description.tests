test "every directive is read" {
  text = [
    "\u{feff}# A remark.",
    "language Quill",
    "  files .ql Quillfile",
    "",
    "  line_comment #",
    `  line_comment REM{space}`,
    "  block_comment /* */ nested",
    "\tblock_comment ### ###",
    `  string " " escape \ one_line`,
    "  string « »",
    `  escape \`,
    "  embed Quill <% %>",
  ].join("\r\n")

  quill = Language {
    name: "Quill",
    file_patterns: [".ql", "Quillfile"],
    line_comments: ["#", "REM "],
    block_comments: [
      BlockComment { open: "/*", close: "*/", is_nested: true },
      BlockComment { open: "###", close: "###" },
    ],
    strings: [
      Quotes { open: `"`, close: `"`, escape: `\`, is_one_line: true },
      Quotes { open: "«", close: "»" },
    ],
    escapes: [`\`],
    embeddings: [Embedding { guest: "Quill", open: "<%", close: "%>" }],
  }

  expect parse(text) == [quill]
}

test "a string's options can come in either order" {
  expect parse("language A\nstring ' ' one_line escape ^")
    == parse("language A\nstring ' ' escape ^ one_line")
}

fn verdict(text: Str) -> Text {
  _ = parse(text) catch e { return "{e.line_number}: {e.problem.message()}" }
  "valid"
}

test verdict {
  "language A\nembed B < >\nlanguage B"        => "valid"
  "language A\nembed B < >\nlanguage C"        => "2: there's no language named B"
  "files .a"                                   => "1: expected `language NAME` first"
  "language"                                   => "1: expected `language NAME`"
  "language A\n\nlanguage A"                   => "3: there's already a language named A"
  "language A\nfiles"                          => "2: expected `files .ENDING-OR-NAME...`"
  "language A\nfiles .a\nlanguage B\nfiles .a" => "4: `.a` files already have a language"
  "language A\nline_comment # ;"               => "2: expected `line_comment MARKER`"
  "language A\nline_comment #\nlanguage B\nline_comment #" => "valid"
  "language A\nline_comment #\nstring # #"     => "3: `#` already starts something in this language"
  "language A\nline_comment \{space}#"         => "2: the marker `\{space}#` begins with whitespace"
  "language A\nblock_comment ( ) deep"         => "2: expected `block_comment OPEN CLOSE [nested]`"
  "language A\nstring ' ' escape"              => "2: expected `string OPEN CLOSE [escape MARKER] [one_line]`"
}

expect parse("language A\nblock_comment | | nested") fails Invalid { problem: :cannot_nest, .. }
expect verdict("language A\ncomment #").starts_with("2: `comment` isn't one of language, files,")

test "a pattern that looks like a glob or a path is refused" {
  expect parse("language A\nfiles {each("*.a", "src/Afile")}") fails Invalid {
    line_number: 2,
    problem: :bad_pattern(_),
  }
}
