import ./description
import ./model

const samples: [u8] = embed "../examples/languages.txt"

fn sample_languages() -> Compiled { Compiled(description.parse(samples.utf8_lossy())) }

fn scan_in_chunks(compiled: Compiled, language: Size, text: [u8], chunk_size: Size) -> Scan {
  var scanner = Scanner(compiled, language)
  for chunk in text.chunks(chunk_size) { scanner.add(compiled, chunk) }
  scanner.finish(compiled)
}

// Scans the text whole, and expects the same result from small chunks.
fn scan(name: Str, text: Str) -> Scan {
  compiled = sample_languages()
  language = syntax.find_by_name(compiled.languages, name) else panic("no such sample")
  whole = scan_in_chunks(compiled, language, text, text.size + 1)
  for size in 1..=3 {
    expect scan_in_chunks(compiled, language, text, size) == whole
  }

  whole
}

// Returns the code, comment and blank lines, of all languages together.
fn counted(name: Str, text: Str) -> (Int, Int, Int) {
  var total = Counts {}
  for counts in scan(name, text).by_language { total.add(counts) }
  (total.code, total.comment, total.blank)
}

test "every line is counted once, however it ends" {
  expect counted("Quill", "") == (0, 0, 0)
  expect counted("Quill", "\n") == (0, 0, 1)
  expect counted("Quill", "a\r\n// b\r\n \t\r\n") == (1, 1, 1)
  expect counted("Quill", "a\n ") == (1, 0, 1)
  expect counted("Quill", "/") == (1, 0, 0)
  expect counted("Quill", "//") == (0, 1, 0)
  expect counted("Quill", "/*\n\n*/\n'''\n\n'''") == (2, 2, 2)
}

test "a line with any code on it is code" {
  line = each("a // b", "/* a */ b", "a /* b */", "/**/ / /**/", `/**/""`, "/**//", "\u{0}", "é")
  expect counted("Quill", line) == (1, 0, 0)
}

test "a comment marker in a string starts no comment" {
  first = each(`"/*"`, `"\"/*"`, `"\\" "/*"`, `'''"'/*'''`, `"unclosed /*`)
  expect counted("Quill", "{first}\ncode\n// comment") == (2, 1, 0)
  expect counted("Quill", "'''\n// a\n'''") == (3, 0, 0)
}

test "an escaped line ending continues a one-line string" {
  expect counted("Quill", "\"a\\{each("\n", "\r\n")}// b\"\n// c") == (2, 1, 0)
}

test "a closing quote that's its own escape is doubled" {
  expect counted("Moth", "[a]]\n-- b]\n-- c") == (2, 1, 0)
}

test "an escape in code hides a marker" { expect counted("Moth", "\\[\n-- a") == (1, 1, 0) }

test "a quote in a comment starts no string" {
  expect counted("Quill", "// '''\n/* ''' */\n// a") == (0, 3, 0)
}

test "a nested comment ends only at its matching close" {
  expect counted("Quill", "/* /* /**/ */\na\n*/\nb") == (1, 3, 0)
  expect counted("Quill", "/*/\na") == (0, 2, 0)
  expect counted("Quill", "/* // */\na") == (1, 1, 0)
}

test "any other comment ends at its first close" {
  expect counted("Moth", "--[[\n--[[ ]]\na") == (1, 2, 0)
}

test "what's left open is reported with the line on which it began" {
  expect scan("Quill", "/**/\n/*\n/* /* */\n").unclosed
    == [Unclosed { construct: :comment, line_number: 2, close: "*/", depth: 2 }]
  expect scan("Quill", "/*\n*/ '''").unclosed
    == [Unclosed { construct: :string, line_number: 2, close: "'''" }]
  expect scan("Quill", `"a\`).unclosed
    == [Unclosed { construct: :string, line_number: 1, close: `"` }]
}

test "a file's last bytes can close what's open" {
  expect scan("Quill", each("/**/", `""`, "// a")).unclosed == []
}

// Returns the code, comment and blank lines of each language that has any.
fn page(text: Str) -> Text {
  var parts = List<Text>()
  for index, counts in scan("Page", text).by_language {
    name = ["Quill", "Moth", "Page"][index]
    if counts.lines() > 0 {
      parts.push("{name} {counts.code} {counts.comment} {counts.blank}")
    }
  }

  parts.join(", ")
}

test "embedded lines count under their own language, and the markers under the outer one" {
  expect page("<%\na\n// b\n\n%>\n// c") == "Quill 1 1 1, Page 3 0 0"
}

test "a shared line belongs to the language of its first code" {
  expect page("<% a %>") == "Page 1 0 0"
  expect page("<%\na %> b") == "Quill 1 0 0, Page 1 0 0"
  expect page("<%\n/* a */ %>") == "Page 2 0 0"
}

test "an embedded language ends in a line comment, but not in a string or a block comment" {
  expect page("<% // %>\n// a") == "Page 2 0 0"
  expect page("<% {each(`"%>"`, "/* %> */")}\n// a") == "Quill 0 1 0, Page 1 0 0"
}

test "nothing is embedded in a comment" { expect page("<!-- <% -->\n// a") == "Page 1 1 0" }

test "languages can be embedded in one another" {
  text = "<moth>\npage\{\n<%\n//\n%>\n<!---->\n}page\n--\n</moth>"
  expect page(text) == "Quill 0 1 0, Moth 2 1 0, Page 4 1 0"
  expect scan("Page", text).unclosed == []
}

test "open embedded languages are reported from the outside in" {
  expect scan("Page", "<moth>\npage\{\n<moth>\n[").unclosed == [
    Unclosed { construct: :embedded("Moth"), line_number: 1, close: "</moth>", depth: 2 },
    Unclosed { construct: :embedded("Page"), line_number: 2, close: "}page" },
    Unclosed { construct: :string, line_number: 4, close: "]" },
  ]
}

test "in a line comment, a guest's close doesn't compete with the markers of its code" {
  compiled = Compiled(description.parse("language A\nline_comment #\nembed A << <"))
  text = "<< # <<"
  expect scan_in_chunks(compiled, 0, text, 1).unclosed == []
  expect model.scan(compiled.languages, 0, text).unclosed == []
}

table Piece      | text: Str {
  line_comment   | "//"
  open           | "/*"
  close          | "*/"
  guest_close    | "%>"
  host_comment   | "<!--"
  escaped_quote  | `\"`
  escaped_escape | `\\`
  continued      | "\\\n"
}

test "whatever a string holds, no line of it or after it is a comment" (pieces: List<Piece>) {
  contents = pieces.map(piece => piece.text).join("")
  lines = 2 + pieces.count(piece => piece == :continued)
  expect counted("Page", "<% \"{contents}\"\ncode") == (lines, 0, 0)
}

test "however comments nest, code resumes just after the last close" (opens: List<Bool>) {
  var lines: List<Text> = ["/*"], depth = 1
  for is_open in opens {
    if not is_open and depth == 1 { continue }
    lines.push(if is_open { "a /* b" } else { "a */ b" })
    depth += if is_open { 1 } else { -1 }
  }

  lines.grow_by(depth, "a */")
  expect counted("Quill", "{lines.join("\n")}\ncode") == (1, lines.size, 0)
}
