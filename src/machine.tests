import ./description
import ./model
import ./scanner { Scan }

// Reads the text as the first language, and expects the same result as from the scanner alone.
fn checked_scan(described: Str, text: Str) -> Scan {
  compiled = Compiled(description.parse(described))
  var machine = Machine(compiled, 0), symbols = List<Symbol>()
  var plain = Scanner(compiled, 0), fast = Scanner(compiled, 0)
  plain.add(compiled, text)
  machine.sieve.sift(text, edit symbols)
  machine.run(symbols, edit fast)
  found = fast.finish(compiled)
  expect found == plain.finish(compiled)
  found
}

const nesting = "language A\nblock_comment ( ) nested\nstring ' '\nembed A < >\nembed A [ ]"

test "what's left open keeps its line, however many batches follow" {
  filler = "x\n".repeat(each(0, 1, 3000))
  text = "<>\n<\n{filler}[<>\n{filler}<\n>''\n(\n()\n{filler}"
  lines = filler.count("\n")
  expect checked_scan(nesting, text).unclosed.map(open => open.line_number)
    == [2, 3 + lines, 6 + 2 * lines]
}

test "the scanner takes over where the nesting is deep, and hands back" {
  (open, close) = each(("(\n", ")\n"), ("<\n", ">\n"))
  depth = each(4, 5, 8, 9, 1500)
  text = "{open.repeat(depth)}{close.repeat(depth)}{"x\n".repeat(2500)}{open}"
  expect checked_scan(nesting, text).unclosed.map(each => each.line_number) == [2 * depth + 2501]
}

test "the scanner takes over when there are more kinds of line than a tag can name" {
  var hosted = "language Host\n", guests = "", text = ""
  for number in 0..50 {
    hosted.add("embed G{number} <{number}: >\n")
    guests.add("language G{number}\nline_comment #\n")
    text.add("<{number}:\nx\n#\n\n>\n")
  }

  expect checked_scan(hosted + guests, text).by_language[1..].all(counts => counts.lines() == 3)
}

test "the scanner takes over when the table is full" {
  // Many different bytes make the rows wide, and a long marker makes many of them.
  var marker = ""
  for _ in 0..12 {
    for byte in u8('!')..='z' { marker.push(byte) }
  }

  text = "{marker}\n{marker[..1000]}\n{marker}\n".repeat(2)
  expect checked_scan("language A\nline_comment {marker}", text).by_language[0].comment == 4
}

test "a lane that starts inside a long string or comment is put right" {
  (open, close) = each(("'", "'"), ("(", ")"), ("<", ">"))
  lines = each(100, 250, 500, 750, 1000, 5000)

  // The second time, every cell is known, so each lane runs to its end on a wrong guess.
  text = "{open}\n{"x\n\n".repeat(lines)}{close}\n".repeat(2)
  counts = checked_scan(nesting, text).by_language[0]
  expect counts.comment == if open == "(" { 2 * (lines + 2) } else { 0 }
}

const real_source: [u8] = embed "sieve.stet"

// Only the first description suits the file. The other finds plenty of nesting in it.
test "real source code is counted as the model counts it" {
  text = real_source.utf8_lossy()
  described = each("language Stet\nline_comment //\nstring \" \" escape \\", nesting)
  expect checked_scan(described, text) == model.scan(description.parse(described), 0, text)
}
