import ./description
import ./syntax

// Returns what's left of a text, with a dot for each run of plain visible bytes.
fn boiled(directives: Str, text: Str) -> Text {
  sieve = Sieve(Compiled(description.parse("language A\n{directives}")), 0)
  var symbols = List<Symbol>()
  sieve.sift(text, edit symbols)
  sieve.spell(symbols).replace([unmarked_byte], ".").replace(blank_spelling, "_").utf8_lossy()
}

test "only line feeds and markers are kept, with the gaps before them" {
  slashes = "line_comment //\nstring ' ' escape ^"
  expect boiled(slashes, "\na = b / c\n  // it's\n\n \t\n") == "\n.\n_//.'.\n\n_\n"
  expect boiled(slashes, "'a^\r\r\n^ \r\n") == "'.^\r\r\n^_\n"
}

test "the markers of embedded languages are kept, however deep" {
  chain = "embed B < >\nlanguage B\nembed C ( )\nlanguage C\nline_comment é\nlanguage D\nescape !"
  expect boiled(chain, "< ( é ! ) >\n") == "<_(_é.)_>\n"
}

test "a chunk keeps whatever at its edges may be part of a marker" {
  expect boiled("block_comment <!-- -->", "-> a <") == "->.<"
  expect boiled("line_comment //", "") == ""
}

test "gaps and markers carry over from one row to the next" {
  blanks = " ".repeat(each(1..200))
  expect boiled("line_comment <!--", "\n{blanks}<!--{blanks}\nx{blanks}\n") == "\n_<!--_\n.\n"
}

test "text that's all markers is kept whole" {
  text = "//\n".repeat(each(340..=364))
  expect boiled("line_comment //", text) == text
}

test "every byte is blank or visible, as the scanner has it" {
  sieve = Sieve(Compiled(description.parse("language A")), 0)
  for byte in 0..=u8.max_value() {
    var symbols = List<Symbol>()
    sieve.sift(['\n', byte, '\n', byte], edit symbols)
    visible_count = sieve.spell(symbols).count(each => each == unmarked_byte)
    expect visible_count == if syntax.is_whitespace(byte) { 0 } else { 2 }
  }
}
