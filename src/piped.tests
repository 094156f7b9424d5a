import system { FakeStdin }
import ./description

const text = "<\na\n'\n(*\n'\n<>\n\u{feff}\n<\n(*\n(*\n*)\nb\n"

test "cores that work at once scan the blocks in order"
    with Stdin = FakeStdin.new("\u{feff}{text}") {
  compiled =
    Compiled(description.parse("language A\nblock_comment (* *) nested\nstring ' '\nembed A < >"))
  var plain = Scanner(compiled, 0)
  plain.add(compiled, text)
  expected = plain.finish(compiled)
  block_size = each(3, 5, text.size + 3)
  simulate(() => {
    // A read may fail, but there's never a wrong count.
    found = scan(compiled, 0, block_size) catch _ { return }
    expect found == expected
  })
}

test "cores that work at once refuse UTF-16, but only after reading all of it"
    with Stdin = FakeStdin.new(concat([[0xfe, 0xff], text])) {
  compiled = Compiled(description.parse("language A"))
  block_size = each(3, text.size + 2, text.size + 3)
  simulate(only: [], () => {
    expect scan(compiled, 0, block_size) fails counter.Utf16 {}
    expect Stdin.input.is_empty()
  })
}
