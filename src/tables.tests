import ./description

fn compiled(directives: Str) -> Table {
  Table(Rulebook(description.parse("language A\n{directives}")[0], none))
}

fn Table.cell_after(self, text: Str) -> u32 {
  var cell: u32 = 0
  for byte in text.bytes {
    cell = with_flags(@row_at(cell)[@alphabet.classes[byte]], cell)
  }

  cell
}

// Returns the mode and the flags after one lookup for each byte.
fn outcome(text: Str) -> (Mode, u32) {
  built = compiled("line_comment --\nblock_comment --[[ ]]\nstring ' '\nstring ''' '''")
  cell = built.cell_after(text)
  (built.mode_at(cell & ~flag_bits), cell & flag_bits)
}

test "markers that begin alike take no extra lookups" {
  expect outcome(" \t") == (:code, 0)
  expect outcome("- ") == (:code, saw_code)
  expect outcome("--[ ") == (:line_comment, saw_comment)
  expect outcome("--[[ ") == (:block_comment(0), saw_comment | saw_opening)
  expect outcome("--[\n") == (:code, saw_comment | ends_line)
  expect outcome("'' ") == (:code, saw_code | saw_opening)
  expect outcome("''' --") == (:string(1), saw_code | saw_opening)
}

test "there's a row for each mode and for each start of a marker" {
  // The columns are for the two bytes of the markers, CR, LF, and the other blank or visible bytes.
  expect compiled("line_comment //\nblock_comment /* */").cells.size == (4 + 3 + 2) * 6
}

test "bytes that were read past a nested comment's close are handed back" {
  built = compiled("block_comment !<< ! nested")
  cell = built.cell_after("!<< a !<x")
  expect (cell & has_event) != 0
  expect built.event_at(cell & ~flag_bits)
    == Event { action: :close_nested_comment(0), unread: ['<'] }
}
