// The rules in SPEC.md, proved of the definition in meaning.stet.
import ./compiled { Compiled }
import ./meaning { Position, Reading, read }
import ./rulebook
import ./scanner { Scan }
import ./syntax { BlockComment, Language }
import ./tally { Counts, Line }

// A file's counts add up to its number of lines.
pub proof fn counts_add_up(scan: Scan, compiled: Compiled, language: Size, text: [u8]) {
  require scan.is_of(compiled, language, text)
  claim scan.by_language.sum(counts => counts.code + counts.comment + counts.blank)
    == text.count_of('\n') + if text.size > 0 and text.last() != '\n' { 1 } else { 0 }

  lines = meaning.read_file(compiled, language, text).lines
  meaning.each_line_ends_once(compiled, Position.start(language).given(text))
  sum_up_to(scan.by_language, lines, scan.by_language.size)
  prove every line in lines { line.language < scan.by_language.size } by {
    prove lines.count_of(line) > 0
  }
}

proof fn sum_up_to(by_language: [Counts], lines: [Line], end: Int) {
  require 0 <= end <= by_language.size <= 1 << 48
  require every line: Line { tally.counted(by_language, line) == lines.count_of(line) }
  claim by_language[..end].sum(counts => counts.code + counts.comment + counts.blank)
    == lines.count(line => line.language < end)

  if end > 0 {
    language = end - 1
    sum_up_to(by_language, lines, language)
    one_more_language(lines, language)
  }
}

proof fn one_more_language(lines: [Line], language: Size) {
  claim lines.count(line => line.language < language + 1)
    == lines.count(line => line.language < language)
      + lines.count_of(Line { kind: :code, language })
      + lines.count_of(Line { kind: :comment, language })
      + lines.count_of(Line { kind: :blank, language })
}

// What became of the line that the reading started on.
spec fn first_line(reading: Reading) -> Line { reading.lines.first() else reading.to.line }

// Once a line has code, nothing later on it changes its kind or its language.
pub proof fn code_stays_code(compiled: Compiled, from: Position) {
  require from.line.kind == :code
  decreases from.unread.size
  claim first_line(read(compiled, from)) == from.line

  if not compiled.rulebook(from.context).must_wait(from.mode, from.unread) {
    if from.unread[0] != '\n' { code_stays_code(compiled, from.after_token(compiled)) }
  }
}

spec fn starts_comment(language: Language, text: [u8]) -> Bool {
  (any marker in language.line_comments { marker.bytes.is_prefix_of(text) })
    or any block in language.block_comments { block.open.bytes.is_prefix_of(text) }
}

// Anything visible makes its line code, unless it's in a comment or starts one.
pub proof fn code_is_noticed(compiled: Compiled, from: Position) {
  require from.unread.has('\n') and not syntax.is_whitespace(from.unread[0])
  require from.mode is not :line_comment | :block_comment(_)
  require from.mode != :code
    or not starts_comment(compiled.rulebook(from.context).language, from.unread)
  claim read(compiled, from).lines.first() is some(line) and line.kind == :code

  rulebook.line_feeds_stand_alone(compiled.rulebook(from.context), from.mode, from.unread)
  meaning.each_line_ends_once(compiled, from)
  code_stays_code(compiled, from.after_token(compiled))
}

// Whitespace never changes the kind of a line, whatever is open. So a line of nothing else is
// blank.
pub proof fn whitespace_is_blank(compiled: Compiled, from: Position) {
  require every byte in from.unread { byte is ' ' | '\t' | '\n' | 0x0b | 0x0c | '\r' }
  decreases from.unread.size
  claim first_line(read(compiled, from)).kind == from.line.kind

  if not from.is_settled(compiled) and from.unread[0] != '\n' {
    whitespace_is_blank(compiled, from.after_token(compiled))
  }
}

spec fn is_in_string(position: Position, index: Size) -> Bool {
  position.mode == :string(index) or position.mode == :string_escape(index)
}

// Whatever markers a string holds, it lasts until its own close, or the end of the line if it's a
// one-line string. Until then, no line is a comment.
pub proof fn strings_hide_comments(compiled: Compiled, from: Position, index: Size) {
  require is_in_string(from, index) and from.line.kind != :comment
  require compiled.rulebook(from.context).language.strings.get(index) is some(quotes)
    and not (quotes.is_one_line and from.unread.has('\n'))
    and every at in 0..from.unread.size { not appears_at(from.unread, quotes.close.bytes, at) }
  decreases from.unread.size
  claim {
    reading = read(compiled, from)
    is_in_string(reading.to, index)
      and (reading.to.context, reading.to.hosts) == (from.context, from.hosts)
      and reading.to.line.kind != :comment
      and every line in reading.lines { line.kind != :comment }
  }

  book = compiled.rulebook(from.context)
  if not book.must_wait(from.mode, from.unread) {
    close = book.language.strings[index].close.bytes
    size = book.token(from.mode, from.unread).size
    prove not appears_at(from.unread, close, 0)
    prove every at in 0..from.unread.size - size {
      not appears_at(from.unread, close, at + size)
        and not appears_at(from.unread[size..], close, at)
    }

    strings_hide_comments(compiled, from.after_token(compiled), index)
  }
}

// How many levels of a comment are open after some text. It's 0 if they were ever all closed.
spec fn open_levels(block: BlockComment, levels: Int, text: [u8]) -> Int {
  decreases text.size

  if levels == 0 or text.size == 0 { return levels }
  opens = block.open.bytes.is_prefix_of(text)
  if block.close.bytes.is_prefix_of(text) and not (opens and block.open.size > block.close.size) {
    open_levels(block, levels - 1, text[block.close.size..])
  } else if opens {
    open_levels(block, levels + 1, text[block.open.size..])
  } else {
    open_levels(block, levels, text[1..])
  }
}

spec fn is_in_nested(compiled: Compiled, position: Position, block: BlockComment) -> Bool {
  book = compiled.rulebook(position.context)
  position.mode is :block_comment(index)
    and book.modes.has(position.mode)
    and book.language.block_comments.get(index) == block
    and block.is_nested
    and position.inner_comments >= 0
}

// At the end of each line before its matching close, a nested comment is still open, at the right
// depth. None of those lines is code.
pub proof fn comments_nest(compiled: Compiled, from: Position, block: BlockComment) {
  require is_in_nested(compiled, from, block) and from.line.kind != :code
  require (from.unread.last() else '\n') == '\n'
  require open_levels(block, 1 + from.inner_comments, from.unread) > 0
  decreases from.unread.size
  claim {
    reading = read(compiled, from)
    (reading.to.mode, reading.to.context) == (from.mode, from.context)
      and 1 + reading.to.inner_comments == open_levels(block, 1 + from.inner_comments, from.unread)
      and every line in reading.lines { line.kind != :code }
  }

  if from.unread.size > 0 {
    rulebook.line_feeds_stand_alone(compiled.rulebook(from.context), from.mode, from.unread)
    comments_nest(compiled, from.after_token(compiled), block)
  }
}

// And it does end there.
pub proof fn comments_end(compiled: Compiled, from: Position, block: BlockComment) {
  require is_in_nested(compiled, from, block) and from.inner_comments == 0
  require block.close.bytes.is_prefix_of(from.unread)
  require not block.open.bytes.is_prefix_of(from.unread) or block.open.size < block.close.size
  claim from.after_token(compiled).mode == :code
  claim from.after_token(compiled).unread == from.unread[block.close.size..]
}

spec fn has_no_stray_depth(compiled: Compiled, position: Position) -> Bool {
  blocks = compiled.rulebook(position.context).language.block_comments
  position.inner_comments == 0
    or (position.inner_comments > 0
      and position.mode is :block_comment(index)
      and blocks.get(index)?.is_nested == true)
}

// No depth is left over outside a nested comment, so each one starts from a single level.
pub proof fn depth_stays_in_comments(compiled: Compiled, from: Position) {
  require has_no_stray_depth(compiled, from)
  decreases from.unread.size
  claim has_no_stray_depth(compiled, read(compiled, from).to)

  if not from.is_settled(compiled) {
    depth_stays_in_comments(compiled, from.after_token(compiled))
  }
}
