// What it means to read a file, in terms of the rules alone. None of this is ever run. It's the
// definition that the scanner and the faster code are proved to follow.
part proofs/meaning

import ./compiled { Compiled }
import ./modes { Action, Mode }
import ./rulebook { Token }
import ./tally { Kind, Line }

// Where a reader has got to in a file.
pub spec data Position {
  hosts: List<Size>,  // The contexts that the open embedded languages will return to.
  context: Size,
  mode: Mode,
  inner_comments: Int,  // How many comments are open inside the outermost one.
  line: Line,           // What's been seen on this line. It's `Line {}` while that's blank.
  unread: List<u8>,
}

pub spec fn Position.start(language: Size) -> Position {
  Position {
    hosts: [],
    context: language,
    mode: :code,
    inner_comments: 0,
    line: Line {},
    unread: [],
  }
}

pub spec fn Position.given(self, text: [u8]) -> Position {
  Position { ..self, unread: @unread + text }
}

// True if nothing more can be read without more text.
pub spec fn Position.is_settled(self, compiled: Compiled) -> Bool {
  compiled.rulebook(@context).must_wait(@mode, @unread)
}

// True if a file of this language can have these embedded languages open.
pub spec fn Position.is_within(self, compiled: Compiled, language: Size) -> Bool {
  compiled.is_path(language, @hosts + [@context])
}

pub spec fn listed(line: Line?) -> [Line] {
  if line is some(one) { [one] } else { [] }
}

// `lines` has each line that ended on the way.
pub spec data Reading { lines: List<Line>, to: Position }

pub spec fn Reading.after(self, earlier: [Line]) -> Reading {
  Reading { lines: earlier + @lines, to: @to }
}

pub spec fn ends_with(text: [u8], end: [u8]) -> Bool {
  end.size <= text.size and text[text.size - end.size..] == end
}

// Takes tokens until it would have to see more of the text.
pub spec fn read(compiled: Compiled, from: Position) -> Reading {
  decreases from.unread.size
  claim ends_with(from.unread, result.to.unread) and result.to.is_settled(compiled)

  book = compiled.rulebook(from.context)
  if book.must_wait(from.mode, from.unread) { return Reading { lines: [], to: from } }
  token = book.token(from.mode, from.unread)
  first = from.step(compiled, token.kind, token.action, from.unread[0] == '\n')
  read(compiled, Position { ..first.to, unread: from.unread[token.size..] }).after(first.lines)
}

// Where the first token leads.
pub spec fn Position.after_token(self, compiled: Compiled) -> Position {
  require @unread.size > 0

  token = compiled.rulebook(@context).token(@mode, @unread)
  first = @step(compiled, token.kind, token.action, @unread[0] == '\n')
  Position { ..first.to, unread: @unread[token.size..] }
}

pub spec fn Position.step(
  self,
  compiled: Compiled,
  kind: Kind,
  action: Action,
  ends_line: Bool,
) -> Reading {
  next = @after_seeing(compiled, kind).after_action(compiled, action)
  if not ends_line { return Reading { lines: [], to: next } }
  Reading { lines: [next.whole_line(compiled)], to: Position { ..next, line: Line {} } }
}

pub spec fn Position.after_seeing(self, compiled: Compiled, kind: Kind) -> Position {
  if kind == :blank { return self }
  part = Line { kind, language: compiled.language_of(@context) }
  Position { ..self, line: @line.followed_by(part) }
}

// A blank line goes to the language that it's in.
pub spec fn Position.whole_line(self, compiled: Compiled) -> Line {
  @line.followed_by(Line { kind: :blank, language: compiled.language_of(@context) })
}

pub spec fn Position.after_action(self, compiled: Compiled, action: Action) -> Position {
  match action {
    :go(mode) => Position { ..self, mode }
    :stack(:nest_comment(i)) => {
      Position { ..self, mode: :block_comment(i), inner_comments: @inner_comments + 1 }
    }
    :stack(:close_nested_comment(i)) => if @inner_comments == 0 {
      Position { ..self, mode: :code }
    } else {
      Position { ..self, mode: :block_comment(i), inner_comments: @inner_comments - 1 }
    }
    :stack(:enter_guest(i)) => {
      context = compiled.guest_of(@context, i)
      Position { ..self, hosts: @hosts + [@context], context, mode: :code }
    }
    :stack(:leave_guest) => {
      (hosts, context) = (@hosts[..max(@hosts.size - 1, 0)], @hosts.last() else @context)
      outside = Position { ..self, hosts, context, mode: :code }
      outside.after_seeing(compiled, :code)
    }
  }
}

// No marker has a CR in it, so one settles any bytes that are waiting, and it changes nothing else.
pub spec fn Position.at_end(self, compiled: Compiled) -> Position {
  read(compiled, @given(['\r'])).to
}

pub spec fn ends_mid_line(text: [u8]) -> Bool { (text.last() else '\n') != '\n' }

// Reads a whole file. A last line counts even if it has no line feed.
pub spec fn read_file(compiled: Compiled, language: Size, text: [u8]) -> Reading {
  finish(compiled, read(compiled, Position.start(language).given(text)), ends_mid_line(text))
}

pub spec fn finish(compiled: Compiled, so_far: Reading, is_mid_line: Bool) -> Reading {
  end = so_far.to.at_end(compiled)
  Reading {
    lines: so_far.lines + if is_mid_line { [end.whole_line(compiled)] } else { [] },
    to: end,
  }
}

// Reading doesn't depend on where the text is cut.
pub proof fn cuts_are_ignored(compiled: Compiled, from: Position, more: [u8]) {
  decreases from.unread.size
  claim {
    first = read(compiled, from)
    read(compiled, from.given(more)) == read(compiled, first.to.given(more)).after(first.lines)
  }

  book = compiled.rulebook(from.context)
  if not book.must_wait(from.mode, from.unread) {
    rulebook.token_is_settled(book, from.mode, from.unread, more)
    token = book.token(from.mode, from.unread)
    first = from.step(compiled, token.kind, token.action, from.unread[0] == '\n')
    prove (from.unread + more)[token.size..] == from.unread[token.size..] + more
    cuts_are_ignored(compiled, Position { ..first.to, unread: from.unread[token.size..] }, more)
  }
}

// Each line feed ends exactly one line, whatever is open.
pub proof fn each_line_ends_once(compiled: Compiled, from: Position) {
  decreases from.unread.size
  claim read(compiled, from).lines.size == from.unread.count_of('\n')

  book = compiled.rulebook(from.context)
  rulebook.line_feeds_stand_alone(book, from.mode, from.unread)
  if not book.must_wait(from.mode, from.unread) {
    token = book.token(from.mode, from.unread)
    first = from.step(compiled, token.kind, token.action, from.unread[0] == '\n')
    each_line_ends_once(compiled, Position { ..first.to, unread: from.unread[token.size..] })
  }
}
