// Lemmas about reading, for the proofs of the code.
part of meaning

pub proof fn lines_are_line_feeds(compiled: Compiled, from: Position, text: [u8]) {
  require from.is_settled(compiled)
  claim read(compiled, from.given(text)).lines.size == text.count_of('\n')

  rulebook.line_feeds_stand_alone(compiled.rulebook(from.context), from.mode, from.unread)
  each_line_ends_once(compiled, from.given(text))
}

// The tokens that one cell of a table covers can be taken in a single step.
pub proof fn feeding_is_reading(compiled: Compiled, from: Position, more: [u8]) {
  decreases from.unread.size
  claim {
    outcome = compiled.rulebook(from.context).feed(from.mode, from.unread)
    first = from.step(compiled, outcome.seen, outcome.action, outcome.ends_line)
    read(compiled, from.given(more))
      == read(compiled, Position { ..first.to, unread: outcome.unread + more }).after(first.lines)
  }

  book = compiled.rulebook(from.context)
  if not book.must_wait(from.mode, from.unread) {
    rulebook.token_is_settled(book, from.mode, from.unread, more)
    token = book.token(from.mode, from.unread)
    first = from.step(compiled, token.kind, token.action, from.unread[0] == '\n')
    prove (from.unread + more)[token.size..] == from.unread[token.size..] + more
    feeding_is_reading(compiled, Position { ..first.to, unread: from.unread[token.size..] }, more)
  }
}

pub proof fn endings_grow(text: [u8], end: [u8], more: [u8], later_end: [u8]) {
  require ends_with(text, end) and ends_with(end + more, later_end)
  claim ends_with(text + more, later_end)
}

pub proof fn endings_shrink(earlier: [u8], text: [u8], at: Int, end: [u8]) {
  require 0 <= at < text.size and ends_with(earlier + text[..at + 1], end + [text[at]])
  claim ends_with(earlier + text[..at], end)
  claim if end.size <= at { end + text[at..] == text[at - end.size..] }
}

pub proof fn steps_stay_within(
  compiled: Compiled,
  language: Size,
  from: Position,
  kind: Kind,
  action: Action,
  ends_line: Bool,
) {
  require from.is_within(compiled, language)
  claim from.step(compiled, kind, action, ends_line).to.is_within(compiled, language)
}

pub proof fn reading_stays_within(compiled: Compiled, language: Size, from: Position) {
  require from.is_within(compiled, language)
  decreases from.unread.size
  claim read(compiled, from).to.is_within(compiled, language)

  book = compiled.rulebook(from.context)
  if not book.must_wait(from.mode, from.unread) {
    token = book.token(from.mode, from.unread)
    first = from.step(compiled, token.kind, token.action, from.unread[0] == '\n')
    reading_stays_within(compiled, language, Position {
      ..first.to,
      unread: from.unread[token.size..],
    })
  }
}
