// Lemmas about tokens and outcomes.
part of rulebook

// Once there's no need to wait, the text that follows makes no difference.
pub proof fn token_is_settled(book: Rulebook, mode: Mode, bytes: [u8], more: [u8]) {
  require not book.must_wait(mode, bytes)
  claim not book.must_wait(mode, bytes + more)
  claim book.token(mode, bytes + more) == book.token(mode, bytes)
}

pub proof fn same_longest(rules: [Rule], a: [u8], b: [u8]) {
  require every rule in rules {
    rule.marker.bytes.is_prefix_of(a) == rule.marker.bytes.is_prefix_of(b)
  }

  claim longest(rules, a) == longest(rules, b)

  if rules.size > 0 { same_longest(rules[..rules.size - 1], a, b) }
}

// No marker has a line feed, so one is never waited on, and is always a token by itself.
pub proof fn line_feeds_stand_alone(book: Rulebook, mode: Mode, bytes: [u8]) {
  claim if book.must_wait(mode, bytes) { not bytes.has('\n') }
  claim if bytes.size > 0 {
    token = book.token(mode, bytes)
    if bytes[0] == '\n' {
      token == book.plain_token(mode, '\n')
    } else {
      not bytes[..token.size].has('\n')
    }
  }
}

pub proof fn feeds_add_up(book: Rulebook, mode: Mode, bytes: [u8], more: [u8]) {
  decreases bytes.size
  claim book.feed(mode, bytes + more) == book.feed_more(book.feed(mode, bytes), more)

  if not book.must_wait(mode, bytes) {
    token_is_settled(book, mode, bytes, more)
    token = book.token(mode, bytes)
    prove (bytes + more)[token.size..] == bytes[token.size..] + more
    if token.action is :go(next) { feeds_add_up(book, next, bytes[token.size..], more) }
  }
}

pub proof fn more_feeds_add_up(book: Rulebook, so_far: Outcome, bytes: [u8], more: [u8]) {
  claim book.feed_more(so_far, bytes + more) == book.feed_more(book.feed_more(so_far, bytes), more)

  if so_far.next_mode() is some(mode) { feeds_add_up(book, mode, so_far.unread + bytes, more) }
}

// Only a line feed ends a line.
pub proof fn line_goes_on(book: Rulebook, mode: Mode, bytes: [u8]) {
  require not bytes.has('\n')
  decreases bytes.size
  claim not book.feed(mode, bytes).ends_line

  if not book.must_wait(mode, bytes) {
    token = book.token(mode, bytes)
    if token.action is :go(next) { line_goes_on(book, next, bytes[token.size..]) }
  }
}

pub proof fn events_end_no_line(book: Rulebook, mode: Mode, bytes: [u8]) {
  decreases bytes.size
  claim if book.feed(mode, bytes).ends_line { book.feed(mode, bytes).action is :go(_) }

  if not book.must_wait(mode, bytes) {
    token = book.token(mode, bytes)
    if token.action is :go(next) { events_end_no_line(book, next, bytes[token.size..]) }
  }
}

// A byte that continues no marker settles what the bytes before it begin with.
pub proof fn byte_settles(book: Rulebook, mode: Mode, bytes: [u8], byte: u8) {
  require bytes.size > 0 and not book.must_wait(mode, bytes + [byte])
  claim book.feed(mode, bytes + [byte])
    == book.feed_more(book.token(mode, bytes).outcome(bytes), [byte])

  same_longest(book.rules_in(mode), bytes, bytes + [byte])
}
