// Why the sieve's symbols, spelled out, mean the same as the text.
//
// No marker reaches into a gap or out of one. So a gap forces whatever is waiting before it to be
// read, and its own bytes are then plain ones, which together do no more than one of them.
part of sieve

spec data Setting { sieve: Sieve, compiled: Compiled, language: Size }

spec fn Setting.allows(self, position: Position) -> Bool {
  @sieve.suits(@compiled, @language) and position.is_within(@compiled, @language)
}

spec fn Setting.rests_at(self, position: Position) -> Bool {
  @allows(position) and position.is_settled(@compiled)
}

spec fn Setting.read(self, from: Position, text: [u8]) -> Reading {
  read(@compiled, from.given(text))
}

// Reads what's waiting, as if no marker could go on.
spec fn Setting.drain(self, from: Position) -> Position {
  decreases from.unread.size
  claim result.unread == []

  if from.unread.size == 0 { from } else { @drain(from.after_token(@compiled)) }
}

spec fn Setting.plain(self, from: Position, byte: u8) -> Position {
  token = @compiled.rulebook(from.context).plain_token(from.mode, byte)
  from.step(@compiled, token.kind, token.action, false).to
}

// True if a marker could go on from some of these bytes into the next.
spec fn Sieve.joins(self, bytes: [u8], next: u8) -> Bool {
  bytes.last() is some(last) and @links(last, next) and (bytes.size > 1 or @starts(last, next))
}

spec fn Sieve.is_in_no_marker(self, byte: u8) -> Bool {
  byte == '\r' or byte == unmarked_byte or not @alphabet.singles_out(byte)
}

spec fn is_escape(position: Position) -> Bool { position.mode is :code_escape | :string_escape(_) }

proof fn rules_are_caught(setting: Setting, position: Position) {
  require setting.allows(position)
  claim every rule in setting.compiled.rulebook(position.context).rules_in(position.mode) {
    setting.sieve.catches(rule.marker.bytes)
  }
}

proof fn awaited_bytes_join(setting: Setting, position: Position, bytes: [u8], next: u8) {
  require setting.allows(position)
  require setting.compiled.rulebook(position.context).must_wait(position.mode, bytes + [next])
  claim not setting.sieve.is_in_no_marker(next)
  claim if bytes.size > 0 {
    setting.sieve.joins(bytes, next)
  } else {
    not syntax.is_whitespace(next)
  }

  rules = setting.compiled.rulebook(position.context).rules_in(position.mode)
  if rules.first_where(rule => (bytes + [next]).is_prefix_of(rule.marker.bytes)) is some(rule) {
    prove rule.marker.bytes[bytes.size] == next
  }
}

proof fn tokens_stay_allowed(setting: Setting, from: Position) {
  require setting.allows(from) and from.unread.size > 0
  claim setting.allows(from.after_token(setting.compiled))
}

proof fn draining_stays_allowed(setting: Setting, from: Position) {
  require setting.allows(from)
  decreases from.unread.size
  claim setting.allows(setting.drain(from))

  if from.unread.size > 0 {
    draining_stays_allowed(setting, from.after_token(setting.compiled))
  }
}

proof fn reading_rests(setting: Setting, from: Position, text: [u8]) {
  require setting.allows(from)
  claim setting.rests_at(setting.read(from, text).to)

  meaning.reading_stays_within(setting.compiled, setting.language, from.given(text))
}

proof fn reads_add_up(setting: Setting, from: Position, text: [u8], more: [u8]) {
  claim {
    first = setting.read(from, text)
    setting.read(from, text + more) == setting.read(first.to, more).after(first.lines)
  }

  meaning.cuts_are_ignored(setting.compiled, from.given(text), more)
}

proof fn reading_starts_draining(setting: Setting, from: Position) {
  decreases from.unread.size
  claim setting.drain(read(setting.compiled, from).to) == setting.drain(from)

  if not from.is_settled(setting.compiled) {
    reading_starts_draining(setting, from.after_token(setting.compiled))
  }
}

// A byte that no marker can go on into makes whatever is waiting be read first.
proof fn cuts_drain(setting: Setting, from: Position, byte: u8) {
  require setting.allows(from) and not from.unread.has('\n')
  require setting.sieve.is_in_no_marker(byte) or not setting.sieve.joins(from.unread, byte)
  decreases from.unread.size
  claim setting.read(from, [byte]) == setting.read(setting.drain(from), [byte])

  if from.unread.size > 0 {
    book = setting.compiled.rulebook(from.context)
    if book.must_wait(from.mode, from.unread + [byte]) {
      awaited_bytes_join(setting, from, from.unread, byte)
    }

    rulebook.same_longest(book.rules_in(from.mode), from.unread, from.unread + [byte])
    size = book.token(from.mode, from.unread).size
    prove (from.unread + [byte])[size..] == from.unread[size..] + [byte]
    tokens_stay_allowed(setting, from)
    cuts_drain(setting, from.after_token(setting.compiled), byte)
  }
}

proof fn lone_byte_is_plain(setting: Setting, from: Position, byte: u8) {
  require setting.allows(from) and from.unread == [] and byte != '\n'
  require setting.sieve.is_in_no_marker(byte) or syntax.is_whitespace(byte)
  claim setting.read(from, [byte]) == Reading { lines: [], to: setting.plain(from, byte) }

  book = setting.compiled.rulebook(from.context)
  if book.must_wait(from.mode, [byte]) { awaited_bytes_join(setting, from, [], byte) }
  prove book.token(from.mode, [byte]) == book.plain_token(from.mode, byte)
}

proof fn foreign_byte_is_plain(setting: Setting, from: Position, byte: u8) {
  require setting.rests_at(from) and setting.sieve.is_in_no_marker(byte)
  claim setting.read(from, [byte])
    == Reading { lines: [], to: setting.plain(setting.drain(from), byte) }

  cuts_drain(setting, from, byte)
  draining_stays_allowed(setting, from)
  lone_byte_is_plain(setting, setting.drain(from), byte)
}

proof fn blank_is_plain(setting: Setting, from: Position) {
  require setting.rests_at(from)
  claim setting.read(from, ['\r', ' '])
    == Reading { lines: [], to: setting.plain(setting.drain(from), ' ') }

  reads_add_up(setting, from, ['\r'], [' '])
  foreign_byte_is_plain(setting, from, '\r')
  draining_stays_allowed(setting, from)
  lone_byte_is_plain(setting, setting.drain(from), ' ')
}

// A kept byte means the same as its class.
proof fn class_is_enough(setting: Setting, from: Position, byte: u8) {
  require setting.rests_at(from)
  claim setting.read(from, setting.sieve.spelling(setting.sieve.symbol(byte, no_gap)))
    == setting.read(from, [byte])

  if not setting.sieve.alphabet.singles_out(byte) {
    foreign_byte_is_plain(setting, from, byte)
    foreign_byte_is_plain(setting, from, unmarked_byte)
    blank_is_plain(setting, from)
  }
}

// Only a marker leads to an escape.
proof fn escapes_follow_markers(setting: Setting, from: Position, bytes: [u8], last: u8) {
  require setting.allows(from) and from.unread == bytes + [last] and last != '\r'
  require is_escape(setting.drain(from))
  decreases from.unread.size
  claim setting.sieve.links(last, '\r')
    and (setting.sieve.is_whole(last) or setting.sieve.joins(bytes, last))

  book = setting.compiled.rulebook(from.context)
  size = book.token(from.mode, from.unread).size
  if size <= bytes.size {
    tokens_stay_allowed(setting, from)
    escapes_follow_markers(setting, from.after_token(setting.compiled), bytes[size..], last)
  }
}

// True if the marks so far account for whatever the text before `at` has left waiting.
spec fn Sifting.accounts_for(self, setting: Setting, position: Position, at: Int) -> Bool {
  at == 0
    or ((position.unread.last() else @byte(at - 1)) == @byte(at - 1)
      and (position.unread.size < 2 or @is_marked(at - 1))
      and (not is_escape(setting.drain(position))
        or (@is_marked(at - 1) and @sieve.links(@byte(at - 1), '\r'))))
}

proof fn joined_bytes_are_marked(setting: Setting, sifting: Sifting, from: Position, at: Int) {
  require at >= 0 and sifting.accounts_for(setting, from, at)
  require sifting.sieve.joins(from.unread, sifting.byte(at))
  claim sifting.is_marked(at) and sifting.is_marked(at - 1)
}

proof fn marks_keep_up(setting: Setting, sifting: Sifting, from: Position, at: Int) {
  require setting.sieve == sifting.sieve and setting.rests_at(from)
  require at >= 0 and sifting.accounts_for(setting, from, at)
  claim sifting.accounts_for(setting, setting.read(from, [sifting.byte(at)]).to, at + 1)

  byte = sifting.byte(at)
  next = setting.read(from, [byte]).to
  reading_rests(setting, from, [byte])
  if next.unread.size >= 2 {
    before = next.unread[..next.unread.size - 1]
    awaited_bytes_join(setting, next, before, byte)
  }

  if is_escape(setting.drain(next)) {
    if byte == '\r' {
      foreign_byte_is_plain(setting, from, byte)
    } else {
      reading_starts_draining(setting, from.given([byte]))
      escapes_follow_markers(setting, from.given([byte]), from.unread, byte)
      prove if sifting.sieve.is_whole(byte) { sifting.sieve.starts(byte, sifting.byte(at + 1)) }
    }
  }
}

spec fn gap_byte(gap: u8) -> u8 {
  if gap == visible_gap { unmarked_byte } else { ' ' }
}

// True if the text has led to `real`, and its symbols to `spelled`, which only lacks this gap.
spec fn Setting.agree(self, real: Position, spelled: Position, gap: u8) -> Bool {
  if gap == no_gap {
    real == spelled
  } else {
    @drain(real) == @plain(@drain(spelled), gap_byte(gap))
  }
}

proof fn dropped_byte_is_plain(setting: Setting, sifting: Sifting, from: Position, at: Int) {
  require setting.sieve == sifting.sieve and setting.rests_at(from)
  require 0 <= at < sifting.chunk.size
    and sifting.accounts_for(setting, from, at)
    and not sifting.is_kept(at)
  claim setting.read(from, [sifting.byte(at)]).lines == []
  claim setting.drain(setting.read(from, [sifting.byte(at)]).to)
    == setting.plain(setting.drain(from), sifting.byte(at))
  claim sifting.byte(at) != '\r' or not is_escape(setting.drain(from))

  byte = sifting.byte(at)
  drained = setting.drain(from)
  meaning.lines_are_line_feeds(setting.compiled, from, [byte])
  rulebook.line_feeds_stand_alone(setting.compiled.rulebook(from.context), from.mode, from.unread)
  if sifting.sieve.joins(from.unread, byte) { joined_bytes_are_marked(setting, sifting, from, at) }
  cuts_drain(setting, from, byte)
  reading_starts_draining(setting, drained.given([byte]))
  draining_stays_allowed(setting, from)
  rules_are_caught(setting, drained)
  prove not sifting.sieve.is_whole(byte)
  book = setting.compiled.rulebook(drained.context)
  prove book.token(drained.mode, [byte]) == book.plain_token(drained.mode, byte)
  prove drained.given([byte]).after_token(setting.compiled) == setting.plain(drained, byte)
}

// One more plain byte makes a gap visible, or changes nothing.
proof fn gaps_absorb(setting: Setting, from: Position, gap: u8, byte: u8, next_gap: u8) {
  require gap < gap_kinds
    and byte != '\n'
    and (gap != no_gap or byte != '\r' or not is_escape(from))
  require next_gap
    == if gap == visible_gap or not syntax.is_whitespace(byte) { visible_gap } else { blank_gap }
  claim setting.plain(if gap == no_gap { from } else { setting.plain(from, gap_byte(gap)) }, byte)
    == setting.plain(from, gap_byte(next_gap))
}

proof fn kept_byte_agrees(
  setting: Setting,
  sifting: Sifting,
  real: Position,
  spelled: Position,
  at: Int,
) {
  require setting.sieve == sifting.sieve and setting.rests_at(real) and setting.rests_at(spelled)
  require 0 <= at < sifting.chunk.size and sifting.accounts_for(setting, real, at)
  require setting.agree(real, spelled, sifting.gap(at))
  claim setting.read(real, [sifting.byte(at)]) == setting.read(
    spelled,
    sifting.sieve.spelling(sifting.sieve.symbol(sifting.byte(at), sifting.gap(at))),
  )

  (sieve, byte, gap) = (sifting.sieve, sifting.byte(at), sifting.gap(at))
  if gap == no_gap {} else {
    gap_text: [u8] = if gap == visible_gap { [unmarked_byte] } else { ['\r', ' '] }
    class_text = sieve.spelling(sieve.symbol(byte, no_gap))
    reads_add_up(setting, spelled, gap_text, class_text)
    foreign_byte_is_plain(setting, spelled, unmarked_byte)
    blank_is_plain(setting, spelled)
    prove setting.read(spelled, gap_text) == Reading { lines: [], to: setting.drain(real) }

    rulebook.line_feeds_stand_alone(setting.compiled.rulebook(real.context), real.mode, real.unread)
    cuts_drain(setting, real, byte)
    draining_stays_allowed(setting, real)
    class_is_enough(setting, setting.drain(real), byte)
  }
}

proof fn symbols_keep_up(setting: Setting, sifting: Sifting, from: Position, end: Int) {
  require setting.sieve == sifting.sieve
    and setting.rests_at(from)
    and 0 <= end <= sifting.chunk.size
  decreases end
  claim {
    real = setting.read(from, sifting.chunk[..end])
    spelled = setting.read(from, sifting.sieve.spelled(sifting.symbols(0, end)))
    real.lines == spelled.lines
      and setting.agree(real.to, spelled.to, sifting.gap(end))
      and sifting.accounts_for(setting, real.to, end)
  }

  if end > 0 {
    at = end - 1
    (text, spelling) = (sifting.chunk[..at], sifting.sieve.spelled(sifting.symbols(0, at)))
    (real, spelled) = (setting.read(from, text).to, setting.read(from, spelling).to)
    symbols_keep_up(setting, sifting, from, at)
    reading_rests(setting, from, text)
    reading_rests(setting, from, spelling)
    prove sifting.chunk[..end] == text + [sifting.byte(at)]
    reads_add_up(setting, from, text, [sifting.byte(at)])
    marks_keep_up(setting, sifting, real, at)
    if sifting.is_kept(at) {
      more = sifting.sieve.spelling(sifting.sieve.symbol(sifting.byte(at), sifting.gap(at)))
      prove sifting.sieve.spelled(sifting.symbols(0, end)) == spelling + more
      reads_add_up(setting, from, spelling, more)
      kept_byte_agrees(setting, sifting, real, spelled, at)
    } else {
      dropped_byte_is_plain(setting, sifting, real, at)
      gaps_absorb(
        setting,
        setting.drain(spelled),
        sifting.gap(at),
        sifting.byte(at),
        sifting.gap(end),
      )
    }
  }
}

proof fn last_byte_is_kept(sifting: Sifting) {
  require sifting.sieve.alphabet.singles_out('\n')
  claim {
    spelling = sifting.sieve.spelled(sifting.symbols(0, sifting.chunk.size))
    (spelling.size == 0) == (sifting.chunk.size == 0)
      and (spelling.last() == '\n') == (sifting.chunk.last() == '\n')
  }
}
