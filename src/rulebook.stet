// A language's rules for all of its modes, and which of them applies to some text.
part proofs/rulebook

import ./modes { Action, Mode, Rule }
import ./syntax { Language, Marker }
import ./tally { Kind }

// There's a list of rules for each mode.
pub type Rulebook {
  pub readonly language: Language,
  pub readonly modes: List<Mode>,
  pub readonly rules: List<List<Rule>>,
}
  claim @rules.size == @modes.size
  claim every i, mode in @modes { modes.are_fit(@language, mode, @rules[i]) }

pub fn Rulebook.new(language: Language, close: Marker?) -> Rulebook {
  claim result.language == language
  claim result.modes == modes.of(language) and result.modes.first() == :code
  claim every i, mode in result.modes { result.rules[i] == modes.rules(language, close, mode) }

  all = modes.of(language)
  Rulebook { language, modes: all, rules: all.map(mode => modes.rules(language, close, mode)) }
}

pub spec fn Rulebook.empty() -> Rulebook {
  Rulebook { language: Language { name: "" }, modes: [], rules: [] }
}

pub fn Rulebook.rules_for(self, mode: Mode) -> [Rule] {
  claim result == @rules_in(mode)

  @rules[@modes.find(mode) else panic("a rule leads to one of its language's modes")]
}

pub spec fn Rulebook.rules_in(self, mode: Mode) -> [Rule] {
  if @modes.find(mode) is some(index) { @rules[index] } else { [] }
}

pub spec fn Rulebook.has_only(self, markers: [Marker]) -> Bool {
  every rules in @rules {
    every rule in rules { markers.has(rule.marker) }
  }
}

pub fn Rulebook.markers(self) -> List<Marker> {
  claim @has_only(result)

  var markers = List<Marker>()
  for rules in @rules {
    for rule in rules { markers.push_unique(rule.marker) }
  }

  markers
}

// True if it takes more text to tell what the first of these bytes is.
pub spec fn Rulebook.must_wait(self, mode: Mode, bytes: [u8]) -> Bool {
  bytes.size == 0 or any rule in @rules_in(mode) { bytes.is_prefix_of(rule.marker.bytes) }
}

// A marker or a plain byte, with what it counts as and what it does.
pub spec data Token { size: Int, kind: Kind, action: Action }

// Text begins with its longest marker, or else with one plain byte.
pub spec fn Rulebook.token(self, mode: Mode, bytes: [u8]) -> Token {
  require bytes.size > 0
  claim 1 <= result.size <= bytes.size

  if longest(@rules_in(mode), bytes) is some(rule) {
    return Token { size: rule.marker.size, kind: rule.kind, action: rule.action }
  }

  @plain_token(mode, bytes[0])
}

pub spec fn Rulebook.plain_token(self, mode: Mode, byte: u8) -> Token {
  kind: Kind = if syntax.is_whitespace(byte) { :blank } else { mode.kind() }
  Token { size: 1, kind, action: :go(modes.after_plain(@language, mode, byte)) }
}

// The rule with the longest marker that the text begins with, and the first if they tie.
pub spec fn longest(rules: [Rule], bytes: [u8]) -> Rule? {
  claim if result is some(found) { rules.has(found) and found.marker.bytes.is_prefix_of(bytes) }
  claim every rule in rules {
    if rule.marker.bytes.is_prefix_of(bytes) {
      result is some(found) and found.marker.size >= rule.marker.size
    }
  }

  last = rules.last() else return none
  best = longest(rules[..rules.size - 1], bytes)
  is_longer = last.marker.size > (best?.marker.size else 0)
  if is_longer and last.marker.bytes.is_prefix_of(bytes) { last } else { best }
}

// What some bytes do, up to the first line feed or the first marker that needs the stack. A table
// has one of these in each cell. If the action is `:go`, it only says which mode they ended in.
pub spec data Outcome { seen: Kind, ends_line: Bool, action: Action, unread: List<u8> }

pub spec fn Rulebook.feed(self, mode: Mode, bytes: [u8]) -> Outcome {
  decreases bytes.size
  claim result.unread.size <= bytes.size
  claim result.unread == bytes[bytes.size - result.unread.size..]

  if @must_wait(mode, bytes) {
    return Outcome { seen: :blank, ends_line: false, action: :go(mode), unread: bytes }
  }

  first = @token(mode, bytes).outcome(bytes)
  if first.next_mode() is some(next) { @feed(next, first.unread).after(first.seen) } else { first }
}

pub spec fn Token.outcome(self, bytes: [u8]) -> Outcome {
  require 1 <= @size <= bytes.size

  Outcome { seen: @kind, ends_line: bytes[0] == '\n', action: @action, unread: bytes[@size..] }
}

// Returns none if it has to stop here.
pub spec fn Outcome.next_mode(self) -> Mode? {
  if @action is :go(mode) and not @ends_line { mode } else { none }
}

pub spec fn Outcome.after(self, earlier: Kind) -> Outcome {
  Outcome { ..self, seen: if earlier == :code or @seen == :blank { earlier } else { @seen } }
}

pub spec fn Rulebook.feed_more(self, so_far: Outcome, more: [u8]) -> Outcome {
  mode = so_far.next_mode() else return Outcome { ..so_far, unread: so_far.unread + more }
  @feed(mode, so_far.unread + more).after(so_far.seen)
}
