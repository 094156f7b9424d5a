// The meaning of a language's syntax: which markers count in which places, and where they lead.
import ./syntax { Language, Marker, Quotes }
import ./tally { Kind }

// A place in a file. The numbers are positions in the language's lists.
pub type Mode =
  | code
  | code_escape
  | line_comment
  | block_comment(Size)
  | string(Size)
  | string_escape(Size)

pub type Action = go(Mode) | stack(StackAction)

// What a finite table can't do by itself, since it depends on all that's open.
pub type StackAction =
  | nest_comment(Size)
  | close_nested_comment(Size)
  | enter_guest(Size)
  | leave_guest

// What a marker does, and what its own bytes count as.
pub data Rule { marker: Marker, kind: Kind, action: Action }

// Lists a language's modes, beginning with the one that a file starts in.
pub fn of(language: Language) -> List<Mode> {
  claim result.first() == :code
  claim every i in 0..language.block_comments.size { result.has(:block_comment(i)) }
  claim every i in 0..language.strings.size { result.has(:string(i)) }

  var all: List<Mode> = [:code, :code_escape, :line_comment]
  for i in 0..language.block_comments.size { all.push(:block_comment(i)) }
  for i in 0..language.strings.size { all.extend([:string(i), :string_escape(i)]) }
  all
}

// What the visible text in this mode counts as.
pub fn Mode.kind(self) -> Kind {
  match self {
    :code | :code_escape | :string(_) | :string_escape(_) => :code
    :line_comment | :block_comment(_) => :comment
  }
}

// Lists the markers that mean something in a mode. Where several match at one place, the longest
// applies, and of equal ones the first. `close` is the marker that ends the language, if it's
// embedded in another.
pub fn rules(language: Language, close: Marker?, mode: Mode) -> List<Rule> {
  claim are_fit(language, mode, result)

  // An embedded language can end in its code or in a line comment.
  claim if mode is :code | :line_comment and close is some(marker) {
    result.first() == Rule { marker, kind: :blank, action: :stack(:leave_guest) }
  }

  match mode {
    :code => leaving_rules(close) + code_rules(language)
    :line_comment => leaving_rules(close)
    :block_comment(i) => block_comment_rules(language.block_comments[i], i)
    :string(i) => string_rules(language.strings[i], i)
    :code_escape | :string_escape(_) => []
  }
}

// What the rules for a mode may and must do.
pub spec fn are_fit(language: Language, mode: Mode, rules: [Rule]) -> Bool {
  match mode {
    :code => has_openers(language, rules) and every rule in rules {
      is_code_or_starts_comment(language, rule) and not changes_depth(rule)
    }
    :code_escape | :string_escape(_) => rules.is_empty()
    :line_comment => every rule in rules { rule.action == :stack(:leave_guest) }

    // No marker in a string counts as a comment, or leads anywhere but to an escape or back to
    // code.
    :string(i) => language.strings.get(i) is some(quotes)
      and has_close_and_escape(quotes, i, rules)
      and every rule in rules {
        rule.kind == :code
          and (rule.action == :go(mode)
            or rule.action == :go(:string_escape(i))
            or (rule.action == :go(:code) and rule.marker == quotes.close))
      }

    // In a nested comment, just its own two markers count, and each goes through the stack.
    :block_comment(i) => language.block_comments.get(i) is some(block)
      and if block.is_nested {
        rules == [
          Rule { marker: block.close, kind: :comment, action: :stack(:close_nested_comment(i)) },
          Rule { marker: block.open, kind: :comment, action: :stack(:nest_comment(i)) },
        ]
      } else {
        rules == [Rule { marker: block.close, kind: :comment, action: :go(:code) }]
      }
  }
}

// Every marker that the description gives for code starts the thing that it was given for.
spec fn has_openers(language: Language, rules: [Rule]) -> Bool {
  (every marker in language.escapes {
    rules.has(Rule { marker, kind: :code, action: :go(:code_escape) })
  })
    and (every marker in language.line_comments {
      rules.has(Rule { marker, kind: :comment, action: :go(:line_comment) })
    })
    and (every i, block in language.block_comments {
      rules.has(Rule { marker: block.open, kind: :comment, action: :go(:block_comment(i)) })
    })
    and (every i, quotes in language.strings {
      rules.has(Rule { marker: quotes.open, kind: :code, action: :go(:string(i)) })
    })
    and every i, embedding in language.embeddings {
      rules.has(Rule { marker: embedding.open, kind: :code, action: :stack(:enter_guest(i)) })
    }
}

spec fn has_close_and_escape(quotes: Quotes, index: Size, rules: [Rule]) -> Bool {
  rules.first() == Rule { marker: quotes.close, kind: :code, action: :go(:code) }
    and if quotes.escape is some(marker) {
      rules.has(Rule { marker, kind: :code, action: :go(:string_escape(index)) })
    }
}

spec fn changes_depth(rule: Rule) -> Bool {
  rule.action is :stack(:nest_comment(_) | :close_nested_comment(_))
}

spec fn is_code_or_starts_comment(language: Language, rule: Rule) -> Bool {
  rule.kind == :code
    or rule.action == :stack(:leave_guest)
    or language.line_comments.has(rule.marker)
    or any block in language.block_comments { block.open == rule.marker }
}

// The marker is code of the outer language, so it adds nothing to this one's part of the line.
fn leaving_rules(close: Marker?) -> List<Rule> {
  marker = close else return []
  [Rule { marker, kind: :blank, action: :stack(:leave_guest) }]
}

fn code_rules(language: Language) -> List<Rule> {
  claim has_openers(language, result)
  claim every rule in result {
    is_code_or_starts_comment(language, rule) and not changes_depth(rule)
  }

  Language { escapes, line_comments, block_comments, strings, embeddings, .. } = language
  escaping = escapes.map(marker => leading_to(:code_escape, marker))
  lines = line_comments.map(marker => leading_to(:line_comment, marker))
  blocks =
    List.filled_by(block_comments.size, i => leading_to(:block_comment(i), block_comments[i].open))
  quoting = List.filled_by(strings.size, i => leading_to(:string(i), strings[i].open))
  guests = List.filled_by(embeddings.size, i => Rule {
    marker: embeddings[i].open,
    kind: :code,
    action: :stack(:enter_guest(i)),
  })

  prove every i, marker in escapes {
    escaping[i].marker == marker
      and escaping.has(Rule { marker, kind: :code, action: :go(:code_escape) })
  }

  prove every i, marker in line_comments {
    lines[i].marker == marker
      and lines.has(Rule { marker, kind: :comment, action: :go(:line_comment) })
  }

  prove every i, block in block_comments {
    blocks[i].marker == block.open
      and blocks.has(Rule { marker: block.open, kind: :comment, action: :go(:block_comment(i)) })
  }

  prove every i, quotes in strings {
    quoting[i].marker == quotes.open
      and quoting.has(Rule { marker: quotes.open, kind: :code, action: :go(:string(i)) })
  }

  prove every i, embedding in embeddings {
    guests[i].marker == embedding.open
      and guests.has(Rule { marker: embedding.open, kind: :code, action: :stack(:enter_guest(i)) })
  }

  escaping + lines + blocks + quoting + guests
}

fn block_comment_rules(block: syntax.BlockComment, index: Size) -> List<Rule> {
  if not block.is_nested {
    return [Rule { marker: block.close, kind: :comment, action: :go(:code) }]
  }

  [
    Rule { marker: block.close, kind: :comment, action: :stack(:close_nested_comment(index)) },
    Rule { marker: block.open, kind: :comment, action: :stack(:nest_comment(index)) },
  ]
}

fn string_rules(quotes: Quotes, index: Size) -> List<Rule> {
  close = leading_to(:code, quotes.close)
  escape = quotes.escape else return [close]

  // If the escape is the closing quote itself, as in 'it''s', the close wins unless it's doubled.
  [close, leading_to(:string_escape(index), escape), leading_to(:string(index), escape + escape)]
}

fn leading_to(mode: Mode, marker: Marker) -> Rule {
  Rule { marker, kind: mode.kind(), action: :go(mode) }
}

// Returns the mode after a byte that's no part of a marker.
pub fn after_plain_byte(language: Language, mode: Mode, byte: u8) -> Mode {
  claim result == after_plain(language, mode, byte)

  // It takes a marker to start a comment, or to end a block comment.
  claim if result is :line_comment | :block_comment(_) { result == mode }
  claim if mode is :block_comment(_) { result == mode }

  // An escape passes over a CR, so that it can take in the whole of a CR LF.
  match mode {
    :code | :block_comment(_) => mode
    :code_escape => if byte == '\r' { mode } else { :code }
    :string_escape(i) => if byte == '\r' { mode } else { :string(i) }
    :line_comment => if byte == '\n' { :code } else { mode }
    :string(i) => if byte == '\n' and language.strings[i].is_one_line { :code } else { mode }
  }
}

pub spec fn after_plain(language: Language, mode: Mode, byte: u8) -> Mode {
  match (mode, byte) {
    (_, '\r') => mode
    (:code_escape, _) | (:line_comment, '\n') => :code
    (:string_escape(i), _) => :string(i)
    (:string(i), '\n') if language.strings.get(i)?.is_one_line == true => :code
    else => mode
  }
}
