// Compiles a language's rules into a transition table.
//
// A state is a mode, and the bytes just read that may yet be a marker. It has a row of cells,
// one for each class of byte that could come next. A marker takes effect on the byte after it,
// which shows that it wasn't the start of a longer one.
part proofs/tables

import ./alphabet { Alphabet }
import ./modes { Mode, Rule, StackAction }
import ./rulebook { Outcome, Rulebook }
import ./syntax
import ./tally { Kind }

// A row is known by its number times this.
const row_step = 256

// A cell has the next state's row, which leaves its low byte for these flags.
pub const saw_comment: u32 = 1
pub const saw_code: u32 = 2
pub const saw_opening: u32 = 4  // A string or a block comment began.
pub const ends_line: u32 = 8
pub const has_event: u32 = 16  // The byte isn't consumed, and the row's event has to be handled.
pub const flag_bits: u32 = 0xff

// A marker whose effect is up to the scanner. `unread` has any bytes that were read past it in the
// hope of a longer one, which have to be read again in whatever mode comes next.
pub data Event { action: StackAction, unread: List<u8> }

pub spec data State { mode: Mode, pending: List<u8> }

pub type Table {
  pub readonly alphabet: Alphabet,
  cells: List<u32> = [],
  modes: List<Mode>,          // The first rows belong to these modes, with no bytes pending.
  events: List<Event?> = [],  // There's one for each row.
  pub readonly book: ProofOnly<Rulebook>,
  states: ProofOnly<List<State>>,  // There's one for each row, even before that's filled in.
}

// Every cell so far does what the rules say, for every byte in its class.
pub spec fn Table.is_right(self) -> Bool {
  @is_laid_out() and every row in 0..@events.size {
    every byte: u8 {
      outcome_of(@states, @events, @cell_in(row, byte), byte) == @due(row, byte)
    }
  }
}

spec fn Table.due(self, row: Int, byte: u8) -> Outcome {
  require 0 <= row < @states.size

  @book.feed(@states[row].mode, @states[row].pending + [byte])
}

// What a cell means. `unconsumed` is what it leaves to be read again if it has an event.
spec fn outcome_of(states: [State], events: [Event?], cell: u32, unconsumed: u8) -> Outcome? {
  (seen, is_line_ended) = (kind_seen(cell), (cell & ends_line) != 0)
  if (cell & has_event) == 0 {
    state = try states.get(cell / row_step)
    return Outcome {
      seen,
      ends_line: is_line_ended,
      action: :go(state.mode),
      unread: state.pending,
    }
  }

  some(some(event)) = events.get(cell / row_step) else return none
  Outcome {
    seen,
    ends_line: is_line_ended,
    action: :stack(event.action),
    unread: event.unread + [unconsumed],
  }
}

pub fn kind_seen(flags: u32) -> Kind {
  if (flags & saw_code) != 0 {
    :code
  } else if (flags & saw_comment) != 0 {
    :comment
  } else {
    :blank
  }
}

table flag_for(kind: Kind) -> u32 {
  :blank   => 0
  :comment => saw_comment
  :code    => saw_code
}

// Returns a cell that leads to a row, and has no flags.
inline fn start_of(number: Size) -> u32 {
  claim result / row_step == number and (result & flag_bits) == 0
  claim kind_seen(result) == :blank and (result & ends_line) == 0 and (result & has_event) == 0

  u32(number * row_step)
}

// Returns the cells of the row that a cell leads to.
fn Table.row_at(self, cell: u32) -> [u32] {
  claim result.size == @alphabet.size()
  claim if @is_right() {
    cell / row_step < @events.size and every byte: u8 {
      outcome_of(@states, @events, result[@alphabet.classes[byte]], byte)
        == @due(cell / row_step, byte)
    }
  }

  row = @cells[Int(cell / row_step) * @alphabet.size()..][..@alphabet.size()]
  prove every byte: u8 {
    row[@alphabet.classes[byte]] == @cell_in(cell / row_step, byte)
  }

  row
}

pub spec fn Table.state_at(self, cell: u32) -> State {
  @states.get(cell / row_step) else State { mode: :code, pending: [] }
}

// A cell with either of these flags needs the scanner's attention.
pub const stop_bits = ends_line | has_event

pub inline fn without_stops(cell: u32) -> u32 {
  claim result / row_step == cell / row_step and kind_seen(result) == kind_seen(cell)
  claim (result & stop_bits) == 0

  cell & ~stop_bits
}

pub inline fn without_flags(cell: u32) -> u32 {
  claim result / row_step == cell / row_step and kind_seen(result) == :blank
  claim (result & flag_bits) == 0 and (result & stop_bits) == 0

  cell & ~flag_bits
}

// True if reading these bytes from the cell `start` leads to `cell`.
pub spec fn Table.leads_to(self, start: u32, bytes: [u8], cell: u32) -> Bool {
  last = bytes.last() else return cell == start
  outcome_of(@states, @events, cell, last) == @outcome_from(start, bytes)
}

pub spec fn Table.outcome_from(self, start: u32, bytes: [u8]) -> Outcome {
  state = @state_at(start)
  @book.feed(state.mode, state.pending + bytes).after(kind_seen(start))
}

// Looks up bytes until one ends a line or raises an event. Returns the position after that byte,
// and its cell with all the flags so far.
pub fn Table.advance(self, start: u32, bytes: [u8], from: Size) -> (Size, u32) {
  proved require @is_right() and from < bytes.size and (start & stop_bits) == 0
  claim from < result.0 <= bytes.size and @leads_to(start, bytes[from..result.0], result.1)

  var cell = start, at = from
  while at < bytes.size and (cell & stop_bits) == 0 {
    row = @row_at(cell)

    // Most bytes change nothing. While the row stays the same, no lookup has to wait for the one
    // before it, so the processor can overlap them.
    before = cell
    while at < bytes.size {
      invariant cell == before
      invariant from <= at <= bytes.size and @leads_to(start, bytes[from..at], cell)

      cell = with_flags(row[@alphabet.classes[bytes[at]]], before)
      proof one_more_byte(self, start, bytes[from..at], before, bytes[at], cell)
      at += 1
      if cell != before { break }
    }
  }

  (at, cell)
}

// Returns the mode of a row that has no bytes pending.
pub fn Table.mode_at(self, row: u32) -> Mode {
  claim if @is_right() { result == @state_at(row).mode }

  @modes[row / row_step]
}

pub fn Table.event_at(self, row: u32) -> read Event {
  @events[row / row_step] else panic("a cell with has_event points to a row that has one")
}

// Returns the row of a mode with no bytes pending.
pub fn Table.row_of(self, mode: Mode) -> u32 {
  claim (result & flag_bits) == 0 and @modes.get(result / row_step) == mode

  start_of(@modes.find(mode) else panic("a rule leads to one of its language's modes"))
}

// A state whose row is being worked out.
type Prefix { mode: Mode, bytes: List<u8> }

type Row { cells: List<u32>, event: Event? = none }

// Each row is worked out from rows that have fewer bytes pending, so they're added in that order.
pub fn Table.new(book: Rulebook) -> Table {
  proved require book.modes.first() == :code
  claim result.book == book and result.is_right()

  var built = Table {
    alphabet: alphabet_of(book),
    modes: book.modes,
    book: proof_only(book),
    states: proof_only(book.modes.map(mode => State { mode, pending: [] })),
  }

  var prefixes = book.modes.map(mode => Prefix { mode, bytes: [] })
  while built.events.size < prefixes.size {
    invariant built.has_states(prefixes, built.events.size)

    // Keeping every prefix of a long marker would take the square of its size.
    prefix = replace(edit prefixes[built.events.size], Prefix { mode: :code, bytes: [] })
    var row = if prefix.bytes.is_empty() {
      built.plain_row(book, prefix.mode)
    } else {
      built.pending_row(book, prefix)
    }

    built.link(book, prefix, edit row, edit prefixes)
    built.add_row(row)
  }

  built
}

fn alphabet_of(book: Rulebook) -> Alphabet {
  claim suits(result, book)

  var alphabet = Alphabet()
  markers = book.markers()
  for at, marker in markers {
    invariant alphabet.singles_out('\n') and alphabet.singles_out('\r')
    invariant every done in markers[..at] { alphabet.covers(done.bytes) }

    alphabet.add(marker)
  }

  alphabet
}

fn Table.add_row(edit self, take row: Row) {
  proved require @is_right() and every byte: u8 { @suits_byte(row, byte) }
  claim @is_right()

  @cells.append(take row.cells)
  @events.push(take row.event)
}

// Gives each byte that continues a marker a new state to lead to.
fn Table.link(
  edit self,
  book: Rulebook,
  prefix: Prefix,
  edit row: Row,
  edit prefixes: List<Prefix>,
) {
  proved require @awaits(book, prefix.state()) and @has_states(prefixes, @events.size + 1)
  proved require every byte: u8 {
    book.must_wait(prefix.mode, prefix.bytes + [byte]) or @suits_byte(row, byte)
  }

  proved require row.cells.size == @alphabet.size()
  claim @is_right()
    and @has_states(prefixes, @events.size + 1)
    and every byte: u8 { @suits_byte(row, byte) }

  next_bytes = continuations(book, prefix)
  for at, next in next_bytes {
    invariant @awaits(book, prefix.state()) and @has_states(prefixes, @events.size + 1)
    invariant every byte: u8 { next_bytes[at..].has(byte) or @suits_byte(row, byte) }

    row.cells[@alphabet.classes[next]] = start_of(prefixes.size)
    longer = Prefix { mode: prefix.mode, bytes: prefix.bytes + [next] }
    proof awaited_bytes_are_singled_out(@alphabet, book, prefix.mode, longer.bytes)
    prove @due(@events.size, next)
      == Outcome { seen: :blank, ends_line: false, action: :go(prefix.mode), unread: longer.bytes }
    @states = proof_only(@states + [longer.state()])
    prefixes.push(longer)
    prove @suits_byte(row, next)
  }
}

fn continuations(book: Rulebook, prefix: Prefix) -> List<u8> {
  claim every byte: u8 {
    result.has(byte) == book.must_wait(prefix.mode, prefix.bytes + [byte])
  }

  var found = List<u8>()
  rules = book.rules_for(prefix.mode)
  for rule in rules {
    next = rule.marker.get(prefix.bytes.size) else continue
    if rule.marker.bytes.starts_with(prefix.bytes) { found.push_unique(next) }
  }

  found
}

// Works out the cells of a mode for the bytes that start no marker.
fn Table.plain_row(self, book: Rulebook, mode: Mode) -> Row {
  proved require @awaits(book, State { mode, pending: [] })
  claim result.cells.size == @alphabet.size()
  claim every byte: u8 { book.must_wait(mode, [byte]) or @suits_byte(result, byte) }

  own_row = @row_of(mode)
  var cells = List<u32>()
  for class, byte in @alphabet.examples {
    invariant cells.size == class
    invariant every each: u8 {
      if @alphabet.classes[each] < class {
        outcome_of(@states, @events + [none], cells[@alphabet.classes[each]], each)
          == book.plain_token(mode, each).outcome([each])
      }
    }

    next = modes.after_plain_byte(book.language, mode, byte)
    cells.push(
      with_flags(if next == mode { own_row } else { @row_of(next) }, plain_flags(mode, byte))
    )
  }

  prove every byte: u8 {
    book.must_wait(mode, [byte])
      or book.feed(mode, [byte]) == book.plain_token(mode, byte).outcome([byte])
  }

  Row { cells }
}

fn plain_flags(mode: Mode, byte: u8) -> u32 {
  if byte == '\n' {
    ends_line
  } else if syntax.is_whitespace(byte) {
    0
  } else {
    flag_for(mode.kind())
  }
}

// Adds the flags of an earlier cell.
inline fn with_flags(cell: u32, earlier: u32) -> u32 {
  claim result / row_step == cell / row_step
  claim kind_seen(result)
    == if kind_seen(earlier) == :code or kind_seen(cell) == :blank {
      kind_seen(earlier)
    } else {
      kind_seen(cell)
    }

  claim ((result & ends_line) != 0) == ((cell & ends_line) != 0 or (earlier & ends_line) != 0)
  claim ((result & has_event) != 0) == ((cell & has_event) != 0 or (earlier & has_event) != 0)

  cell | (earlier & flag_bits)
}

// Works out the cells for the bytes that continue no marker. Each does what the pending bytes turn
// out to mean, and then what its own byte does from there.
fn Table.pending_row(self, book: Rulebook, prefix: Prefix) -> Row {
  proved require @awaits(book, prefix.state()) and prefix.bytes.size > 0
  claim result.cells.size == @alphabet.size()
  claim every byte: u8 {
    book.must_wait(prefix.mode, prefix.bytes + [byte]) or @suits_byte(result, byte)
  }

  (settled, event) = @settle(book, prefix)
  spec first = book.token(prefix.mode, prefix.bytes).outcome(prefix.bytes)
  prove every byte: u8 {
    book.must_wait(prefix.mode, prefix.bytes + [byte])
      or @due(@events.size, byte) == book.feed_more(book.feed_more(first, []), [byte])
  } by {
    rulebook.byte_settles(book, prefix.mode, prefix.bytes, byte)
    rulebook.more_feeds_add_up(book, first, [], [byte])
  }

  if event is not none {
    cell = with_flags(start_of(@events.size) | has_event, settled)
    prove cell / row_step == @events.size and (cell & has_event) != 0
    prove kind_seen(cell) == kind_seen(settled) and (cell & ends_line) == 0

    // Whichever byte comes next, it raises the event and is left unread.
    prove every byte: u8 {
      outcome_of(@states, @events + [event], cell, byte)
        == book.feed_more(book.feed_more(first, []), [byte])
    }

    return Row { cells: List.filled(@alphabet.size(), cell), event }
  }

  cells = @row_at(settled).map(cell => with_flags(cell, settled))

  // Once the pending bytes are settled, the next one does what it does in the row they lead to.
  prove every byte: u8 {
    outcome_of(@states, @events, cells[@alphabet.classes[byte]], byte)
      == book.feed_more(book.feed_more(first, []), [byte])
  }

  prove every byte: u8 {
    outcome_of(@states, @events + [none], cells[@alphabet.classes[byte]], byte)
      == book.feed_more(book.feed_more(first, []), [byte])
  }

  Row { cells }
}

// Returns the cell that a state's bytes lead to, given that no longer marker starts where they do.
// If that depends on the stack, it returns an event, and only the cell's flags count.
fn Table.settle(self, book: Rulebook, prefix: Prefix) -> (u32, Event?) {
  proved require @awaits(book, prefix.state()) and prefix.bytes.size > 0
  claim @settled_as(result.0, result.1)
    == book.feed_more(book.token(prefix.mode, prefix.bytes).outcome(prefix.bytes), [])

  proof rulebook.line_feeds_stand_alone(book, prefix.mode, prefix.bytes)
  first = first_token(book, prefix.mode, prefix.bytes)
  rest = prefix.bytes[first.size..]
  next = match first.action {
    :stack(action) => return (flag_for(first.kind), Event { action, unread: rest })
    :go(mode) => mode
  }

  is_opening = prefix.mode is :code and next is :string(_) | :block_comment(_)
  var cell =
    with_flags(@row_of(next), flag_for(first.kind) | if is_opening { saw_opening } else { 0 })
  for at, byte in rest {
    invariant @settled_as(cell, none) == book.feed(next, rest[..at]).after(first.kind)

    proof rulebook.feeds_add_up(book, next, rest[..at], [byte])
    proof rulebook.line_goes_on(book, next, rest[..at + 1])
    prove rest[..at] + [byte] == rest[..at + 1]
    cell = with_flags(@row_at(cell)[@alphabet.classes[byte]], cell)
    prove outcome_of(@states, @events, cell, byte)
      == book.feed(next, rest[..at + 1]).after(first.kind)
    if (cell & has_event) != 0 {
      inner = @event_at(cell)
      proof rulebook.feeds_add_up(book, next, rest[..at + 1], rest[at + 1..])
      prove rest[..at + 1] + rest[at + 1..] == rest
      prove inner.unread + [byte] + rest[at + 1..] == inner.unread + rest[at..]
      return (cell, Event { ..inner, unread: inner.unread + rest[at..] })
    }
  }

  (cell, none)
}

type Token { size: Size, kind: Kind, action: modes.Action }

// Pending bytes begin with their longest marker, or else with one plain byte. That byte is visible,
// since a marker begins with it, and so it doesn't end any mode that has markers.
fn first_token(book: Rulebook, mode: Mode, bytes: [u8]) -> Token {
  proved require bytes.size > 0 and book.must_wait(mode, bytes)
  claim result.matches(book.token(mode, bytes))

  rules = book.rules_for(mode)
  var longest: Token? = none
  for at, rule in rules {
    invariant match rulebook.longest(rules[..at], bytes) {
      some(best) => longest
        == Token { size: best.marker.size, kind: best.kind, action: best.action }
      none => longest is none
    }

    if rule.marker.size > (longest?.size else 0) and bytes.starts_with(rule.marker) {
      longest = Token { size: rule.marker.size, kind: rule.kind, action: rule.action }
    }
  }

  longest else Token { size: 1, kind: mode.kind(), action: :go(mode) }
}
