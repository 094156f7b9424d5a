// Compiles a language's rules into a transition table.
//
// A state is a mode, and the bytes just read that may yet be a marker. It has a row of cells,
// one for each class of byte that could come next. A marker takes effect on the byte after it,
// which shows that it wasn't the start of a longer one.
import ./alphabet { Alphabet }
import ./modes { Mode, Rule, StackAction }
import ./rulebook { Rulebook }
import ./syntax { Language }
import ./tally { Kind }

// A row is known by its number times this.
const row_step = 256

// A cell has the next state's row, which leaves its low byte for these flags.
pub const saw_comment: u32 = 1
pub const saw_code: u32 = 2
pub const saw_opening: u32 = 4  // A string or a block comment began.
pub const ends_line: u32 = 8
pub const has_event: u32 = 16  // The byte isn't consumed, and the row's event has to be handled.
pub const flag_bits: u32 = 0xff

// A marker whose effect is up to the scanner. `unread` has any bytes that were read past it in the
// hope of a longer one, which have to be read again in whatever mode comes next.
pub data Event { action: StackAction, unread: List<u8> }

pub type Table {
  pub readonly alphabet: Alphabet,
  pub readonly book: ProofOnly<Rulebook>,
  cells: List<u32> = [],
  modes: List<Mode>,          // The first rows belong to these modes, with no bytes pending.
  events: List<Event?> = [],  // There's one for each row.
}

pub fn kind_seen(flags: u32) -> Kind {
  if (flags & saw_code) != 0 {
    :code
  } else if (flags & saw_comment) != 0 {
    :comment
  } else {
    :blank
  }
}

table flag_for(kind: Kind) -> u32 {
  :blank   => 0
  :comment => saw_comment
  :code    => saw_code
}

// Returns the cells of the row that a cell leads to.
pub fn Table.row_at(self, cell: u32) -> [u32] { @cells[@index(cell, 0)..][..@alphabet.size()] }

fn Table.index(self, cell: u32, class: Size) -> Int {
  Int(cell / row_step) * @alphabet.size() + class
}

// Returns the mode of a row that has no bytes pending.
pub fn Table.mode_at(self, row: u32) -> Mode { @modes[row / row_step] }

pub fn Table.event_at(self, row: u32) -> read Event {
  @events[row / row_step] else panic("a cell with has_event points to a row that has one")
}

// Returns the row of a mode with no bytes pending.
pub fn Table.row_of(self, mode: Mode) -> u32 {
  u32((@modes.find(mode) else panic("a rule leads to one of its language's modes")) * row_step)
}

// A state with bytes pending, whose row is still to be filled in.
type Pending { row: u32, mode_index: Size, bytes: [u8] }

pub fn Table.new(book: Rulebook) -> Table {
  claim result.book == book

  (language, all_modes, rules_by_mode) = (book.language, book.modes, book.rules)
  markers = rules_by_mode.flat_map(rules => rules.map(rule => rule.marker))
  var built = Table { alphabet: Alphabet(markers), modes: all_modes, book: proof_only(book) }
  var pending = List<Pending>()
  for _ in all_modes { _ = built.add_row() }

  // First link each mode's markers into a trie. Until the rest is filled in, 0 means an empty cell.
  for mode_index, rules in rules_by_mode {
    for rule in rules {
      var row = u32(mode_index * row_step)
      for at, byte in rule.marker.bytes {
        index = built.index(row, built.alphabet.classes[byte])
        if built.cells[index] == 0 {
          next = built.add_row()
          built.cells[index] = next
          pending.push(Pending { row: next, mode_index, bytes: rule.marker.bytes[..at + 1] })
        }

        row = built.cells[index]
      }
    }
  }

  // Each row is worked out from rows that have fewer bytes pending.
  for mode in all_modes { built.fill_plain_row(language, mode) }
  pending.sort_by_int(state => state.bytes.size)
  for state in pending {
    built.fill_pending_row(state, rules_by_mode[state.mode_index])
  }

  built
}

fn Table.add_row(edit self) -> u32 {
  row = u32(@events.size * row_step)
  @cells.grow_by(@alphabet.size(), 0)
  @events.push(none)
  row
}

fn Table.fill_plain_row(edit self, language: Language, mode: Mode) {
  row = @row_of(mode)
  for class in 0..@alphabet.size() {
    if @cells[@index(row, class)] != 0 { continue }
    byte = @alphabet.examples[class]
    next = modes.after_plain_byte(language, mode, byte)
    @cells[@index(row, class)] =
      (if next == mode { row } else { @row_of(next) }) | plain_flags(mode, byte)
  }
}

fn plain_flags(mode: Mode, byte: u8) -> u32 {
  if byte == '\n' {
    ends_line
  } else if syntax.is_whitespace(byte) {
    0
  } else {
    flag_for(mode.kind())
  }
}

// Fills in the cells for the bytes that continue no marker. Each does what the pending bytes turn
// out to mean, and then what its own byte does from there.
fn Table.fill_pending_row(edit self, state: Pending, rules: [Rule]) {
  settled = @settle(state, rules)
  for class in 0..@alphabet.size() {
    if @cells[@index(state.row, class)] != 0 { continue }
    @cells[@index(state.row, class)] = if (settled & has_event) != 0 {
      settled
    } else {
      @follow(settled, class)
    }
  }
}

// Takes one more step from a cell, and keeps its flags.
fn Table.follow(self, cell: u32, class: Size) -> u32 {
  @cells[@index(cell, class)] | (cell & flag_bits)
}

// Returns the cell that a state's bytes lead to, given that no longer marker starts where they do.
// If that depends on the stack, it gives the state an event.
fn Table.settle(edit self, state: Pending, rules: [Rule]) -> u32 {
  mode = @modes[state.mode_index]
  first = first_token(mode, rules, state.bytes)
  rest = state.bytes[first.size..]
  var cell = flag_for(first.kind)
  match first.action {
    :stack(action) => return @defer(state.row, cell, Event { action, unread: rest })
    :go(next) => {
      cell |= @row_of(next)
      if mode is :code and next is :string(_) | :block_comment(_) { cell |= saw_opening }
    }
  }

  for at, byte in rest {
    cell = @follow(cell, @alphabet.classes[byte])
    if (cell & has_event) != 0 {
      inner = @event_at(cell & ~flag_bits)
      return @defer(state.row, cell, Event { ..inner, unread: inner.unread + rest[at..] })
    }
  }

  cell
}

fn Table.defer(edit self, row: u32, flags: u32, take event: Event) -> u32 {
  @events[row / row_step] = event
  row | (flags & flag_bits) | has_event
}

type Token { size: Size, kind: Kind, action: modes.Action }

// Pending bytes begin with their longest marker, or else with one plain byte. That byte is visible,
// since a marker begins with it, and so it doesn't end any mode that has markers.
fn first_token(mode: Mode, rules: [Rule], bytes: [u8]) -> Token {
  var longest: Token? = none
  for rule in rules {
    if rule.marker.size > (longest?.size else 0) and bytes.starts_with(rule.marker) {
      longest = Token { size: rule.marker.size, kind: rule.kind, action: rule.action }
    }
  }

  longest else Token { size: 1, kind: mode.kind(), action: :go(mode) }
}
