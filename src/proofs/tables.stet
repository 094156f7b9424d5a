// The terms and lemmas that say how far a table has been built.
part of tables

spec fn Table.is_laid_out(self) -> Bool {
  @cells.size == @events.size * @alphabet.size()
    and @events.size <= @states.size
    and @modes.size <= @states.size
    and @modes.first() == :code
    and (every row, mode in @modes { @states[row] == State { mode, pending: [] } })
    and (every state in @states { @book.must_wait(state.mode, state.pending) })
}

spec fn Table.cell_in(self, row: Int, byte: u8) -> u32 {
  @cells.get(row * @alphabet.size() + @alphabet.classes[byte]) else 0
}

proof fn one_more_byte(built: Table, start: u32, bytes: [u8], cell: u32, byte: u8, next: u32) {
  require built.leads_to(start, bytes, cell) and (cell & stop_bits) == 0
  require cell / row_step < built.states.size
  require outcome_of(built.states, built.events, next, byte)
    == built.due(cell / row_step, byte).after(kind_seen(cell))
  claim built.leads_to(start, bytes + [byte], next)

  state = built.state_at(start)
  prove (cell & ends_line) == 0 and (cell & has_event) == 0
  rulebook.feeds_add_up(built.book, state.mode, state.pending + bytes, [byte])
}

// True if the prefixes that are still waiting are those of the rows from `first` on.
spec fn Table.has_states(self, prefixes: [Prefix], first: Int) -> Bool {
  0 <= first
    and @states.size == prefixes.size
    and every i in first..prefixes.size { @states[i] == prefixes[i].state() }
}

spec fn Prefix.state(self) -> State { State { mode: @mode, pending: @bytes } }

spec fn suits(alphabet: Alphabet, book: Rulebook) -> Bool {
  alphabet.singles_out('\n') and alphabet.singles_out('\r') and every rules in book.rules {
    every rule in rules { alphabet.covers(rule.marker.bytes) }
  }
}

proof fn awaited_bytes_are_singled_out(
  alphabet: Alphabet,
  book: Rulebook,
  mode: Mode,
  bytes: [u8],
) {
  require suits(alphabet, book) and book.must_wait(mode, bytes)
  claim alphabet.covers(bytes)
}

// True if the table is ready for the row of this state.
spec fn Table.awaits(self, book: Rulebook, state: State) -> Bool {
  @book == book and @is_right() and suits(@alphabet, book) and @states.get(@events.size) == state
}

// True if the next row has the right cell for this byte.
spec fn Table.suits_byte(self, row: Row, byte: u8) -> Bool {
  row.cells.size == @alphabet.size()
    and @events.size < @states.size
    and outcome_of(@states, @events + [row.event], row.cells[@alphabet.classes[byte]], byte)
      == @due(@events.size, byte)
}

// What a cell and its event say that some bytes did.
spec fn Table.settled_as(self, cell: u32, event: Event?) -> Outcome? {
  if (cell & ends_line) != 0 { return none }
  if event is some(raised) {
    return Outcome {
      seen: kind_seen(cell),
      ends_line: false,
      action: :stack(raised.action),
      unread: raised.unread,
    }
  }

  if (cell & has_event) != 0 { none } else { outcome_of(@states, @events, cell, 0) }
}

spec fn Token.matches(self, other: rulebook.Token) -> Bool {
  @size == other.size and @kind == other.kind and @action == other.action
}
