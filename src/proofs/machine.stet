// Why the lanes, once they're joined, give the tags that one run through the batch would.
part of machine

// True if the machine is `earlier`, but for what it has learned since.
spec fn Machine.extends(self, earlier: Machine) -> Bool {
  @serves_as(earlier)
    and earlier.meanings.is_prefix_of(@meanings)
    and earlier.lines.is_prefix_of(@lines)
    and earlier.cells.size <= @cells.size
    and every at, cell in earlier.cells { cell == 0 or @cells[at] == cell }
}

spec fn Lanes.first_state(self, lane: Int) -> State {
  if lane == 0 { @start } else { @guess }
}

// True if the lanes' ends and tags are what these cells gave for the symbols.
spec fn Lanes.ran(self, cells: [u32], symbols: [Symbol], tags: [Tag]) -> Bool {
  every lane in 0..lane_count {
    from = lane * @size
    @ends[lane] == walk(cells, symbols, @first_state(lane), from, from + @size)
      and has_tags(cells, symbols, @first_state(lane), from, tags, from, from + @size)
  }
}

spec fn Machine.padded(self, batch: [Symbol]) -> [Symbol] {
  opaque

  claim result.size == batch_size
  claim every at, symbol in result { symbol == (batch.get(at) else @filler()) }

  range_list(0, batch_size).map(at => batch.get(at) else @filler())
}

spec fn is_at(
  cells: [u32],
  symbols: [Symbol],
  tags: [Tag],
  first: State,
  from: Int,
  count: Int,
  state: State,
) -> Bool {
  state == walk(cells, symbols, first, from, from + count)
    and has_tags(cells, symbols, first, from, tags, from, from + count)
}

// The state that a lane is in at `to`, if it was in the state `first` at `from`.
spec fn walk(cells: [u32], symbols: [Symbol], first: State, from: Int, to: Int) -> State {
  decreases to - from

  if to <= from { return first }
  cell_for(cells, symbols, walk(cells, symbols, first, from, to - 1), to - 1) >> tag_size
}

spec fn cell_for(cells: [u32], symbols: [Symbol], state: State, at: Int) -> u32 {
  cells.get(state + (symbols.get(at) else 0)) else 0
}

// True if the tags from `low` to `high` are those of such a lane.
spec fn has_tags(
  cells: [u32],
  symbols: [Symbol],
  first: State,
  from: Int,
  tags: [Tag],
  low: Int,
  high: Int,
) -> Bool {
  every at in low..high {
    tags.get(at) == Tag.wrap(cell_for(cells, symbols, walk(cells, symbols, first, from, at), at))
  }
}

// Some symbols, and the position that they're really read from.
spec data Route { from: Position, symbols: List<Symbol> }

spec fn Route.position(self, compiled: Compiled, sieve: Sieve, at: Int) -> Position {
  decreases at

  if at <= 0 { return @from }
  read(compiled, @position(compiled, sieve, at - 1).given(@spelling(sieve, at - 1))).to
}

spec fn Route.spelling(self, sieve: Sieve, at: Int) -> [u8] {
  sieve.spelling(@symbols.get(at) else 0)
}

spec fn Route.ended(self, compiled: Compiled, sieve: Sieve, at: Int) -> [Line] {
  read(compiled, @position(compiled, sieve, at).given(@spelling(sieve, at))).lines
}

// True if the state is the right one for this point on the route, as are the tags up to there.
spec fn Machine.has_reached(self, route: Route, tags: [Tag], end: Int, state: State) -> Bool {
  0 <= end <= tags.size
    and @position_at(state) == route.position(@compiled, @sieve, end)
    and every at in 0..end { names(@lines, tags[at], route.ended(@compiled, @sieve, at)) }
}

// A lane that was once in the true state stayed right, unless it came to an empty cell.
proof fn lane_stays_right(
  machine: Machine,
  earlier: Machine,
  route: Route,
  tags: [Tag],
  first: State,
  from: Int,
  at: Int,
  to: Int,
) {
  require machine.extends(earlier)
    and 0 <= from <= at <= to <= route.symbols.size
    and to <= tags.size
  require every symbol in route.symbols { symbol < machine.row_size() }
  require machine.has_reached(route, tags, at, walk(earlier.cells, route.symbols, first, from, at))
  require has_tags(earlier.cells, route.symbols, first, from, tags, at, to)
  require walk(earlier.cells, route.symbols, first, from, to) != 0
  decreases to - at
  claim machine.has_reached(route, tags, to, walk(earlier.cells, route.symbols, first, from, to))

  if at < to {
    state = walk(earlier.cells, route.symbols, first, from, to - 1)
    cell = cell_for(earlier.cells, route.symbols, state, to - 1)
    prove cell != 0 and cell == machine.cells[state + route.symbols[to - 1]]
    lane_stays_right(machine, earlier, route, tags, first, from, at, to - 1)
    cell_is_right(machine, state, route.symbols[to - 1])
  }
}

proof fn cell_is_right(machine: Machine, state: State, symbol: Symbol) {
  require state % machine.row_size() == 0 and symbol < machine.row_size()
  require machine.cells.get(state + symbol) is some(cell) and cell != 0
  claim machine.is_right(state, symbol, machine.cells[state + symbol])
}

proof fn one_more_tag(
  machine: Machine,
  route: Route,
  tags: [Tag],
  at: Int,
  state: State,
  cell: u32,
) {
  require machine.has_reached(route, tags, at, state) and tags.get(at) == Tag.wrap(cell)
  require route.symbols.get(at) is some(symbol) and machine.is_right(state, symbol, cell)
  claim machine.has_reached(route, tags, at + 1, cell >> tag_size)
}

proof fn fillers_do_nothing(machine: Machine, route: Route, from: Int, to: Int) {
  require 0 <= from <= to <= route.symbols.size and route.from.is_settled(machine.compiled)
  require every at in from..to { route.symbols[at] == machine.filler() }
  decreases to - from
  claim route.position(machine.compiled, machine.sieve, to)
    == route.position(machine.compiled, machine.sieve, from)

  if from < to { fillers_do_nothing(machine, route, from, to - 1) }
}

// Symbol by symbol, the tags name the same lines as reading all of them at once does.
proof fn tags_add_up(machine: Machine, route: Route, tags: [Tag], end: Int) {
  require 0 <= end <= tags.size
    and end <= route.symbols.size
    and route.from.is_settled(machine.compiled)
  require every at in 0..end {
    names(machine.lines, tags[at], route.ended(machine.compiled, machine.sieve, at))
  }

  decreases end
  claim {
    reading = read(machine.compiled, route.from.given(machine.sieve.spelled(route.symbols[..end])))
    reading.to == route.position(machine.compiled, machine.sieve, end) and every line: Line {
      reading.lines.count_of(line) == tags[..end].count(tag => line_of(machine.lines, tag) == line)
    }
  }

  if end > 0 {
    tags_add_up(machine, route, tags, end - 1)
    (before, last) =
      (machine.sieve.spelled(route.symbols[..end - 1]), route.spelling(machine.sieve, end - 1))
    prove machine.sieve.spelled(route.symbols[..end]) == before + last
    prove route.from.given(before + last) == route.from.given(before).given(last)
    meaning.cuts_are_ignored(machine.compiled, route.from.given(before), last)
  }
}

proof fn last_tag_ends_line(machine: Machine, route: Route, tags: [Tag], end: Int) {
  require 0 < end <= tags.size
    and end <= route.symbols.size
    and route.from.is_settled(machine.compiled)
  require route.symbols[end - 1] < machine.sieve.symbol_count()
  require names(machine.lines, tags[end - 1], route.ended(machine.compiled, machine.sieve, end - 1))
  claim machine.sieve.spelled(route.symbols[..end]).last() is some(byte)
    and (byte != '\n') == ((tags[end - 1] & line_bits) == 0)

  last = route.spelling(machine.sieve, end - 1)
  meaning.lines_are_line_feeds(
    machine.compiled,
    route.position(machine.compiled, machine.sieve, end - 1),
    last,
  )
}

// A lane that comes to an empty cell stays at 0.
proof fn lane_went_on(
  machine: Machine,
  symbols: [Symbol],
  first: State,
  from: Int,
  at: Int,
  to: Int,
) {
  require from <= at <= to and walk(machine.cells, symbols, first, from, to) != 0
  require every symbol in symbols { symbol < machine.row_size() }
  decreases to - at
  claim walk(machine.cells, symbols, first, from, at) != 0

  if at < to { lane_went_on(machine, symbols, first, from, at, to - 1) }
}

proof fn one_more_line(tags: [Tag], lines: [Line], index: Int, line: Line) {
  require 0 <= index < lines.size
  claim tags.count(tag => line_of(lines[..index + 1], tag) == line)
    == tags.count(tag => line_of(lines[..index], tag) == line)
      + if line == lines[index] { tags.count(tag => (tag & line_bits) == index + 1) } else { 0 }
}
