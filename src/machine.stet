// Runs the sieve's symbols through a transition table, at one lookup for each.
//
// A state is a scanner's whole Place, so nesting, embedding and the kind of the line take no
// branches here. There are too many such states to compile, and files reach few of them. So each
// cell is learned from the scanner when it's first needed, and the scanner takes over wherever the
// table has no room.
part proofs/machine

import masks
import cpu/simd512
import ./compiled { Compiled }
import ./meaning { Position, Reading, listed, read }
import ./scanner { Opening, Place, Scanner, reads_add_up }
import ./sieve { Sieve, Symbol }
import ./tally { Line }

// The offset of a row. A cell has the next state above its tag, and is 0 until it's learned.
type State = u32 where it < 1 << 20

// What happened on the way to the next state. Any bits above these mean nothing.
type Tag = u16

const tag_size = 12
const line_bits: Tag = 0x7f  // If a line ended, its position in `lines` plus 1.

// The frames have the other 4 bits.
fn flag_for(opening: Opening) -> Tag {
  match opening {
    :string_or_comment => 0x80
    :frame(depth) => Tag(0x100) << depth
  }
}

const max_cells = 1 << 18

// Each lookup waits for the one before it, so a batch is cut into lanes that run side by side.
const lane_count = 8
const batch_size = lane_count * 256

// A lane that doesn't know its state waits for the next line, and then assumes a place.
type Meaning = at(Place) | waiting(then: State)

pub type Machine {
  pub readonly compiled: read Compiled,
  pub readonly language: Size,
  pub readonly sieve: Sieve,
  cells: List<u32>,              // The first row means nothing, and stays empty.
  meanings: List<Meaning> = [],  // There's one for each of the other rows.
  states: Map<Meaning, State> = Map(),
  lines: List<Line> = [],  // Each kind of line that some cell ends.
}
  claim @sieve.suits(@compiled, @language)
  claim @cells.size == (@meanings.size + 1) * @width() and @lines.size <= line_bits
  claim every meaning, state in @states { @meaning_at(state) == meaning }
  claim every meaning in @meanings {
    if meaning is :waiting(then) { then % @width() == 0 }
  }

  // Whatever files the cells were learned from, each says only what's true of every file.
  claim every at, cell in @cells {
    cell == 0 or @is_right(at - at % @width(), at % @width(), cell)
  }

spec fn Machine.width(self) -> Int { @sieve.symbol_count() + 1 }

spec fn Machine.meaning_at(self, state: Int) -> Meaning? {
  if state % @width() == 0 { @meanings.get(state / @width() - 1) } else { none }
}

spec fn Machine.position_at(self, state: Int) -> Position? {
  if @meaning_at(state) is some(:at(place)) { place.position(@compiled) } else { none }
}

// True if the cell does what reading the symbol from this state does.
spec fn Machine.is_right(self, state: Int, symbol: Int, cell: u32) -> Bool {
  if not (0 <= symbol <= 0xffff)
      or @meaning_at(state) is none
      or (cell >> tag_size) % @width() != 0 {
    return false
  }

  some(:at(place)) = @meaning_at(state) else return true
  from = place.position(@compiled)
  reading = read(@compiled, from.given(@sieve.spelling(Symbol(symbol))))
  @position_at(cell >> tag_size) == reading.to and names(@lines, Tag.wrap(cell), reading.lines)
}

// True if the tag stands for these ended lines.
spec fn names(lines: [Line], tag: Tag, ended: [Line]) -> Bool {
  (tag & line_bits) <= lines.size and ended == listed(line_of(lines, tag))
}

spec fn line_of(lines: [Line], tag: Tag) -> Line? { lines.get(Int(tag & line_bits) - 1) }

pub spec fn Machine.serves_as(self, other: Machine) -> Bool {
  @compiled == other.compiled and @language == other.language and @sieve == other.sieve
}

pub fn Machine.new(compiled: Compiled, language: Size) -> Machine {
  claim result.compiled == compiled and result.language == language

  sieve = Sieve(compiled, language)
  Machine { compiled, language, cells: List.filled(sieve.symbol_count() + 1, u32(0)), sieve }
}

// A row has one more cell than there are symbols. That one fills out a batch, and changes nothing.
fn Machine.filler(self) -> Symbol { Symbol(@sieve.symbol_count()) }
fn Machine.row_size(self) -> Size { @sieve.symbol_count() + 1 }

// Passes the scanner the next part of a file of the machine's language, once that has been sifted.
pub fn Machine.read(
  edit self,
  symbols: [Symbol],
  chunk: ProofOnly<List<u8>>,
  edit scanner: Scanner,
) {
  proved require symbols == @sieve.sifted(chunk)
  claim @serves_as(old self)
  claim if (old scanner).is_within(@compiled, @language) {
    scanner.has_read(old scanner, @compiled, chunk) and scanner.is_within(@compiled, @language)
  }

  spec from = scanner.position(@compiled)
  @run(symbols, edit scanner)
  proof if from.is_within(@compiled, @language) {
    sieve.nothing_is_lost(@sieve, @compiled, @language, from, chunk)
    meaning.reading_stays_within(@compiled, @language, from.given(chunk))
  }
}

pub fn Machine.run(edit self, symbols: [Symbol], edit scanner: Scanner) {
  proved require @sieve.has_all(symbols)

  // It leaves the scanner as if it had read the text that the symbols stand for.
  claim scanner.has_read(old scanner, @compiled, @sieve.spelled(symbols))
  claim @serves_as(old self)

  var tags = [Tag(0); batch_size], at: Size = 0
  while at < symbols.size {
    invariant at <= symbols.size and @serves_as(old self)
    invariant scanner.has_read(old scanner, @compiled, @sieve.spelled(symbols[..at]))

    batch = symbols[at..min(at + batch_size, symbols.size)]
    spec before = scanner
    done = @run_batch(batch, edit tags, edit scanner)
    spec between = scanner
    if done < batch.size { scanner.add(@compiled, @sieve.spell(batch[done..])) }
    proof {
      if done < batch.size {
        prove batch[..done] + batch[done..] == batch
        reads_add_up(
          before,
          between,
          scanner,
          @compiled,
          @sieve.spelled(batch[..done]),
          @sieve.spelled(batch[done..]),
        )
      }

      prove scanner.has_read(before, @compiled, @sieve.spelled(batch))
      prove symbols[..at] + batch == symbols[..at + batch.size]
      reads_add_up(
        old scanner,
        before,
        scanner,
        @compiled,
        @sieve.spelled(symbols[..at]),
        @sieve.spelled(batch),
      )
    }

    at += batch.size
  }
}

// Returns how many of the symbols the table had room for.
inline fn Machine.run_batch(
  edit self,
  batch: [Symbol],
  edit tags: [Tag; batch_size],
  edit scanner: Scanner,
) -> Size {
  proved require batch.size <= batch_size and @sieve.has_all(batch)
  claim result <= batch.size and @serves_as(old self)
  claim scanner.has_read(old scanner, @compiled, @sieve.spelled(batch[..result]))

  place = scanner.place(@compiled) else return 0
  start = @state_of(:at(place)) else return 0
  guess = @waiting_state(scanner.likely_place(@compiled))
  spec route = Route { from: scanner.position(@compiled), symbols: @padded(batch) }
  lanes = @run_lanes(start, guess, batch, edit tags)
  (done, end) = @join_lanes(lanes, batch, edit tags, proof_only(route))
  proof tags_add_up(self, route, tags, done)
  prove route.symbols[..done] == batch[..done]
  if done > 0 { @catch_up(tags[..done], end, edit scanner) }
  proof if done > 0 { last_tag_ends_line(self, route, tags, done) }
  done
}

fn Machine.waiting_state(edit self, place: Place) -> State {
  claim @extends(old self) and result % @row_size() == 0

  then = @state_of(:at(place)) else return 0
  @state_of(:waiting(then)) else 0
}

// The first lane ran from `start`, and the others from `guess`. One that came to a cell which
// wasn't learned yet ends at 0.
type Lanes { size: Size, start: State, guess: State, ends: [State; lane_count] }

fn Machine.run_lanes(self, start: State, guess: State, batch: [Symbol], edit tags: [Tag]) -> Lanes {
  proved require batch.size <= batch_size
  claim (result.start, result.guess) == (start, guess)
  claim batch.size <= lane_count * result.size <= batch_size
    and result.ran(@cells, @padded(batch), tags)

  if batch.size == batch_size {
    return run_full_lanes<256>(@cells, start, guess, batch, edit tags)
  }

  var filled = [@filler(); batch_size]
  filled[..batch.size].copy_from(batch)
  match batch.size.ceil_div(lane_count) {
    0..=32 => run_full_lanes<32>(@cells, start, guess, filled, edit tags)
    33..=64 => run_full_lanes<64>(@cells, start, guess, filled, edit tags)
    65..=128 => run_full_lanes<128>(@cells, start, guess, filled, edit tags)
    129..=192 => run_full_lanes<192>(@cells, start, guess, filled, edit tags)
    else => run_full_lanes<256>(@cells, start, guess, filled, edit tags)
  }
}

// The size is a constant, so that the lanes need no registers for their positions.
fn run_full_lanes<size>(
  cells: [u32],
  start: State,
  guess: State,
  symbols: [Symbol],
  edit tags: [Tag],
) -> Lanes {
  require symbols.size >= lane_count * size, tags.size >= lane_count * size
  claim (result.size, result.start, result.guess) == (size, start, guess)
  claim result.ran(cells, symbols, tags)

  var states = [guess; lane_count]
  states[0] = start
  spec firsts = states
  for at in 0..size {
    for lane in 0..lane_count {
      invariant every each in 0..lane_count {
        is_at(
          cells,
          symbols,
          tags,
          firsts[each],
          each * size,
          if each < lane { at + 1 } else { at },
          states[each],
        )
      }

      cell = cells[states[lane] + symbols[lane * size + at]]
      tags[lane * size + at] = Tag.wrap(cell)
      states[lane] = cell >> tag_size
    }
  }

  Lanes { size, start, guess, ends: states }
}

// Redoes the start of each lane from its true state, until that meets the state that the lane was
// in. From there on the lane was right. Returns how many symbols have their tags, which is all of
// them unless one leads out of the table, and the state after those.
fn Machine.join_lanes(
  edit self,
  lanes: Lanes,
  batch: [Symbol],
  edit tags: [Tag],
  route: ProofOnly<Route>,
) -> (Size, State) {
  proved require batch.size <= lane_count * lanes.size <= batch_size and tags.size == batch_size
  proved require route.symbols == @padded(batch) and @sieve.has_all(batch)
  proved require lanes.ran(@cells, route.symbols, tags) and lanes.guess % @row_size() == 0
  proved require @position_at(lanes.start) == route.from
  claim @extends(old self)
    and result.0 <= batch.size
    and @has_reached(route, tags, result.0, result.1)

  var state: State = lanes.start
  for lane, end in lanes.ends {
    invariant every at in lane * lanes.size..batch_size { tags[at] == (old tags)[at] }

    from = lane * lanes.size
    if from >= batch.size { break }
    guess = if lane == 0 { lanes.start } else { lanes.guess }
    prove has_tags(old @cells, route.symbols, guess, from, old tags, from, from + lanes.size)
    done = @join_lane(
      Lane { from, to: from + lanes.size, guess, end },
      batch,
      edit tags,
      edit state,
      route,
      proof_only(old self),
    )
    if done < min(from + lanes.size, batch.size) { return (done, state) }
  }

  (batch.size, state)
}

type Lane { from: Size, to: Size, guess: State, end: State }

// Returns the position that it reached. `earlier` is the machine that the lane ran on.
inline fn Machine.join_lane(
  edit self,
  lane: Lane,
  batch: [Symbol],
  edit tags: [Tag],
  edit state: State,
  route: ProofOnly<Route>,
  earlier: ProofOnly<Machine>,
) -> Size {
  proved require lane.from <= min(lane.to, batch.size)
    and lane.to <= batch_size
    and batch.size <= batch_size
    and tags.size == batch_size
  proved require route.symbols == @padded(batch)
    and @sieve.has_all(batch)
    and route.from.is_settled(@compiled)
  proved require @extends(earlier) and lane.guess % @row_size() == 0
  proved require is_at(
    earlier.cells,
    route.symbols,
    tags,
    lane.guess,
    lane.from,
    lane.to - lane.from,
    lane.end,
  )
  proved require @has_reached(route, tags, lane.from, state)
  claim @extends(old self)
    and result <= min(lane.to, batch.size)
    and @has_reached(route, tags, result, state)
  claim every at in lane.to..batch_size { tags[at] == (old tags)[at] }

  var guess = lane.guess
  stop = min(lane.to, batch.size)
  for at in lane.from..stop {
    invariant @extends(old self)
      and @has_reached(route, tags, at, state)
      and guess % @row_size() == 0
    invariant lane.end == 0
      or guess == walk(earlier.cells, route.symbols, lane.guess, lane.from, at)

    prove @extends(earlier)
    if state == guess and lane.end != 0 {
      // The lane was in this state too, so the rest of its tags are the true ones.
      proof lane_stays_right(self, earlier, route, tags, lane.guess, lane.from, at, lane.to)
      proof fillers_do_nothing(self, route, stop, lane.to)
      state = lane.end
      break
    }

    cell = @cell(state, batch[at])
    if cell == 0 { return at }
    tags[at] = Tag.wrap(cell)
    prove route.symbols[at] == batch[at]
    proof one_more_tag(self, route, tags, at, state, cell)
    state = cell >> tag_size

    proof if lane.end != 0 {
      lane_went_on(earlier, route.symbols, lane.guess, lane.from, at + 1, lane.to)
    }

    // Wrong guesses learn their cells too, or lanes would keep ending there.
    guess = @cell(guess, batch[at]) >> tag_size
  }

  stop
}

// Returns 0 if the table has no room for the cell.
inline fn Machine.cell(edit self, state: State, symbol: Symbol) -> u32 {
  proved require state % @row_size() == 0 and symbol < @row_size()
  claim @extends(old self) and @cells.get(state + symbol) == result
  claim result == 0 or @is_right(state, symbol, result)

  at = Int(state) + symbol
  prove at % @row_size() == symbol
  if @cells[at] == 0 { @cells[at] = @learn(state, symbol) else 0 }
  @cells[at]
}

fn Machine.learn(edit self, state: State, symbol: Symbol) -> u32? {
  proved require state % @row_size() == 0
  claim @extends(old self) and (old @cells).is_prefix_of(@cells)
  claim if result is some(cell) { @is_right(state, symbol, cell) }

  if state == 0 { return none }
  bytes = @sieve.spell([symbol])
  place = match @meaning_of(state) {
    :at(place) => place
    :waiting(then) => return cell_of(if bytes.has('\n') { then } else { state }, 0)
  }

  step = try scanner.step(@compiled, place, bytes)
  number = if step.ended is some(line) { try @number_of(line) } else { 0 }
  cell = cell_of(try @state_of(:at(step.to)), number | flags_of(step))
  prove (Tag.wrap(cell) & line_bits) == number
  cell
}

fn flags_of(step: scanner.Step) -> Tag {
  proved require step.to.hosts.size <= scanner.max_place_frames
  claim (result & line_bits) == 0 and result < 1 << tag_size

  var flags: Tag = if step.has_opened { flag_for(:string_or_comment) } else { 0 }
  for depth in step.old_frames..step.to.hosts.size { flags |= flag_for(:frame(depth)) }

  flags
}

fn cell_of(next: State, tag: Tag) -> u32 {
  proved require tag < 1 << tag_size
  claim result >> tag_size == next and (Tag.wrap(result) & line_bits) == (tag & line_bits)

  (next << tag_size) | tag
}

fn Machine.number_of(edit self, line: Line) -> Tag? {
  claim @extends(old self) and @cells == old @cells
  claim if result is some(number) { number <= line_bits and @lines.get(Int(number) - 1) == line }

  if @lines.find(line) is some(index) { return Tag(index + 1) }
  if @lines.size == line_bits { return none }
  spec before = self
  @lines.push(line)
  prove every at, cell in before.cells {
    cell == 0 or @is_right(at - at % @row_size(), at % @row_size(), cell)
  }

  Tag(@lines.size)
}

fn Machine.meaning_of(self, state: State) -> read Meaning { @meanings[state / @row_size() - 1] }

// Adds a row if the meaning is new.
fn Machine.state_of(edit self, take meaning: Meaning) -> State? {
  proved require if meaning is :waiting(then) { then % @row_size() == 0 }
  claim @extends(old self) and (old @cells).is_prefix_of(@cells)
  claim if result is some(state) { @meaning_at(state) == old meaning }

  if @states.get(meaning) is some(state) { return state }
  if @cells.size >= max_cells { return none }
  state = State(@cells.size)
  spec before = self
  proof if meaning is :at(place) {
    prove read(@compiled, place.position(@compiled).given([]))
      == Reading { lines: [], to: place.position(@compiled) }
  }

  @cells.grow_by(@sieve.symbol_count(), 0)
  @cells.push(cell_of(state, 0))
  @meanings.push(meaning)
  @states[meaning] = state
  prove @meaning_at(state) == old meaning and @sieve.spelling(Symbol(@sieve.symbol_count())) == []
  prove @is_right(state, @row_size() - 1, @cells[@cells.size - 1])
  prove (@cells.size - 1) % @row_size() == @row_size() - 1
  prove every at, cell in before.cells {
    cell == 0 or @is_right(at - at % @row_size(), at % @row_size(), cell)
  }

  state
}

// Tells the scanner what the symbols with these tags did.
fn Machine.catch_up(self, tags: [Tag], end: State, edit scanner: Scanner) {
  proved require tags.size > 0
  claim @position_at(end) == scanner.position(@compiled) or end % @row_size() != 0
  claim every line: Line {
    scanner.count_of(line)
      == (old scanner).count_of(line) + tags.count(tag => line_of(@lines, tag) == line)
  }

  claim scanner.is_mid_line == ((tags[tags.size - 1] & line_bits) == 0)

  count_lines(tags, @lines, edit scanner)
  scanner.is_mid_line = (tags[tags.size - 1] & line_bits) == 0
  :at(place) = @meaning_of(end) else panic("only a guess waits")
  scanner.jump(place, opening => {
    since = tags[(try find_last_with(tags, flag_for(opening)))..]
    count_with(since, line_bits)
  })
}

// There's a pass for each kind of line, so the lines' numbers are first narrowed to bytes.
simd fn count_lines(tags: [Tag], lines: [Line], edit scanner: Scanner) {
  require tags.size <= batch_size
  proved require lines.size <= line_bits
  claim every line: Line {
    scanner.count_of(line)
      == (old scanner).count_of(line) + tags.count(tag => line_of(lines, tag) == line)
  }

  var numbers = [u8(0); batch_size]
  for at, tag in tags { numbers[at] = u8(tag & line_bits) }
  rows = numbers[..tags.size.round_up(64)]
  prove rows[..tags.size] == tags.map(tag => u8(tag & line_bits))
  for index, line in lines {
    invariant every each: Line {
      scanner.count_of(each)
        == (old scanner).count_of(each) + tags.count(tag => line_of(lines[..index], tag) == each)
    }

    count = count_in_rows(rows, u8(index + 1))
    prove count == tags.count(tag => (tag & line_bits) == index + 1) by {
      prove rows == rows[..tags.size] + rows[tags.size..]
    }

    prove every each: Line {
      tags.count(tag => line_of(lines[..index + 1], tag) == each)
        == tags.count(tag => line_of(lines[..index], tag) == each)
          + if each == line { count } else { 0 }
    } by {
      one_more_line(tags, lines, index, each)
    }

    scanner.skip_lines(line, count)
  }
}

simd fn count_in_rows(rows: [u8], number: u8) -> Size {
  proved require rows.size % 64 == 0
  claim result == rows.count_of(number)

  simd512.enable()
  var count: Size = 0, at: Size = 0
  while at + 64 <= rows.size {
    invariant at % 64 == 0 and at <= rows.size and count == rows[..at].count_of(number)

    found = masks.bitmask_x64(k => rows[at + k] == number)
    prove found.count_ones() == range_list(0, 64).count(k => has_bit(found, k))
    prove every n in 0..=64 {
      rows[..at + n].count_of(number) == count + range_list(0, n).count(k => has_bit(found, k))
    }

    count += found.count_ones()
    at += 64
  }

  count
}

simd fn count_with(tags: [Tag], bits: Tag) -> Size { tags.count(tag => (tag & bits) != 0) }

simd fn find_last_with(tags: [Tag], flag: Tag) -> Size? {
  var end = tags.size
  while end >= 32 and masks.bitmask_x32(k => (tags[end - 32 + k] & flag) != 0) == 0 { end -= 32 }
  tags[..end].find_last_where(tag => (tag & flag) != 0)
}
