// Runs the sieve's symbols through a transition table, at one lookup for each.
//
// A state is a scanner's whole Place, so nesting, embedding and the kind of the line take no
// branches here. There are too many such states to compile, and files reach few of them. So each
// cell is learned from the scanner when it's first needed, and the scanner takes over wherever the
// table has no room.
import masks
import cpu/simd512
import ./compiled { Compiled }
import ./scanner { Opening, Place, Scanner }
import ./sieve { Sieve, Symbol }
import ./tally { Line }

// The offset of a row. A cell has the next state above its tag, and is 0 until it's learned.
type State = u32 where it < 1 << 20

// What happened on the way to the next state. Any bits above these mean nothing.
type Tag = u16

const tag_size = 12
const line_bits: Tag = 0x7f  // If a line ended, its position in `lines` plus 1.

// The frames have the other 4 bits.
fn flag_for(opening: Opening) -> Tag {
  match opening {
    :string_or_comment => 0x80
    :frame(depth) => Tag(0x100) << depth
  }
}

const max_cells = 1 << 18

// Each lookup waits for the one before it, so a batch is cut into lanes that run side by side.
const lane_count = 8
const batch_size = lane_count * 256

// A lane that doesn't know its state waits for the next line, and then assumes a place.
type Meaning = at(Place) | waiting(then: State)

pub type Machine {
  pub readonly sieve: Sieve,
  cells: List<u32>,              // The first row means nothing, and stays empty.
  meanings: List<Meaning> = [],  // There's one for each of the other rows.
  states: Map<Meaning, State> = Map(),
  lines: List<Line> = [],  // Each kind of line that some cell ends.
}

pub fn Machine.new(compiled: Compiled, language: Size) -> Machine {
  var machine = Machine { sieve: Sieve(compiled, language), cells: [] }
  machine.cells.grow_by(machine.row_size(), 0)
  machine
}

// A row has one more cell than there are symbols. That one fills out a batch, and changes nothing.
fn Machine.filler(self) -> Symbol { Symbol(@sieve.symbol_count()) }
fn Machine.row_size(self) -> Size { @sieve.symbol_count() + 1 }

// Leaves the scanner as if it had read the text that the symbols came from.
pub fn Machine.run(edit self, compiled: Compiled, symbols: [Symbol], edit scanner: Scanner) {
  var tags = [Tag(0); batch_size]
  for batch in symbols.chunks(batch_size) {
    var done: Size = 0
    if scanner.place(compiled) is some(place) and @state_of(:at(place)) is some(start) {
      lanes = @run_lanes(start, @waiting_state(scanner.likely_place(compiled)), batch, edit tags)
      var end = start
      (done, end) = @join_lanes(compiled, lanes, batch, edit tags)
      @catch_up(tags[..done], end, edit scanner)
    }

    if done < batch.size { scanner.add(compiled, @sieve.spell(batch[done..])) }
  }
}

fn Machine.waiting_state(edit self, place: Place) -> State {
  then = @state_of(:at(place)) else return 0
  @state_of(:waiting(then)) else 0
}

// The first lane ran from `start`, and the others from `guess`. One that came to a cell which
// wasn't learned yet ends at 0.
type Lanes { size: Size, start: State, guess: State, ends: [State; lane_count] }

fn Machine.run_lanes(self, start: State, guess: State, batch: [Symbol], edit tags: [Tag]) -> Lanes {
  if batch.size == batch_size {
    return run_full_lanes<256>(@cells, start, guess, batch, edit tags)
  }

  var filled = [@filler(); batch_size]
  filled[..batch.size].copy_from(batch)
  match batch.size.ceil_div(lane_count) {
    0..=32 => run_full_lanes<32>(@cells, start, guess, filled, edit tags)
    33..=64 => run_full_lanes<64>(@cells, start, guess, filled, edit tags)
    65..=128 => run_full_lanes<128>(@cells, start, guess, filled, edit tags)
    129..=192 => run_full_lanes<192>(@cells, start, guess, filled, edit tags)
    else => run_full_lanes<256>(@cells, start, guess, filled, edit tags)
  }
}

// The size is a constant, so that the lanes need no registers for their positions.
fn run_full_lanes<size>(
  cells: [u32],
  start: State,
  guess: State,
  symbols: [Symbol],
  edit tags: [Tag],
) -> Lanes {
  require symbols.size >= lane_count * size, tags.size >= lane_count * size

  var states = [guess; lane_count]
  states[0] = start
  for at in 0..size {
    for lane in 0..lane_count {
      cell = cells[states[lane] + symbols[lane * size + at]]
      tags[lane * size + at] = Tag.wrap(cell)
      states[lane] = cell >> tag_size
    }
  }

  Lanes { size, start, guess, ends: states }
}

// Redoes the start of each lane from its true state, until that meets the state that the lane was
// in. From there on the lane was right. Returns how many symbols have their tags, which is all of
// them unless one leads out of the table, and the state after those.
fn Machine.join_lanes(
  edit self,
  compiled: Compiled,
  lanes: Lanes,
  batch: [Symbol],
  edit tags: [Tag],
) -> (Size, State) {
  var state = lanes.start
  for lane, end in lanes.ends {
    var guess = if lane == 0 { lanes.start } else { lanes.guess }
    for at in lane * lanes.size..min((lane + 1) * lanes.size, batch.size) {
      if state == guess and end != 0 {
        state = end
        break
      }

      cell = @cell(compiled, state, batch[at])
      if cell == 0 { return (at, state) }
      (tags[at], state) = (Tag.wrap(cell), cell >> tag_size)

      // Wrong guesses learn their cells too, or lanes would keep ending there.
      guess = @cell(compiled, guess, batch[at]) >> tag_size
    }
  }

  (batch.size, state)
}

// Returns 0 if the table has no room for the cell.
inline fn Machine.cell(edit self, compiled: Compiled, state: State, symbol: Symbol) -> u32 {
  at = Int(state) + symbol
  if @cells[at] == 0 { @cells[at] = @learn(compiled, state, symbol) else 0 }
  @cells[at]
}

fn Machine.learn(edit self, compiled: Compiled, state: State, symbol: Symbol) -> u32? {
  if state == 0 { return none }
  bytes = @sieve.spell([symbol])
  prove bytes == @sieve.spelling(symbol)
  place = match @meaning_of(state) {
    :at(place) => place
    :waiting(then) => return (if bytes.has('\n') { then } else { state }) << tag_size
  }

  step = try scanner.step(compiled, place, bytes)
  var tag: Tag = if step.has_opened { flag_for(:string_or_comment) } else { 0 }
  for depth in step.old_frames..step.to.hosts.size { tag |= flag_for(:frame(depth)) }
  if step.ended is some(line) { tag |= try @number_of(line) }
  ((try @state_of(:at(step.to))) << tag_size) | tag
}

fn Machine.number_of(edit self, line: Line) -> Tag? {
  if @lines.find(line) is some(index) { return Tag(index + 1) }
  if @lines.size == line_bits { return none }
  @lines.push(line)
  Tag(@lines.size)
}

fn Machine.meaning_of(self, state: State) -> read Meaning { @meanings[state / @row_size() - 1] }

// Adds a row if the meaning is new.
fn Machine.state_of(edit self, take meaning: Meaning) -> State? {
  if @states.get(meaning) is some(state) { return state }
  if @cells.size >= max_cells { return none }
  state = State(@cells.size)
  @cells.grow_by(@sieve.symbol_count(), 0)
  @cells.push(state << tag_size)
  @meanings.push(meaning)
  @states[meaning] = state
  state
}

// Tells the scanner what the symbols with these tags did.
fn Machine.catch_up(self, tags: [Tag], end: State, edit scanner: Scanner) {
  last = tags.last() else return
  count_lines(tags, @lines, edit scanner)
  scanner.is_mid_line = (last & line_bits) == 0
  :at(place) = @meaning_of(end) else panic("only a guess waits")
  scanner.jump(place, opening => {
    since = tags[(try find_last_with(tags, flag_for(opening)))..]
    count_with(since, line_bits)
  })
}

// There's a pass for each kind of line, so the lines' numbers are first narrowed to bytes.
simd fn count_lines(tags: [Tag], lines: [Line], edit scanner: Scanner) {
  require tags.size <= batch_size

  var numbers = [u8(0); batch_size]
  for at, tag in tags { numbers[at] = u8(tag & line_bits) }
  rows = numbers[..tags.size.round_up(64)]
  for index, line in lines { scanner.skip_lines(line, count_in_rows(rows, u8(index + 1))) }
}

simd fn count_in_rows(rows: [u8], number: u8) -> Size {
  simd512.enable()
  var count: Size = 0, at: Size = 0
  while at + 64 <= rows.size {
    count += masks.bitmask_x64(k => rows[at + k] == number).count_ones()
    at += 64
  }

  count
}

simd fn count_with(tags: [Tag], bits: Tag) -> Size { tags.count(tag => (tag & bits) != 0) }

simd fn find_last_with(tags: [Tag], flag: Tag) -> Size? {
  var end = tags.size
  while end >= 32 and masks.bitmask_x32(k => (tags[end - 32 + k] & flag) != 0) == 0 { end -= 32 }
  tags[..end].find_last_where(tag => (tag & flag) != 0)
}
