// Runs the sieve's symbols through a transition table, at one lookup for each.
//
// A state is a scanner's whole Place, so nesting, embedding and the kind of the line take no
// branches here. There are too many such states to compile, and files reach few of them. So each
// cell is learned from the scanner when it's first needed, and the scanner takes over wherever the
// table has no room.
import masks
import cpu/simd512
import ./compiled { Compiled }
import ./scanner { Opening, Place, Scanner }
import ./sieve { Sieve, Symbol }
import ./tally { Line }

// The offset of a row. A cell has the next state above its tag, and is 0 until it's learned.
type State = u32

// What happened on the way to the next state. Any bits above these mean nothing.
type Tag = u16

const tag_size = 12
const line_bits: Tag = 0x7f  // If a line ended, its position in `lines` plus 1.

// The frames have the other 4 bits.
fn flag_for(opening: Opening) -> Tag {
  match opening {
    :string_or_comment => 0x80
    :frame(depth) => Tag(0x100) << depth
  }
}

const max_cells = 1 << 18
const batch_size = 2048

pub type Machine {
  pub readonly sieve: Sieve,
  language: Size,
  cells: List<u32>,          // The first row belongs to no place, and stays empty.
  places: List<Place> = [],  // There's one for each of the other rows.
  states: Map<Place, State> = Map(),
  lines: List<Line> = [],  // Each kind of line that some cell ends.
}

pub fn Machine.new(compiled: Compiled, language: Size) -> Machine {
  sieve = Sieve(compiled, language)
  Machine { language, cells: List.filled(sieve.symbol_count(), u32(0)), sieve }
}

// Leaves the scanner as if it had read the text that the symbols came from.
pub fn Machine.run(edit self, compiled: Compiled, symbols: [Symbol], edit scanner: Scanner) {
  var tags = [Tag(0); batch_size]
  for batch in symbols.chunks(batch_size) {
    var done: Size = 0
    if scanner.place(compiled) is some(place) and @state_of(place) is some(start) {
      var end = start
      (done, end) = @trace(compiled, start, batch, edit tags)
      @catch_up(tags[..done], end, edit scanner)
    }

    if done < batch.size { scanner.add(compiled, @sieve.spell(batch[done..])) }
  }
}

// Gives each symbol its tag, until one leads out of the table. Returns how many it did, and the
// state after those.
fn Machine.trace(
  edit self,
  compiled: Compiled,
  start: State,
  symbols: [Symbol],
  edit tags: [Tag],
) -> (Size, State) {
  var state = start
  for at, symbol in symbols {
    cell = @cell(compiled, state, symbol)
    if cell == 0 { return (at, state) }
    (tags[at], state) = (Tag.wrap(cell), cell >> tag_size)
  }

  (symbols.size, state)
}

// Returns 0 if the table has no room for the cell.
inline fn Machine.cell(edit self, compiled: Compiled, state: State, symbol: Symbol) -> u32 {
  at = Int(state) + symbol
  if @cells[at] == 0 { @cells[at] = @learn(compiled, state, symbol) else 0 }
  @cells[at]
}

fn Machine.learn(edit self, compiled: Compiled, state: State, symbol: Symbol) -> u32? {
  step = try scanner.step(compiled, @language, @place_of(state), @sieve.spell([symbol]))
  var tag: Tag = if step.has_opened { flag_for(:string_or_comment) } else { 0 }
  for depth in step.old_frames..step.to.guests.size { tag |= flag_for(:frame(depth)) }
  if step.ended is some(line) { tag |= try @number_of(line) }
  ((try @state_of(step.to)) << tag_size) | tag
}

fn Machine.number_of(edit self, line: Line) -> Tag? {
  if @lines.find(line) is some(index) { return Tag(index + 1) }
  if @lines.size == line_bits { return none }
  @lines.push(line)
  Tag(@lines.size)
}

fn Machine.place_of(self, state: State) -> read Place { @places[state / @sieve.symbol_count() - 1] }

// Adds a row if the place is new.
fn Machine.state_of(edit self, place: Place) -> State? {
  if @states.get(place) is some(state) { return state }
  if @cells.size >= max_cells { return none }
  state = State(@cells.size)
  @cells.grow_by(@sieve.symbol_count(), 0)
  @places.push(place)
  @states[place] = state
  state
}

// Tells the scanner what the symbols with these tags did.
fn Machine.catch_up(self, tags: [Tag], end: State, edit scanner: Scanner) {
  last = tags.last() else return
  for index, line in @lines { scanner.skip_lines(line, count_lines(tags, Tag(index + 1))) }
  scanner.is_mid_line = (last & line_bits) == 0
  scanner.jump(@place_of(end), opening => {
    since = tags[(try find_last_with(tags, flag_for(opening)))..]
    since.size - count_lines(since, 0)
  })
}

// Counts the tags that have this number in their line bits.
simd fn count_lines(tags: [Tag], number: Tag) -> Size {
  require tags.size <= batch_size

  simd512.enable()
  var count: u16 = 0
  for tag in tags { count = count +% u16((tag & line_bits) == number) }
  count
}

simd fn find_last_with(tags: [Tag], flag: Tag) -> Size? {
  var end = tags.size
  while end >= 32 and masks.bitmask_x32(k => (tags[end - 32 + k] & flag) != 0) == 0 { end -= 32 }
  tags[..end].find_last_where(tag => (tag & flag) != 0)
}
