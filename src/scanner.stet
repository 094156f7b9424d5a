// Runs a file through its language's table, a chunk at a time.
import ./compiled { Compiled }
import ./modes { Mode, StackAction }
import ./syntax { Marker }
import ./tables { Table, ends_line, flag_bits, has_event, saw_opening }
import ./tally { Counts, Kind, Line, Tally }

pub type Construct = string | comment | embedded(language: Text)

// Something that was still open at the end of a file, and the marker that it was waiting for.
// `depth` says how many of its kind were open, and `line_number` is where the outermost began.
pub data Unclosed { construct: Construct, line_number: Int, close: Marker, depth: Int = 1 }

pub data Scan { by_language: List<Counts>, unclosed: List<Unclosed> }

// An embedded language that hasn't ended yet. `host` and `guest` are contexts.
type Frame { host: u32, guest: u32, line_number: Int }

// It's given the tables with each call, and doesn't borrow them, so that it can move between cores.
pub type Scanner {
  context: Size,
  frames: List<Frame> = [],
  tally: Tally,
  cell: u32 = 0,  // The current row, and the flags that `line` doesn't yet reflect.
  line: Line = Line {},
  line_number: Int = 1,
  pub is_mid_line: Bool = false,
  opened_on: Int = 0,       // The line on which the latest string or block comment began.
  inner_comments: Int = 0,  // How many comments are open inside the outermost one.
}

pub fn Scanner.new(compiled: Compiled, language: Size) -> Scanner {
  require language < compiled.languages.size

  Scanner { context: language, tally: Tally(compiled.languages.size) }
}

pub fn Scanner.add(edit self, compiled: Compiled, chunk: [u8]) {
  if chunk.last() is some(byte) { @is_mid_line = byte != '\n' }
  @run(compiled, chunk)
}

pub fn Scanner.finish(take self, compiled: Compiled) -> Scan {
  // No marker has a CR in it, so one settles any pending bytes, and it changes nothing else.
  @run(compiled, "\r")
  if @is_mid_line { @end_line(compiled) }
  Scan {
    unclosed: @unclosed_guests(compiled) + @unclosed_string_or_comment(compiled),
    by_language: @tally.by_language,
  }
}

fn Scanner.current(self, compiled: Compiled) -> read Table { compiled.tables[@context] }

fn Scanner.language(self, compiled: Compiled) -> Size { compiled.contexts[@context].language }

fn Scanner.run(edit self, compiled: Compiled, bytes: [u8]) {
  var at = 0
  while at < bytes.size {
    (at, @cell) = advance(@current(compiled), @cell, bytes, at)
    if (@cell & has_event) != 0 {
      event = compiled.tables[@context].event_at(@cell & ~flag_bits)
      @apply(compiled, event.action)

      // The unread bytes come just before the one that raised the event, unless they began in an
      // earlier chunk. While those are run again none can be missing, so this recurses only once.
      at -= 1
      if event.unread.size <= at { at -= event.unread.size } else { @run(compiled, event.unread) }
    } else if (@cell & ends_line) != 0 {
      @end_line(compiled)
    }
  }
}

// Looks up bytes until one ends a line or raises an event. Returns the position after that byte,
// and its cell with all the flags so far.
fn advance(current: Table, start: u32, bytes: [u8], from: Size) -> (Int, u32) {
  var cell = start, at = from
  while at < bytes.size and (cell & (ends_line | has_event)) == 0 {
    row = current.row_at(cell)
    flags = cell & flag_bits

    // Most bytes change nothing. While the row stays the same, no lookup has to wait for the one
    // before it, so the processor can overlap them.
    before = cell
    while at < bytes.size {
      cell = row[current.alphabet.classes[bytes[at]]] | flags
      at += 1
      if cell != before { break }
    }
  }

  (at, cell)
}

fn Scanner.collect_flags(edit self, compiled: Compiled) {
  @line = @line.followed_by(Line { kind: tables.kind_seen(@cell), language: @language(compiled) })
  if (@cell & saw_opening) != 0 { @opened_on = @line_number }
  @cell &= ~flag_bits
}

fn Scanner.end_line(edit self, compiled: Compiled) {
  @collect_flags(compiled)
  @tally.count(@line)
  @line = Line {}
  @line_number += 1
}

fn Scanner.apply(edit self, compiled: Compiled, action: StackAction) {
  @collect_flags(compiled)
  next: Mode = match action {
    :nest_comment(i) => {
      @inner_comments += 1
      :block_comment(i)
    }
    :close_nested_comment(_) if @inner_comments == 0 => :code
    :close_nested_comment(i) => {
      @inner_comments -= 1
      :block_comment(i)
    }
    :enter_guest(i) => {
      guest = compiled.guest_context(@context, i)
      @frames.push(Frame { host: u32(@context), guest: u32(guest), line_number: @line_number })
      @context = guest
      :code
    }
    :leave_guest => {
      @context = (@frames.pop() else panic("only a guest's table has a way to leave")).host
      @line = @line.followed_by(Line { kind: :code, language: @language(compiled) })
      :code
    }
  }

  @cell = @current(compiled).row_of(next)
}

// Frames of the same context are reported together, since a file can have millions.
fn Scanner.unclosed_guests(self, compiled: Compiled) -> List<Unclosed> {
  var by_context = Map<u32, Unclosed>()
  for frame in @frames {
    if edit by_context.get(frame.guest) is some(outermost) {
      outermost.depth += 1
      continue
    }

    context = compiled.contexts[frame.guest]
    by_context[frame.guest] = Unclosed {
      construct: :embedded(compiled.languages[context.language].name),
      line_number: frame.line_number,
      close: context.close else panic("a guest has a closing marker"),
    }
  }

  by_context.values()
}

fn Scanner.unclosed_string_or_comment(self, compiled: Compiled) -> List<Unclosed> {
  language = compiled.languages[@language(compiled)]
  (construct, close) = match @current(compiled).mode_at(@cell & ~flag_bits) {
    :code | :code_escape | :line_comment => return []
    :block_comment(i) => (Construct.comment, language.block_comments[i].close)
    :string(i) | :string_escape(i) => (Construct.string, language.strings[i].close)
  }

  [Unclosed { construct, line_number: @opened_on, close, depth: 1 + @inner_comments }]
}

// The rest of this file lets a caller remember what the scanner did, and skip it the next time.

// A scanner that's nested more deeply has no Place, so that there are only so many of them.
pub const max_place_frames = 4
const max_place_comments = 7

// All that decides what a scanner does next. `guests` has the context of each frame.
pub data Place { guests: List<u32> = [], row: u32 = 0, inner_comments: Int = 0, line: Line }

pub fn Scanner.place(edit self, compiled: Compiled) -> Place? {
  if @frames.size > max_place_frames or @inner_comments > max_place_comments { return none }
  @collect_flags(compiled)
  Place {
    guests: @frames.map(frame => frame.guest),
    row: @cell,
    inner_comments: @inner_comments,
    line: @line,
  }
}

// Starts partway through a file of this language. Whatever is open there began on line 0.
pub fn Scanner.at(compiled: Compiled, language: Size, place: Place) -> Scanner {
  var scanner = Scanner(compiled, language)
  scanner.jump(place, _ => 1)
  scanner
}

// Takes in what `later` has read, which is some text that followed from this scanner's place.
pub fn Scanner.continue_with(edit self, later: Scanner) {
  lines_before = @line_number - 1
  @frames.truncate(later.old_frames())
  for frame in later.frames[later.old_frames()..] {
    @frames.push(Frame { ..frame, line_number: lines_before + frame.line_number })
  }

  if later.opened_on > 0 { @opened_on = lines_before + later.opened_on }
  @line_number = lines_before + later.line_number
  @tally.add(later.tally.by_language)
  (@context, @cell, @inner_comments) = (later.context, later.cell, later.inner_comments)
  (@line, @is_mid_line) = (later.line, later.is_mid_line)
}

// Counts the frames that have been open since `Scanner.at`.
fn Scanner.old_frames(self) -> Size { @frames.partition_point(frame => frame.line_number == 0) }

// An embedded language that has lasted this many lines will probably go on.
const lasting_lines = 100

// Guesses the place at the start of some later line. Only speed depends on this.
pub fn Scanner.likely_place(self, compiled: Compiled) -> Place {
  lasting = @frames.first_items(max_place_frames)
    .count(frame => @line_number - frame.line_number >= lasting_lines)
  context = @frames.get(lasting)?.host else @context
  Place {
    guests: @frames[..lasting].map(frame => frame.guest),
    line: Line { language: compiled.contexts[context].language },
  }
}

// What a few bytes did. `has_opened` says whether a string or a block comment began, and the first
// `old_frames` of the frames were there all along.
pub data Step { to: Place, ended: Line?, has_opened: Bool, old_frames: Size }

// Runs bytes that end at most one line, from a place in a file of the given language.
pub fn step(compiled: Compiled, language: Size, from: Place, bytes: [u8]) -> Step? {
  var scanner = Scanner.at(compiled, language, from)
  scanner.add(compiled, bytes)
  to = try scanner.place(compiled)

  var ended: Line? = none
  for owner, counts in scanner.tally.by_language {
    if counts.lines() == 0 { continue }
    kind: Kind = if counts.code > 0 {
      :code
    } else if counts.comment > 0 {
      :comment
    } else {
      :blank
    }

    ended = Line { kind, language: owner }
  }

  Step { to, ended, has_opened: scanner.opened_on > 0, old_frames: scanner.old_frames() }
}

// Counts lines that the scanner didn't read itself.
pub fn Scanner.skip_lines(edit self, line: Line, count: Size) {
  @tally.count(line, count)
  @line_number += count
}

// Something whose line a warning would name.
pub type Opening = string_or_comment | frame(Size)

// Moves to the place that some skipped text led to. `lines_since` says how many lines have ended
// since the latest such opening in that text, if it had one.
pub fn Scanner.jump(edit self, place: Place, lines_since: fn(Opening) -> Size?) {
  if lines_since(:string_or_comment) is some(lines) { @opened_on = @line_number - lines }

  @context = @frames.first()?.host else @context
  @frames.truncate(place.guests.size)
  for depth, guest in place.guests {
    if lines_since(:frame(depth)) is some(lines) {
      @frames.truncate(depth)
      @frames.push(Frame { host: u32(@context), guest, line_number: @line_number - lines })
    }

    @context = guest
  }

  (@cell, @inner_comments, @line) = (place.row, place.inner_comments, place.line)
}
