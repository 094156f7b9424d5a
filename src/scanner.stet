// Runs a file through its language's table, a chunk at a time.
import ./compiled { Compiled }
import ./modes { Mode, StackAction }
import ./syntax { Marker }
import ./tables { Table, ends_line, flag_bits, has_event, saw_opening }
import ./tally { Counts, Line, Tally }

pub type Construct = string | comment | embedded(language: Text)

// Something that was still open at the end of a file, and the marker that it was waiting for.
// `depth` says how many of its kind were open, and `line_number` is where the outermost began.
pub data Unclosed { construct: Construct, line_number: Int, close: Marker, depth: Int = 1 }

pub data Scan { by_language: List<Counts>, unclosed: List<Unclosed> }

// An embedded language that hasn't ended yet. `host` and `guest` are contexts.
type Frame { host: u32, guest: u32, line_number: Int }

pub type Scanner {
  compiled: read Compiled,
  context: Size,
  frames: List<Frame> = [],
  tally: Tally,
  cell: u32 = 0,  // The current row, and the flags that `line` doesn't yet reflect.
  line: Line = Line {},
  line_number: Int = 1,
  is_mid_line: Bool = false,
  opened_on: Int = 0,       // The line on which the latest string or block comment began.
  inner_comments: Int = 0,  // How many comments are open inside the outermost one.
}

pub fn Scanner.new(compiled: Compiled, language: Size) -> Scanner {
  require language < compiled.languages.size

  Scanner { compiled, context: language, tally: Tally(compiled.languages.size) }
}

pub fn Scanner.add(edit self, chunk: [u8]) {
  if chunk.last() is some(byte) { @is_mid_line = byte != '\n' }
  @run(chunk)
}

pub fn Scanner.finish(take self) -> Scan {
  // No marker has a CR in it, so one settles any pending bytes, and it changes nothing else.
  @run("\r")
  if @is_mid_line { @end_line() }
  Scan {
    unclosed: @unclosed_guests() + @unclosed_string_or_comment(),
    by_language: @tally.by_language,
  }
}

fn Scanner.current(self) -> read Table { @compiled.tables[@context] }

fn Scanner.language(self) -> Size { @compiled.contexts[@context].language }

fn Scanner.run(edit self, bytes: [u8]) {
  var at = 0
  while at < bytes.size {
    (at, @cell) = advance(@current().cells, @cell, bytes, at)
    if (@cell & has_event) != 0 {
      compiled = @compiled
      event = compiled.tables[@context].event_at(@cell & ~flag_bits)
      @apply(event.action)

      // The unread bytes come just before the one that raised the event, unless they began in an
      // earlier chunk. While those are run again none can be missing, so this recurses only once.
      at -= 1
      if event.unread.size <= at { at -= event.unread.size } else { @run(event.unread) }
    } else if (@cell & ends_line) != 0 {
      @end_line()
    }
  }
}

// Looks up bytes until one ends a line or raises an event. Returns the position after that byte,
// and its cell with all the flags so far.
fn advance(cells: [u32], start: u32, bytes: [u8], from: Size) -> (Int, u32) {
  var cell = start, at = from
  while at < bytes.size and (cell & (ends_line | has_event)) == 0 {
    offset = Int(cell & ~flag_bits)
    row = cells[offset..offset + tables.row_size]
    flags = cell & flag_bits

    // Most bytes change nothing. While the row stays the same, no lookup has to wait for the one
    // before it, so the processor can overlap them.
    before = cell
    while at < bytes.size {
      cell = row[bytes[at]] | flags
      at += 1
      if cell != before { break }
    }
  }

  (at, cell)
}

fn Scanner.collect_flags(edit self) {
  @line = @line.followed_by(Line { kind: tables.kind_seen(@cell), language: @language() })
  if (@cell & saw_opening) != 0 { @opened_on = @line_number }
  @cell &= ~flag_bits
}

fn Scanner.end_line(edit self) {
  @collect_flags()
  @tally.count(@line)
  @line = Line {}
  @line_number += 1
}

fn Scanner.apply(edit self, action: StackAction) {
  @collect_flags()
  next: Mode = match action {
    :nest_comment(i) => {
      @inner_comments += 1
      :block_comment(i)
    }
    :close_nested_comment(_) if @inner_comments == 0 => :code
    :close_nested_comment(i) => {
      @inner_comments -= 1
      :block_comment(i)
    }
    :enter_guest(i) => {
      guest = @compiled.guest_context(@context, i)
      @frames.push(Frame { host: u32(@context), guest: u32(guest), line_number: @line_number })
      @context = guest
      :code
    }
    :leave_guest => {
      @context = (@frames.pop() else panic("only a guest's table has a way to leave")).host
      @line = @line.followed_by(Line { kind: :code, language: @language() })
      :code
    }
  }

  @cell = @current().row_of(next)
}

// Frames of the same context are reported together, since a file can have millions.
fn Scanner.unclosed_guests(self) -> List<Unclosed> {
  var by_context = Map<u32, Unclosed>()
  for frame in @frames {
    if edit by_context.get(frame.guest) is some(outermost) {
      outermost.depth += 1
      continue
    }

    context = @compiled.contexts[frame.guest]
    by_context[frame.guest] = Unclosed {
      construct: :embedded(@compiled.languages[context.language].name),
      line_number: frame.line_number,
      close: context.close else panic("a guest has a closing marker"),
    }
  }

  by_context.values()
}

fn Scanner.unclosed_string_or_comment(self) -> List<Unclosed> {
  language = @compiled.languages[@language()]
  (construct, close) = match @current().mode_at(@cell & ~flag_bits) {
    :code | :code_escape | :line_comment => return []
    :block_comment(i) => (Construct.comment, language.block_comments[i].close)
    :string(i) | :string_escape(i) => (Construct.string, language.strings[i].close)
  }

  [Unclosed { construct, line_number: @opened_on, close, depth: 1 + @inner_comments }]
}
