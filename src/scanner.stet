// Runs a file through its language's table, a chunk at a time.
part proofs/scanner

import ./compiled { Compiled }
import ./meaning { Position, Reading, ends_with, read }
import ./modes { Mode, StackAction }
import ./rulebook
import ./syntax { Marker }
import ./tables { Table, ends_line, flag_bits, has_event, saw_opening, stop_bits }
import ./tally { Counts, Kind, Line, Tally }

pub type Construct = string | comment | embedded(language: Text)

// Something that was still open at the end of a file, and the marker that it was waiting for.
// `depth` says how many of its kind were open, and `line_number` is where the outermost began.
pub data Unclosed { construct: Construct, line_number: Int, close: Marker, depth: Int = 1 }

pub data Scan { by_language: List<Counts>, unclosed: List<Unclosed> }

// True if these are the right counts and warnings for a file's text.
pub spec fn Scan.is_of(self, compiled: Compiled, language: Size, text: [u8]) -> Bool {
  reading = meaning.read_file(compiled, language, text)
  @warns_of(compiled, reading.to) and every line: Line {
    tally.counted(@by_language, line) == reading.lines.count_of(line)
  }
}

// Everything that's open at the end is reported, and nothing else is.
pub spec fn Scan.warns_of(self, compiled: Compiled, end: Position) -> Bool {
  guests = (end.hosts + [end.context])[1..]
  (every guest in guests {
    any open in @unclosed { open.is_guest(compiled, guest) }
  })
    and (end.mode is :code | :code_escape | :line_comment
      or any open in @unclosed { open.is_mode(compiled, end) })
    and every open in @unclosed {
      open.is_mode(compiled, end) or any guest in guests { open.is_guest(compiled, guest) }
    }
}

spec fn Unclosed.is_guest(self, compiled: Compiled, guest: Size) -> Bool {
  compiled.contexts.get(guest) is some(context)
    and @construct is :embedded(name)
    and compiled.languages.get(context.language)?.name == name
    and context.close == @close
}

spec fn Unclosed.is_mode(self, compiled: Compiled, end: Position) -> Bool {
  language = compiled.languages.get(compiled.language_of(end.context)) else return false
  match end.mode {
    :code | :code_escape | :line_comment => false
    :block_comment(i) => @construct is :comment
      and @depth == 1 + end.inner_comments
      and language.block_comments.get(i)?.close == @close
    :string(i) | :string_escape(i) =>
      @construct is :string and language.strings.get(i)?.close == @close
  }
}

// An embedded language that hasn't ended yet. `host` is the context that it will return to.
type Frame { host: Size, line_number: Int }

// It's given the tables with each call, and doesn't borrow them, so that it can move between cores.
pub type Scanner {
  context: Size,
  frames: List<Frame> = [],
  tally: Tally,
  cell: u32 = 0,  // The current row, and the flags that `line` doesn't yet reflect.
  line: Line = Line {},
  line_number: Int = 1,
  pub is_mid_line: Bool = false,
  opened_on: Int = 0,       // The line on which the latest string or block comment began.
  inner_comments: Int = 0,  // How many comments are open inside the outermost one.
}
  claim (@cell & stop_bits) == 0

// Where the scanner is, in the terms of meaning.stet.
pub spec fn Scanner.position(self, compiled: Compiled) -> Position {
  claim result.is_settled(compiled)

  hosts = @frames.map(frame => frame.host)
  position_of(compiled, hosts, @context, @cell, @inner_comments, @line)
}

pub spec fn Scanner.is_within(self, compiled: Compiled, language: Size) -> Bool {
  @position(compiled).is_within(compiled, language)
}

pub spec fn Scanner.count_of(self, line: Line) -> Int { tally.counted(@tally.by_language, line) }

// True if the scanner has counted just these lines since it was `before`.
pub spec fn Scanner.has_counted(self, before: Scanner, lines: [Line]) -> Bool {
  every line: Line {
    @count_of(line) == before.count_of(line) + lines.count_of(line)
  }
}

// True if the scanner is what `before` should become by reading this text.
pub spec fn Scanner.has_read(self, before: Scanner, compiled: Compiled, text: [u8]) -> Bool {
  @has_followed(before, compiled, read(compiled, before.position(compiled).given(text)))
    and @is_mid_line == if text.last() is some(byte) { byte != '\n' } else { before.is_mid_line }
}

// True if the scanner has read this much of a file, and nothing else.
pub spec fn Scanner.has_read_file(self, compiled: Compiled, language: Size, text: [u8]) -> Bool {
  reading = read(compiled, Position.start(language).given(text))
  @position(compiled) == reading.to
    and @is_mid_line == meaning.ends_mid_line(text)
    and every line: Line { @count_of(line) == reading.lines.count_of(line) }
}

pub spec fn Scanner.has_followed(
  self,
  before: Scanner,
  compiled: Compiled,
  reading: Reading,
) -> Bool {
  @position(compiled) == reading.to and @has_counted(before, reading.lines)
}

pub fn Scanner.new(compiled: Compiled, language: Size) -> Scanner {
  require language < compiled.languages.size
  claim result.has_read_file(compiled, language, []) and result.is_within(compiled, language)

  Scanner { context: language, tally: Tally(compiled.languages.size) }
}

pub fn Scanner.add(edit self, compiled: Compiled, chunk: [u8]) {
  claim @has_read(old self, compiled, chunk)

  if chunk.last() is some(byte) { @is_mid_line = byte != '\n' }
  @run(compiled, chunk)
}

pub fn Scanner.finish(take self, compiled: Compiled) -> Scan {
  claim every language: Size {
    every text: List<u8> {
      if (old self).has_read_file(compiled, language, text) {
        result.is_of(compiled, language, text)
      }
    }
  }

  spec ending =
    meaning.finish(compiled, Reading { lines: [], to: @position(compiled) }, @is_mid_line)
  proof meaning.lines_are_line_feeds(compiled, @position(compiled), ['\r'])

  // No marker has a CR in it, so one settles any pending bytes, and it changes nothing else.
  @run(compiled, ['\r'])
  if @is_mid_line { @end_line(compiled) }
  scan = Scan {
    unclosed: @unclosed_guests(compiled) + @unclosed_string_or_comment(compiled),
    by_language: @tally.by_language,
  }

  prove scan.warns_of(compiled, ending.to)
  scan
}

fn Scanner.current(self, compiled: Compiled) -> read Table { compiled.tables[@context] }

fn Scanner.language(self, compiled: Compiled) -> Size { compiled.contexts[@context].language }

// The context that's inside this many embedded languages.
fn Scanner.context_at(self, depth: Size) -> Size { @frames.get(depth)?.host else @context }

fn Scanner.run(edit self, compiled: Compiled, bytes: [u8]) {
  spec start = (old self).position(compiled)
  spec whole = read(compiled, start.given(bytes))
  claim @has_followed(old self, compiled, whole) and @is_mid_line == old @is_mid_line

  var at: Size = 0
  spec var lines = List<Line>()
  while at < bytes.size {
    invariant at <= bytes.size
      and @is_mid_line == old @is_mid_line
      and @has_counted(old self, lines)
    invariant whole == read(compiled, @position(compiled).given(bytes[at..])).after(lines)
    invariant ends_with(start.unread + bytes[..at], @position(compiled).unread)

    spec from = at
    spec known = @position(compiled)
    (end, unread) = @run_to_stop(compiled, bytes, at)
    spec outcome =
      compiled.rulebook(known.context).feed(known.mode, known.unread + bytes[from..end])
    spec lines += known.step(compiled, outcome.seen, outcome.action, outcome.ends_line).lines
    proof meaning.feeding_is_reading(compiled, known.given(bytes[from..end]), bytes[end..])
    prove known.unread + bytes[from..end] + bytes[end..] == known.unread + bytes[from..]
    proof meaning.endings_grow(
      start.unread + bytes[..from],
      known.unread,
      bytes[from..end],
      outcome.unread,
    )
    prove start.unread + bytes[..from] + bytes[from..end] == start.unread + bytes[..end]
    prove whole
      == read(compiled, Position { ..@position(compiled), unread: outcome.unread + bytes[end..] })
        .after(lines)
    at = end
    again = unread else continue

    // The unread bytes come just before the one that raised the event, unless they began in an
    // earlier chunk. While those are run again none can be missing, so this recurses only once.
    at -= 1
    proof meaning.endings_shrink(start.unread, bytes, at, again)
    prove outcome.unread + bytes[end..] == again + bytes[at..]
    if again.size <= at {
      prove again + bytes[at..] == bytes[at - again.size..]
      at -= again.size
    } else {
      spec replay = @position(compiled).given(again)
      proof meaning.cuts_are_ignored(compiled, replay, bytes[at..])
      @run(compiled, again)
      spec lines += read(compiled, replay).lines
    }
  }
}

// Reads to the end of a line or to an event, and deals with that. Returns the position that it
// reached, and if there was an event, the bytes before the last one that have to be read again.
inline fn Scanner.run_to_stop(
  edit self,
  compiled: Compiled,
  bytes: [u8],
  from: Size,
) -> (Size, [u8]?) {
  from compiled

  proved require from < bytes.size
  claim from < result.0 <= bytes.size and @is_mid_line == old @is_mid_line
  claim {
    known = (old self).position(compiled)
    outcome =
      compiled.rulebook(known.context).feed(known.mode, known.unread + bytes[from..result.0])
    first = known.step(compiled, outcome.seen, outcome.action, outcome.ends_line)
    unread = if result.1 is not none { [] } else { outcome.unread }
    @has_followed(old self, compiled, Reading { ..first, to: Position { ..first.to, unread } })
      and if result.1 is some(again) { outcome.unread == again + [bytes[result.0 - 1]] }
  }

  spec known = @position(compiled)
  current = compiled.tables[@context]
  (end, cell) = current.advance(@cell, bytes, from)
  spec outcome = current.book.feed(known.mode, known.unread + bytes[from..end])
  proof rulebook.events_end_no_line(current.book, known.mode, known.unread + bytes[from..end])
  @cell = tables.without_stops(cell)
  spec seen = known.after_seeing(compiled, outcome.seen)
  prove @position(compiled) == Position {
    ..seen,
    mode: current.state_at(cell).mode,
    unread: current.state_at(cell).pending,
  }

  if (cell & has_event) != 0 {
    event = current.event_at(cell)
    @apply(compiled, event.action)
    return (end, event.unread)
  }

  if (cell & ends_line) != 0 { @end_line(compiled) }
  (end, none)
}

fn Scanner.collect_flags(edit self, compiled: Compiled) {
  claim @position(compiled) == (old self).position(compiled) and (@cell & flag_bits) == 0
  claim @line == @position(compiled).whole_line(compiled)
  claim @tally == old @tally and @is_mid_line == old @is_mid_line

  @line = @line.followed_by(Line { kind: tables.kind_seen(@cell), language: @language(compiled) })
  if (@cell & saw_opening) != 0 { @opened_on = @line_number }
  @cell = tables.without_flags(@cell)
}

fn Scanner.end_line(edit self, compiled: Compiled) {
  spec known = (old self).position(compiled)
  claim @position(compiled) == Position { ..known, line: Line {} }
  claim @has_counted(old self, [known.whole_line(compiled)]) and @is_mid_line == old @is_mid_line

  @collect_flags(compiled)
  @tally.count(@line)
  @line = Line {}
  @line_number += 1
}

fn Scanner.apply(edit self, compiled: Compiled, action: StackAction) {
  spec due = (old self).position(compiled).after_action(compiled, :stack(action))
  claim @position(compiled) == Position { ..due, unread: [] }
  claim @tally == old @tally and @is_mid_line == old @is_mid_line

  @collect_flags(compiled)
  next: Mode = match action {
    :nest_comment(i) => {
      @inner_comments += 1
      :block_comment(i)
    }
    :close_nested_comment(_) if @inner_comments == 0 => :code
    :close_nested_comment(i) => {
      @inner_comments -= 1
      :block_comment(i)
    }
    :enter_guest(i) => {
      guest = compiled.guest_context(@context, i)
      @frames.push(Frame { host: @context, line_number: @line_number })
      @context = guest
      :code
    }
    :leave_guest => {
      @context = (@frames.pop() else panic("only a guest's table has a way to leave")).host
      @line = @line.followed_by(Line { kind: :code, language: @language(compiled) })
      :code
    }
  }

  @cell = @current(compiled).row_of(next)
}

// Frames of the same context are reported together, since a file can have millions.
fn Scanner.unclosed_guests(self, compiled: Compiled) -> List<Unclosed> {
  spec guests = (@frames.map(frame => frame.host) + [@context])[1..]
  claim every guest in guests {
    any open in result { open.is_guest(compiled, guest) }
  }

  claim every open in result {
    any guest in guests { open.is_guest(compiled, guest) }
  }

  var by_context = Map<Size, Unclosed>()
  for depth, frame in @frames {
    invariant every guest in guests[..depth] { by_context.has(guest) }
    invariant every guest, open in by_context {
      guests.has(guest) and open.is_guest(compiled, guest)
    }

    guest = @context_at(depth + 1)
    if edit by_context.get(guest) is some(outermost) {
      outermost.depth += 1
      continue
    }

    context = compiled.contexts[guest]
    by_context[guest] = Unclosed {
      construct: :embedded(compiled.languages[context.language].name),
      line_number: frame.line_number,
      close: context.close else panic("a guest has a closing marker"),
    }
  }

  by_context.values()
}

fn Scanner.unclosed_string_or_comment(self, compiled: Compiled) -> List<Unclosed> {
  spec end = @position(compiled)
  claim result.is_empty() == (end.mode is :code | :code_escape | :line_comment)
  claim every open in result { open.is_mode(compiled, end) }

  language = compiled.languages[@language(compiled)]
  (construct, close) = match @current(compiled).mode_at(@cell) {
    :code | :code_escape | :line_comment => return []
    :block_comment(i) => (Construct.comment, language.block_comments[i].close)
    :string(i) | :string_escape(i) => (Construct.string, language.strings[i].close)
  }

  [Unclosed { construct, line_number: @opened_on, close, depth: 1 + @inner_comments }]
}

// The rest of this file lets a caller remember what the scanner did, and skip it the next time.

// A scanner that's nested more deeply has no Place, so that there are only so many of them.
pub const max_place_frames = 4
const max_place_comments = 7

// All that decides what a scanner does next. `hosts` has the context of each frame.
pub data Place {
  hosts: List<Size> = [],
  context: Size,
  row: u32 = 0,
  inner_comments: Int = 0,
  line: Line,
} where (row & flag_bits) == 0

pub spec fn Place.position(self, compiled: Compiled) -> Position {
  claim result.is_settled(compiled)

  position_of(compiled, @hosts, @context, @row, @inner_comments, @line)
}

pub fn Scanner.place(edit self, compiled: Compiled) -> Place? {
  claim @has_read(old self, compiled, [])
  claim @position(compiled) == (old self).position(compiled) and @has_counted(old self, [])
  claim if result is some(place) {
    place.position(compiled) == @position(compiled) and place.hosts.size <= max_place_frames
  }

  if @frames.size > max_place_frames or @inner_comments > max_place_comments { return none }
  @collect_flags(compiled)
  Place {
    hosts: @frames.map(frame => frame.host),
    context: @context,
    row: @cell,
    inner_comments: @inner_comments,
    line: @line,
  }
}

// Starts partway through a file. Whatever is open there began on line 0.
pub fn Scanner.at(compiled: Compiled, place: Place) -> Scanner {
  claim result.position(compiled) == place.position(compiled) and not result.is_mid_line
  claim every line: Line { result.count_of(line) == 0 }

  var scanner = Scanner { context: place.context, tally: Tally(compiled.languages.size) }
  scanner.jump(place, _ => 1)
  scanner
}

// Takes in what `later` has read, which is some text that followed from this scanner's place.
pub fn Scanner.continue_with(edit self, later: Scanner) {
  claim every compiled: Compiled { @position(compiled) == later.position(compiled) }
  claim every line: Line {
    @count_of(line) == (old self).count_of(line) + later.count_of(line)
  }

  claim @is_mid_line == later.is_mid_line

  lines_before = @line_number - 1
  @frames = List.filled_by(later.frames.size, depth => {
    Frame { host, line_number } = later.frames[depth]
    Frame {
      host,
      line_number: if line_number == 0 {
        @frames[depth].line_number
      } else {
        lines_before + line_number
      },
    }
  })

  if later.opened_on > 0 { @opened_on = lines_before + later.opened_on }
  @line_number = lines_before + later.line_number
  @tally.add(later.tally.by_language)
  (@context, @cell, @inner_comments) = (later.context, later.cell, later.inner_comments)
  (@line, @is_mid_line) = (later.line, later.is_mid_line)
}

// Counts the frames that have been open since `Scanner.at`.
fn Scanner.old_frames(self) -> Size { @frames.partition_point(frame => frame.line_number == 0) }

// An embedded language that has lasted this many lines will probably go on.
const lasting_lines = 100

// Guesses the place at the start of some later line. Only speed depends on this.
pub fn Scanner.likely_place(self, compiled: Compiled) -> Place {
  lasting = @frames.first_items(max_place_frames)
    .count(frame => @line_number - frame.line_number >= lasting_lines)
  context = @context_at(lasting)
  Place {
    hosts: @frames[..lasting].map(frame => frame.host),
    context,
    line: Line { language: compiled.contexts[context].language },
  }
}

// What a few bytes did. `has_opened` says whether a string or a block comment began, and the first
// `old_frames` of the frames were there all along.
pub data Step { to: Place, ended: Line?, has_opened: Bool, old_frames: Size }

// Runs bytes that end at most one line.
pub fn step(compiled: Compiled, from: Place, bytes: [u8]) -> Step? {
  proved require bytes.count_of('\n') <= 1
  claim if result is some(taken) {
    read(compiled, from.position(compiled).given(bytes))
        == Reading { lines: meaning.listed(taken.ended), to: taken.to.position(compiled) }
      and taken.to.hosts.size <= max_place_frames
  }

  var scanner = Scanner.at(compiled, from)
  scanner.add(compiled, bytes)
  to = try scanner.place(compiled)
  ended = scanner.tally.any_line()

  spec lines = read(compiled, from.position(compiled).given(bytes)).lines
  proof meaning.lines_are_line_feeds(compiled, from.position(compiled), bytes)
  prove if lines.first() is some(line) { scanner.count_of(line) > 0 }
  prove lines == meaning.listed(ended)
  Step { to, ended, has_opened: scanner.opened_on > 0, old_frames: scanner.old_frames() }
}

// Counts lines that the scanner didn't read itself.
pub fn Scanner.skip_lines(edit self, line: Line, count: Size) {
  claim every compiled: Compiled { @position(compiled) == (old self).position(compiled) }
  claim every each: Line {
    @count_of(each) == (old self).count_of(each) + if each == line { count } else { 0 }
  }

  @tally.count(line, count)
  @line_number += count
}

// Something whose line a warning would name.
pub type Opening = string_or_comment | frame(Size)

// Moves to the place that some skipped text led to. `lines_since` says how many lines have ended
// since the latest such opening in that text, if it had one.
pub fn Scanner.jump(edit self, place: Place, lines_since: fn(Opening) -> Size?) {
  claim every compiled: Compiled { @position(compiled) == place.position(compiled) }
  claim @has_counted(old self, []) and @is_mid_line == old @is_mid_line

  if lines_since(:string_or_comment) is some(lines) { @opened_on = @line_number - lines }

  @frames = List.filled_by(place.hosts.size, depth => Frame {
    host: place.hosts[depth],
    line_number: if lines_since(:frame(depth)) is some(lines) {
      @line_number - lines
    } else {
      @frames[depth].line_number
    },
  })

  (@context, @cell) = (place.context, place.row)
  (@inner_comments, @line) = (place.inner_comments, place.line)
}
