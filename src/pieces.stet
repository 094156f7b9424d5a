// Counts one large file on all cores.
//
// Each piece is read from a guess at the place where it starts. The pieces are then joined in
// order, and one whose guess turns out wrong is read again.
import cores
import system { OpenFile }
import ./compiled { Compiled }
import ./counter { Counter, disk_holds, text_in }
import ./meaning { Position, read }
import ./scanner { Place, Scan, Scanner, file_goes_on }
import ./tally { Line }

// A wrong guess usually comes right within a few lines, so it's made `run_up` bytes early.
pub data Sizes { piece: Size = 2 * 1024 * 1024, run_up: Size = 16 * 1024 }
  where piece >= counter.byte_order_mark.size

// There's no guess if the run-up ended somewhere too deep to have a place.
type Piece = guessed(from: Place, Scanner) | unread

// True if the piece has what this text does from the place that was guessed, right or wrong.
spec fn Piece.is_of(self, compiled: Compiled, language: Size, text: [u8]) -> Bool {
  :guessed(from, later) = self else return true
  reading = read(compiled, from.position(compiled).given(text))
  if not from.position(compiled).is_within(compiled, language) { return true }
  later.position(compiled) == reading.to
    and later.is_mid_line == meaning.ends_mid_line(text)
    and every line: Line { later.count_of(line) == reading.lines.count_of(line) }
}

type Relay {
  claimed: Size = 0,
  joined: Size = 0,
  unjoined: Map<Size, Piece> = Map(),
  scanner: Scanner?,  // It has read the joined pieces, and is none while a core has it.
  likely: Place,
}

fn Relay.claim_piece(edit self) -> (Size, Place) {
  claim result.0 == old @claimed and @claimed == old @claimed + 1

  @claimed += 1
  (@claimed - 1, @likely)
}

fn Relay.hand_in(edit self, number: Size, take piece: Piece) { @unjoined[number] = piece }

// Lends out the scanner, if it's free and its next piece is ready.
fn Relay.borrow_scanner(edit self) -> (Scanner, Size, Piece)? {
  // Only one core has it at a time, and it only meets the piece that's next.
  claim if result is some((_, number, piece)) {
    number == @joined
      and (old @unjoined).get(number) is some(next)
      and identical(piece, next)
      and @scanner is none
  }

  claim @joined == old @joined

  if not @unjoined.has(@joined) { return none }
  scanner = try @scanner.take()
  (scanner, @joined, @unjoined.swap_remove(@joined) else panic("it was just found"))
}

fn Relay.return_scanner(edit self, take scanner: Scanner, take likely: Place) {
  (@scanner, @likely) = (scanner, likely)
  @joined += 1
}

fn Relay.final_scanner(edit self) -> Scanner { @scanner.take() else panic("every core is done") }

locked port Shared = Relay { claim_piece, hand_in, borrow_scanner, return_scanner, final_scanner }

type Task { compiled: read Compiled, language: Size, file: read OpenFile, size: Size, sizes: Sizes }

pub fn scan(
  compiled: Compiled,
  language: Size,
  file: OpenFile,
  size: Size,
  sizes: Sizes = Sizes {},
) -> Scan {
  task = Task { compiled, language, file, size, sizes }
  piece_count = size.ceil_div(sizes.piece)
  start = Scanner(compiled, language)
  with Shared = Relay { likely: start.likely_place(compiled), scanner: start } {
    cores.each(min(cores.count(), piece_count), _ => {
      var counter = Counter(compiled)
      loop {
        (number, likely) = Shared.claim_piece()
        if number >= piece_count { break }
        Shared.hand_in(number, task.guess_and_read(number, likely, edit counter))
        task.join_ready_pieces(edit counter)
      }
    })

    Shared.final_scanner().finish(compiled)
  }
}

spec fn Task.text_of(self, number: Int, contents: [u8]) -> [u8] {
  text_in(contents, number * @sizes.piece, min((number + 1) * @sizes.piece, @size))
}

spec fn Task.text_before(self, number: Int, contents: [u8]) -> [u8] {
  text_in(contents, 0, min(number * @sizes.piece, @size))
}

fn Task.read_piece(self, number: Size, edit counter: Counter, edit scanner: Scanner) {
  claim counter.compiled() == (old counter).compiled()
  claim every contents: List<u8> {
    if succeeds
        and disk_holds(contents)
        and (old scanner).is_within(counter.compiled(), @language) {
      scanner.has_read(old scanner, counter.compiled(), @text_of(number, contents))
    }
  }

  start = number * @sizes.piece
  counter.read(@language, @file, start, min(start + @sizes.piece, @size), edit scanner)
}

fn Task.guess_and_read(self, number: Size, likely: Place, edit counter: Counter) -> Piece {
  proved require counter.compiled() == @compiled
  claim counter.compiled() == @compiled
  claim every contents: List<u8> {
    if succeeds and disk_holds(contents) {
      result.is_of(@compiled, @language, @text_of(number, contents))
    }
  }

  start = number * @sizes.piece
  var scout = Scanner.at(@compiled, likely)
  if start > 0 {
    line_start = counter.next_line_start(@file, max(start - @sizes.run_up, 0), start)
    counter.read(@language, @file, line_start, start, edit scout)
  }

  from = scout.place(@compiled) else return :unread
  var scanner = Scanner.at(@compiled, from)
  @read_piece(number, edit counter, edit scanner)
  :guessed(from, scanner)
}

fn Task.join_ready_pieces(self, edit counter: Counter) {
  proved require counter.compiled() == @compiled
  claim counter.compiled() == @compiled

  loop {
    (lent, number, piece) = take Shared.borrow_scanner() else return
    var scanner = lent
    @join(number, piece, edit counter, edit scanner)
    likely = scanner.likely_place(@compiled)
    Shared.return_scanner(scanner, likely)
  }
}

fn Task.join(self, number: Size, piece: Piece, edit counter: Counter, edit scanner: Scanner) {
  proved require counter.compiled() == @compiled
  claim counter.compiled() == @compiled

  // Whether the guess was right or wrong, it's as if the scanner had read on through the piece.
  claim every contents: List<u8> {
    if succeeds and disk_holds(contents) and @is_next(number, piece, old scanner, contents) {
      scanner.has_read_file(@compiled, @language, @text_before(number + 1, contents))
    }
  }

  spec before = scanner
  proof pieces_add_up(self, number, piece, before)
  if piece is :guessed(from, later) and scanner.place(@compiled) == from {
    scanner.continue_with(later)
  } else {
    @read_piece(number, edit counter, edit scanner)
  }

  prove every contents: List<u8> {
    if disk_holds(contents) and @is_next(number, piece, before, contents) {
      scanner.has_read(before, @compiled, @text_of(number, contents))
    }
  }

  prove every contents: List<u8> {
    if disk_holds(contents) and @is_next(number, piece, before, contents) {
      scanner.has_read_file(@compiled, @language, @text_before(number + 1, contents))
    }
  } by {
    if disk_holds(contents) and @is_next(number, piece, before, contents) {
      file_goes_on(
        before,
        scanner,
        @compiled,
        @language,
        @text_before(number, contents),
        @text_of(number, contents),
      )
    }
  }
}

// True if the scanner has read the file up to this piece of it.
spec fn Task.is_next(self, number: Size, piece: Piece, scanner: Scanner, contents: [u8]) -> Bool {
  number * @sizes.piece < @size
    and @size == contents.size
    and piece.is_of(@compiled, @language, @text_of(number, contents))
    and scanner.has_read_file(@compiled, @language, @text_before(number, contents))
}

proof fn pieces_add_up(task: Task, number: Size, piece: Piece, scanner: Scanner) {
  claim every contents: List<u8> {
    if task.is_next(number, piece, scanner, contents) {
      scanner.is_within(task.compiled, task.language)
        and (task.text_of(number, contents).size > 0 or not scanner.is_mid_line)
        and task.text_before(number, contents) + task.text_of(number, contents)
          == task.text_before(number + 1, contents)
    }
  } by {
    if task.is_next(number, piece, scanner, contents) {
      meaning.reading_stays_within(
        task.compiled,
        task.language,
        Position.start(task.language).given(task.text_before(number, contents)),
      )
    }
  }
}
