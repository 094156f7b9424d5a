// Counts one large file on all cores.
//
// Each piece is read from a guess at the place where it starts. The pieces are then joined in
// order, and one whose guess turns out wrong is read again.
import cores
import system { OpenFile }
import ./compiled { Compiled }
import ./counter { Counter }
import ./scanner { Place, Scan, Scanner }

// A wrong guess usually comes right within a few lines, so it's made `run_up` bytes early.
pub data Sizes { piece: Size = 2 * 1024 * 1024, run_up: Size = 16 * 1024 }
  where piece >= counter.byte_order_mark.size

// There's no guess if the run-up ended somewhere too deep to have a place.
type Piece = guessed(from: Place, Scanner) | unread

type Relay {
  claimed: Size = 0,
  joined: Size = 0,
  unjoined: Map<Size, Piece> = Map(),
  scanner: Scanner?,  // It has read the joined pieces, and is none while a core has it.
  likely: Place,
}

fn Relay.claim_piece(edit self) -> (Size, Place) {
  @claimed += 1
  (@claimed - 1, @likely)
}

fn Relay.hand_in(edit self, number: Size, take piece: Piece) { @unjoined[number] = piece }

// Lends out the scanner, if it's free and its next piece is ready.
fn Relay.borrow_scanner(edit self) -> (Scanner, Size, Piece)? {
  if not @unjoined.has(@joined) { return none }
  scanner = try @scanner.take()
  (scanner, @joined, @unjoined.swap_remove(@joined) else panic("it was just found"))
}

fn Relay.return_scanner(edit self, take scanner: Scanner, take likely: Place) {
  (@scanner, @likely) = (scanner, likely)
  @joined += 1
}

fn Relay.final_scanner(edit self) -> Scanner { @scanner.take() else panic("every core is done") }

locked port Shared = Relay { claim_piece, hand_in, borrow_scanner, return_scanner, final_scanner }

type Task { compiled: read Compiled, language: Size, file: read OpenFile, size: Size, sizes: Sizes }

pub fn scan(
  compiled: Compiled,
  language: Size,
  file: OpenFile,
  size: Size,
  sizes: Sizes = Sizes {},
) -> Scan {
  task = Task { compiled, language, file, size, sizes }
  piece_count = size.ceil_div(sizes.piece)
  start = Scanner(compiled, language)
  with Shared = Relay { likely: start.likely_place(compiled), scanner: start } {
    cores.each(min(cores.count(), piece_count), _ => {
      var counter = Counter(compiled)
      loop {
        (number, likely) = Shared.claim_piece()
        if number >= piece_count { break }
        Shared.hand_in(number, task.guess_and_read(number, likely, edit counter))
        task.join_ready_pieces(edit counter)
      }
    })

    Shared.final_scanner().finish(compiled)
  }
}

fn Task.read_piece(self, number: Size, edit counter: Counter, edit scanner: Scanner) {
  start = number * @sizes.piece
  counter.read(@language, @file, start, min(start + @sizes.piece, @size), edit scanner)
}

fn Task.guess_and_read(self, number: Size, likely: Place, edit counter: Counter) -> Piece {
  start = number * @sizes.piece
  var scout = Scanner.at(@compiled, likely)
  if start > 0 {
    line_start = counter.next_line_start(@file, max(start - @sizes.run_up, 0), start)
    counter.read(@language, @file, line_start, start, edit scout)
  }

  from = scout.place(@compiled) else return :unread
  var scanner = Scanner.at(@compiled, from)
  @read_piece(number, edit counter, edit scanner)
  :guessed(from, scanner)
}

fn Task.join_ready_pieces(self, edit counter: Counter) {
  loop {
    (lent, number, piece) = take Shared.borrow_scanner() else return
    var scanner = lent
    if piece is :guessed(from, later) and scanner.place(@compiled) == from {
      scanner.continue_with(later)
    } else {
      @read_piece(number, edit counter, edit scanner)
    }

    likely = scanner.likely_place(@compiled)
    Shared.return_scanner(scanner, likely)
  }
}
