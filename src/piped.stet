// Counts standard input when it can only be read in order. The pipe is the slowest part, so cores
// take turns at it, and each deals with its own block while the next one reads.
import cores
import io
import system { FsError, Stdin }
import tasks
import ./compiled { Compiled }
import ./counter
import ./machine { Machine }
import ./scanner { Scan, Scanner }
import ./sieve { Symbol }

// Asking for more than 64 KB also makes the runtime enlarge the pipe.
const usual_block_size = 128 * 1024

// One can read while another sifts and a third runs its machine.
const max_cores = 3

type Pipe = free | being_read | ended

type Turns {
  changed: tasks.Notify,
  pipe: Pipe = :free,
  blocks_read: Size = 0,
  blocks_scanned: Size = 0,
  scanner: Scanner?,  // It's none while a core has it.
}

type ReadTurn = read(block_number: Size) | stop

fn Turns.start_reading(edit self) -> ReadTurn? {
  match @pipe {
    :being_read => none
    :ended => :stop
    :free => {
      @pipe = :being_read
      :read(@blocks_read)
    }
  }
}

fn Turns.stop_reading(edit self, has_ended: Bool) {
  @pipe = if has_ended { :ended } else { :free }
  @blocks_read += 1
  @changed.wake_all()
}

fn Turns.borrow_scanner(edit self, block_number: Size) -> Scanner? {
  claim if result is not none { block_number == @blocks_scanned and @scanner is none }

  if block_number == @blocks_scanned { @scanner.take() } else { none }
}

fn Turns.return_scanner(edit self, take scanner: Scanner) {
  @scanner = scanner
  @blocks_scanned += 1
  @changed.wake_all()
}

fn Turns.final_scanner(edit self) -> Scanner { @scanner.take() else panic("every core is done") }

locked port Shared = Turns {
  start_reading,
  stop_reading,
  borrow_scanner,
  return_scanner,
  final_scanner,
}

pub fn scan(compiled: Compiled, language: Size, block_size: Size = usual_block_size) -> Scan {
  require block_size >= counter.byte_order_mark.size

  changed = tasks.Notify.new()
  with Shared = Turns { changed, scanner: Scanner(compiled, language) } {
    cores.each(
      min(cores.count(), max_cores),
      _ => take_turns(compiled, language, block_size, changed),
    )
    Shared.final_scanner().finish(compiled)
  }
}

// A wait only fails when another core has, which ends the whole scan.
fn take_turns(compiled: Compiled, language: Size, block_size: Size, changed: tasks.Notify) {
  var machine = Machine(compiled, language), block = List<u8>(), symbols = List<Symbol>()
  while changed.wait_for_item(() => Shared.start_reading()) is :ok(:read(number)) {
    block.grow_to(block_size, 0)
    fill(edit block)
    if number == 0 and counter.has_utf16_mark(block) {
      // The pipe is read to its end, so that its writer isn't cut off.
      while block.size == block_size { fill(edit block) }
      fail counter.Utf16 {}
    }

    Shared.stop_reading(has_ended: block.size < block_size)

    symbols.clear()
    text = counter.without_mark(block, number == 0)
    machine.sieve.sift(text, edit symbols)

    :ok(lent) = take changed.wait_for_item(() => Shared.borrow_scanner(number)) else return
    var scanner = lent
    machine.read(symbols, proof_only(text), edit scanner)
    Shared.return_scanner(scanner)
  }
}

// Shortens the block only if the input ends.
fn fill(edit block: List<u8>) {
  var size: Size = 0
  while size < block.size {
    match Stdin.read_into(edit block[size..]) {
      :ok(count) => size += count
      :closed => block.truncate(size)
      :failed(reason) => fail stdin_error(reason)
      :canceled => fail stdin_error(:canceled)
      :timed_out | :malformed => fail stdin_error(:other)
    }
  }
}

fn stdin_error(reason: FsError) -> io.Error { io.Error { path: io.stdin().name, reason } }
