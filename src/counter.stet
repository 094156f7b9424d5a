// Reads files on one core, with buffers and tables that last from one file to the next.
import io
import system { Disk, FsError, OpenFile }
import ./compiled { Compiled }
import ./machine { Machine }
import ./scanner { Scan, Scanner }
import ./sieve { Symbol }

const chunk_size = 64 * 1024
pub const byte_order_mark = "\u{feff}"

pub type Counter { machines: Machines, buffer: List<u8> = [] }

// Has a machine for each language that has been met.
type Machines { compiled: read Compiled, all: List<Machine> = [], symbols: List<Symbol> = [] }

pub fn Counter.new(compiled: Compiled) -> Counter { Counter { machines: Machines { compiled } } }

// Passes the scanner the next part of a file of this language.
fn Machines.add(edit self, language: Size, chunk: [u8], edit scanner: Scanner) {
  at = @all.find_where(machine => machine.language == language) else @all.size
  if at == @all.size { @all.push(Machine(@compiled, language)) }
  edit machine = @all[at]
  @symbols.clear()
  machine.sieve.sift(chunk, edit @symbols)
  machine.run(@symbols, edit scanner)
}

pub fn without_mark(chunk: [u8], starts_file: Bool) -> [u8] {
  if starts_file { chunk.strip_prefix(byte_order_mark) else chunk } else { chunk }
}

// Reads anything in order, or standard input if there's no path.
pub fn Counter.scan_path(edit self, language: Size, path: Path?) -> Scan {
  var input = io.reader_or_stdin(path), scanner = Scanner(@machines.compiled, language)
  _ = input.fill(byte_order_mark.size)
  if input.buffered().starts_with(byte_order_mark) { input.skip(byte_order_mark.size) }

  while input.fill(1) > 0 {
    chunk = input.buffered().first_items(chunk_size)
    @machines.add(language, chunk, edit scanner)
    input.skip(chunk.size)
  }

  scanner.finish(@machines.compiled)
}

// Fills the start of the buffer, and fails as a Reader does if the file has become too short.
fn Counter.fill(edit self, file: OpenFile, at: Size, size: Size) {
  @buffer.grow_to(size, 0)
  match Disk.read_at(file, at, edit @buffer[..size]) {
    :ok(count) => if count < size { fail FsError.busy }
    :failed(reason) => fail reason
  }
}

// Passes the scanner a range of a file's bytes.
pub fn Counter.read(
  edit self,
  language: Size,
  file: OpenFile,
  start: Size,
  end: Size,
  edit scanner: Scanner,
) {
  for at in start..end by chunk_size {
    size = min(end - at, chunk_size)
    @fill(file, at, size)
    @machines.add(language, without_mark(@buffer[..size], at == 0), edit scanner)
  }
}

// Returns the position after the first line feed in a range, or its start if it has none.
pub fn Counter.next_line_start(edit self, file: OpenFile, start: Size, end: Size) -> Size {
  @fill(file, start, end - start)
  start + (@buffer[..end - start].find('\n').map(at => at + 1) else 0)
}

// Reads an open file in as few calls as it can. Returns none if that fails, or the size was wrong,
// and leaves it to `scan_path` to find out why.
pub fn Counter.scan_whole(edit self, language: Size, file: OpenFile, size: Size) -> Scan? {
  // Some of the system's own files have text, though their size is 0.
  var first_byte = [u8(0)]
  if size == 0 and Disk.read_at(file, 0, edit first_byte) != :ok(0) { return none }

  var scanner = Scanner(@machines.compiled, language)
  @read(language, file, 0, size, edit scanner) catch _ { return none }
  scanner.finish(@machines.compiled)
}
