// Reads files on one core, with buffers and tables that last from one file to the next.
import io
import system { Disk, OpenFile }
import ./compiled { Compiled }
import ./machine { Machine }
import ./scanner { Scan, Scanner }
import ./sieve { Symbol }

const chunk_size = 64 * 1024
const byte_order_mark = "\u{feff}"

pub type Counter {
  machines: Map<Size, Machine> = Map(),  // There's one for each language that has been met.
  buffer: List<u8> = [],
  symbols: List<Symbol> = [],
}

pub fn Counter.new() -> Counter { Counter {} }

// Passes the scanner the next part of a file of this language.
fn Counter.add(edit self, compiled: Compiled, language: Size, chunk: [u8], edit scanner: Scanner) {
  edit machine = @machines.get_or_insert_by(language, () => Machine(compiled, language))
  @symbols.clear()
  machine.sieve.sift(chunk, edit @symbols)
  machine.run(compiled, @symbols, edit scanner)
}

// Reads anything in order, or standard input if there's no path.
pub fn Counter.scan_path(edit self, compiled: Compiled, language: Size, path: Path?) -> Scan {
  var input = io.reader_or_stdin(path), scanner = Scanner(compiled, language)
  _ = input.fill(byte_order_mark.size)
  if input.buffered().starts_with(byte_order_mark) { input.skip(byte_order_mark.size) }

  while input.fill(1) > 0 {
    chunk = input.buffered().first_items(chunk_size)
    @add(compiled, language, chunk, edit scanner)
    input.skip(chunk.size)
  }

  scanner.finish(compiled)
}

// Reads an open file in as few calls as it can. Returns none if that fails, or the size was wrong,
// and leaves it to `scan_path` to find out why.
pub fn Counter.scan_whole(
  edit self,
  compiled: Compiled,
  language: Size,
  file: OpenFile,
  size: Size,
) -> Scan? {
  var buffer = replace(edit @buffer, []), scanner = Scanner(compiled, language)
  buffer.grow_to(chunk_size, 0)

  // Some of the system's own files have text, though their size is 0.
  if size == 0 and Disk.read_at(file, 0, edit buffer) != :ok(0) { return none }

  for at in 0..size by chunk_size {
    edit chunk = buffer[..min(size - at, chunk_size)]
    if Disk.read_at(file, at, edit chunk) != :ok(chunk.size) { return none }
    start = if at == 0 and chunk.starts_with(byte_order_mark) { byte_order_mark.size } else { 0 }
    @add(compiled, language, chunk[start..], edit scanner)
  }

  @buffer = buffer
  scanner.finish(compiled)
}
