// Reads files on one core, with buffers and tables that last from one file to the next.
import io
import system { Disk, FsError, OpenFile }
import ./compiled { Compiled }
import ./machine { Machine }
import ./scanner { Scan, Scanner, file_goes_on, reads_add_up }
import ./sieve { Symbol }

const chunk_size = 64 * 1024
pub const byte_order_mark = "\u{feff}"

// The failure of an input that's marked as UTF-16, whose counts would be wrong.
pub data Utf16 {}

pub fn has_utf16_mark(start: [u8]) -> Bool { start is [0xff, 0xfe, ..] | [0xfe, 0xff, ..] }

pub type Counter { machines: Machines, buffer: List<u8> = [] }

// Has a machine for each language that has been met.
type Machines { compiled: read Compiled, all: List<Machine> = [], symbols: List<Symbol> = [] }
  claim every machine in @all { machine.compiled == @compiled }

pub fn Counter.new(compiled: Compiled) -> Counter {
  claim result.compiled() == compiled

  Counter { machines: Machines { compiled } }
}

pub spec fn Counter.compiled(self) -> Compiled { @machines.compiled }

// Passes the scanner the next part of a file of this language.
fn Machines.add(edit self, language: Size, chunk: [u8], edit scanner: Scanner) {
  claim @compiled == old @compiled
  claim if (old scanner).is_within(@compiled, language) {
    scanner.has_read(old scanner, @compiled, chunk) and scanner.is_within(@compiled, language)
  }

  at = @all.find_where(machine => machine.language == language) else @all.size
  if at == @all.size { @all.push(Machine(@compiled, language)) }
  edit machine = @all[at]
  @symbols.clear()
  machine.sieve.sift(chunk, edit @symbols)
  machine.read(@symbols, proof_only(chunk), edit scanner)
}

// The text in a range of a file, which leaves out a byte-order mark at the file's start.
pub spec fn text_in(contents: [u8], start: Int, end: Int) -> [u8] {
  if not (0 <= start <= end <= contents.size) { return [] }
  has_mark = start == 0 and byte_order_mark.bytes.is_prefix_of(contents[..end])
  contents[if has_mark { byte_order_mark.size } else { start }..end]
}

pub spec fn text_of(contents: [u8]) -> [u8] { text_in(contents, 0, contents.size) }

pub spec fn is_marked_as_utf16(contents: [u8]) -> Bool {
  contents.size >= 2 and (contents[0], contents[1]) is (0xff, 0xfe) | (0xfe, 0xff)
}

// True if each read at an offset so far gave what `contents` has there.
pub spec fn disk_holds(contents: [u8]) -> Bool {
  every Disk.read_at(_, at, into) returned answer {
    if answer is :ok(count) {
      every i in 0..count { contents.get(at + i) is some(byte) and into.get(i) == byte }
    }
  }
}

pub fn without_mark(chunk: [u8], starts_file: Bool) -> [u8] {
  if starts_file { chunk.strip_prefix(byte_order_mark) else chunk } else { chunk }
}

// Reads anything in order, or standard input if there's no file.
pub fn Counter.scan_in_order(edit self, language: Size, file: read io.File?) -> Scan {
  // Whatever the counter has read before, the scan is right if nothing changes the file meanwhile.
  claim @compiled() == (old self).compiled()
  claim every contents: List<u8> {
    if succeeds and file is some(opened) and io.holds(opened.name, contents) {
      not is_marked_as_utf16(contents) and result.is_of(@compiled(), language, text_of(contents))
    }
  }

  // No other file is refused.
  claim every contents: List<u8> {
    if fails Utf16 and file is some(opened) and io.holds(opened.name, contents) {
      is_marked_as_utf16(contents)
    }
  }

  var input = if file is some(opened) { opened.reader() } else { io.stdin() }
  var scanner = Scanner(@machines.compiled, language)
  _ = input.fill(byte_order_mark.size)
  if has_utf16_mark(input.buffered()) {
    // A pipe has no size. It's read to its end, so that its writer isn't cut off.
    while input.size() is none and input.fill(1) > 0 { input.skip(input.buffered().size) }
    fail Utf16 {}
  }

  if input.buffered().starts_with(byte_order_mark) { input.skip(byte_order_mark.size) }

  spec start = input.position()
  spec name = input.name
  while input.fill(1) > 0 {
    invariant @compiled() == (old self).compiled() and scanner.is_within(@compiled(), language)
    invariant input.name == name and input.end == system.no_limit and start <= input.position()
    invariant every contents: List<u8> {
      if io.holds(name, contents) {
        input.position() <= contents.size
          and contents[start..] == text_of(contents)
          and scanner.has_read_file(@compiled(), language, contents[start..input.position()])
      }
    }

    chunk = input.buffered().first_items(chunk_size)
    spec before = scanner
    spec at = input.position()
    @machines.add(language, chunk, edit scanner)
    prove every contents: List<u8> {
      if io.holds(name, contents) {
        scanner.has_read_file(@compiled(), language, contents[start..at + chunk.size])
      }
    } by {
      if io.holds(name, contents) {
        prove contents[start..at + chunk.size] == contents[start..at] + chunk
        file_goes_on(before, scanner, @compiled(), language, contents[start..at], chunk)
      }
    }

    input.skip(chunk.size)
  }

  scanner.finish(@machines.compiled)
}

// Fills the start of the buffer, and fails as a Reader does if the file has become too short.
fn Counter.fill(edit self, file: OpenFile, at: Size, size: Size) {
  claim identical(@machines, old @machines)
  claim every contents: List<u8> {
    if succeeds and size > 0 and disk_holds(contents) {
      at + size <= contents.size
        and size <= @buffer.size
        and @buffer[..size] == contents[at..at + size]
    }
  }

  @buffer.grow_to(size, 0)
  match Disk.read_at(file, at, edit @buffer[..size]) {
    :ok(count) => if count < size { fail FsError.busy }
    :failed(reason) => fail reason
  }
}

// Passes the scanner a range of a file's bytes. Fails if the range has the mark of a UTF-16 file.
pub fn Counter.read(
  edit self,
  language: Size,
  file: OpenFile,
  start: Size,
  end: Size,
  edit scanner: Scanner,
) {
  claim @compiled() == (old self).compiled()
  claim every contents: List<u8> {
    if succeeds and disk_holds(contents) and (old scanner).is_within(@compiled(), language) {
      (start >= end or end <= contents.size)
        and scanner.has_read(old scanner, @compiled(), text_in(contents, start, end))
        and scanner.is_within(@compiled(), language)
    }
  }

  claim every contents: List<u8> {
    if succeeds and disk_holds(contents) and start == 0 and end >= 2 {
      not is_marked_as_utf16(contents)
    }
  }

  claim every contents: List<u8> {
    if fails Utf16 and disk_holds(contents) { is_marked_as_utf16(contents) }
  }

  var at = start
  while at < end {
    invariant @compiled() == (old self).compiled() and start <= at <= max(start, end)
    invariant at == start or at == end or at >= chunk_size
    invariant every contents: List<u8> {
      if disk_holds(contents) and (old scanner).is_within(@compiled(), language) {
        (at == start or at <= contents.size)
          and scanner.has_read(old scanner, @compiled(), text_in(contents, start, at))
          and scanner.is_within(@compiled(), language)
      }
    }

    invariant every contents: List<u8> {
      if disk_holds(contents) and start == 0 and at >= 2 { not is_marked_as_utf16(contents) }
    }

    size = min(end - at, chunk_size)
    @fill(file, at, size)
    if at == 0 and has_utf16_mark(@buffer[..size]) { fail Utf16 {} }
    chunk = without_mark(@buffer[..size], at == 0)
    spec before = scanner
    @machines.add(language, chunk, edit scanner)
    prove every contents: List<u8> {
      if disk_holds(contents) and (old scanner).is_within(@compiled(), language) {
        scanner.has_read(old scanner, @compiled(), text_in(contents, start, at + size))
      }
    } by {
      if disk_holds(contents) and (old scanner).is_within(@compiled(), language) {
        prove chunk == text_in(contents, at, at + size)
        ranges_add_up(contents, start, at, at + size)
        reads_add_up(old scanner, before, scanner, @compiled(), text_in(contents, start, at), chunk)
      }
    }

    at += size
  }
}

// A file can be cut anywhere but in its byte-order mark.
pub proof fn ranges_add_up(contents: [u8], start: Int, cut: Int, end: Int) {
  require 0 <= start <= cut <= end <= contents.size
    and (cut == start or cut >= byte_order_mark.size)
  claim text_in(contents, start, cut) + text_in(contents, cut, end) == text_in(contents, start, end)
}

// Returns the position after the first line feed in a range, or its start if it has none.
pub fn Counter.next_line_start(edit self, file: OpenFile, start: Size, end: Size) -> Size {
  claim @compiled() == (old self).compiled()

  @fill(file, start, end - start)
  start + (@buffer[..end - start].find('\n').map(at => at + 1) else 0)
}

// Reads an open file in as few calls as it can. Returns none if that fails, the size was wrong or
// the file is UTF-16, and leaves it to `scan_in_order` to find out why.
pub fn Counter.scan_whole(edit self, language: Size, file: OpenFile, size: Size) -> Scan? {
  // Whatever the counter has read before, the scan is right if nothing changes the file meanwhile.
  claim @compiled() == (old self).compiled()
  claim every contents: List<u8> {
    if result is some(scan) and contents.size == size and disk_holds(contents) {
      not is_marked_as_utf16(contents) and scan.is_of(@compiled(), language, text_of(contents))
    }
  }

  // Some of the system's own files have text, though their size is 0.
  var first_byte = [u8(0)]
  if size == 0 and Disk.read_at(file, 0, edit first_byte) != :ok(0) { return none }

  var scanner = Scanner(@machines.compiled, language)
  @read(language, file, 0, size, edit scanner) catch _ { return none }
  scanner.finish(@machines.compiled)
}
