import io
import random
import system { Disk, FakeDisk, Fs, FsError }
import unix { FileControl, FileInfo }
import ./description
import ./generated { Inventor }

with Fs, Disk, FileInfo, FileControl = FakeDisk.new()

fn scan_in_pieces(compiled: Compiled, text: [u8], sizes: Sizes) -> Scan {
  Fs.files["file"] = text
  scan(compiled, 0, io.open("file").handle, text.size, sizes)
}

fn scan_plainly(compiled: Compiled, text: [u8]) -> Scan {
  var plain = Scanner(compiled, 0)
  plain.add(compiled, text)
  plain.finish(compiled)
}

fn sample() -> Compiled {
  Compiled(description.parse("language A\nblock_comment (* *) nested\nstring ' '\nembed A < >"))
}

test "pieces add up to the whole file, wherever they're cut" (seed: u64) {
  var inventor = Inventor { rng: random.new(seed) }
  compiled = Compiled(inventor.languages())
  text = inventor.long_file(1 + inventor.rng.below(12))
  sizes = Sizes { piece: 3 + inventor.rng.below(200), run_up: inventor.rng.below(100) }
  expect scan_in_pieces(compiled, text, sizes) == scan_plainly(compiled, text)
}

test "cores that work at once join the pieces in order" {
  compiled = sample()
  text = "<\na\n'\n(*\n'\n<>\n<\n(*\n(*\n*)\nb\n"
  Fs.files["file"] = text.bytes
  file = io.open("file")
  simulate(() => {
    // The disk may fail, but there's never a wrong count.
    found = scan(compiled, 0, file.handle, text.size, Sizes { piece: 5, run_up: 3 }) catch _ {
      return
    }

    expect found == scan_plainly(compiled, text)
  })
}

test "only the first piece can have a byte-order mark" {
  counts = scan_in_pieces(sample(), "\u{feff}\n\u{feff}\n", Sizes { piece: 4 }).by_language[0]
  expect (counts.blank, counts.code) == (1, 1)
}

test "only the first piece can mark a file as UTF-16" {
  mark: [u8; 2] = each([0xff, 0xfe], [0xfe, 0xff])
  sizes = Sizes { piece: 3, run_up: each(0, 3, 9) }
  later = concat(["ab\n", mark, "\n", mark, "\n"])
  simulate(only: [], () => {
    expect scan_in_pieces(sample(), later, sizes).by_language[0].code == 3
    expect scan_in_pieces(sample(), later[3..], sizes) fails counter.Utf16 {}
  })
}

test "a file that has become shorter fails" {
  Fs.files["file"] = "a\nb\n".bytes
  expect scan(sample(), 0, io.open("file").handle, 9, Sizes { piece: 3 }) fails FsError.busy
}
