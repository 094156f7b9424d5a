import random
import system { FakeDisk, Fs }
import unix { FileControl, FileInfo }
import ./description
import ./generated { Inventor }
import ./model

with Fs, Disk, FileInfo, FileControl = FakeDisk.new()

// Unlike the claims, this covers the line that each warning names.
test "one counter reads files of several languages as the model reads each alone" (seed: u64) {
  var inventor = Inventor { rng: random.new(seed) }
  languages = inventor.languages()
  compiled = Compiled(languages)
  var counter = Counter(compiled)
  for _ in 0..6 {
    language = inventor.rng.below(languages.size)
    text = inventor.long_file(inventor.rng.below(4))
    Fs.files["file"] = concat([byte_order_mark.repeat(inventor.rng.below(2)), text])
    expected = model.scan(languages, language, text)
    file = io.open("file")
    expect counter.scan_whole(language, file.handle, file.size()) == expected
    expect counter.scan_in_order(language, file) == expected

    // A file that's refused leaves nothing behind for the next.
    Fs.files["marked"] = concat([[0xff, 0xfe], text])
    expect counter.scan_whole(language, io.open("marked").handle, text.size + 2) is none
    expect counter.scan_in_order(language, io.open("marked")) fails Utf16 {}
  }
}

test "a file that's shorter than its size, or has text though its size is 0, gets no quick count" {
  compiled = Compiled(description.parse("language A"))
  var counter = Counter(compiled)
  Fs.files["file"] = "a\nb\n".bytes
  expect counter.scan_whole(0, io.open("file").handle, each(0, 5, 4096)) is none
}
