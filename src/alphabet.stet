// Sorts bytes into the few classes that a set of markers can tell apart.

// Each byte that's in some marker has a class of its own, as do CR and LF. The rest share these.
pub const plain_visible: u8 = 0
pub const plain_blank: u8 = 1

// Markers are UTF-8, so none has this byte.
pub const unmarked_byte: u8 = 0xff

pub type Alphabet {
  pub readonly classes: [u8; 256] = [plain_visible; 256],

  // There's one for each class. The space stands for `plain_blank` even if a marker has one.
  pub readonly examples: List<u8> = [unmarked_byte, ' '],
}

pub fn Alphabet.new(markers: [Text]) -> Alphabet {
  var alphabet = Alphabet {}
  for byte in " \t\u{b}\u{c}".bytes { alphabet.classes[byte] = plain_blank }
  alphabet.add("\n\r")
  for marker in markers { alphabet.add(marker) }
  alphabet
}

fn Alphabet.add(edit self, text: Str) {
  for byte in text.bytes {
    if @classes[byte] > plain_blank { continue }
    @classes[byte] = u8(@examples.size)  // UTF-8 leaves 13 bytes unused, so this fits.
    @examples.push(byte)
  }
}

pub fn Alphabet.size(self) -> Size { @examples.size }
