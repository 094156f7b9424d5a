// Sorts bytes into the few classes that a set of markers can tell apart.
import ./syntax { unmarked_byte }

// Each byte that's in some marker has a class of its own, as do CR and LF. The rest share these.
pub const plain_visible: u8 = 0
pub const plain_blank: u8 = 1

pub type Alphabet {
  pub readonly classes: [u8; 256] = [plain_visible; 256],

  // There's one for each class. The space stands for `plain_blank` even if a marker has one.
  pub readonly examples: List<u8> = [unmarked_byte, ' '],
}
  claim 2 <= @examples.size <= 256 and @examples[plain_visible] == unmarked_byte
  claim @examples[plain_blank] == ' '
  claim every byte: u8 {
    class = @classes[byte]
    class < @examples.size
      and (class <= plain_blank or @examples[class] == byte)
      and (class > plain_blank or (class == plain_blank) == syntax.is_whitespace(byte))
  }

// True if no other byte is in this one's class.
pub spec fn Alphabet.singles_out(self, byte: u8) -> Bool { @classes[byte] > plain_blank }

pub spec fn Alphabet.covers(self, text: [u8]) -> Bool {
  every byte in text { @singles_out(byte) }
}

pub fn Alphabet.new() -> Alphabet {
  claim result.singles_out('\n') and result.singles_out('\r')

  var alphabet = Alphabet {}
  for byte in u8('\t')..='\r' { alphabet.classes[byte] = plain_blank }
  alphabet.classes[' '] = plain_blank
  alphabet.add("\n\r")
  alphabet
}

pub fn Alphabet.add(edit self, marker: Str) {
  claim @covers(marker.bytes)
  claim every byte: u8 {
    if (old self).singles_out(byte) { @singles_out(byte) }
  }

  for byte in marker.bytes { @add_byte(byte) }
}

fn Alphabet.add_byte(edit self, byte: u8) {
  claim every each: u8 {
    @singles_out(each) == (each == byte or (old self).singles_out(each))
  }

  if @classes[byte] > plain_blank { return }
  @classes[byte] = u8(@examples.size)  // UTF-8 leaves 13 bytes unused, so this fits.
  @examples.push(byte)
}

pub fn Alphabet.size(self) -> Size { @examples.size }
