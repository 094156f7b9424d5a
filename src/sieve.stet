// Boils text down to the few bytes that can change a count, 64 bytes at a time.
//
// The bytes that are kept are the line feeds and whatever may be part of a marker. Each becomes a
// symbol, which also says what kind of gap came before it. A scanner that's given the symbols
// spelled out gets the same result as from the text.
//
// Keeping a byte too many is harmless. So the filters can be rough, and a chunk needs nothing from
// its neighbors, since it keeps whatever at its edges could be part of a marker.
import masks
import cpu/filters
import cpu/simd
import cpu/simd512
import ./alphabet { Alphabet, plain_blank, unmarked_byte }
import ./compiled { Compiled }

// This is the class of a kept byte times `gap_kinds`, plus the kind of its gap.
pub type Symbol = u16

const gap_kinds = 3
const no_gap: u8 = 0
const blank_gap: u8 = 1
const visible_gap: u8 = 2

// No marker can take this in, since none has a CR or begins with a space.
const blank_spelling = "\r "

// The bits of the filter. Pairs of bytes are dealt among several, so that fewer others match.
const is_whole_marker: u8 = 1
const opening_pair_bits: [u8; 4] = [2, 4, 8, 16]
const later_pair_bits: [u8; 3] = [32, 64, 128]
const starts_marker: u8 = 31

type Row = [u8; 64]

pub type Sieve {
  // The bits that a byte has in `first`, and the next one has in `second`, say what the pair may
  // be. These are indexed by a byte's low 7 and 6 bits.
  first: [u8; 128] = [0; 128],
  second: Row = [is_whole_marker; 64],
  alphabet: Alphabet,
}

// Makes the sieve for files of one language, which also serves every language that it leads to.
pub fn Sieve.new(compiled: Compiled, language: Size) -> Sieve {
  markers = compiled.markers_within(language)
  var sieve = Sieve { alphabet: Alphabet() }

  // An escape passes over CRs, so any that follow a marker are kept as if they were part of it.
  var opening_pairs = List<(u8, u8)>(), later_pairs: List<(u8, u8)> = [('\r', '\r')]
  for marker in markers {
    sieve.alphabet.add(marker)
    if marker.size == 1 {
      sieve.first[marker[0] & 127] |= is_whole_marker
    } else {
      opening_pairs.push((marker[0], marker[1]))
    }

    for at in 1..marker.size { later_pairs.push((marker[at], marker.get(at + 1) else '\r')) }
    if marker.size == 1 { later_pairs.push((marker[0], '\r')) }
  }

  sieve.add_pairs(opening_pairs, opening_pair_bits)
  sieve.add_pairs(later_pairs, later_pair_bits)
  sieve
}

// Pairs that end in the same byte share a bit. The first ending keeps its bit to itself, since
// among the later pairs that's CR, which can follow so many bytes.
fn Sieve.add_pairs(edit self, pairs: [(u8, u8)], bits: [u8]) {
  var endings = List<u8>()
  for (byte, next) in pairs {
    endings.push_unique(next)
    number = endings.find_or_end(next)
    bit = bits[if number == 0 { 0 } else { 1 + (number - 1) % (bits.size - 1) }]
    @first[byte & 127] |= bit
    @second[next & 63] |= bit
  }
}

pub fn Sieve.symbol_count(self) -> Size { @alphabet.size() * gap_kinds }

pub spec fn Sieve.spelled(self, symbols: [Symbol]) -> [u8] {
  symbols.flat_map(symbol => @spelling(symbol))
}

// It's empty for a number that isn't a symbol.
pub spec fn Sieve.spelling(self, symbol: Symbol) -> [u8] {
  claim if symbol < @symbol_count() {
    result.size > 0 and result.count_of('\n') == if result.last() == '\n' { 1 } else { 0 }
  } else {
    result.size == 0
  }

  (class, gap) = (symbol / gap_kinds, symbol % gap_kinds)
  example = @alphabet.examples.get(class) else return []
  (if gap == blank_gap { ['\r', ' '] } else if gap == visible_gap { [unmarked_byte] } else { [] })
    + if class == plain_blank { ['\r', ' '] } else { [example] }
}

// Returns a text that means the same as the one that the symbols came from.
pub fn Sieve.spell(self, symbols: [Symbol]) -> List<u8> {
  claim result == @spelled(symbols)

  var text = List<u8>()
  for at, symbol in symbols {
    invariant text == @spelled(symbols[..at])

    (class, gap) = (symbol / gap_kinds, symbol % gap_kinds)
    if gap == blank_gap { text.extend(blank_spelling) }
    if gap == visible_gap { text.push(unmarked_byte) }
    if class == plain_blank {
      text.extend(blank_spelling)
    } else {
      text.push(@alphabet.examples[class])
    }
  }

  text
}

// How many bytes are kept before they're turned into symbols together.
const batch_size = 1024

// Marking a row and then keeping its bytes is a long chain of steps, and the processor overlaps
// more rows if each half has a loop of its own.
const rows_at_once = 16
const batch_room = batch_size + 64 * (rows_at_once + 1)

// Adds a chunk's symbols to the list.
pub simd fn Sieve.sift(self, chunk: [u8], edit symbols: List<Symbol>) {
  simd512.enable()
  tests = Tests { low: row_at(@first, 0), high: row_at(@first, 64), second: @second }
  var bytes = [u8(0); batch_room], gaps = [u8(0); batch_room]
  var marks = [u64(0); rows_at_once], carry = Carry {}, at: Size = 0
  while at < chunk.size {
    var count: Size = 0
    while count <= batch_size and at + 65 <= chunk.size {
      rows = min((chunk.size - at - 1) / 64, rows_at_once)
      text = chunk[at..at + 64 * rows + 1]
      for i in 0..rows {
        marks[i] = tests.mark(row_at(text, 64 * i), row_at(text, 64 * i + 1), edit carry)
      }

      for i in 0..rows {
        count = keep(row_at(text, 64 * i), marks[i], edit carry, edit bytes, edit gaps, count)
      }

      at += 64 * rows
    }

    if count <= batch_size {
      var padded = [u8(0); 65]
      rest = chunk[at..]
      padded[..rest.size].copy_from(rest)
      row = row_at(padded, 0)

      // The last byte is always kept, since it may start a marker, and no gap must be lost.
      last = u64(1) << (rest.size - 1)
      kept = (tests.mark(row, row_at(padded, 1), edit carry) & (last - 1)) | last
      count = keep(row, kept, edit carry, edit bytes, edit gaps, count)
      at = chunk.size
    }

    @add_symbols(bytes, gaps, count, edit symbols)
  }
}

inline fn row_at(bytes: [u8], at: Size) -> Row {
  require at + 64 <= bytes.size

  var row: Row = [0; 64]
  for k in 0..64 { row[k] = bytes[at + k] }
  row
}

// Looks up the low 7 bits of each byte, in a table that's held in two rows.
inline fn look_up(low: Row, high: Row, bytes: Row) -> Row {
  var found: Row = [0; 64]
  for k in 0..64 {
    found[k] = if (bytes[k] & 64) == 0 { low[bytes[k] & 63] } else { high[bytes[k] & 63] }
  }

  found
}

// The filters, as rows that can stay in registers.
type Tests { low: Row, high: Row, second: Row }

// What a row needs to know about the one before it. Each is 0 or 1.
type Carry { in_marker: u64 = 1, was_kept: u64 = 1, gap_is_visible: u64 = 0 }

// Returns a mask of the bytes to keep. `next` is the row that begins one byte later.
inline fn Tests.mark(self, row: Row, next: Row, edit carry: Carry) -> u64 {
  first = look_up(@low, @high, row)
  var pair: Row = [0; 64]
  for k in 0..64 { pair[k] = first[k] & @second[next[k] & 63] }
  starts = masks.bitmask_x64(k => (pair[k] & starts_marker) != 0) | carry.in_marker
  links = masks.bitmask_x64(k => pair[k] > is_whole_marker)

  // Adding a bit to a run of ones flips the rest of that run, and the zero that follows it.
  marked = ((links +% (starts & links)) ^ links) | starts
  carry.in_marker = (marked & links) >> 63
  marked | masks.bitmask_x64(k => row[k] == '\n')
}

// Each whitespace byte is at the position of its own low 4 bits, in each 16 bytes.
const whitespace: Row = whitespace_row()

fn whitespace_row() -> Row {
  var row: Row = [0; 64]
  for start in 0..64 by 16 {
    for byte in " \t\n\u{b}\u{c}\r".bytes { row[start + (byte & 15)] = byte }
  }

  row
}

// Stores the bytes that `kept` selects, and their gaps, from `count` on. Returns the new count.
inline fn keep(
  row: Row,
  kept: u64,
  edit carry: Carry,
  edit bytes: [u8],
  edit gaps: [u8],
  count: Size,
) -> Size {
  require count + 64 <= bytes.size, count + 64 <= gaps.size

  nearest_blank = simd.shuffle_u8x64(whitespace, row)
  dropped = ~kept
  visible = masks.bitmask_x64(k => nearest_blank[k] != row[k]) & dropped
  after_gap = ~((kept <<% 1) | carry.was_kept)
  carry.was_kept = kept >> 63

  // A visible byte in a gap makes the sum carry into the kept byte that ends it.
  after_visible = dropped +% visible +% carry.gap_is_visible
  carry.gap_is_visible = (visible | (dropped & ~after_visible)) >> 63

  var gap: Row = [0; 64]
  for k in 0..64 {
    gap[k] = if ((after_gap >> k) & 1) != 0 { blank_gap } else { no_gap }
  }

  for k in 0..64 {
    gap[k] = if ((after_visible >> k) & 1) != 0 { visible_gap } else { gap[k] }
  }

  _ = filters.append_selected_u8(gap, kept, edit gaps, count)
  filters.append_selected_u8(row, kept, edit bytes, count)
}

// Works in whole rows, and then drops what was made from the bytes past `count`.
inline fn Sieve.add_symbols(
  self,
  bytes: [u8],
  gaps: [u8],
  count: Size,
  edit symbols: List<Symbol>,
) {
  end = symbols.size + count
  for at in 0..count by 64 {
    (row, gap) = (row_at(bytes, at), row_at(gaps, at))
    ascii = look_up(row_at(@alphabet.classes, 0), row_at(@alphabet.classes, 64), row)
    other = look_up(row_at(@alphabet.classes, 128), row_at(@alphabet.classes, 192), row)
    var class: Row = [0; 64], made = [Symbol(0); 64]
    for k in 0..64 {
      class[k] = if row[k] < 128 { ascii[k] } else { other[k] }
    }

    for k in 0..64 { made[k] = u16(class[k]) * gap_kinds + gap[k] }
    symbols.extend(made)
  }

  symbols.truncate(end)
}
