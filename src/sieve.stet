// Boils text down to the few bytes that can change a count, 64 bytes at a time.
//
// The bytes that are kept are the line feeds and whatever may be part of a marker. Each becomes a
// symbol, which also says what kind of gap came before it. A scanner that's given the symbols
// spelled out gets the same result as from the text.
//
// Keeping a byte too many is harmless. So the filters can be rough, and a chunk needs nothing from
// its neighbors, since it keeps whatever at its edges could be part of a marker.
part sifting, proofs/sieve

import masks
import cpu/filters
import cpu/simd
import cpu/simd512
import ./alphabet { Alphabet, plain_blank }
import ./compiled { Compiled, Nest }
import ./meaning { Position, Reading, read }
import ./rulebook
import ./syntax { unmarked_byte }

// This is the class of a kept byte times `gap_kinds`, plus the kind of its gap.
pub type Symbol = u16

const gap_kinds = 3
const no_gap: u8 = 0
const blank_gap: u8 = 1
const visible_gap: u8 = 2

// No marker can take this in, since none has a CR or begins with a space.
const blank_spelling = "\r "

// The bits of the filter. Pairs of bytes are dealt among several, so that fewer others match.
const is_whole_marker: u8 = 1
const opening_pair_bits: [u8; 4] = [2, 4, 8, 16]
const later_pair_bits: [u8; 3] = [32, 64, 128]
const starts_marker: u8 = 31

type Row = [u8; 64]

pub type Sieve {
  // The bits that a byte has in `first`, and the next one has in `second`, say what the pair may
  // be. These are indexed by a byte's low 7 and 6 bits.
  first: [u8; 128] = [0; 128],
  second: Row = [is_whole_marker; 64],
  alphabet: Alphabet,
}
  claim every bits in @second { (bits & is_whole_marker) != 0 }

// Makes the sieve for files of one language, which also serves every language that it leads to.
pub fn Sieve.new(compiled: Compiled, language: Size) -> Sieve {
  claim result.suits(compiled, language)

  markers = compiled.markers_within(language)
  var sieve = Sieve { alphabet: Alphabet() }

  // An escape passes over CRs, so any that follow a marker are kept as if they were part of it.
  var opening_pairs = List<(u8, u8)>(), later_pairs: List<(u8, u8)> = [('\r', '\r')]
  for at, marker in markers {
    invariant sieve.alphabet.singles_out('\n')
      and sieve.alphabet.singles_out('\r')
      and later_pairs.has(('\r', '\r'))
    invariant every done in markers[..at] {
      sieve.knows(done.bytes) and has_pairs(done.bytes, opening_pairs, later_pairs)
    }

    sieve.add_marker(marker)
    add_pairs_of(marker, edit opening_pairs, edit later_pairs)
  }

  spec before = sieve
  sieve.add_pairs(opening_pairs, opening_pair_bits)
  spec between = sieve
  sieve.add_pairs(later_pairs, later_pair_bits)
  prove every marker in markers { sieve.catches(marker.bytes) } by {
    pairs_catch(before, between, sieve, marker.bytes, opening_pairs, later_pairs)
  }

  sieve
}

fn Sieve.add_marker(edit self, marker: Str) {
  claim @knows(marker.bytes)
  claim every byte: u8 {
    (if (old self).alphabet.singles_out(byte) { @alphabet.singles_out(byte) })
      and if (old self).is_whole(byte) { @is_whole(byte) }
  }

  @alphabet.add(marker)
  if marker.size == 1 { @first[marker[0] & 127] |= is_whole_marker }
}

fn add_pairs_of(marker: [u8], edit opening: List<(u8, u8)>, edit later: List<(u8, u8)>) {
  claim (old opening).is_prefix_of(opening) and (old later).is_prefix_of(later)
  claim has_pairs(marker, opening, later)

  if marker.size == 1 { return later.push((marker[0], '\r')) }
  opening.push((marker[0], marker[1]))
  for at in 1..marker.size { later.push((marker[at], marker.get(at + 1) else '\r')) }
}

// Pairs that end in the same byte share a bit. The first ending keeps its bit to itself, since
// among the later pairs that's CR, which can follow so many bytes.
fn Sieve.add_pairs(edit self, pairs: [(u8, u8)], bits: [u8]) {
  spec opens = every bit in bits { (bit & starts_marker) != 0 }
  proved require every bit in bits { bit > is_whole_marker }
  claim @has_more_than(old self)
  claim every (byte, next) in pairs { @links(byte, next) and (not opens or @starts(byte, next)) }

  var endings = List<u8>()
  for (byte, next) in pairs {
    endings.push_unique(next)
    number = endings.find_or_end(next)
    @add_pair(byte, next, bits[if number == 0 { 0 } else { 1 + (number - 1) % (bits.size - 1) }])
  }
}

fn Sieve.add_pair(edit self, byte: u8, next: u8, bit: u8) {
  claim @has_more_than(old self)
  claim if bit > is_whole_marker { @links(byte, next) }
  claim if (bit & starts_marker) != 0 { @starts(byte, next) }

  @first[byte & 127] |= bit
  @second[next & 63] |= bit
}

pub fn Sieve.symbol_count(self) -> Size { @alphabet.size() * gap_kinds }

pub spec fn Sieve.has_all(self, symbols: [Symbol]) -> Bool {
  every symbol in symbols { symbol < @symbol_count() }
}

pub spec fn Sieve.spelled(self, symbols: [Symbol]) -> [u8] {
  symbols.flat_map(symbol => @spelling(symbol))
}

// It's empty for a number that isn't a symbol.
pub spec fn Sieve.spelling(self, symbol: Symbol) -> [u8] {
  claim if symbol < @symbol_count() {
    result.size > 0 and result.count_of('\n') == if result.last() == '\n' { 1 } else { 0 }
  } else {
    result.size == 0
  }

  (class, gap) = (symbol / gap_kinds, symbol % gap_kinds)
  example = @alphabet.examples.get(class) else return []
  (if gap == blank_gap { ['\r', ' '] } else if gap == visible_gap { [unmarked_byte] } else { [] })
    + if class == plain_blank { ['\r', ' '] } else { [example] }
}

// Returns a text that means the same as the one that the symbols came from.
pub fn Sieve.spell(self, symbols: [Symbol]) -> List<u8> {
  claim result == @spelled(symbols)

  var text = List<u8>()
  for symbol in symbols {
    (class, gap) = (symbol / gap_kinds, symbol % gap_kinds)
    if gap == blank_gap { text.extend(blank_spelling) }
    if gap == visible_gap { text.push(unmarked_byte) }
    if class == plain_blank {
      text.extend(blank_spelling)
    } else {
      text.push(@alphabet.examples[class])
    }
  }

  text
}

// The bytes that are dropped make no difference, wherever in a file the chunk begins and ends.
pub proof fn nothing_is_lost(
  sieve: Sieve,
  compiled: Compiled,
  language: Size,
  from: Position,
  chunk: [u8],
) {
  require sieve.suits(compiled, language)
    and from.is_within(compiled, language)
    and from.is_settled(compiled)
  claim {
    text = sieve.spelled(sieve.sifted(chunk))
    read(compiled, from.given(text)) == read(compiled, from.given(chunk))
      and (text.size == 0) == (chunk.size == 0)
      and (text.last() == '\n') == (chunk.last() == '\n')
  }

  symbols_keep_up(Setting { sieve, compiled, language }, Sifting { sieve, chunk }, from, chunk.size)
  last_byte_is_kept(Sifting { sieve, chunk })
}

// How many bytes are kept before they're turned into symbols together.
const batch_size = 1024

// Marking a row and then keeping its bytes is a long chain of steps, and the processor overlaps
// more rows if each half has a loop of its own.
const rows_at_once = 16
const batch_room = batch_size + 64 * (rows_at_once + 1)

// Adds a chunk's symbols to the list.
pub simd fn Sieve.sift(self, chunk: [u8], edit symbols: List<Symbol>) {
  claim symbols == old symbols + @sifted(chunk)

  simd512.enable()
  spec sifting = Sifting { sieve: self, chunk }
  tests = Tests { low: row_at(@first, 0), high: row_at(@first, 64), second: @second }
  var bytes = [u8(0); batch_room], gaps = [u8(0); batch_room]
  var marks = [u64(0); rows_at_once], carry = Carry {}, at: Size = 0
  while at < chunk.size {
    invariant at == chunk.size
      or (sifting.carries_marker(at, carry) and sifting.carries_gap(at, carry))

    var count: Size = 0
    spec from = at
    while count <= batch_size and at + 65 <= chunk.size {
      rows = min((chunk.size - at - 1) / 64, rows_at_once)
      text = chunk[at..at + 64 * rows + 1]
      for i in 0..rows {
        invariant every done in 0..i { sifting.has_marks(at + 64 * done, marks[done]) }

        spec spot = Spot { sifting, from, at: at + 64 * i }
        marks[i] =
          tests.mark(row_at(text, 64 * i), row_at(text, 64 * i + 1), edit carry, proof_only(spot))
      }

      for i in 0..rows {
        invariant sifting.carries_marker(at + 64 * rows, carry)
          and sifting.carries_gap(at + 64 * i, carry)

        // What's been stored is what a plain sieve would keep of the rows so far.
        invariant count <= batch_room
          and @are_halves(bytes[..count], gaps[..count], sifting.symbols(from, at + 64 * i))

        spec spot = Spot { sifting, from, at: at + 64 * i }
        count = keep(
          row_at(text, 64 * i),
          marks[i],
          edit carry,
          edit bytes,
          edit gaps,
          count,
          proof_only(spot),
        )
      }

      at += 64 * rows
    }

    if count <= batch_size {
      var padded = [u8(0); 65]
      rest = chunk[at..]
      padded[..rest.size].copy_from(rest)
      row = row_at(padded, 0)
      spec spot = Spot { sifting, from, at }
      marked = tests.mark(row, row_at(padded, 1), edit carry, proof_only(spot))

      // The last byte is always kept, since it may start a marker, and no gap must be lost.
      kept = ending_at(marked, rest.size - 1)
      count = keep(row, kept, edit carry, edit bytes, edit gaps, count, proof_only(spot))
      proof padding_is_dropped(sifting, from, at + 64)
      at = chunk.size
    }

    @add_symbols(bytes, gaps, count, edit symbols, proof_only(sifting.symbols(from, at)))
    proof symbols_add_up(sifting, 0, from, at)
  }
}

// For proofs: the row is at `at`, and the bytes that have been kept since `from` are waiting.
spec data Spot { sifting: Sifting, from: Int, at: Int }

// Sets one bit, and clears those above it.
inline fn ending_at(mask: u64, last: Int) -> u64 {
  require 0 <= last < 64
  claim every k in 0..64 {
    has_bit(result, k) == (k == last or (k < last and has_bit(mask, k)))
  }

  bit = u64(1) << last
  (mask & (bit - 1)) | bit
}

inline fn row_at(bytes: [u8], at: Size) -> Row {
  require at + 64 <= bytes.size
  claim every k in 0..64 { result[k] == bytes[at + k] }

  var row: Row = [0; 64]
  for k in 0..64 { row[k] = bytes[at + k] }
  row
}

// Looks up the low 7 bits of each byte, in a table that's held in two rows.
inline fn look_up(low: Row, high: Row, bytes: Row) -> Row {
  claim every k in 0..64 {
    result[k] == if (bytes[k] & 64) == 0 { low[bytes[k] & 63] } else { high[bytes[k] & 63] }
  }

  var found: Row = [0; 64]
  for k in 0..64 {
    found[k] = if (bytes[k] & 64) == 0 { low[bytes[k] & 63] } else { high[bytes[k] & 63] }
  }

  found
}

// The filters, as rows that can stay in registers.
type Tests { low: Row, high: Row, second: Row }

// What a row needs to know about the one before it. Each is 0 or 1.
type Carry { in_marker: u64 = 1, was_kept: u64 = 1, gap_is_visible: u64 = 0 }

// Returns a mask of the bytes to keep. `next` is the row that begins one byte later.
inline fn Tests.mark(self, row: Row, next: Row, edit carry: Carry, spot: ProofOnly<Spot>) -> u64 {
  spec sifting = spot.sifting
  spec at = spot.at
  proved require @are_from(sifting.sieve) and at >= 0 and sifting.carries_marker(at, carry)
  proved require sifting.has_row(at, row) and sifting.has_row(at + 1, next)
  claim sifting.has_marks(at, result) and sifting.carries_marker(at + 64, carry)
  claim carry == Carry { ..old carry, in_marker: carry.in_marker }

  first = look_up(@low, @high, row)
  var pair: Row = [0; 64]
  for k in 0..64 { pair[k] = first[k] & @second[next[k] & 63] }
  prove every k in 0..64 {
    pair[k] == sifting.sieve.pair(sifting.byte(at + k), sifting.byte(at + k + 1))
  }

  starts = masks.bitmask_x64(k => (pair[k] & starts_marker) != 0)
  links = masks.bitmask_x64(k => pair[k] > is_whole_marker)
  marked = spread(starts, links, edit carry.in_marker)
  prove every k in 0..64 { has_bit(marked, k) == sifting.is_marked(at + k) }
  either(marked, masks.bitmask_x64(k => row[k] == '\n'))
}

inline fn either(a: u64, b: u64) -> u64 {
  claim every k in 0..64 { has_bit(result, k) == (has_bit(a, k) or has_bit(b, k)) }

  a | b
}

spec fn Tests.are_from(self, sieve: Sieve) -> Bool {
  @second == sieve.second and every k in 0..64 {
    @low[k] == sieve.first[k] and @high[k] == sieve.first[64 + k]
  }
}

// Marks each start, and each byte that a marked one links to.
inline fn spread(starts: u64, links: u64, edit carry: u64) -> u64 {
  proved require carry <= 1
  claim has_bit(result, 0) == (has_bit(starts, 0) or old carry == 1)
  claim every k in 1..64 {
    has_bit(result, k) == (has_bit(starts, k) or (has_bit(result, k - 1) and has_bit(links, k - 1)))
  }

  claim carry == if has_bit(result, 63) and has_bit(links, 63) { 1 } else { 0 }

  // Adding a bit to a run of ones flips the rest of that run, and the zero that follows it.
  seeds = starts | carry
  marked = ((links +% (seeds & links)) ^ links) | seeds
  carry = (marked & links) >> 63
  marked
}

// Each whitespace byte is at the position of its own low 4 bits, in each 16 bytes.
const whitespace: Row = whitespace_row()

fn whitespace_row() -> Row {
  var row: Row = [0; 64]
  for start in 0..64 by 16 {
    for byte in " \t\n\u{b}\u{c}\r".bytes { row[start + (byte & 15)] = byte }
  }

  row
}

// Stores the bytes that `kept` selects, and their gaps, from `count` on. Returns the new count.
inline fn keep(
  row: Row,
  kept: u64,
  edit carry: Carry,
  edit bytes: [u8],
  edit gaps: [u8],
  count: Size,
  spot: ProofOnly<Spot>,
) -> Size {
  spec sifting = spot.sifting
  spec from = spot.from
  spec at = spot.at
  require count + 64 <= bytes.size, count + 64 <= gaps.size
  proved require 0 <= from <= at and sifting.has_row(at, row) and sifting.carries_gap(at, carry)
  proved require every k in 0..64 { has_bit(kept, k) == sifting.is_kept(at + k) }
  proved require count <= bytes.size
    and count <= gaps.size
    and sifting.sieve.are_halves(bytes[..count], gaps[..count], sifting.symbols(from, at))
  claim result <= count + 64
    and sifting.sieve.are_halves(bytes[..result], gaps[..result], sifting.symbols(from, at + 64))
  claim sifting.carries_gap(at + 64, carry) and carry.in_marker == old carry.in_marker

  gap = gaps_of(row, kept, edit carry, spot)
  _ = filters.append_selected_u8(gap, kept, edit gaps, count)
  end = filters.append_selected_u8(row, kept, edit bytes, count)
  proof selection_is_sifted(sifting, at, row, gap, kept, 64)
  proof symbols_add_up(sifting, from, at, at + 64)
  end
}

// Returns the kind of gap before each byte that's kept.
inline fn gaps_of(row: Row, kept: u64, edit carry: Carry, spot: ProofOnly<Spot>) -> Row {
  spec sifting = spot.sifting
  spec at = spot.at
  proved require at >= 0 and sifting.has_row(at, row) and sifting.carries_gap(at, carry)
  proved require every k in 0..64 { has_bit(kept, k) == sifting.is_kept(at + k) }
  claim every k in 0..64 {
    if has_bit(kept, k) { result[k] == sifting.gap(at + k) }
  }

  claim sifting.carries_gap(at + 64, carry) and carry.in_marker == old carry.in_marker

  visible = visible_bytes(row)
  spec runs = visible_runs(kept, visible, carry.gap_is_visible)
  after_gap = after_gaps(kept, edit carry.was_kept)
  after_visible = after_visible_gaps(kept, visible, edit carry.gap_is_visible)
  prove every k in 0..64 { has_bit(runs, k) == (sifting.gap(at + k) == visible_gap) }
  prove every k in 0..64 { has_bit(after_gap, k) == (sifting.gap(at + k) != no_gap) }

  var gap: Row = [0; 64]
  for k in 0..64 {
    gap[k] = if ((after_gap >> k) & 1) != 0 { blank_gap } else { no_gap }
  }

  for k in 0..64 {
    gap[k] = if ((after_visible >> k) & 1) != 0 { visible_gap } else { gap[k] }
  }

  gap
}

inline fn visible_bytes(row: Row) -> u64 {
  claim every k in 0..64 { has_bit(result, k) == not syntax.is_whitespace(row[k]) }

  nearest_blank = simd.shuffle_u8x64(whitespace, row)

  masks.bitmask_x64(k => nearest_blank[k] != row[k])
}

inline fn after_gaps(kept: u64, edit was_kept: u64) -> u64 {
  proved require was_kept <= 1
  claim has_bit(result, 0) == (old was_kept == 0)
  claim every k in 1..64 { has_bit(result, k) == not has_bit(kept, k - 1) }
  claim was_kept == if has_bit(kept, 63) { 1 } else { 0 }

  ~((kept <<% 1) | replace(edit was_kept, kept >> 63))
}

// A visible byte in a gap makes the sum carry into the kept byte that ends it.
inline fn after_visible_gaps(kept: u64, visible: u64, edit carry: u64) -> u64 {
  spec runs = visible_runs(kept, visible, old carry)
  proved require carry <= 1
  claim every k in 0..64 {
    if has_bit(kept, k) { has_bit(result, k) == has_bit(runs, k) }
  }

  claim carry
    == if not has_bit(kept, 63) and (has_bit(visible, 63) or has_bit(runs, 63)) { 1 } else { 0 }

  dropped = ~kept
  sum = dropped +% (visible & dropped) +% carry
  carry = (dropped & (visible | ~sum)) >> 63
  sum
}

// Has the bit of each byte that comes after a visible one in the same gap.
spec fn visible_runs(kept: u64, visible: u64, carry: u64) -> u64 {
  claim if carry <= 1 {
    has_bit(result, 0) == (carry == 1) and every k in 1..64 {
      has_bit(result, k)
        == (not has_bit(kept, k - 1) and (has_bit(visible, k - 1) or has_bit(result, k - 1)))
    }
  }

  (~kept +% (visible & ~kept) +% carry) ^ ~kept ^ (visible & ~kept)
}

// Works in whole rows, and then drops what was made from the bytes past `count`.
inline fn Sieve.add_symbols(
  self,
  bytes: [u8],
  gaps: [u8],
  count: Size,
  edit symbols: List<Symbol>,
  due: ProofOnly<List<Symbol>>,
) {
  proved require count <= bytes.size
    and count <= gaps.size
    and @are_halves(bytes[..count], gaps[..count], due)
  claim symbols == old symbols + due

  end = symbols.size + count
  for at in 0..count by 64 {
    invariant every i in 0..min(at, count) { symbols[old symbols.size + i] == due[i] }

    symbols.extend(@symbols_of(row_at(bytes, at), row_at(gaps, at)))
  }

  symbols.truncate(end)
}

inline fn Sieve.symbols_of(self, row: Row, gap: Row) -> [Symbol; 64] {
  claim every k in 0..64 { result[k] == @symbol(row[k], gap[k]) }

  ascii = look_up(row_at(@alphabet.classes, 0), row_at(@alphabet.classes, 64), row)
  other = look_up(row_at(@alphabet.classes, 128), row_at(@alphabet.classes, 192), row)
  var class: Row = [0; 64], made = [Symbol(0); 64]
  for k in 0..64 {
    class[k] = if row[k] < 128 { ascii[k] } else { other[k] }
  }

  for k in 0..64 { made[k] = u16(class[k]) * gap_kinds + gap[k] }
  made
}
