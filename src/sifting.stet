// What the sieve does to a chunk, a byte at a time. None of this is ever run.
part of sieve

spec fn Sieve.pair(self, byte: u8, next: u8) -> u8 { @first[byte & 127] & @second[next & 63] }

// True if these bytes may be the first two of a marker, or the first may be all of one.
spec fn Sieve.starts(self, byte: u8, next: u8) -> Bool { (@pair(byte, next) & starts_marker) != 0 }

// True if they may be side by side in a marker, or in the CRs that follow one.
spec fn Sieve.links(self, byte: u8, next: u8) -> Bool { @pair(byte, next) > is_whole_marker }

spec fn Sieve.is_whole(self, byte: u8) -> Bool { (@first[byte & 127] & is_whole_marker) != 0 }

// True if the filters pass every marker that can count in a file of this language.
pub spec fn Sieve.suits(self, compiled: Compiled, language: Size) -> Bool {
  @alphabet.singles_out('\n')
    and @alphabet.singles_out('\r')
    and @links('\r', '\r')
    and every nest: Nest {
      if compiled.is_path(language, nest.contexts) {
        every rules in compiled.rulebook(nest.contexts[nest.contexts.size - 1]).rules {
          every rule in rules { @catches(rule.marker.bytes) }
        }
      }
    }
}

spec fn Sieve.catches(self, marker: [u8]) -> Bool {
  @knows(marker)
    and (marker.size < 2 or @starts(marker[0], marker[1]))
    and every at, byte in marker { @links(byte, marker.get(at + 1) else '\r') }
}

spec fn Sieve.knows(self, marker: [u8]) -> Bool {
  @alphabet.covers(marker) and (marker.size != 1 or @is_whole(marker[0]))
}

spec fn has_pairs(marker: [u8], opening: [(u8, u8)], later: [(u8, u8)]) -> Bool {
  if marker.size < 2 { return marker.size == 1 and later.has((marker[0], '\r')) }
  opening.has((marker[0], marker[1]))
    and every at in 1..marker.size { later.has((marker[at], marker.get(at + 1) else '\r')) }
}

// True if the filters still pass all that they did.
spec fn Sieve.has_more_than(self, earlier: Sieve) -> Bool {
  @alphabet == earlier.alphabet and every byte: u8 {
    (if earlier.is_whole(byte) { @is_whole(byte) }) and every next: u8 {
      (if earlier.links(byte, next) { @links(byte, next) })
        and if earlier.starts(byte, next) { @starts(byte, next) }
    }
  }
}

proof fn pairs_catch(
  before: Sieve,
  between: Sieve,
  sieve: Sieve,
  marker: [u8],
  opening: [(u8, u8)],
  later: [(u8, u8)],
) {
  require before.knows(marker) and has_pairs(marker, opening, later)
  require between.has_more_than(before) and sieve.has_more_than(between)
  require every (byte, next) in opening { between.links(byte, next) and between.starts(byte, next) }
  require every (byte, next) in later { sieve.links(byte, next) }
  claim sieve.catches(marker)
}

pub spec fn Sieve.sifted(self, chunk: [u8]) -> [Symbol] {
  Sifting { sieve: self, chunk }.symbols(0, chunk.size)
}

spec data Sifting { sieve: Sieve, chunk: List<u8> }

spec fn Sifting.byte(self, at: Int) -> u8 { @chunk.get(at) else 0 }

// True if the byte may be part of a marker, which may have begun in the chunk before.
spec fn Sifting.is_marked(self, at: Int) -> Bool {
  decreases at

  at <= 0
    or @sieve.starts(@byte(at), @byte(at + 1))
    or (@is_marked(at - 1) and @sieve.links(@byte(at - 1), @byte(at)))
}

spec fn Sifting.continues_marker(self, at: Int) -> Bool {
  at <= 0 or (@is_marked(at - 1) and @sieve.links(@byte(at - 1), @byte(at)))
}

spec fn Sifting.is_kept(self, at: Int) -> Bool {
  at < @chunk.size and (@is_marked(at) or @byte(at) == '\n' or at == @chunk.size - 1)
}

// The kind of the gap that ends here.
spec fn Sifting.gap(self, at: Int) -> u8 {
  decreases at
  claim result < gap_kinds

  if at <= 0 or @is_kept(at - 1) { return no_gap }
  is_visible = @gap(at - 1) == visible_gap or not syntax.is_whitespace(@byte(at - 1))
  if is_visible { visible_gap } else { blank_gap }
}

spec fn Sifting.symbols(self, from: Int, to: Int) -> [Symbol] {
  decreases to - from
  claim @sieve.has_all(result)

  if to <= from { return [] }
  last = to - 1
  @symbols(from, last) + if @is_kept(last) { [@sieve.symbol(@byte(last), @gap(last))] } else { [] }
}

spec fn Sieve.symbol(self, byte: u8, gap: u8) -> Symbol {
  u16(@alphabet.classes[byte]) * gap_kinds + gap
}

// True if these bytes and gaps stand for the symbols.
spec fn Sieve.are_halves(self, bytes: [u8], gaps: [u8], symbols: [Symbol]) -> Bool {
  bytes.size == symbols.size
    and gaps.size == symbols.size
    and every at, symbol in symbols { symbol == @symbol(bytes[at], gaps[at]) }
}

spec fn Sifting.has_row(self, at: Int, row: Row) -> Bool {
  every k in 0..64 { row[k] == @byte(at + k) }
}

// True if the mask has the bytes of a row that are kept for their own sake.
spec fn Sifting.has_marks(self, at: Int, mask: u64) -> Bool {
  every k in 0..64 {
    has_bit(mask, k) == (@is_marked(at + k) or @byte(at + k) == '\n')
  }
}

spec fn Sifting.carries_marker(self, at: Int, carry: Carry) -> Bool {
  carry.in_marker == if @continues_marker(at) { 1 } else { 0 }
}

spec fn Sifting.carries_gap(self, at: Int, carry: Carry) -> Bool {
  carry.was_kept == (if @gap(at) == no_gap { 1 } else { 0 })
    and carry.gap_is_visible == if @gap(at) == visible_gap { 1 } else { 0 }
}

proof fn symbols_add_up(sifting: Sifting, from: Int, middle: Int, to: Int) {
  require from <= middle <= to
  decreases to - middle
  claim sifting.symbols(from, to) == sifting.symbols(from, middle) + sifting.symbols(middle, to)

  if middle < to { symbols_add_up(sifting, from, middle, to - 1) }
}

proof fn padding_is_dropped(sifting: Sifting, from: Int, to: Int) {
  require from <= sifting.chunk.size <= to
  decreases to - sifting.chunk.size
  claim sifting.symbols(from, to) == sifting.symbols(from, sifting.chunk.size)

  if sifting.chunk.size < to { padding_is_dropped(sifting, from, to - 1) }
}

proof fn selection_is_sifted(sifting: Sifting, at: Int, row: Row, gap: Row, kept: u64, count: Int) {
  require 0 <= count <= 64 and sifting.has_row(at, row)
  require every k in 0..64 { has_bit(kept, k) == sifting.is_kept(at + k) }
  require every k in 0..64 {
    if has_bit(kept, k) { gap[k] == sifting.gap(at + k) }
  }

  claim sifting.sieve.are_halves(
    filters.selected(row, kept, count),
    filters.selected(gap, kept, count),
    sifting.symbols(at, at + count),
  )

  if count > 0 { selection_is_sifted(sifting, at, row, gap, kept, count - 1) }
}
