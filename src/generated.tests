// Invents languages and files for them. The markers use so few characters that they often begin,
// end or contain one another, which is where a table is most likely to be wrong.
import random { Rng }
import ./compiled { Compiled }
import ./machine { Machine }
import ./model
import ./scanner { Scanner }
import ./sieve { Sieve, Symbol }
import ./syntax { BlockComment, Embedding, Language, Marker, Quotes }

const names: List<Text> = ["A", "B", "C"]

fn pick(edit rng: Rng, choices: [Text]) -> Text { choices[rng.below(choices.size)] }

pub data Inventor { rng: Rng, markers: List<Text> = [] }

fn Inventor.flip(edit self) -> Bool { @rng.below(2) == 0 }

fn Inventor.marker(edit self) -> Marker {
  var marker = pick(edit @rng, ["<", "*", "/"])
  for _ in 0..@rng.below(5) {
    marker.add(pick(edit @rng, ["<", "<", "*", "*", "/", " ", "é", ""]))
  }

  @markers.push(marker)
  marker
}

fn Inventor.language(edit self, name: Str) -> Language {
  var language = Language { name }
  for _ in 0..@rng.below(2) { language.escapes.push(@marker()) }
  for _ in 0..@rng.below(3) { language.line_comments.push(@marker()) }
  for _ in 0..@rng.below(3) {
    block = BlockComment { open: @marker(), close: @marker(), is_nested: @flip() }
    language.block_comments.push(block)
  }

  for _ in 0..@rng.below(3) {
    var quotes = Quotes { open: @marker(), close: @marker(), is_one_line: @flip() }
    if @flip() { quotes.escape = @marker() }
    language.strings.push(quotes)
  }

  for _ in 0..@rng.below(3) {
    embedding = Embedding { guest: pick(edit @rng, names), open: @marker(), close: @marker() }
    language.embeddings.push(embedding)
  }

  language
}

pub fn Inventor.languages(edit self) -> List<Language> { names.map(name => @language(name)) }

fn Inventor.file(edit self) -> List<u8> {
  var text = List<u8>()
  for _ in 0..@rng.below(40) {
    if @markers.is_empty() or @flip() {
      text.extend(pick(edit @rng, ["\n", "\n", "\n", "\r\n", "\r", " ", "x", "<", "*", "/"]))
    } else {
      marker = pick(edit @rng, @markers)
      size = if @rng.below(4) == 0 { @rng.below(marker.size) } else { marker.size }
      text.extend(marker.bytes[..size])
    }

    if @rng.below(20) == 0 { text.push(u8(@rng.below(256))) }
  }

  text
}

test "the scanner agrees with the model, wherever the chunks are cut" (seed: u64) {
  var rng = random.new(seed)
  for _ in 0..5 {
    var inventor = Inventor { rng: random.new(u64(rng.below(1 << 60))) }
    languages = inventor.languages()
    compiled = Compiled(languages)
    for _ in 0..10 {
      text = inventor.file()
      var real = Scanner(compiled, 0), at = 0
      longest_chunk = 1 + rng.below(40)
      while at < text.size {
        end = min(at + rng.below(longest_chunk + 1), text.size)
        real.add(compiled, text[at..end])
        at = end
      }

      found = real.finish(compiled)
      expect found == model.scan(languages, 0, text)

      // This holds whatever the model makes of the markers.
      lines = text.count(byte => byte == '\n') + Int((text.last() else '\n') != '\n')
      expect found.by_language.sum(counts => counts.lines()) == lines
    }
  }
}

// Joins several files, with runs of plain bytes that are long enough to fill the sieve's rows.
pub fn Inventor.long_file(edit self, parts: Size) -> List<u8> {
  var text = List<u8>()
  for _ in 0..parts {
    text.append(@file())
    text.extend(pick(edit @rng, [" ", "\t", "\r", "x", "\n", ""]).repeat(@rng.below(80)))
  }

  text
}

// Cuts a text into chunks of random sizes, and passes on the symbols of each.
fn sift_in_chunks(edit rng: Rng, sieve: Sieve, text: [u8], add: fn([Symbol])) {
  longest_chunk = 1 + (text.size >> rng.below(6))
  var at = 0
  while at < text.size {
    end = min(at + rng.below(longest_chunk + 1), text.size)
    var symbols = List<Symbol>()
    sieve.sift(text[at..end], edit symbols)
    add(symbols)
    at = end
  }
}

test "the sieve drops nothing that the model would notice" (seed: u64) {
  var inventor = Inventor { rng: random.new(seed) }
  languages = inventor.languages()
  sieve = Sieve(Compiled(languages), 0)
  for parts in 1..6 {
    text = inventor.long_file(parts)
    var spelled = List<u8>()
    sift_in_chunks(edit inventor.rng, sieve, text, symbols => spelled.append(sieve.spell(symbols)))
    expect model.scan(languages, 0, spelled) == model.scan(languages, 0, text)
  }
}

// One machine reads all the files, so the later ones mostly use cells that it has already learned.
test "the machine agrees with the scanner, on files that are long or deeply nested" (seed: u64) {
  var inventor = Inventor { rng: random.new(seed) }
  compiled = Compiled(inventor.languages())
  var machine = Machine(compiled, 0)
  for _ in 0..8 {
    text = inventor.long_file(1 << inventor.rng.below(8))
    var plain = Scanner(compiled, 0), fast = Scanner(compiled, 0)
    plain.add(compiled, text)
    sift_in_chunks(edit inventor.rng, Sieve(compiled, 0), text, symbols => {
      machine.run(symbols, edit fast)
    })

    expect fast.finish(compiled) == plain.finish(compiled)
  }
}
