// A slow, plain counter, written from README.md's words. It has the whole text, tries every marker
// at every position, and shares only types with the real one.
import ./scanner { Scan, Unclosed }
import ./syntax { BlockComment, Embedding, Language, Quotes }
import ./tally { Counts, Kind }

type Opener =
  | line_comment
  | block_comment(BlockComment)
  | string(Quotes)
  | escape
  | guest(Embedding)
  | close

// The model first labels each byte with a kind and a language, and then looks at each line.
type Labeler {
  languages: [Language],
  text: [u8],
  language: Size,
  labels: List<(Kind, Size)> = [],
  unclosed: List<Unclosed> = [],
}

pub fn scan(languages: [Language], language: Size, text: [u8]) -> Scan {
  var labeler = Labeler { languages, text, language }
  _ = labeler.read_code(none)

  var by_language = List.filled(languages.size, Counts {}), start = 0
  while start < text.size {
    end = start + text[start..].find_or_end('\n')
    var visible = List<(Kind, Size)>()
    for at in start..end {
      if not " \t\r\u{b}\u{c}".bytes.has(text[at]) { visible.push(labeler.labels[at]) }
    }

    if visible.first_where(label => label.0 == :code) is some((_, owner)) {
      by_language[owner].code += 1
    } else if visible.first() is some((_, owner)) {
      by_language[owner].comment += 1
    } else {
      by_language[labeler.labels[start].1].blank += 1
    }

    start = end + 1
  }

  Scan { by_language, unclosed: labeler.unclosed }
}

fn Labeler.is_done(self) -> Bool { @labels.size == @text.size }
fn Labeler.is_at(self, marker: Str) -> Bool { @text[@labels.size..].starts_with(marker) }
fn Labeler.line_number(self) -> Int { 1 + @text[..@labels.size].count(byte => byte == '\n') }
fn Labeler.label(edit self, size: Size, kind: Kind) { @labels.grow_by(size, (kind, @language)) }

// Returns the position of the longest marker that's next in the text, and the first if they tie.
fn Labeler.longest(self, markers: [Text]) -> Size? {
  markers.find_where(marker => {
    @is_at(marker) and markers.all(other => other.size <= marker.size or not @is_at(other))
  })
}

// Returns true if it stopped at the closing marker, and false at the end of the text.
fn Labeler.read_code(edit self, close: Str?) -> Bool {
  language = @languages[@language]
  var openers = List<(Text, Opener)>()
  if close is some(marker) { openers.push((marker, :close)) }
  for marker in language.escapes { openers.push((marker, :escape)) }
  for marker in language.line_comments { openers.push((marker, :line_comment)) }
  for block in language.block_comments { openers.push((block.open, :block_comment(block))) }
  for quotes in language.strings { openers.push((quotes.open, :string(quotes))) }
  for embedding in language.embeddings { openers.push((embedding.open, :guest(embedding))) }
  markers = openers.map(opener => opener.0)

  while not @is_done() {
    found = @longest(markers) else {
      @label(1, :code)
      continue
    }

    (marker, opener) = openers[found]
    match opener {
      :escape => @read_escape(marker)
      :line_comment => if @read_line_comment(marker, close) { return true }
      :block_comment(block) => @read_block_comment(block)
      :string(quotes) => @read_string(quotes)
      :guest(embedding) => @read_guest(embedding)
      :close => return true
    }
  }

  false
}

fn Labeler.read_guest(edit self, embedding: Embedding) {
  (host, line_number) = (@language, @line_number())
  @label(embedding.open.size, :code)
  @language = @languages.find_where(each => each.name == embedding.guest) else panic("no guest")
  if @read_code(embedding.close) {
    @language = host
    return @label(embedding.close.size, :code)
  }

  var open = Unclosed { construct: :embedded(embedding.guest), line_number, close: embedding.close }
  alike =
    @unclosed.find_where(inner => inner.construct == open.construct and inner.close == open.close)
  if alike is some(at) { open.depth += @unclosed.remove(at).depth }
  @unclosed.insert(0, open)
}

fn Labeler.read_escape(edit self, marker: Str) {
  @label(marker.size, :code)
  while @is_at("\r") { @label(1, :code) }
  if not @is_done() { @label(1, :code) }
}

// Returns true if it stopped at the closing marker.
fn Labeler.read_line_comment(edit self, marker: Str, close: Str?) -> Bool {
  @label(marker.size, :comment)
  while not @is_done() and not @is_at("\n") {
    if close is some(end) and @is_at(end) { return true }
    @label(1, :comment)
  }

  false
}

fn Labeler.read_block_comment(edit self, block: BlockComment) {
  line_number = @line_number()
  @label(block.open.size, :comment)
  markers: List<Text> = if block.is_nested { [block.close, block.open] } else { [block.close] }
  var depth = 1
  while not @is_done() {
    found = @longest(markers) else {
      @label(1, :comment)
      continue
    }

    @label(markers[found].size, :comment)
    depth += if found == 0 { -1 } else { 1 }
    if depth == 0 { return }
  }

  @unclosed.push(Unclosed { construct: :comment, line_number, close: block.close, depth })
}

fn Labeler.read_string(edit self, quotes: Quotes) {
  line_number = @line_number()
  @label(quotes.open.size, :code)
  var markers: List<Text> = [quotes.close]
  if quotes.escape is some(escape) { markers.extend(["{escape}", "{escape}{escape}"]) }
  while not @is_done() {
    if quotes.is_one_line and @is_at("\n") { return }
    match @longest(markers) {
      some(0) => return @label(markers[0].size, :code)
      some(1) => @read_escape(markers[1])
      some(_) => @label(markers[2].size, :code)
      none => @label(1, :code)
    }
  }

  @unclosed.push(Unclosed { construct: :string, line_number, close: quotes.close })
}
