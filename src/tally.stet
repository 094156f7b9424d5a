// Decides what each line counts as, and keeps the counts. A language is known here by its position
// in the description.

pub type Kind = blank | comment | code

pub data Counts { code: Int = 0, comment: Int = 0, blank: Int = 0 }

pub fn Counts.lines(self) -> Int { @code + @comment + @blank }

pub fn Counts.add(edit self, other: Counts) {
  @code += other.code
  @comment += other.comment
  @blank += other.blank
}

pub spec fn Counts.of_kind(self, kind: Kind) -> Int {
  match kind {
    :code => @code
    :comment => @comment
    :blank => @blank
  }
}

// What a line counts as, going by the parts of it that have been read.
pub data Line { kind: Kind = :blank, language: Size = 0 }

// The first code on a line decides its language, or failing that the first comment.
pub fn Line.followed_by(self, part: Line) -> Line {
  claim (result.kind == :code) == (@kind == :code or part.kind == :code)
  claim (result.kind == :blank) == (@kind == :blank and part.kind == :blank)

  // One language's code is never credited to another that only has a comment on the line.
  claim result == self or result == part
  claim if @kind == part.kind {
    result == if @kind == :blank { part } else { self }
  }

  match @kind {
    :code => self
    :comment => if part.kind == :code { part } else { self }
    :blank => part
  }
}

// How many such lines have been counted.
pub spec fn counted(by_language: [Counts], line: Line) -> Int {
  by_language.get(line.language)?.of_kind(line.kind) else 0
}

pub type Tally { pub readonly by_language: List<Counts> }

pub fn Tally.new(language_count: Size) -> Tally {
  claim result.by_language.size == language_count
  claim every line: Line { counted(result.by_language, line) == 0 }

  Tally { by_language: List.filled(language_count, Counts {}) }
}

pub fn Tally.count(edit self, line: Line, times: Size = 1) {
  require line.language < @by_language.size

  // Each such line is counted once, under its own language and kind, and nowhere else.
  claim @by_language.size == old @by_language.size
  claim every language, counts in @by_language {
    every kind: Kind {
      counts.of_kind(kind)
        == (old @by_language)[language].of_kind(kind)
          + if line == (Line { kind, language }) { times } else { 0 }
    }
  }

  edit counts = @by_language[line.language]
  match line.kind {
    :code => counts.code += times
    :comment => counts.comment += times
    :blank => counts.blank += times
  }
}

// Returns one of the lines that have been counted.
pub fn Tally.any_line(self) -> Line? {
  claim match result {
    some(line) => counted(@by_language, line) > 0
    none => every line: Line { counted(@by_language, line) <= 0 }
  }

  for language, counts in @by_language {
    if counts.code > 0 { return Line { kind: :code, language } }
    if counts.comment > 0 { return Line { kind: :comment, language } }
    if counts.blank > 0 { return Line { kind: :blank, language } }
  }

  none
}

// Adds another file's counts.
pub fn Tally.add(edit self, by_language: [Counts]) {
  require by_language.size == @by_language.size

  // No line is lost, repeated or moved to another language or kind.
  claim @by_language.size == old @by_language.size
  claim every language, counts in @by_language {
    every kind: Kind {
      counts.of_kind(kind)
        == (old @by_language)[language].of_kind(kind) + by_language[language].of_kind(kind)
    }
  }

  for language, counts in by_language { @by_language[language].add(counts) }
}
