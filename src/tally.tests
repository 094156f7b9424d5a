fn line_of(parts: [(Kind, Size)]) -> Line {
  var line = Line {}
  for (kind, language) in parts { line = line.followed_by(Line { kind, language }) }
  line
}

test line_of {
  [(:blank, 2)]                               => Line { kind: :blank, language: 2 }
  [(:blank, 0), (:comment, 1), (:comment, 2)] => Line { kind: :comment, language: 1 }
  [(:comment, 0), (:code, 1), (:code, 2), (:comment, 0)] => Line { kind: :code, language: 1 }
}

test "lines are counted under their own languages" {
  var tally = Tally(2)
  tally.count(Line { kind: :code, language: 1 })
  tally.count(Line { kind: :blank, language: 0 })
  tally.count(Line { kind: :comment, language: 1 })
  expect tally.by_language == [Counts { blank: 1 }, Counts { code: 1, comment: 1 }]
}
