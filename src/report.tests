fn rows_for(all: [(Str, Counts)]) -> List<Text> {
  languages = all.map(((name, _)) => Language { name })
  printed = counts_table(languages, all.map(((_, counts)) => counts))
  printed.lines()[1..].map(line => line.words().list().join(" "))
}

test "languages with as much code are listed by name, and only those with no lines are left out" {
  expect rows_for([
    ("Blank", Counts { blank: 1 }),
    ("Zed", Counts { code: 2, comment: 30 }),
    ("Unused", Counts {}),
    ("Ash", Counts { code: 2 }),
    ("Most", Counts { code: 5_000_000_000, comment: 4, blank: 6 }),
  ])
    == [
      "Most 5000000010 5000000000 4 6",
      "Ash 2 2 0 0",
      "Zed 32 2 30 0",
      "Blank 1 0 0 1",
      "Total 5000000045 5000000004 34 7",
    ]
}
