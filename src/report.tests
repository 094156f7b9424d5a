import csv

fn rows_for(all: [(Str, Counts)]) -> List<Text> {
  languages = all.map(((name, _)) => Language { name })
  var results = Summary(all.size, :by_language)
  scan = scanner.Scan { by_language: all.map(((_, counts)) => counts), unclosed: [] }
  results.add_scan(scan, () => summary.Origin { argument: 0, name: "file" })
  printed = counts_table(languages, results)
  printed.lines()[1..].map(line => line.words().list().join(" "))
}

test "languages with as much code are listed by name, and only those with no lines are left out" {
  expect rows_for([
    ("Blank", Counts { blank: 1 }),
    ("Zed", Counts { code: 2, comment: 30 }),
    ("Unused", Counts {}),
    ("Ash", Counts { code: 2 }),
    ("Most", Counts { code: 5_000_000_000, comment: 4, blank: 6 }),
  ])
    == [
      "Most 5000000010 5000000000 4 6",
      "Ash 2 2 0 0",
      "Zed 32 2 30 0",
      "Blank 1 0 0 1",
      "Total 5000000045 5000000004 34 7",
    ]
}

test "paths go by all their code and then by their bytes, and each one's rows stay together" {
  languages = [Language { name: "Zed" }, Language { name: "Ash" }]
  files: List<(List<u8>, Int, Int)> = [
    (concat(["é"]), 1, 0),
    ([0x80], 1, 0),
    (concat(["a/b"]), 1, 1),
    (concat(["a-b"]), 1, 1),
    (concat(["one"]), 4, 0),
    (concat(["two"]), 3, 2),
  ]

  var rows = List<Row>()
  for (path, zed, ash) in files {
    for language, code in [zed, ash] {
      if code > 0 { rows.push(Row { path, language, counts: Counts { code } }) }
    }
  }

  expect in_order(each(rows, rows.reversed()), languages)
      .map(row => "{row.path.utf8_lossy()} {languages[row.language].name}")
    == [
      "two Zed",
      "two Ash",
      "one Zed",
      "a-b Ash",
      "a-b Zed",
      "a/b Ash",
      "a/b Zed",
      "\u{fffd} Zed",
      "é Zed",
    ]
}

test "a field is quoted only for a comma, a double quote, a CR or an LF" {
  plain = each(" a ", "\t\u{1b}", "\u{feff}a", "=a", "a;'b'", "\u{2028}")
  expect csv_field(plain) == plain
  expect csv_field("a\rb") == "\"a\rb\""
}

test "a CSV reader gets each field back" (fields: List<Text>) {
  var row = copy fields
  row.insert(0, "first")
  expect csv.rows("{row.map(field => csv_field(field)).join(",")}\n", ',') == [row]
}

test "a path in CSV keeps all that's valid, and has what a warning shows for the rest" (
  before: Text,
  after: Text,
) {
  invalid: List<u8> = each([], [0xff], [0x80, 0x80], [0xe2, 0x82], [0xed, 0xa0, 0x80])
  shown = printf.replace_control_chars(system.decode_file_name(invalid))
  expect replace_invalid_bytes(concat([before, invalid, after])) == "{before}{shown}{after}"
}

// This is how `decode_file_name` writes the byte FF, but a name can really have it.
expect replace_invalid_bytes("\u{10feff}") == "\u{10feff}"
