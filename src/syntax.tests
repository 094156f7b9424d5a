const languages: List<Language> = [
  Language { name: "A", file_patterns: [".a", "Afile"] },
  Language { name: "B", file_patterns: [".b.a", "only.a"] },
]

fn language_of(path: Str) -> Size? { Patterns(languages).find(last_name(path)) }

test language_of {
  "x.a"        => 0
  "src/Afile"  => 0
  "x.b.a"      => 1
  "only.a"     => 1
  "not_only.a" => 0
  "x.A"        => none
  "x.a/y"      => none
}

// Tries every pattern in turn.
fn plain_language_of(name: Str) -> Size? {
  var found: Size? = none, longest = 0
  for index, language in languages {
    for pattern in language.file_patterns {
      fits = if pattern.starts_with(".") { name.ends_with(pattern) } else { name == pattern }
      if fits and pattern.size > longest { (found, longest) = (index, pattern.size) }
    }
  }

  found
}

test "looking up a name's endings finds what trying every pattern does" {
  name = each("", ".", "é", "only", "Afile") + each("", ".", ".a", ".b") + each("", ".", ".a", "a")
  expect language_of(name) == plain_language_of(name)
}
