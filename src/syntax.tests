fn language_of(path: Str) -> Size? {
  languages = [
    Language { name: "A", file_patterns: [".a", "Afile"] },
    Language { name: "B", file_patterns: [".b.a", "only.a"] },
  ]

  find_by_path(languages, path)
}

test language_of {
  "x.a"        => 0
  "src/Afile"  => 0
  "x.b.a"      => 1
  "only.a"     => 1
  "not_only.a" => 0
  "x.A"        => none
  "x.a/y"      => none
}
