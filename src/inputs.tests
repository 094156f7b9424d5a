test "a FileSet agrees with a Set" (ids: List<(Bool, i8)>) {
  var files = FileSet(), plain = Set<FileId>()
  for (is_other_disk, inode) in ids {
    id = FileId { device: Int(is_other_disk), inode }
    expect files.has(id) == plain.has(id)
    expect files.add(id) == not plain.has(id)
    plain.add(id)
  }
}

test "standard input is kept once, like any file" {
  named = [("-", none), ("a", some(7)), ("-", none), ("b", some(7))]
  all = List.filled_by(named.size, argument => Input {
    origin: Origin { argument: u32(argument), name: named[argument].0 },
    top: Frozen.of(Top { path: standard_input_path }),
    source: :standard_input,
    id: named[argument].1.map(inode => FileId { device: 1, inode }),
    kind: :pipe,
    language: 0,
  })

  expect by_file(all.reversed()).map(names => names.map(input => input.origin.argument))
    == [[0, 2], [1, 3]]
}

test "a file keeps its first name, unless only a later one is sure to give all of it" (
  named: List<(u8, Bool)>,
) {
  all = List.filled_by(named.size, argument => Input {
    origin: Origin { argument: u32(argument), name: "" },
    top: Frozen.of(Top { path: standard_input_path }),
    source: :standard_input,
    id: FileId { device: 1, inode: named[argument].0 % 4 },
    kind: if named[argument].1 { :rest_of_file } else { :file(0) },
    language: 0,
  })

  kept = by_file(all.reversed()).map(names => names[0])
  for inode in 0..4 {
    id = FileId { device: 1, inode }
    names = all.filter(input => input.id == id)
    best = names.first_where(input => input.kind is not :rest_of_file) else names.first()
    expect kept.first_where(input => input.id == id)?.origin == best?.origin
  }
}
