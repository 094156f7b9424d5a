test "a FileSet agrees with a Set" (ids: List<(Bool, i8)>) {
  var files = FileSet(), plain = Set<FileId>()
  for (is_other_disk, inode) in ids {
    id = FileId { device: Int(is_other_disk), inode }
    expect files.has(id) == plain.has(id)
    expect files.add(id) == not plain.has(id)
    plain.add(id)
  }
}

test "standard input is kept once, like any file" {
  named = [("-", none), ("a", some(7)), ("-", none), ("b", some(7))]
  all = List.filled_by(named.size, argument => Input {
    origin: Origin { argument: u32(argument), name: named[argument].0 },
    top: Frozen.of(Top { path: standard_input }),
    path: none,
    id: named[argument].1.map(inode => FileId { device: 1, inode }),
    size: none,
    language: 0,
  })

  expect by_file(all.reversed()).map(names => names.map(input => input.origin.argument))
    == [[0, 2], [1, 3]]
}

test "a file keeps its first name, unless only a later one is sure to give all of it" (
  named: List<(u8, Bool)>,
) {
  all = List.filled_by(named.size, argument => Input {
    origin: Origin { argument: u32(argument), name: "" },
    top: Frozen.of(Top { path: standard_input }),
    path: none,
    id: FileId { device: 1, inode: named[argument].0 % 4 },
    size: none,
    language: 0,
    may_be_partial: named[argument].1,
  })

  kept = by_file(all.reversed()).map(names => names[0])
  for inode in 0..4 {
    id = FileId { device: 1, inode }
    names = all.filter(input => input.id == id)
    best = names.first_where(input => not input.may_be_partial) else names.first()
    expect kept.first_where(input => input.id == id)?.origin == best?.origin
  }
}
