test "a FileSet agrees with a Set" (ids: List<(Bool, i8)>) {
  var files = FileSet(), plain = Set<FileId>()
  for (is_other_disk, inode) in ids {
    id = FileId { device: Int(is_other_disk), inode }
    expect files.has(id) == plain.has(id)
    expect files.add(id) == not plain.has(id)
    plain.add(id)
  }
}

test "standard input is kept once, like any file" {
  named = [("-", none), ("a", some(7)), ("-", none), ("b", some(7))]
  all = List.filled_by(named.size, argument => Input {
    origin: Origin { argument, name: named[argument].0 },
    path: none,
    id: named[argument].1.map(inode => FileId { device: 1, inode }),
    size: none,
    language: 0,
  })

  expect without_repeats(all.reversed()).map(input => input.origin.argument) == [0, 1]
}
