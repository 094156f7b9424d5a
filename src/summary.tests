test "notes follow the arguments, and then each name in a path" {
  names = [(1, "a"), (0, "z/a.b"), (0, "z/a/c"), (0, "z/a-b"), (0, "z/a")]
  notes = names.map(((argument, name)) => Note {
    origin: Origin { argument: u32(argument), name },
    message: name,
  })

  expect in_order(notes) == ["z/a", "z/a/c", "z/a-b", "z/a.b", "a"]
}

test "one file's notes stay in their own order" {
  origin = Origin { argument: 0, name: "a" }
  expect in_order([Note { origin, message: "y" }, Note { origin, message: "x" }]) == ["y", "x"]
}
