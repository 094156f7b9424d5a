import ./inputs { Folder }

test "a folder is spelled like the start of its files' paths" {
  (named, top) = each(("a", "a/"), ("a/", "a/"), ("a//", "a//"), ("/", "/"), ("../a/.", "../a/./"))
  var origin = Origin { argument: 0, name: named }
  for entry in ["b", "c", "file"] {
    origin = Folder.named(origin, "unused", none).origin_of(entry)
  }

  expect [0, 1, 2, 3].map(depth => "{folder_of(origin, depth)}")
    == [top, "{top}b/", "{top}b/c/", "{top}b/c/"]
}
