// Files that are reached more than once, by arguments that overlap or by hard links.
import file_details
import server/scenarios { CommandResult, run_command, write_file }
import ../main {
  change_files, lines, path_csv_header, quill_only, table_header, with_sources, with_tool,
}

// A file's number is its position here.
const tree_files: List<Text> = [
  "t/a/b/c/0.ql", "t/1.ql", "t/a/2.ql", "t/a-b/3.ql", "t/a/b/4.ql", "t/a/b/5.ql", "u/6.ql",
]

// This is another name for file 0.
const tree_link = "u/link.ql"

fn make_tree(text_of: fn(Int) -> Text) {
  for number, file in tree_files { write_file(file, text_of(number)) }
  write_file("u/empty.ql", "")
  change_files(() => file_details.make_hard_link("t/a/b/c/0.ql", tree_link))
}

// `files` has a bit for the number of each file that the argument reaches.
table Argument   | path: Str      | leads_to: Str  | files: u8 {
  top            | "t"            | "t"            | 0b0111111
  top_again      | "./t/"         | "t"            | 0b0111111
  inner          | "t/a"          | "t/a"          | 0b0110101
  through_parent | "t/a/../a"     | "t/a"          | 0b0110101
  innermost      | "t/a/b/"       | "t/a/b"        | 0b0110001
  top_file       | "t/1.ql"       | "t/1.ql"       | 0b0000010
  deep_file      | "t/a/b/4.ql"   | "t/a/b/4.ql"   | 0b0010000
  linked_file    | "t/a/b/c/0.ql" | "t/a/b/c/0.ql" | 0b0000001
  hard_link      | "u/link.ql"    | "u/link.ql"    | 0b0000001
  other_folder   | "u"            | "u"            | 0b1000001
}

type Arguments = List<Argument> where 1 <= it.size <= 4
type ModelDepth = Int where 0 <= it <= 4

// Works down from each argument in turn, and gives each file that it hasn't yet seen to the folder
// that's at most `depth` below that argument. With no depth, each file has its own row. A file
// has as many lines of code as its number, and a comment.
fn model_csv(named: [Argument], depth: Int?) -> Text {
  var seen = Set<Int>(), rows = Map<Text, (Int, Int)>()
  for argument in named {
    spelled = argument.path.trim_suffix("/")
    for position, file in tree_files + [tree_link] {
      below = "{file}/".strip_prefix("{argument.leads_to}/") else continue
      code = position % tree_files.size
      if seen.has(code) { continue }
      seen.add(code)

      names = below.split('/').filter(name => name != "")
      var path: Text = spelled
      if depth is some(levels) and not names.is_empty() {
        for name in names.first_items(min(levels, names.size - 1)) { path.add("/{name}") }
        path.add("/")
      } else {
        for name in names { path.add("/{name}") }
      }

      (code_so_far, comments) = rows.get(path) else (0, 0)
      rows[path] = (code_so_far + code, comments + 1)
    }
  }

  var expected = lines([path_csv_header])
  for path in rows.keys().sorted().sorted_by(path => -rows[path].0) {
    (code, comments) = rows[path]
    expected.add("{path},Quill,{code + comments},{code},{comments},0\n")
  }

  expected
}

test "a file that's reached twice is counted once" with scenarios {
  with_tool(() => {
    write_file("src/a.ql", "a\n// b\n\n")
    expect run_command("-l all src/a.ql src ./src/a.ql src/")
      == CommandResult { stdout: quill_only }
  })
}

test "a file is counted once however its path is spelled" with scenarios {
  with_sources(() => {
    paths = "./src/a.ql src src/lib/../a.ql src/lib/b.ql src/lib/"
    expect run_command("-l all --by file --csv {paths}") == CommandResult {
      stdout: lines([path_csv_header, "./src/a.ql,Quill,3,2,1,0", "src/lib/b.ql,Quill,2,1,0,1"]),
    }
  })
}

test "a file that's reached twice has its warning under the first name" with scenarios {
  with_tool(() => {
    write_file("src/deep/c.ql", "/*")
    (paths, first) = each(
      ("src ./src", "src/deep/c.ql"),
      ("./src/deep src", "./src/deep/c.ql"),
      ("src ./src/deep/c.ql", "src/deep/c.ql"),
      ("./src/deep/c.ql src", "./src/deep/c.ql"),
    )

    expect run_command("-l all {paths}").stderr
      == "{first}:1: warning: comment is still open at the end of the file (expected `*/`)\n"
  })
}

test "a file with hard links is counted in the language of its first name" with scenarios {
  with_tool(() => {
    write_file("src/z.moth", "\u{feff}a\n// b\n\n")
    write_file("src/a/empty.ql", "")
    change_files(() => file_details.make_hard_link("src/z.moth", "src/a/z.ql"))

    expect run_command("-l all src") == CommandResult { stdout: quill_only }
  })
}

test "files with the same name and text in different folders are all counted" with scenarios {
  with_tool(() => {
    paths = ["t/1/a.ql", "t/1/b.ql", "t/2/a.ql", "t/a.ql"]
    for path in paths { write_file(path, "x\n") }
    rows = paths.map(path => "{path},Quill,1,1,0,0").join("\n")
    expect run_command("-l all --by file --csv t t/1")
      == CommandResult { stdout: lines([path_csv_header, rows]) }
  })
}

test "temporary files are passed over when arguments overlap" with scenarios {
  with_sources(() => {
    write_file("src/build.tmp", "")
    write_file("src/lib/sedAb12Cd", "z\n\n")
    expect run_command("-l all --by folder --csv src src/lib") == CommandResult {
      stdout: lines([path_csv_header, "src/,Quill,3,2,1,0", "src/lib/,Quill,2,1,0,1"]),
    }
  })
}

test "however the arguments overlap, each file is counted once" (named: Arguments) with scenarios {
  with_tool(() => {
    // Each file has a different power of two of lines, so the total says just which were counted.
    make_tree(number => "a\n".repeat(1 << number))
    var reached: u8 = 0
    for argument in named { reached |= argument.files }
    counts = "{"{reached}".pad_start(10)}{"{reached}".pad_start(6)}        0      0"
    expect run_command("-l all {named.map(argument => argument.path).join(" ")}")
      == CommandResult { stdout: lines([table_header, "Quill{counts}", "Total{counts}"]) }
  })
}

test "however the arguments overlap, the rows are those of a plain model" (
  named: Arguments,
  depth: ModelDepth?,
) with scenarios {
  with_tool(() => {
    make_tree(number => "{"a\n".repeat(number)}// b\n")
    by = if depth is some(levels) { "folder --depth {levels}" } else { "file" }
    expect run_command("-l all --csv --by {by} {named.map(argument => argument.path).join(" ")}")
      == CommandResult { stdout: model_csv(named, depth) }
  })
}
