// What --exclude leaves out, in a search and among the paths that are named.
import file_details
import server/scenarios { CommandResult, run_command, write_file }
import ../main {
  change_files, deny, lines, path_csv_header, quill_only, refusal, samples, table_header, with_tool,
}

type ByUnit = file | folder

table Excluded | pattern: Str {
  vendor       | "vendor"
  own_folder   | "lib"
  own_file     | "open.ql"
  long_ending  | ".min.ql"
  every_quill  | ".ql"
  generated    | ".gen"
  link         | "link.moth"
  locked       | "locked"
}

// Makes the files that `is_made` picks. Most of them bring a warning or a message.
fn make_troubled_tree(is_made: fn(Str) -> Bool) {
  for path in ["t/lib/open.ql", "t/vendor/open.ql", "t/lib/vendor/a.ql", "t/a.gen/a.moth"] {
    if is_made(path) { write_file(path, "a\n/* b\n") }
  }

  if is_made("t/wide.min.ql") { write_file("t/wide.min.ql", concat([[0xff, 0xfe], "a\n"])) }
  if is_made("t/locked") {
    write_file("t/locked/a.ql", "a\n")
    deny(["t/locked"])
  }

  // This name comes before the file's other one, and gives it another language.
  if is_made("t/link.moth") {
    change_files(() => file_details.make_hard_link("t/z.page", "t/link.moth"))
  }
}

// A path is passed over if any name in it is a pattern, or ends with one that begins with a dot.
fn is_passed_over(path: Str, patterns: [Str]) -> Bool {
  path.split('/').any(name => patterns.any(pattern => {
    if pattern.starts_with(".") { name.ends_with(pattern) } else { name == pattern }
  }))
}

test "--exclude passes over a subfolder at any depth" with scenarios {
  with_tool(() => {
    write_file("src/a.ql", "x\n// c\n")
    write_file("src/vendor/v.ql", "v\nv\nv\n")
    write_file("src/lib/b.ql", "y\n\n")
    write_file("src/lib/vendor/deep/w.page", "<p>\n")
    expect run_command("-l all --exclude vendor {each("src", "src src/lib")}") == CommandResult {
      stdout: lines([
        table_header,
        "Quill         4     2        1      1",
        "Total         4     2        1      1",
      ]),
    }
  })
}

test "--exclude takes any number of endings and whole names, whose case matters" with scenarios {
  with_tool(() => {
    write_file("src/a.ql", "a\n")
    write_file("src/a.min.ql", "m\nm\n")
    write_file("src/admin.ql", "b\nb\nb\n")
    write_file("src/x.gen/g.ql", "g\n")
    write_file("src/vendor.ql", "v\nv\n")
    write_file("src/Vendor/c.ql", "// c\n")
    write_file("src/my-vendor/d.ql", "d\n")
    patterns = "--exclude .min.ql --exclude .gen --exclude vendor --exclude nothing"
    expect run_command("-l all --by file {patterns} src") == CommandResult {
      stdout: lines([
        "Path                Language  Lines  Code  Comment  Blank",
        "src/admin.ql        Quill         3     3        0      0",
        "src/vendor.ql       Quill         2     2        0      0",
        "src/a.ql            Quill         1     1        0      0",
        "src/my-vendor/d.ql  Quill         1     1        0      0",
        "src/Vendor/c.ql     Quill         1     0        1      0",
        "Total                             8     7        1      0",
      ]),
    }
  })
}

test "if no entry of a folder can be looked up, those that are left out aren't reported"
    with scenarios {
  with_tool(() => {
    for name in ["a.min.ql", "b.ql", "vendor/c.ql", "z.min.ql"] { write_file("src/{name}", "x\n") }
    deny(["src/a.min.ql", "src/b.ql", "src/vendor", "src/z.min.ql"])

    command = "-l all --exclude vendor --exclude .min.ql a.ql src"
    expect run_command("--exclude b.ql {command}") == CommandResult { stdout: quill_only }
    expect run_command(command) == CommandResult {
      exit_code: 1,
      stdout: quill_only,
      stderr: "codecount: src/b.ql: access is denied\n",
    }
  })
}

test "a search gives the same answer as if what it passes over weren't there" (
  excluded: List<Excluded>,
  is_named_twice: Bool,
  by: ByUnit?,
) with scenarios {
  patterns = excluded.map(choice => choice.pattern)
  options = patterns.map(pattern => "--exclude {pattern}").join(" ")
  rows = if by is some(unit) { "--by {unit.name}" } else { "" }
  command = "-l all {rows} {if is_named_twice { "t ./t" } else { "t" }}"
  with_tool(() => {
    write_file("t/z.page", "<p>\n<% a\n")
    make_troubled_tree(path => not is_passed_over(path, patterns))
    expected = run_command(command)
    make_troubled_tree(path => is_passed_over(path, patterns))
    expect run_command("{options} {command}") == expected
  })
}

test "a named path that's left out gets no row, warning or message" with scenarios {
  with_tool(() => {
    write_file("langs.txt", samples)
    write_file("a.ql", "x\n")
    write_file("notes.txt", "hello\n")
    write_file("old.ql", "/* open\n")
    write_file("vendor/v.ql", "v\nv\n")
    write_file("wide/old.ql", concat([[0xff, 0xfe], "a\n"]))
    write_file("locked/old.ql", "x\n")
    deny(["locked"])
    patterns = "--exclude vendor --exclude .txt --exclude old.ql"
    paths = "a.ql gone.txt langs.txt notes.txt old.ql vendor/ wide/old.ql locked/old.ql"
    expect run_command("-l langs.txt --by file --csv {patterns} {paths}")
      == CommandResult { stdout: lines([path_csv_header, "a.ql,Quill,1,1,0,0"]) }
  })
}

test "a path that's named inside a folder that's left out is still counted" with scenarios {
  with_tool(() => {
    write_file("src/a.page", "<p>\n<%\nx\n%>\n")
    write_file("vendor/v.ql", "v\nv\nv\n")
    write_file("vendor/ours/o.ql", "o\n// c\n")
    write_file("vendor/ours/vendor/t.ql", "t\n")
    patterns = "--exclude vendor --exclude a.ql --exclude b.moth"
    expect run_command("-l all --by folder {patterns} . vendor/ours") == CommandResult {
      stdout: lines([
        "Path          Language  Lines  Code  Comment  Blank",
        "./src/        Page          3     3        0      0",
        "./src/        Quill         1     1        0      0",
        "vendor/ours/  Quill         2     1        1      0",
        "Total                       6     5        1      0",
      ]),
    }
  })
}

test "it's no mistake if nothing remains to count" with scenarios {
  with_tool(() => {
    write_file("vendor/v.ql", "v\n")
    expect run_command("-l all --exclude vendor ./vendor", input: "x\n")
      == CommandResult { stdout: lines([table_header, "Total         0     0        0      0"]) }
  })
}

test "--exclude works with --as and standard input" with scenarios {
  with_tool(() => {
    write_file("src/run", "r\n// c\n")
    write_file("src/LICENSE", "text\ntext\n")
    expect run_command("-l all --as Quill --by file --exclude LICENSE src -", input: "x\ny\n\n")
      == CommandResult {
        stdout: lines([
          "Path     Language  Lines  Code  Comment  Blank",
          "-        Quill         3     2        0      1",
          "src/run  Quill         2     1        1      0",
          "Total                  5     3        1      1",
        ]),
      }
  })
}

test "standard input is never left out, though a file named - can be" with scenarios {
  with_tool(() => {
    write_file("-", "x\n")
    write_file("-old", "x\n")
    expect run_command(
      "-l all --as Quill --exclude - --exclude=-old ./- - ./-old",
      input: "a\n// b\n\n",
    ) == CommandResult { stdout: quill_only }
  })
}

test "standard input is counted beside files that are left out or missing" with scenarios {
  with_tool(() => {
    write_file("a.gen.ql", "g\ng\n")
    expect run_command(
      "-l all --as Quill --by file --csv --exclude .gen.ql a.gen.ql gone.gen.ql -",
      input: "x\n// c\n",
    ) == CommandResult { stdout: lines([path_csv_header, "-,Quill,2,1,1,0"]) }
  })
}

test "nothing is counted with a bad --exclude" with scenarios {
  with_tool(() => {
    pattern = each("''", ".", "..", "/", "src/vendor", "vendor/", "'*'", "'*.ql'")
    expect run_command("-l all --exclude fine --exclude {pattern} a.ql") == refusal(
      "--exclude has to be an ending such as .min.js, or a name other than . or .., with no * or /"
        + " (see --help)"
    )
  })
}
