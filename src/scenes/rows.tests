// The rows of the table and the CSV, with and without --by.
import server/scenarios { CommandResult, run_command, write_file }
import ../main { csv_header, lines, path_csv_header, table_header, with_tool }

fn with_app(scene: fn()) {
  with_tool(() => {
    write_file("app/main.ql", "// start\nrun()\n")
    write_file("app/empty.ql", "")
    write_file("app/notes.txt", "x\n")
    write_file("app/.cache/c.ql", "x\n")
    write_file("app/web/home.page", "<h1>\n<%\na = 1\nb = 2\nc = 3\nd = 4\n// five\n%>\n")
    write_file("app/vendor/a.ql", "a\nb\n\n")
    write_file("app/vendor/x/b.ql", "/* b\n*/\nb\n")
    write_file("app/vendor/x/y/c.ql", "c\nc\n")
    scene()
  })
}

test "languages are listed with the most code first" with scenarios {
  stdout = lines([
    table_header,
    "Moth          2     2        0      0",
    "Quill         3     1        1      1",
    "Total         5     3        1      1",
  ])

  with_tool(() => {
    expect run_command("-l all a.ql b.moth") == CommandResult { stdout }
  })
}

test "--by file gives a row to each language in each file" with scenarios {
  with_app(() => {
    expect run_command("-l all --by file app") == CommandResult {
      stdout: lines([
        "Path                 Language  Lines  Code  Comment  Blank",
        "app/web/home.page    Quill         5     4        1      0",
        "app/web/home.page    Page          3     3        0      0",
        "app/vendor/a.ql      Quill         3     2        0      1",
        "app/vendor/x/y/c.ql  Quill         2     2        0      0",
        "app/main.ql          Quill         2     1        1      0",
        "app/vendor/x/b.ql    Quill         3     1        2      0",
        "Total                             18    13        4      1",
      ]),
    }
  })
}

test "a file that's empty, missing or refused has no row" with scenarios {
  with_app(() => {
    write_file("c.ql", concat([[0xff, 0xfe], "a\n"]))
    expect run_command("-l all --by file app/empty.ql gone.ql c.ql") == CommandResult {
      exit_code: 1,
      stdout: lines([
        "Path   Language  Lines  Code  Comment  Blank",
        "Total                0     0        0      0",
      ]),
      stderr: "codecount: gone.ql: no such file or folder\n"
        + "codecount: c.ql: it's UTF-16, so convert it to UTF-8\n",
    }
  })
}

test "names that look alike in the table keep their own rows" with scenarios {
  with_tool(() => {
    write_file("d/\t.ql", "a\n")
    write_file("d/\n.ql", "a\n\n")
    write_file("d/\u{200e}.ql", "a\n\n\n")
    expect run_command("-l all --by file d") == CommandResult {
      stdout: lines([
        "Path    Language  Lines  Code  Comment  Blank",
        "d/\u{fffd}.ql  Quill         1     1        0      0",
        "d/\u{fffd}.ql  Quill         2     1        0      1",
        "d/\u{fffd}.ql  Quill         3     1        0      2",
        "Total                 6     3        0      3",
      ]),
    }
  })
}

test "--by folder adds up what's deeper than one level, however the folder is named"
    with scenarios {
  with_app(() => {
    expect run_command("-l all --by folder {each("app", "app/", "--depth 1 app")}")
      == CommandResult {
        stdout: lines([
          "Path         Language  Lines  Code  Comment  Blank",
          "app/web/     Quill         5     4        1      0",
          "app/web/     Page          3     3        0      0",
          "app/vendor/  Quill         8     5        2      1",
          "app/         Quill         2     1        1      0",
          "Total                     18    13        4      1",
        ]),
      }
  })
}

test "a file that's reached twice is in the row that its first name gives" with scenarios {
  with_app(() => {
    expect run_command("-l all --by folder --depth 0 app/vendor/x app/main.ql app app/vendor/a.ql")
      == CommandResult {
        stdout: lines([
          "Path           Language  Lines  Code  Comment  Blank",
          "app/           Quill         8     6        1      1",
          "app/           Page          3     3        0      0",
          "app/vendor/x/  Quill         5     3        2      0",
          "app/main.ql    Quill         2     1        1      0",
          "Total                       18    13        4      1",
        ]),
      }
  })
}

test "standard input has its own rows among the folders, and keeps its warning" with scenarios {
  with_tool(() => {
    write_file("d/s/t/a.txt", "a\n// b\n")
    expect run_command("-l all --by folder --as Quill d -", input: "x\n/* open\n")
      == CommandResult {
        stdout: lines([
          "Path   Language  Lines  Code  Comment  Blank",
          "-      Quill         2     1        1      0",
          "d/s/   Quill         2     1        1      0",
          "Total                4     2        2      0",
        ]),
        stderr: "-:2: warning: comment is still open at the end of the file (expected `*/`)\n",
      }
  })
}

test "a depth can be of any size" with scenarios {
  with_app(() => {
    depth = each("2", "+2", "002", "9223372036854775807", "9".repeat(30))
    expect run_command("-l all --by folder --depth {depth} app/vendor") == CommandResult {
      stdout: lines([
        "Path             Language  Lines  Code  Comment  Blank",
        "app/vendor/      Quill         3     2        0      1",
        "app/vendor/x/y/  Quill         2     2        0      0",
        "app/vendor/x/    Quill         3     1        2      0",
        "Total                          8     5        2      1",
      ]),
    }
  })
}

test "nothing is counted with a bad --by or --depth" with scenarios {
  with_tool(() => {
    (options, message) = each(
      ("--by {each("language", "File", "''")}", "--by has to be one of"),
      ("--by folder --depth {each("-1", "1.5", "1e3", "two", "+", "''")}", "whole number"),
      ("{each("", "--by file")} --depth 1", "--depth needs --by folder"),
    )

    refused = run_command("-l all {options} a.ql")
    expect refused.exit_code == 2 and refused.stdout == ""
    expect refused.stderr.contains(message)
  })
}

test "--csv prints the rows of a breakdown, with no total" with scenarios {
  with_app(() => {
    expect run_command("-l all --by folder --depth 2 --csv app") == CommandResult {
      stdout: lines([
        path_csv_header,
        "app/web/,Quill,5,4,1,0",
        "app/web/,Page,3,3,0,0",
        "app/vendor/x/,Quill,5,3,2,0",
        "app/vendor/,Quill,3,2,0,1",
        "app/,Quill,2,1,1,0",
      ]),
    }
  })
}

test "--csv prints the languages by themselves, and keeps the messages and the exit code"
    with scenarios {
  with_app(() => {
    expect run_command("-l all --csv app gone.ql") == CommandResult {
      exit_code: 1,
      stdout: lines([csv_header, "Quill,15,10,4,1", "Page,3,3,0,0"]),
      stderr: "codecount: gone.ql: no such file or folder\n",
    }
  })
}

test "--csv prints its header even if there are no rows" with scenarios {
  with_app(() => {
    (options, header) = each(("", csv_header), ("--by {each("file", "folder")}", path_csv_header))
    expect run_command("-l all --csv {options} app/empty.ql")
      == CommandResult { stdout: lines([header]) }
  })
}

test "--csv quotes the paths and the languages that need it" with scenarios {
  with_tool(() => {
    write_file("d/a,b.ql", "x\ny\n")
    write_file("d/say \"hi\".ql", "x\n\n")
    write_file("d/two\nlines.ql", "x\n")
    write_file("d/a b.ql", "// c\n")
    expect run_command("-l all --by file --csv d") == CommandResult {
      stdout: lines([
        path_csv_header,
        `"d/a,b.ql",Quill,2,2,0,0`,
        `"d/say ""hi"".ql",Quill,2,1,0,1`,
        "\"d/two\nlines.ql\",Quill,1,1,0,0",
        "d/a b.ql,Quill,1,0,1,0",
      ]),
    }

    write_file("langs", "language A,\"B\"\n  files .ql\n")
    expect run_command("-l langs --csv a.ql").stdout.lines()[1] == `"A,""B""",3,2,0,1`
  })
}
