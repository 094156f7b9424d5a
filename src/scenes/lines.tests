// The kind and the language of each line, and the warnings about what's left open.
import server/scenarios { CommandResult, run_command, write_file }
import ../main { csv_header, lines, path_csv_header, quill_only, samples, table_header, with_tool }

const multiline_quill = """
  language Quill
    files .ql
    line_comment //
    block_comment /* */ nested
    string " " escape \\
  """

test "a marker in a string starts no comment, and a nested comment lasts until its own close"
    with scenarios {
  with_tool(() => {
    write_file("langs", multiline_quill)
    write_file("a.ql", lines([
      `s = "/* not a comment"`,
      `t = "a \" /* nor this"`,
      "/* one",
      "   /* two */",
      "",
      "   x = 1 */",
      "/* c */ y = 2",
      `// "no string`,
      "// three",
    ]))

    expect run_command("-l langs a.ql") == CommandResult {
      stdout: lines([
        table_header,
        "Quill         9     3        5      1",
        "Total         9     3        5      1",
      ]),
    }
  })
}

test "the longest marker wins, so /**/ opens a comment if /** is described" with scenarios {
  with_tool(() => {
    write_file("langs", "language J\n  block_comment /* */\n  block_comment /** */\n")
    expect run_command("-l langs --as J --csv -", input: "x\n/**/\na\n/* c */\ny\n")
      == CommandResult { stdout: lines([csv_header, "J,5,2,3,0"]) }
  })
}

test "spaces in markers, escapes and one-line strings work with CR LF" with scenarios {
  with_tool(() => {
    write_file("langs", lines([
      "language B",
      "  files .b",
      `  line_comment REM{space}`,
      "  line_comment %",
      `  escape \`,
      "  string ' ' escape '",
      `  string " " one_line`,
    ]))

    write_file("x.b", "REM one\r\nREMARK\r\n\r\n'it''s\r\n% inside'\r\n\\' x\r\n\"open\r\n% two")
    expect run_command("-l langs --csv x.b")
      == CommandResult { stdout: lines([csv_header, "B,8,5,2,1"]) }
  })
}

test "a # can begin a marker, or come later in a file pattern" with scenarios {
  with_tool(() => {
    write_file(
      "langs",
      "language A\n  # not .b\n  files .c# Make#file\n  line_comment #\n  block_comment #[ ]#\n",
    )
    write_file("src/x.c#", "x # one\n# two\n")
    write_file("src/Make#file", "#[ a\nb ]#\n\ny\n")
    write_file("src/y.b", "x\n")
    expect run_command("-l langs src") == CommandResult {
      stdout: lines([
        table_header,
        "A             6     2        3      1",
        "Total         6     2        3      1",
      ]),
    }
  })
}

test "a shared line goes to the language of its first code" with scenarios {
  with_tool(() => {
    write_file("c.page", "<% a = 1 %>\n<%\nb = 2 %> text\n<%\n/* one */ %>\n<!-- two -->\n")
    expect run_command("-l all c.page") == CommandResult {
      stdout: lines([
        table_header,
        "Page          5     4        1      0",
        "Quill         1     1        0      0",
        "Total         6     5        1      0",
      ]),
    }
  })
}

test "a string or a block comment hides an embedded language's close, but not a blank line"
    with scenarios {
  with_tool(() => {
    write_file("langs", samples.replace(" one_line", ""))
    write_file("c.page", "<%\ns = \"%>\n \n\"\n/* %>\n\n*/\n// one %>\n// text\n")
    expect run_command("-l langs c.page") == CommandResult {
      stdout: lines([
        table_header,
        "Page          3     3        0      0",
        "Quill         6     2        2      2",
        "Total         9     5        2      2",
      ]),
    }
  })
}

test "a CR ends no line, and a Unicode space or a later byte-order mark is code" with scenarios {
  with_tool(() => {
    write_file("langs", multiline_quill)
    write_file("a.ql", "// a\rx\ry\r")
    write_file("b.ql", "\u{a0}\n\u{feff}// b\n \t\u{c}\n")
    expect run_command("-l langs --by file --csv a.ql b.ql") == CommandResult {
      stdout: lines([path_csv_header, "b.ql,Quill,3,2,0,1", "a.ql,Quill,1,0,1,0"]),
    }
  })
}

test "what's left open gets a warning, and doesn't reach the next file" with scenarios {
  with_tool(() => {
    write_file("c.ql", "\n/* /*")
    write_file("d.ql", "'''")
    expect run_command("-l all c.ql d.ql") == CommandResult {
      stdout: quill_only,
      stderr: "c.ql:2: warning: comment is still open at the end of the file (expected `*/` 2 times)\n"
        + "d.ql:1: warning: string is still open at the end of the file (expected `'''`)\n",
    }
  })
}

test "a warning names the outermost comment that's open, and the next file is still code"
    with scenarios {
  with_tool(() => {
    write_file("langs", multiline_quill)
    write_file("a.ql", "x\n/* a\n/* b\n")
    write_file("b.ql", "y\nz\n")
    expect run_command("-l langs --by file --csv a.ql b.ql") == CommandResult {
      stdout: lines([path_csv_header, "b.ql,Quill,2,2,0,0", "a.ql,Quill,3,1,2,0"]),
      stderr: "a.ql:2: warning: comment is still open at the end of the file (expected `*/` 2 times)\n",
    }
  })
}

test "an embedded language that's left open gets a warning" with scenarios {
  with_tool(() => {
    write_file("c.page", "\n<% a")
    expect run_command("-l all c.page").stderr
      == "c.page:2: warning: embedded Quill is still open at the end of the file (expected `%>`)\n"
  })
}

test "two languages can embed each other, and the one that's left open gets a warning"
    with scenarios {
  with_tool(() => {
    write_file("langs", lines([
      "language Page",
      "  files .page",
      "  block_comment <!-- -->",
      "  embed Moth <moth> </moth>",
      "language Moth",
      "  line_comment --",
      `  embed Page page{ }page`,
    ]))

    write_file("a.page", "<moth>\n-- one\npage\{\n<!-- two -->\n\n}page\nx\n")
    expect run_command("-l langs --csv a.page") == CommandResult {
      stdout: lines([csv_header, "Moth,4,3,1,0", "Page,3,1,1,1"]),
      stderr: "a.page:1: warning: embedded Moth is still open at the end of the file (expected `</moth>`)\n",
    }
  })
}
