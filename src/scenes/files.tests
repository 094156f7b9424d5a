// Which files are counted, and what's said about those that can't be.
import file_details
import server/scenarios { CommandResult, run_command, write_file }
import ../main {
  change_files, csv_header, deny, lines, quill_only, table_header, with_sources, with_tool,
}

test "a folder's files are found, apart from unknown ones and hidden folders" with scenarios {
  with_tool(() => {
    write_file("src/Quillfile", "a\n")
    write_file("src/deep/b.ql", "// b\n\n")
    write_file("src/notes.txt", "c\n")
    write_file("src/deep/.cache/d.ql", "d\n")
    expect run_command("-l all src") == CommandResult { stdout: quill_only }
  })
}

test "a hidden folder is searched if it's named, even beside its parent" with scenarios {
  with_tool(() => {
    write_file("src/.cache/a.ql", "a\n// b\n\n")
    expect run_command("-l all {each("src/.cache", "src src/.cache")}")
      == CommandResult { stdout: quill_only }
  })
}

test "the longest file pattern that fits decides the language, and its case matters"
    with scenarios {
  with_tool(() => {
    write_file("langs", "language Zed\n  files .a\nlanguage Ash\n  files .b.a only.a\n")
    write_file("d/x.a", "1\n2\n")
    write_file("d/x.b.a", "1\n")
    write_file("d/only.a", "1\n\n")
    write_file("d/y.A", "1\n")
    expect run_command("-l langs --csv d")
      == CommandResult { stdout: lines([csv_header, "Ash,3,2,0,1", "Zed,2,2,0,0"]) }
  })
}

test "standard input is read as the chosen language, without a byte-order mark" with scenarios {
  with_tool(() => {
    expect run_command("-l all --as Quill -", input: "\u{feff}// a\n\nb")
      == CommandResult { stdout: quill_only }
  })
}

test "UTF-8 isn't taken for UTF-16, even if it begins with ÿþ or its own mark" with scenarios {
  with_tool(() => {
    write_file("c.ql", "ÿþ = 1\n// one\n")
    write_file("d.ql", "\u{feff}// two\n\nx\n")
    expect run_command("-l all c.ql d.ql") == CommandResult {
      stdout: lines([
        table_header,
        "Quill         5     2        2      1",
        "Total         5     2        2      1",
      ]),
    }
  })
}

test "a UTF-16 file is reported, and the rest are counted" with scenarios {
  text = "// one\r\n// two\r\n\r\n/* three\r\n four */\r\nx = 1\r\n"
  with_tool(() => {
    write_file("c.ql", concat([[0xff, 0xfe], text.bytes.flat_map(byte => [byte, 0])]))
    expect run_command("-l all c.ql a.ql") == CommandResult {
      exit_code: 1,
      stdout: quill_only,
      stderr: "codecount: c.ql: it's UTF-16, so convert it to UTF-8\n",
    }
  })
}

test "a file that can't be counted is reported, and the rest are counted" with scenarios {
  with_tool(() => {
    expect run_command("-l all gone.ql all a.ql") == CommandResult {
      exit_code: 1,
      stdout: quill_only,
      stderr: "codecount: gone.ql: no such file or folder\n"
        + "codecount: all: its language is unknown, so use --as\n",
    }
  })
}

test "what's named and can't be counted is reported beside a search" with scenarios {
  with_sources(() => {
    (paths, message) = each(
      ("src src/gone.ql src/lib", "src/gone.ql: no such file or folder"),
      ("src src/a.ql/", "src/a.ql/: no such file or folder"),
      ("old/ src", "old/: no such file or folder"),
      ("- src", "-: its language is unknown, so use --as"),
    )

    expect run_command("-l all --csv {paths}", input: "x\n") == CommandResult {
      exit_code: 1,
      stdout: lines([csv_header, "Quill,5,3,1,1"]),
      stderr: "codecount: {message}\n",
    }
  })
}

test "a file or a subfolder that can't be read is reported" with scenarios {
  with_tool(() => {
    write_file("src/a.ql", "a\n// b\n\n")
    write_file("src/b.ql", "b\n")
    write_file("src/locked/c.ql", "c\n")
    deny(["src/b.ql", "src/locked"])
    expect run_command("-l all src") == CommandResult {
      exit_code: 1,
      stdout: quill_only,
      stderr: "codecount: src/b.ql: access is denied\ncodecount: src/locked: access is denied\n",
    }
  })
}

test "a file that's found and then can't be opened is reported" with scenarios {
  with_tool(() => {
    change_files(() => file_details.chmod("b.moth", 0))

    expect run_command("-l all b.moth a.ql") == CommandResult {
      exit_code: 1,
      stdout: quill_only,
      stderr: "codecount: b.moth: access is denied\n",
    }
  })
}
