// These tests run the real main on a simulated machine. This file has the helpers that they share,
// and the tests of starting and ending a run. The rest are in scenes/, with a file for each
// subject.
import file_details
import io
import server/scenarios { CommandResult, main_host, run_command, start_command, write_file }

pub const samples: [u8] = embed "../examples/languages.txt"

pub fn with_tool(scene: fn()) {
  scenarios.run(main, autostart: false, () => {
    write_file("all", samples)
    write_file("a.ql", "a\n// b\n\n")
    write_file("b.moth", "a\nb -- c")
    scene()
  })
}

pub fn with_sources(scene: fn()) {
  with_tool(() => {
    write_file("src/a.ql", "x\ny\n// c\n")
    write_file("src/lib/b.ql", "z\n\n")
    scene()
  })
}

// Changes the machine's files as another program would.
pub fn change_files(change: fn() fails io.Error) {
  change() catch e { panic("{e}") }
}

// From now on, these paths can't even be looked up.
pub fn deny(paths: List<Text>) {
  main_host().edit_disk(disk => { disk.denied = paths })
}

pub fn lines(rows: [Str]) -> Text { "{rows.join("\n")}\n" }

pub const table_header = "Language  Lines  Code  Comment  Blank"
pub const csv_header = "language,lines,code,comment,blank"
pub const path_csv_header = "path,{csv_header}"

pub const quill_only = lines([
  table_header,
  "Quill         3     1        1      1",
  "Total         3     1        1      1",
])

pub fn refusal(message: Str) -> CommandResult {
  CommandResult { exit_code: 2, stderr: "codecount: {message}\n" }
}

test "standard input is read as the chosen language, without a byte-order mark" with scenarios {
  with_tool(() => {
    expect run_command("-l all --as Quill -", input: "\u{feff}// a\n\nb")
      == CommandResult { stdout: quill_only }
  })
}

test "a file that can't be counted is reported, and the rest are counted" with scenarios {
  with_tool(() => {
    expect run_command("-l all gone.ql all a.ql") == CommandResult {
      exit_code: 1,
      stdout: quill_only,
      stderr: "codecount: gone.ql: no such file or folder\n"
        + "codecount: all: its language is unknown, so use --as\n",
    }
  })
}

test "a UTF-16 file is reported, and the rest are counted" with scenarios {
  text = "// one\r\n// two\r\n\r\n/* three\r\n four */\r\nx = 1\r\n"
  with_tool(() => {
    write_file("c.ql", concat([[0xff, 0xfe], text.bytes.flat_map(byte => [byte, 0])]))
    expect run_command("-l all c.ql a.ql") == CommandResult {
      exit_code: 1,
      stdout: quill_only,
      stderr: "codecount: c.ql: it's UTF-16, so convert it to UTF-8\n",
    }
  })
}

test "UTF-8 isn't taken for UTF-16, even if it begins with ÿþ or its own mark" with scenarios {
  with_tool(() => {
    write_file("c.ql", "ÿþ = 1\n// one\n")
    write_file("d.ql", "\u{feff}// two\n\nx\n")
    expect run_command("-l all c.ql d.ql") == CommandResult {
      stdout: lines([
        table_header,
        "Quill         5     2        2      1",
        "Total         5     2        2      1",
      ]),
    }
  })
}

test "nothing is counted with a bad description or option" with scenarios {
  with_tool(() => {
    write_file("bad", "language A\nescape")
    write_file("empty", "# Nothing yet.")
    expect run_command("-l gone a.ql") == refusal("gone: no such file or folder")
    expect run_command("-l bad a.ql") == refusal("bad:2: expected `escape MARKER`")
    expect run_command("-l empty a.ql") == refusal("empty describes no language")
    expect run_command("-l all --as Ink a.ql") == refusal("all doesn't describe Ink")
    expect run_command("-l all").exit_code == 2
    expect run_command("--help").stdout.contains("usage")
  })
}

test "a remark after file patterns is refused, whatever is to be counted" with scenarios {
  with_tool(() => {
    write_file("src/x.a", "x\n")
    write_file("src/y.b", "x\ny\n")
    write_file("langs", "language A\n  files .a  # not .b\n  line_comment //\n")
    expect run_command("-l langs src") == refusal(
      "langs:2: a file pattern can't begin with `#`, and a remark needs a line of its own"
    )

    write_file("langs", "language A\n  files .a\n\nlanguage B\n  files #old\n")
    expect run_command("-l langs --as A -", input: "x\n") == refusal(
      "langs:5: a file pattern can't begin with `#`, and a remark needs a line of its own"
    )
  })
}

test "lost output ends the tool with 3" with scenarios {
  with_tool(() => {
    process = start_command("-l all {each("", "--by file", "--csv")} a.ql")
    process.close_output()
    expect process.wait_for_exit(1m) == 3
  })
}

test "a folder's files are found, apart from unknown ones and hidden folders" with scenarios {
  with_tool(() => {
    write_file("src/Quillfile", "a\n")
    write_file("src/deep/b.ql", "// b\n\n")
    write_file("src/notes.txt", "c\n")
    write_file("src/deep/.cache/d.ql", "d\n")
    expect run_command("-l all src") == CommandResult { stdout: quill_only }
  })
}

test "a hidden folder is searched if it's named, even beside its parent" with scenarios {
  with_tool(() => {
    write_file("src/.cache/a.ql", "a\n// b\n\n")
    expect run_command("-l all {each("src/.cache", "src src/.cache")}")
      == CommandResult { stdout: quill_only }
  })
}

test "a file or a subfolder that can't be read is reported" with scenarios {
  with_tool(() => {
    write_file("src/a.ql", "a\n// b\n\n")
    write_file("src/b.ql", "b\n")
    write_file("src/locked/c.ql", "c\n")
    deny(["src/b.ql", "src/locked"])
    expect run_command("-l all src") == CommandResult {
      exit_code: 1,
      stdout: quill_only,
      stderr: "codecount: src/b.ql: access is denied\ncodecount: src/locked: access is denied\n",
    }
  })
}

test "a file that's found and then can't be opened is reported" with scenarios {
  with_tool(() => {
    change_files(() => file_details.chmod("b.moth", 0))

    expect run_command("-l all b.moth a.ql") == CommandResult {
      exit_code: 1,
      stdout: quill_only,
      stderr: "codecount: b.moth: access is denied\n",
    }
  })
}

test "what's named and can't be counted is reported beside a search" with scenarios {
  with_sources(() => {
    (paths, message) = each(
      ("src src/gone.ql src/lib", "src/gone.ql: no such file or folder"),
      ("src src/a.ql/", "src/a.ql/: no such file or folder"),
      ("old/ src", "old/: no such file or folder"),
      ("- src", "-: its language is unknown, so use --as"),
    )

    expect run_command("-l all --csv {paths}", input: "x\n") == CommandResult {
      exit_code: 1,
      stdout: lines([csv_header, "Quill,5,3,1,1"]),
      stderr: "codecount: {message}\n",
    }
  })
}

test "the longest file pattern that fits decides the language, and its case matters"
    with scenarios {
  with_tool(() => {
    write_file("langs", "language Zed\n  files .a\nlanguage Ash\n  files .b.a only.a\n")
    write_file("d/x.a", "1\n2\n")
    write_file("d/x.b.a", "1\n")
    write_file("d/only.a", "1\n\n")
    write_file("d/y.A", "1\n")
    expect run_command("-l langs --csv d")
      == CommandResult { stdout: lines([csv_header, "Ash,3,2,0,1", "Zed,2,2,0,0"]) }
  })
}

test "a second description replaces the first" with scenarios {
  with_tool(() => {
    write_file("one", "language A\n  files .a\n")
    write_file("two", "language B\n  files .b\n")
    write_file("src/x.a", "x\n")
    write_file("src/y.b", "x\n")
    write_file("src/.cache/z.b", "x\nx\n")
    write_file("src/.old/w.b", "x\n")
    expect run_command("-l one -l two --by folder --csv src src/.cache") == CommandResult {
      stdout: lines([path_csv_header, "src/.cache/,B,2,2,0,0", "src/,B,1,1,0,0"]),
    }
  })
}
