// These tests run the real main on a simulated machine. This file has the helpers that they share,
// and the tests of starting and ending a run. The rest are in scenes/, with a file for each
// subject.
import io
import server/scenarios { CommandResult, main_host, run_command, start_command, write_file }

pub const samples: [u8] = embed "../examples/languages.txt"

pub fn with_tool(scene: fn()) {
  scenarios.run(main, autostart: false, () => {
    write_file("all", samples)
    write_file("a.ql", "a\n// b\n\n")
    write_file("b.moth", "a\nb -- c")
    scene()
  })
}

pub fn with_sources(scene: fn()) {
  with_tool(() => {
    write_file("src/a.ql", "x\ny\n// c\n")
    write_file("src/lib/b.ql", "z\n\n")
    scene()
  })
}

// Changes the machine's files as another program would.
pub fn change_files(change: fn() fails io.Error) {
  change() catch e { panic("{e}") }
}

// From now on, these paths can't even be looked up.
pub fn deny(paths: List<Text>) {
  main_host().edit_disk(disk => { disk.denied = paths })
}

pub fn lines(rows: [Str]) -> Text { "{rows.join("\n")}\n" }

pub const table_header = "Language  Lines  Code  Comment  Blank"
pub const csv_header = "language,lines,code,comment,blank"
pub const path_csv_header = "path,{csv_header}"

pub const quill_only = lines([
  table_header,
  "Quill         3     1        1      1",
  "Total         3     1        1      1",
])

pub fn refusal(message: Str) -> CommandResult {
  CommandResult { exit_code: 2, stderr: "codecount: {message}\n" }
}

test "nothing is counted with a bad description or option" with scenarios {
  with_tool(() => {
    write_file("bad", "language A\nescape")
    write_file("empty", "# Nothing yet.")
    expect run_command("-l gone a.ql") == refusal("gone: no such file or folder")
    expect run_command("-l bad a.ql") == refusal("bad:2: expected `escape MARKER`")
    expect run_command("-l empty a.ql") == refusal("empty describes no language")
    expect run_command("-l all --as Ink a.ql") == refusal("all doesn't describe Ink")
    expect run_command("-l all").exit_code == 2
    expect run_command("--help").stdout.contains("usage")
  })
}

test "a remark after file patterns is refused, whatever is to be counted" with scenarios {
  with_tool(() => {
    write_file("src/x.a", "x\n")
    write_file("src/y.b", "x\ny\n")
    write_file("langs", "language A\n  files .a  # not .b\n  line_comment //\n")
    expect run_command("-l langs src") == refusal(
      "langs:2: a file pattern can't begin with `#`, and a remark needs a line of its own"
    )

    write_file("langs", "language A\n  files .a\n\nlanguage B\n  files #old\n")
    expect run_command("-l langs --as A -", input: "x\n") == refusal(
      "langs:5: a file pattern can't begin with `#`, and a remark needs a line of its own"
    )
  })
}

test "a second description replaces the first" with scenarios {
  with_tool(() => {
    write_file("one", "language A\n  files .a\n")
    write_file("two", "language B\n  files .b\n")
    write_file("src/x.a", "x\n")
    write_file("src/y.b", "x\n")
    write_file("src/.cache/z.b", "x\nx\n")
    write_file("src/.old/w.b", "x\n")
    expect run_command("-l one -l two --by folder --csv src src/.cache") == CommandResult {
      stdout: lines([path_csv_header, "src/.cache/,B,2,2,0,0", "src/,B,1,1,0,0"]),
    }
  })
}

test "lost output ends the tool with 3" with scenarios {
  with_tool(() => {
    process = start_command("-l all {each("", "--by file", "--csv")} a.ql")
    process.close_output()
    expect process.wait_for_exit(1m) == 3
  })
}
