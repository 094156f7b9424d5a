// Files that are saved, made or removed during a run.
import file_details
import io
import sim
import system
import server/scenarios { CommandResult, run_command, write_file }
import ../main { change_files, csv_header, lines, with_tool }

fn path_of(name: Str) -> Path { system.any_path(name) }

fn make(name: Str, text: Str) {
  if name.cut_last('/') is (folder, some(_)) { io.make_folders(path_of(folder), durable: false) }
  io.save(path_of(name), text, durable: false)
}

fn remove(name: Str) {
  if file_details.metadata(path_of(name), follow: false)?.kind == :folder {
    io.remove_tree(path_of(name), durable: false)
  } else {
    io.remove(path_of(name), durable: false)
  }
}

// Runs the command with the change before each of its file operations in turn.
fn answers_during(command: Str, set_up: fn(), change: concurrent fn()) -> List<CommandResult> {
  var answers = List<CommandResult>()
  loop {
    set_up()
    (answer, changed) =
      sim.pause_at_file_operation(answers.size + 1, 1m, () => run_command(command), _ => change())
    if changed is none { return answers }
    answers.push(answer)
  }
}

// Only the twins have as many lines as each other. A folder that's changed holds just one file, so
// that no answer can lie between the one before the change and the one after it.
fn make_busy_tree() {
  change_files(() => {
    for top in ["t", "u", "soft", "soft.ql", "spare"] { remove(top) }
    for code, path in ["t/build.tmp", "t/a.ql", "t/b.ql", "t/sub/c.ql", "t/linked.ql"] {
      make(path, "x\n".repeat(code))
    }

    make("t/twin.ql", "x\n")
    io.make_folders("u", durable: false)
    file_details.make_hard_link("t/linked.ql", "u/link.ql")
    file_details.make_symlink("t/a.ql", "soft.ql")
    file_details.make_symlink("t/sub", "soft")
  })
}

const busy_arguments: List<Text> = [
  "t",
  "t u",
  "t t/sub",
  "t/sub ./t",
  "t t/a.ql",
  "t/a.ql t/b.ql t/a.ql",
  "soft.ql t",
  "t/linked.ql u/link.ql",
  "t t/b.ql",
  "t/a.ql t/twin.ql t/sub/c.ql",
  "t/sub/../a.ql soft.ql",
  "soft t",
  "u soft/c.ql t/linked.ql t/sub",
]

// Wherever in a run the change comes, the whole answer has to be that of a run before it or after.
fn expect_before_or_after(paths: Str, change: concurrent fn() fails io.Error) {
  command = "-l all --by file --csv {paths}"
  with_tool(() => {
    make_busy_tree()
    before = run_command(command)
    change_files(change)
    after = run_command(command)
    for answer in answers_during(command, make_busy_tree, () => change_files(change)) {
      if answer != before {
        expect with_sorted_messages(answer) == with_sorted_messages(after)
      }
    }
  })
}

// A path that was missing from the start is reported before one that went later.
fn with_sorted_messages(answer: CommandResult) -> CommandResult {
  CommandResult { ..answer, stderr: answer.stderr.lines().sorted().join("\n") }
}

// A disk may give a new file the number of one that's just been replaced, as ext4 does. The fake
// never does, so this saves two files of one line, and passes the first one's number on.
fn save_with_reused_number(first: Str, second: Str) {
  make("spare", "x\n")
  _ = io.swap("spare", path_of(first), durable: false)
  io.rename("spare", path_of(second), durable: false)
}

// Each gives a file a new text, or a new number, and leaves one at its path at every moment.
type Save = by_rename(Text) | by_swap(Text) | in_place(Text) | reusing_number | whole_folder

const saves: List<Save> = [
  :by_rename("t/a.ql"),
  :by_rename("t/sub/c.ql"),
  :by_rename("t/linked.ql"),
  :by_rename("u/link.ql"),
  :by_rename("soft.ql"),
  :by_swap("t/a.ql"),
  :in_place("t/sub/c.ql"),
  :in_place("t/linked.ql"),
  :reusing_number,
  :whole_folder,
]

fn Save.make(self) {
  text = "// new\n"
  match self {
    :by_rename(name) => {
      make("spare", text)
      io.rename("spare", path_of(name), durable: false)
    }
    :by_swap(name) => {
      make("spare", text)
      _ = io.swap("spare", path_of(name), durable: false)
    }
    :in_place(name) => io.open_to_write(path_of(name)).resize(2)
    :reusing_number => save_with_reused_number("t/a.ql", "t/twin.ql")
    :whole_folder => {
      make("spare/c.ql", text)
      _ = io.swap("spare", "t/sub", durable: false)
      remove("spare")
    }
  }
}

test "a file that vanishes during a search gets no message, and the rest are counted"
    with scenarios {
  (gone, paths) = each(("t/1.ql", "t"), ("t/build.tmp", "t t/sub"))
  with_tool(() => {
    write_file("t/2.ql", "x\n")
    write_file("t/sub/3.ql", "x\n")
    answers = answers_during(
      "-l all --csv {paths}",
      () => write_file(gone, ""),
      () => scenarios.remove_file(gone),
    )

    for answer in answers {
      expect answer == CommandResult { stdout: lines([csv_header, "Quill,2,2,0,0"]) }
    }
  })
}

test "whatever is removed during a run, the answer is the one from before or after" with scenarios {
  gone = each("t/a.ql", "t/build.tmp", "t/sub", "t/sub/c.ql", "t/linked.ql", "u", "soft.ql")
  expect_before_or_after(each(busy_arguments), () => remove(gone))
}

test "what a search finds is gone if something of another kind takes its name" with scenarios {
  name = each("t/a.ql", "t/sub", "t/linked.ql")
  kind: system.FileKind = each(:link, :pipe, if name == "t/sub" { :file } else { :folder })
  target: Path = if kind is :link { each("b.ql", "../all", "../u") } else { "" }
  expect_before_or_after(each("t", "t ./t"), () => {
    remove(name)
    match kind {
      :link => file_details.make_symlink(target, path_of(name))
      :pipe => file_details.make_pipe(path_of(name), 0o600)
      :folder => io.make_folders(path_of(name))
      else => make(name, "")
    }
  })
}

test "a file that's saved isn't taken for another that had its number" with scenarios {
  with_tool(() => {
    write_file("t/1.ql", "x\n")
    write_file("t/2.ql", "x\n")
    answers = answers_during(
      "-l all --csv {each("t", "t/1.ql t/2.ql")}",
      () => {},
      () => change_files(() => save_with_reused_number("t/1.ql", "t/2.ql")),
    )

    for answer in answers {
      expect answer == CommandResult { stdout: lines([csv_header, "Quill,2,2,0,0"]) }
    }
  })
}

test "a file that's saved is counted once, though it's both named and found" with scenarios {
  with_tool(() => {
    write_file("t/1.ql", "x\n")
    answers = answers_during(
      "-l all --csv t t/1.ql",
      () => {},
      () => change_files(() => make("t/1.ql", "x\n")),
    )
    for answer in answers {
      expect answer == CommandResult { stdout: lines([csv_header, "Quill,1,1,0,0"]) }
    }
  })
}

test "whatever is saved during a run, each file is counted by its old text or its new"
    with scenarios {
  save = each(saves)
  expect_before_or_after(each(busy_arguments), () => save.make())
}
