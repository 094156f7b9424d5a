import system { FakeDisk, Fs }
import unix { FileControl }
import ./breakdown { Heading }
import ./counting
import ./description
import ./exclusions { Exclusions, Pattern }
import ./real_paths
import ./summary { Origin }
import ./tally

with Fs, Disk, FileInfo, FileControl = FakeDisk.new()

fn treatment(name: Str, kind: FileKind) -> Treatment {
  languages = description.parse("language A\nfiles .a") catch e { panic("{e.line_number}") }
  treatment_of(name, kind, Chooser(languages, none, Exclusions(["old.a"].filter_map(Pattern.read))))
}

test treatment {
  "x.a", :file      => :count(0)
  ".x.a", :file     => :count(0)
  "x.b", :file      => :no_language
  "x.a", :link      => :pass_over
  "x.a", :pipe      => :pass_over
  "x", :folder      => :search
  ".x", :folder     => :pass_over
  ".x", :unknown    => :examine
  "old.a", :file    => :pass_over
  "old.a", :folder  => :pass_over
  "old.a", :unknown => :pass_over
}

// Each file has two lines and leaves a comment open, so its warning shows that it was counted.
fn add_files(folder: Str, count: Size) -> List<Text> {
  names = List.filled_by(count, number => "{folder}/{number.zero_pad(2)}.a")
  for name in names { Fs.files[name] = "code\n(\n".bytes }
  names
}

fn count_folders(paths: [Path], grouping: Grouping, excluded: [Str] = []) -> Summary {
  compiled = Compiled(description.parse("language A\nfiles .a\nblock_comment ( )"))
  folders = List.filled_by(
    paths.size,
    argument => Folder.named(
      Origin { argument: u32(argument), name: paths[argument].display() },
      paths[argument],
      real_paths.of(paths[argument]),
    ),
  )

  chooser = Chooser(compiled.languages, none, Exclusions(excluded.filter_map(Pattern.read)))
  counting.count_all(compiled, chooser, grouping, Named { folders })
}

// Returns the names of the files that were counted, and expects each to have added just its lines,
// to the totals and to its own row.
fn counted_in(found: Summary) -> List<Text> {
  names = found.warnings.map(note => note.origin.name).sorted()
  expect found.totals.by_language == [tally.Counts { code: names.size, comment: names.size }]
  paths = names.filter_map(name => path_for(name, found.grouping))
  expect found.by_path.rows == Map.of(paths, path => {
    files = paths.count(each => each == path)
    (Heading { path: concat([path]), language: 0 }, tally.Counts { code: files, comment: files })
  })

  names
}

const groupings: List<Grouping> = [:by_language, :by_file, :by_folder(1)]

// No file here is more than one folder below the top.
fn path_for(name: Str, grouping: Grouping) -> Text? {
  match grouping {
    :by_language => none
    :by_file => name
    :by_folder(_) => "{name.cut_last('/').0}/"
  }
}

test "cores that search at once count each file once, under its first name" {
  // The first folder has enough files to be shared out.
  names = add_files("top", group_size + 2) + add_files("top/a", 2) + add_files("top/b", 1)
  paths: List<Path> = each(["top"], ["top", "./top/a"], ["top", "./top", "top/b"])
  grouping = each(groupings)
  simulate(only: [], () => {
    found = count_folders(paths, grouping)
    expect counted_in(found) == names
    expect found.not_found == [] and found.not_read == []
  })
}

test "when the disk fails, each file is counted once or reported, and never both" {
  names = add_files("top", 2) + add_files("top/a", 2)

  // This one takes two reads, so it can fail after its first line has been scanned.
  Fs.files[names[0]] = "code\n{" ".repeat(70_000)}(\n".bytes
  grouping = each(groupings)
  simulate(() => {
    found = count_folders(["top"], grouping)
    counted = counted_in(found)
    reported = (found.not_found + found.not_read).map(note => note.origin.name)
    for name in names {
      is_reported = reported.any(path => name == path or name.starts_with("{path}/"))
      expect counted.count(each => each == name) == if is_reported { 0 } else { 1 }
    }
  })
}

test "what's left out is never counted or reported, though cores race and the disk fails" {
  names = add_files("top", 1) + add_files("top/a", 1)
  _ = add_files("top/vendor", 1) + add_files("top/a/vendor", 1)
  Fs.files["top/a/b.min.a"] = "code\n(\n".bytes
  paths: List<Path> = each(["top"], ["top", "top/a"])
  simulate(() => {
    found = count_folders(paths, :by_file, excluded: ["vendor", ".min.a"])
    counted = counted_in(found)
    reported = (found.not_found + found.not_read).map(note => note.origin.name)
    expect counted.all(name => names.has(name))
    expect reported.all(name => names.has(name) or name is "top" | "top/a")
    if reported.is_empty() { expect counted == names }
  })
}
