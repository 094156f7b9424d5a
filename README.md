# codecount

codecount tells you how many lines of a code base are code, how many are comments and how many are
blank. It has no languages built in. You describe the comments and strings of yours in a small text
file, so it works for languages that you've invented, and for those that are embedded in one another.
It isn't fooled by a comment marker inside a string, or by one comment inside another.

## Counting lines

A description looks like this. It's part of examples/languages.txt, which the examples below use.

    language Quill
      files .ql Quillfile
      line_comment //
      block_comment /* */ nested
      string " " escape \ one_line

    language Page
      files .page
      block_comment <!-- -->
      embed Quill <% %>

From the top of this project, build the program. Then give it the description and a folder to search.

    $ stet build -o tmp/codecount
    $ tmp/codecount --languages examples/languages.txt examples
    Language  Lines  Code  Comment  Blank
    Page          6     5        1      0
    Quill         6     2        3      1
    Moth          2     1        1      0
    Total        14     8        5      1

A line with any code on it is code, and strings are code. A line of nothing but whitespace is blank,
and any other is a comment. A line belongs to the language of its first code, or failing that of its
first comment. The markers around an embedded language are code of the outer one.

You can name any number of files and folders, or `-` for standard input, and each file is counted once.
A file's name decides its language, unless `--as` gives one for all of them. A string, a comment or an
embedded language that's left open gets a warning on standard error. `-l` is short for `--languages`.

    $ echo '/* a /* b */' | tmp/codecount -l examples/languages.txt --as Quill -
    -:1: warning: comment is still open at the end of the file (expected `*/`)
    Language  Lines  Code  Comment  Blank
    Quill         1     0        1      0
    Total         1     0        1      0

The exit code is 0 if everything was counted, even with warnings, and 1 if some file couldn't be. It's 2
for a bad option, a bad description or pipes that are refused, and 3 if the table couldn't be written.

## Describing a language

Each line of a description has one of these forms.

| Line | Meaning |
|-|-|
| `language NAME` | Starts a language. It can have any number of each line below. |
| `files PATTERN...` | Endings, which begin with a dot, and whole file names. The longest that fits wins. |
| `line_comment MARKER` | A comment that runs to the end of the line. |
| `block_comment OPEN CLOSE [nested]` | A comment that runs to the first CLOSE, or if it's `nested`, to the matching one. |
| `string OPEN CLOSE [escape MARKER] [one_line]` | A string. The escape hides the next character, or a second escape. If it's the same as CLOSE, that's hidden by doubling it. A `one_line` string also ends at an unescaped line ending. |
| `escape MARKER` | Hides the next character in code, as in TeX's `\%`. |
| `embed LANGUAGE OPEN CLOSE` | In code, OPEN switches to that language. CLOSE switches back, except in a string or a block comment. |

Words are separated by whitespace and taken as they are, with no quoting. Write `{space}` for a space
in a marker, as in `REM{space}`. A line that begins with `#` is a remark. A remark needs a line of its
own, so a marker can begin with `#`, but a file pattern can't. Where several markers match at one
place in a file, the longest wins. NOTES.md has the finer points of this and the other sections.

## Seeing where the lines are

`--by file` gives each file a row for each language that has lines in it. The paths with the most code
come first.

    $ tmp/codecount -l examples/languages.txt --by file examples
    Path                Language  Lines  Code  Comment  Blank
    examples/shop.page  Page          6     5        1      0
    examples/shop.page  Quill         6     2        3      1
    examples/shop.page  Moth          2     1        1      0
    Total                            14     8        5      1

`--by folder` adds files up by the folder that holds them, down to `--depth N`, which is 1 unless you
give it. Each folder that you name has depth 0, and a file that's deeper than N goes to the enclosing
folder at depth N. So at depth 1, `src/` has only the files directly in it, and `src/lib/` has
everything below it. A file or a pipe that you name has rows of its own, and so does standard input,
as `-`. A file that's reached more than once goes wherever its first name puts it.

`--csv` prints the same rows as comma-separated values, with or without `--by`, and with no total.

    $ tmp/codecount -l examples/languages.txt --by folder --csv examples
    path,language,lines,code,comment,blank
    examples/,Page,6,5,1,0
    examples/,Quill,6,2,3,1
    examples/,Moth,2,1,1,0

The table replaces control characters in a path, but CSV keeps them, so that a script can open it. Both
replace bytes that aren't valid UTF-8. CSV doesn't escape a name such as `=a`, which a spreadsheet may
take for a formula.

## Leaving things out

`--exclude PATTERN` leaves out files and folders by name, and you can give it any number of times. As
in a description, a pattern is an ending if it begins with a dot, and otherwise a whole name. Case
matters. This example makes three copies of a page, and leaves out two of them.

    $ mkdir -p tmp/site/vendor
    $ for name in shop shop.min vendor/shop; do cp examples/shop.page tmp/site/$name.page; done
    $ tmp/codecount -l examples/languages.txt --by file --exclude vendor --exclude .min.page tmp/site
    Path                Language  Lines  Code  Comment  Blank
    tmp/site/shop.page  Page          6     5        1      0
    tmp/site/shop.page  Quill         6     2        3      1
    tmp/site/shop.page  Moth          2     1        1      0
    Total                            14     8        5      1

A search passes over every file and subfolder that matches, at any depth. A path that you name is left
out if its last part matches, ignoring any `/` at its end, so naming `vendor/ours` still counts that.
Standard input, given as `-`, and the description are never left out.

What's left out isn't opened. It gets no row, warning or message, and doesn't change the exit code, even
if it's missing, unreadable, UTF-16 or of no known language. The one exception is under "Pipes" below.
It's no mistake if a pattern matches nothing, or if nothing remains to count.

A pattern that's empty, is `.` or `..`, or has `/` or `*` in it is a bad option. Write one that begins
with a dash as `--exclude=-old`.

## Limits

- A search silently passes over links, hidden folders and files of no known language. A link is
  followed, and a hidden folder searched, if you name it.
- Only LF ends a line. Unicode spaces are code, and so is a byte-order mark after the start of a file.
- An input that begins with a UTF-16 byte-order mark, FF FE or FE FF, isn't counted, and a message says
  to convert it to UTF-8. UTF-32BE and unmarked UTF-16 aren't noticed, so nearly all their lines count
  as code.
- A second `-l` or `--as` replaces the first.
- If `/**` is described beside `/*`, then `/**/` opens a comment. Two kinds of comment don't nest in
  each other.
- A comma is part of a file pattern, so `files .x, .y` doesn't match `a.x`.
- Heredocs, and code inside strings, can't be described.
- A path that begins with `..` is refused below a folder that can't be entered, and a search stops at
  about 1,000 levels. Both are reported.

## Pipes

The pipes that you name are all read at once, since one program may be writing to them all. So the
command is refused, with no pipe opened and no table, in two cases:
- It has a pipe to count, and also names one that it won't count under any name, because that one is
  left out, has no known language or may not be read. A message names it. Standard input is such a
  pipe too, if it's given as `-`.
- The pipes can't all be open. A message says to raise the limit on open files.

If there's no pipe to count, one that's left out is just not opened, so anything that writes to it is
left waiting.

## Files that change during a run

A file that's at its path throughout a run is counted exactly once, whatever is saved, made or removed
meanwhile. If it's replaced, as editors and `sed -i` do, it's counted by its old text or its new. One
that's written in place is counted as it stands when it's read, which may be half written.

What comes or goes during a run may or may not be counted. If a search finds a file or a subfolder
that's gone before it's read, there's no message, and the exit code doesn't change. A path that you
name is reported if it's gone before it's read, with exit code 1, and the rest is counted.

This relies on the system to list a name that stays in its folder, and to give each argument's real
path, for which Linux needs /proc. A folder that's mounted in two places has two real paths, so a file
that's saved during the run may be counted in both.

## What's proved and what's tested

In short, the main rules of counting are proved, and so is the fast code that applies them to a file
under 8 MB. Finding the files, reading the description and printing the answer are only tested.

### The rules of counting

src/meaning.stet is a slow, plain definition of how a text is counted. That file and src/promises.stet
prove these rules of it, for any languages and any text:
- A file's counts add up to its number of lines.
- A line with anything visible outside a comment is code, and nothing later on that line changes its
  kind or its language. A line of whitespace is blank.
- Nothing in a string starts a comment. A string lasts at least until its close next appears, or its
  line ends if it's `one_line`.
- A nested comment lasts until its matching close and ends there, and no line that's wholly inside it
  is code. Only its own two markers count toward its depth, and not those of another kind of comment.
- It makes no difference where the text is cut into chunks.

The definition's other rules are only tested. Those include which language a line belongs to, that text
in a comment makes its line a comment, that an escape hides a string's close, where a string, an
unnested comment or an embedded language ends, and the kind of a last line that has no line feed.

### Reading a file

The fast code that runs is proved to give the definition's answer for each file under 8 MB that you
name or a search finds, whatever was read before it:
- If the file is read without error, it gets the definition's counts. Everything that it leaves open is
  noted for a warning, and nothing else is.
- It gets no counts if it's marked as UTF-16, and no other file is refused as UTF-16.

Other inputs go through the same proved code, but only part of the work around it is proved.
- **A file of 8 MB or more** is read in pieces. It's proved that adding the next piece gives the same
  counts as reading straight on, and that reading the first piece fails if it has a UTF-16 mark. It's
  only tested that every piece is added in order, and that a refused file's other pieces add nothing.
- **Standard input and pipes** are read in blocks. It's proved that each block that's passed on is
  counted as the definition says. It's only tested that every block is passed on, in order and without
  a UTF-8 byte-order mark, and that no pipe is left waiting for another. Refusing a pipe for any reason
  is only tested too, and so is reading a UTF-16 one to its end.

### The other jobs

- **Descriptions.** It's proved that once a description has been read, none of its markers is left out,
  and each `embed` leads to the language that it names. Reading it, refusing a bad one and doubled
  escapes are only tested.
- **Counting each file once.** Every search is checked for repeats as it runs, and it's proved that its
  counts are thrown away if it noted one. When files are listed before they're read, their names are
  put in groups, one for each file. It's proved that no name is lost, that names with one real path are
  in one group, and that names with one inode are too, unless a save was seen. It's also proved that
  partly read standard input comes after its whole file.

  The rest is only tested: finding files, their languages and their real paths, noticing that arguments
  overlap or that standard input is partly read, searching again after a repeat, choosing a file's first
  name, and reading each group's file just once.
- **Files that change during a run.** Only that grouping is proved. It's only tested that each file is
  counted once, and what's reported when one is gone.
- **`--exclude`.** It's proved that a name matches exactly when it's one of the patterns, or ends with
  one that begins with a dot. It's also proved that a path that you name is left out exactly when its
  last part matches, and that `-` never is. Reading and refusing patterns is only tested. So is that a
  search passes over what matches, and that what's left out has no effect on the answer.
- **Totals.** It's proved that adding results together loses and repeats no line or warning. It's only
  tested that each file's results are added once, and that a file which fails is reported and adds
  nothing.
- **Rows.** It's proved that each language's rows add up to its counts in the plain table. It's also
  proved that sorting loses no row and puts the most code first, with ties going by path and by the
  language's name. It's only tested which path a file's lines go to, how that's spelled, and that any
  number of cores gives the same rows.
- **Warnings.** What's open, the close that it needs and a comment's depth are proved. The line that a
  warning names, an embedded language's depth and the order of warnings are only tested.

### What no proof covers

- The proofs stop short of the command line and the output. Reading the options, printing the table, the
  CSV, the warnings and the messages, and the exit code are only tested.
- They suppose that a file doesn't change while it's read, and that the system gives its true size.
- They don't rule out a crash or a hang. Indexes and sums that aren't proved safe are checked at run
  time, and stop the program if they fail.

### How it's tested

`stet prove --thorough` checks the proofs, and `stet test --thorough --scripts` runs all of these tests.
- The fast code is compared with a slow, plain counter, directly or a stage at a time, on invented
  languages whose markers overlap, with the chunks cut at random.
- Simulations have cores race over searches, pieces and pipes while reads fail.
- src/main.tests and src/scenes/ run the whole command on a simulated machine. They compare the rows of
  `--by` with a plain model, on arguments that overlap, and a search under `--exclude` with one of a tree
  that lacks those files. They also save or remove something before each file operation of a run in
  turn, and expect the answer from before or after.
- The scripts in test/ run the built program on real pipes and links, on files that are being saved, on
  any number of cores under low limits on open files, on inputs of over a gigabyte, and on a tree of
  200,000 files.

## How it works, and how fast

The program compiles each description into a transition table, and runs files through that in fixed
chunks. A vector pass first drops the bytes that can't change a count, and the rest take about one
lookup each.
- src/scanner.stet reads a byte at a time, and the rest have to match it.
- src/sieve.stet keeps only line feeds and possible markers, 64 bytes at a time.
- src/machine.stet runs those through a table that it learns from the scanner, in eight lanes. It
  hands back to the scanner inside more than 8 nested comments or 4 embedded languages.
- src/walk.stet shares out folders among the cores, src/pieces.stet a large file, and src/piped.stet
  a pipe. Near the limit on open files it uses fewer cores, so their number never changes the rows or
  the exit code.
- src/inputs.stet says what each argument names, src/counting.stet runs the stages of a count, and
  src/changes.stet copes with files that change meanwhile.

These times are for a description of 20 languages, on four cores, with the files in the system's cache.

| Input | With AVX-512 | With AVX2 | Memory |
|-|-|-|-|
| A tree of 200,000 source files and 4 GB, with as many unknown files | 0.9 s | 1.3 s | 6 MB |
| 4 GB on standard input, redirected from a file | 0.3 s | 0.9 s | 3 MB |
| The same through `cat`, where the pipe is the limit | 1.6 s | 1.6 s | 3 MB |

On a tree of 200,000 tiny files, the plain table and `--by folder` both take 0.6 s and 4 MB. `--by file`
keeps every row until the end, and takes 0.9 s and 120 MB. 50,000 patterns for `--exclude` add about
0.1 s.

One line takes under 10 ms and 4 MB, even with 300 languages described.

A large file gains little from more cores if it's deeply nested throughout, or is mostly one string or
comment. 4 GB of one comment takes 1.4 s and 4 MB.

A long file or line is never held whole in memory. Each embedded language that's open at once takes 16
bytes, and warnings are kept until the end. Files with hard links are listed before they're read. If
arguments overlap, all files are. The tree of tiny files then takes 1.2 s and 120 MB, or 2 s and 180 MB
if all of it is named twice.
