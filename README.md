# codecount

Counts code, comment and blank lines in languages that you describe, including languages embedded in
one another. It compiles each description into a transition table, and runs files through that in
fixed chunks. A vector pass first drops the bytes that can't change a count, and the rest take about
one lookup each.

    $ stet build -o tmp/codecount
    $ tmp/codecount --languages examples/languages.txt examples
    Language  Lines  Code  Comment  Blank
    Page          6     5        1      0
    Quill         6     2        3      1
    Moth          2     1        1      0
    Total        14     8        5      1

Name any number of files and folders, or `-` for standard input. A file's name decides its language,
unless `--as` gives one for all of them. A string, a comment or an embedded language that's left
open gets a warning on standard error.

    $ echo '/* a /* b */' | tmp/codecount -l examples/languages.txt --as Quill -
    -:1: warning: comment is still open at the end of the file (expected `*/`)
    Language  Lines  Code  Comment  Blank
    Quill         1     0        1      0
    Total         1     0        1      0

An input that begins with a UTF-16 byte-order mark, FF FE or FE FF, isn't counted, and a message says
to convert it to UTF-8. UTF-16 with no mark isn't noticed. It's read as bytes, so nearly all its lines
count as code.

Named pipes are all read at once. If they can't all be open, none is opened, and a message says to
raise the limit on open files.

The exit code is 0 if everything was counted, even with warnings, 1 if some file couldn't be, 2 for a
bad option or description or too many pipes, and 3 if the table was lost.

## Seeing where the lines are

`--by file` gives each file a row for each language that has lines in it. The paths with the most code
come first.

    $ tmp/codecount -l examples/languages.txt --by file examples
    Path                Language  Lines  Code  Comment  Blank
    examples/shop.page  Page          6     5        1      0
    examples/shop.page  Quill         6     2        3      1
    examples/shop.page  Moth          2     1        1      0
    Total                            14     8        5      1

`--by folder` adds files up by the folder that holds them, down to `--depth N`, which is 1 unless you
give it. Each folder that you name has depth 0, and a file that's deeper than N goes to the enclosing
folder at depth N. So at depth 1, `src/` has only the files directly in it, and `src/lib/` has
everything below it. A file or a pipe that you name has rows of its own, and so does standard input,
as `-`. A file that's reached more than once goes wherever its first name puts it.

`--csv` prints the same rows as comma-separated values, with or without `--by`, and with no total.

    $ tmp/codecount -l examples/languages.txt --by folder --csv examples
    path,language,lines,code,comment,blank
    examples/,Page,6,5,1,0
    examples/,Quill,6,2,3,1
    examples/,Moth,2,1,1,0

The table replaces control characters in a path, but CSV keeps them, so that a script can open it. Both
replace bytes that aren't valid UTF-8. CSV doesn't escape a name such as `=a`, which a spreadsheet may
take for a formula.

## Leaving things out

`--exclude PATTERN` leaves out files and folders by name, and you can give it any number of times. As
in a description, a pattern is an ending if it begins with a dot, and otherwise a whole name. Case
matters.

    $ tmp/codecount -l examples/languages.txt --exclude vendor --exclude .min.ql *

A search passes over every file and subfolder that matches, at any depth. A path that you name is left
out if its last part matches, ignoring any `/` at its end, so naming `vendor/ours` still counts that.
Standard input, given as `-`, and the description are never left out.

What's left out isn't read. It gets no row, warning or message, and doesn't change the exit code, even
if it's missing, unreadable, UTF-16 or of no known language. A pipe that's left out isn't opened, so
anything that writes to it is left waiting. It's no mistake if a pattern matches nothing, or if nothing
remains to count.

A pattern that's empty, is `.` or `..`, or has `/` or `*` in it is a bad option. Write one that begins
with a dash as `--exclude=-old`.

## Describing a language

    language Quill
      files .ql Quillfile
      line_comment //
      block_comment /* */ nested
      string " " escape \ one_line

    language Page
      files .page
      embed Quill <% %>

| Line | Meaning |
|-|-|
| `language NAME` | Starts a language. It can have any number of each line below. |
| `files PATTERN...` | Endings, which begin with a dot, and whole file names. The longest that fits wins. |
| `line_comment MARKER` | A comment that runs to the end of the line. |
| `block_comment OPEN CLOSE [nested]` | A comment that runs to the first CLOSE, or if it's `nested`, to the matching one. |
| `string OPEN CLOSE [escape MARKER] [one_line]` | A string. The escape hides the next character, or a second escape. If it's the same as CLOSE, that's hidden by doubling it. A `one_line` string also ends at an unescaped line ending. |
| `escape MARKER` | Hides the next character in code, as in TeX's `\%`. |
| `embed LANGUAGE OPEN CLOSE` | In code, OPEN switches to that language. CLOSE switches back, except in a string or a block comment. |

Words are separated by whitespace and taken as they are, with no quoting. Write `{space}` for a space
in a marker, as in `REM{space}`. A line that begins with `#` is a remark. A remark needs a line of its
own, so a marker can begin with `#`, but a file pattern can't. Where several markers match at one
place in a file, the longest wins.

A line with any code on it is code, and strings are code. A line of nothing but whitespace is blank,
and any other is a comment. A line belongs to the language of its first code, or failing that of its
first comment. The markers of an `embed` are code of the outer language. NOTES.md has the finer points.

## What's proved and what's tested

src/meaning.stet defines what reading a file means, one marker or plain byte at a time. Of that
definition, it and src/promises.stet prove these rules, for any languages and any text:
- A file's counts add up to its number of lines.
- Anything visible makes its line code, unless it's in a comment or begins with a comment's marker.
  Nothing later on that line changes its kind or its language. A line of whitespace is blank.
- A string lasts at least until its close appears, or its line ends if it's `one_line`. Nothing
  before that starts a comment.
- At the end of each line before its matching close, a nested comment is still open at the right
  depth, and hasn't made any line code. It ends at that close, and leaves no depth behind.
- It makes no difference where the text is cut into chunks.

The definition's other rules are only tested. Those include that an escape hides a string's close,
that text in a comment makes its line a comment, where a string, an unnested comment or an embedded
language ends, and the kind of a last line that has no line feed.

The code that runs is proved to follow the definition:
- Every cell of a table does what the rules say, and the scanner keeps the depth of comments and the
  open embedded languages.
- The bytes that the sieve drops make no difference.
- The machine gives the scanner's counts, through the joining of lanes and the hand-back in deep
  nesting, whichever files it learned its cells from.
- So a file under 8 MB that's read without error gets the definition's counts, whatever was read
  before it. Everything that it leaves open gets a warning, and nothing else does. This supposes
  that the file doesn't change meanwhile, and in a folder, that the system gives its true size.
- On the same terms, a file under 8 MB that's marked as UTF-16 gets no counts, and no other is
  refused as UTF-16.

The other proofs cover a part of their job:

| Job | Proved | Only tested |
|-|-|-|
| Descriptions | Each marker of a parsed language has its rule, and each embedding leads to the language that it names. | Parsing and refusing them, and doubled escapes. |
| A file of 8 MB or more | Joining the next piece is the same as reading on through it, whether its start was guessed rightly or not. | That the cores join every piece, in order. |
| Standard input and pipes | Each block is read as the definition says. | That every block is passed on, in order, that no pipe is left waiting for another, and that too many are refused. |
| UTF-16 | Reading a file of any size from its start fails if it has the mark. | That a large file's other pieces then add nothing, refusing standard input and pipes, reading a refused pipe to its end, and the message. |
| Counting each file once | A search is checked for repeats on every run, and only stands if it noted no file twice and none that's left for later. The list for later keeps one of each file, and never a part in place of the whole. | Finding files, their ids and their languages, telling when standard input may be a part, searching again after a repeat, and choosing the first name. |
| Leaving out | A name matches just if it's one of the patterns, or ends with one that begins with a dot. A named path is dropped just if its last part matches, and standard input never is. | Reading and refusing patterns, that a search passes over what matches, and that what's left out changes nothing that's printed. |
| Totals | Adding a file's or a core's results loses and repeats no line or warning. | That each is added once, that a file which fails is reported and adds nothing, and all that's printed. |
| Rows | For each language, the rows add up to just the plain table's code, comment and blank lines. Sorting keeps each row, and orders them by their path's code, its bytes, their own code and their language's name. | Which path a file's lines go to, how it's spelled, the options, printing the table or the CSV, and that any number of cores gives the same rows. |
| Warnings | What's open, its close, and a comment's depth. | The line that a warning names, an embedded language's depth, and their order. |

The proofs are about calls that return, so they don't rule out a panic or a hang. Indexes and sums
that aren't proved safe are checked at run time, and stop the program if they fail.

The tests compare the scanner, the sieve and whole files with a slow, plain counter, and the machine
and the pieces with the scanner, on invented languages whose markers overlap, with the chunks cut at
random. They compare the rows of `--by` with a plain model, on arguments that overlap, and a search
under `--exclude` with one of a tree that lacks those files. Simulations have cores race over searches,
pieces and pipes while reads fail. The scripts in test/ run the built program on real pipes and links,
under low limits on open files, on inputs of over a gigabyte, and on a tree of 200,000 files.

## Speed

- src/scanner.stet reads a byte at a time, and the rest have to match it.
- src/sieve.stet keeps only line feeds and possible markers, 64 bytes at a time.
- src/machine.stet runs those through a table that it learns from the scanner, in eight lanes. It
  hands back to the scanner inside more than 8 nested comments or 4 embedded languages.
- src/walk.stet shares out folders among the cores, src/pieces.stet a large file, and src/piped.stet
  a pipe.

These times are for a description of 20 languages, on four cores, with the files in the system's cache.

| Input | With AVX-512 | With AVX2 | Memory |
|-|-|-|-|
| A tree of 200,000 source files and 4 GB, with as many unknown files | 0.9 s | 1.3 s | 6 MB |
| 4 GB on standard input, redirected from a file | 0.3 s | 0.9 s | 3 MB |
| The same through `cat`, where the pipe is the limit | 1.6 s | 1.6 s | 3 MB |

On a tree of 200,000 tiny files, the plain table and `--by folder` both take 0.6 s and 4 MB. `--by file`
keeps every row until the end, and takes 0.9 s and 120 MB. 50,000 patterns for `--exclude` add about
0.1 s.

One line takes under 10 ms and 4 MB, even with 300 languages described.

A large file gains little from more cores if it's deeply nested throughout, or is mostly one string or
comment. 4 GB of one comment takes 1.4 s and 4 MB.

A long file or line is never held whole in memory. Each embedded language that's open at once takes 16
bytes, and warnings are kept until the end. Files with hard links are listed before they're read. If
arguments overlap, all files are, and the tree above then takes 3 s and 100 MB.
