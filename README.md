# codecount

Counts code, comment and blank lines in languages that you describe, including languages embedded in
one another. It compiles each description into a transition table, and runs files through that in
fixed chunks. A vector pass first drops the bytes that can't change a count, and the rest take about
one lookup each.

    $ stet build -o tmp/codecount
    $ tmp/codecount --languages examples/languages.txt examples
    Language  Lines  Code  Comment  Blank
    Page          6     5        1      0
    Quill         6     2        3      1
    Moth          2     1        1      0
    Total        14     8        5      1

Name any number of files and folders, or `-` for standard input. A file's name decides its language,
unless `--as` gives one for all of them. A string, a comment or an embedded language that's left
open gets a warning on standard error.

    $ echo '/* a /* b */' | tmp/codecount -l examples/languages.txt --as Quill -
    -:1: warning: comment is still open at the end of the file (expected `*/`)
    Language  Lines  Code  Comment  Blank
    Quill         1     0        1      0
    Total         1     0        1      0

The exit code is 0 if everything was counted, even with warnings, 1 if some file couldn't be, 2 for a
bad option or description, and 3 if the output was lost.

## Describing a language

    language Quill
      files .ql Quillfile
      line_comment //
      block_comment /* */ nested
      string " " escape \ one_line

    language Page
      files .page
      embed Quill <% %>

| Line | Meaning |
|-|-|
| `language NAME` | Starts a language. It can have any number of each line below. |
| `files PATTERN...` | Endings, which begin with a dot, and whole file names. The longest that fits wins. |
| `line_comment MARKER` | A comment that runs to the end of the line. |
| `block_comment OPEN CLOSE [nested]` | A comment that runs to the first CLOSE, or if it's `nested`, to the matching one. |
| `string OPEN CLOSE [escape MARKER] [one_line]` | A string. The escape hides the next character, or a second escape. If it's the same as CLOSE, that's hidden by doubling it. A `one_line` string also ends at an unescaped line ending. |
| `escape MARKER` | Hides the next character in code, as in TeX's `\%`. |
| `embed LANGUAGE OPEN CLOSE` | In code, OPEN switches to that language. CLOSE switches back, except in a string or a block comment. |

Words are separated by whitespace and taken as they are, with no quoting. Write `{space}` for a space
in a marker, as in `REM{space}`. A line that begins with `#` is a remark. Where several markers match
at one place in a file, the longest wins.

A line with any code on it is code, and strings are code. A line of nothing but whitespace is blank,
and any other is a comment. A line belongs to the language of its first code, or failing that of its
first comment. The markers of an `embed` are code of the outer language. NOTES.md has the finer points.

## What's proved and what's tested

These parts are proved:
- When the parts of a line are put together, it's code exactly if one of them is, and it goes to the
  language of such a part.
- Counting some lines of one language and kind adds their number there and nowhere else. Adding a
  file to each language's counts loses and repeats nothing.
- In the rules that the tables are built from, nothing inside a string starts a comment, and the only
  markers in a nested comment are its own open and close, which step a level in or out.

Building the tables and running files through them is only tested, and that includes choosing which
bytes to drop, finding where lines end, noticing their code, keeping the depth of nesting and warning
of what's open. The tests compare the scanner and the sieve with a slow, plain counter, and the machine
and the pieces with the scanner, on invented languages whose markers overlap, with the chunks cut at
random. Sharing work among cores is tested in simulations. Reading descriptions, finding files,
counting each of them once and printing the report are tested on examples.

## Speed

- src/scanner.stet reads a byte at a time, and defines the result.
- src/sieve.stet keeps only line feeds and possible markers, 64 bytes at a time.
- src/machine.stet runs those through a table that it learns from the scanner, in eight lanes. It
  hands back to the scanner inside more than 8 nested comments or 4 embedded languages.
- src/walk.stet shares out folders among the cores, src/pieces.stet a large file, and src/piped.stet
  a pipe.

These times are for a description of 20 languages, on four cores, with the files in the system's cache.

| Input | With AVX-512 | With AVX2 | Memory |
|-|-|-|-|
| A tree of 200,000 source files and 4 GB, with as many unknown files | 0.9 s | 1.3 s | 6 MB |
| 4 GB on standard input, redirected from a file | 0.3 s | 0.9 s | 3 MB |
| The same through `cat`, where the pipe is the limit | 1.6 s | 1.6 s | 3 MB |

One line takes under 10 ms and 4 MB, even with 300 languages described.

A large file gains little from more cores if it's deeply nested throughout, or is mostly one string or
comment. 4 GB of one comment takes 1.4 s and 4 MB.

A long file or line is never held whole in memory. Each embedded language that's open at once takes 16
bytes, and warnings are kept until the end. Files with hard links are listed before they're read. If
arguments overlap, all files are, and the tree above then takes 3 s and 100 MB.
