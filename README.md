# codecount

Counts code, comment and blank lines in languages that you describe, including languages embedded in
one another. It compiles each description into a transition table, and runs files through that in
64 KB chunks, at about one lookup per byte.

    $ stet build -o tmp/codecount
    $ tmp/codecount --languages examples/languages.txt examples
    Language  Lines  Code  Comment  Blank
    Page          6     5        1      0
    Quill         6     2        3      1
    Moth          2     1        1      0
    Total        14     8        5      1

Name any number of files and folders, or `-` for standard input. A file's name decides its language,
unless `--as` gives one for all of them. A string, a comment or an embedded language that's left
open gets a warning on standard error.

    $ echo '/* a /* b */' | tmp/codecount -l examples/languages.txt --as Quill -
    -:1: warning: comment is still open at the end of the file (expected `*/`)
    Language  Lines  Code  Comment  Blank
    Quill         1     0        1      0
    Total         1     0        1      0

The exit code is 0 if everything was counted, even with warnings, 1 if some file couldn't be, 2 for a
bad option or description, and 3 if the output was lost.

## Describing a language

    language Quill
      files .ql Quillfile
      line_comment //
      block_comment /* */ nested
      string " " escape \ one_line

    language Page
      files .page
      embed Quill <% %>

| Line | Meaning |
|-|-|
| `language NAME` | Starts a language. It can have any number of each line below. |
| `files PATTERN...` | Endings, which begin with a dot, and whole file names. The longest that fits wins. |
| `line_comment MARKER` | A comment that runs to the end of the line. |
| `block_comment OPEN CLOSE [nested]` | A comment that runs to the first CLOSE, or if it's `nested`, to the matching one. |
| `string OPEN CLOSE [escape MARKER] [one_line]` | A string. The escape hides the next character, or a second escape. If it's the same as CLOSE, that's hidden by doubling it. A `one_line` string also ends at an unescaped line ending. |
| `escape MARKER` | Hides the next character in code, as in TeX's `\%`. |
| `embed LANGUAGE OPEN CLOSE` | In code, OPEN switches to that language. CLOSE switches back, except in a string or a block comment. |

Words are separated by whitespace and taken as they are, with no quoting. Write `{space}` for a space
in a marker, as in `REM{space}`. A line that begins with `#` is a remark. Where several markers match
at one place in a file, the longest wins.

A line with any code on it is code, and strings are code. A line of nothing but whitespace is blank,
and any other is a comment. A line belongs to the language of its first code, or failing that of its
first comment. The markers of an `embed` are code of the outer language. NOTES.md has the finer points.

## What's proved and what's tested

These parts are proved:
- When the parts of a line are put together, it's code exactly if one of them is, and it goes to the
  language of such a part.
- Counting a line adds one to its own language and kind and to nothing else. Adding a file to each
  language's counts loses and repeats nothing.
- In the rules that the tables are built from, nothing inside a string starts a comment, and the only
  markers in a nested comment are its own open and close, which step a level in or out.

Building the tables and running files through them is only tested, and that includes finding where
lines end, noticing their code, keeping the depth of nesting and warning of what's open. The tests
compare it with a slow, plain counter, on invented languages whose markers overlap, with the chunks cut
at random. Reading descriptions, finding files and printing the report are tested on examples.

## Speed

On one 2.1 GHz core, a 600 MB file of C headers takes 0.8 s and under 3 MB of memory. Text that's
nearly all markers is about six times slower. Separate files are read on all cores. The tables for 300
small languages take 20 ms and 25 MB. Memory doesn't grow with a file or a line, apart from 16 bytes
for each embedded language that's open at once.
