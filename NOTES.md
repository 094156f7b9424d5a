# Notes

## Open questions
- **Is a description that's given as a pipe one of the "pipes that are named"?** It's taken not to be,
  so `-l <(make-languages) <(make-code)` still works. It's read to its end before anything else, so a
  program that writes both has to write the description first.

## Rules that must always hold
1. Every line is counted exactly once, under one language, as code, comment or blank.
2. A line with any code on it counts as code.
3. A comment marker inside a string never starts a comment.
4. A nested comment ends only at its matching close.
5. Anything left open at the end of a file gets a warning, and doesn't affect the next file.
6. The counts don't depend on where a file is cut into chunks.
7. Each file is counted once, however many times it's reached.
8. A file that's marked as UTF-16 never adds to the counts, and is never left out silently, however
   it's given, unless `--exclude` leaves it out.
9. However many pipes are named, `-` included, one that isn't counted never leaves the command waiting.
   If there's a pipe to count, they're all read or the command is refused at once.
10. Every counted line is in exactly one row. For each language, the rows add up to just what the
    plain table gives.
11. The same command on the same files gives the same rows in the same order, and the same exit code,
    however many cores there are, under any limit on open files.
12. A search gives the same rows, warnings and exit code as if what it passes over weren't there.
13. Without `--exclude`, every answer is what it would be if there were no such option, and as quick.
14. A file that should be counted, and is at its path throughout a run, is counted exactly once,
    whatever is saved, made or removed meanwhile. One that's replaced has its old text or its new.

## Other rules
- Only LF ends a line, and a last line without one still counts. A CR is whitespace, as are a space, a
  tab, a vertical tab and a form feed. Any other byte is visible, and files needn't be valid UTF-8.
- A UTF-8 byte-order mark at the start of a file or a description is ignored.
- A UTF-16 input is treated like a file that can't be read, even if it's only the mark. It gets one
  message and no warnings, or no message if a search passes over it. The bytes of the mark mean
  nothing special later in a file.
- Partly read standard input is UTF-16 if either its file or the rest of it begins with the mark. If
  this user may not open the file, only the rest is looked at.
- A pipe that's refused as UTF-16 is still read to its end.
- A line that two languages share belongs to the language of its first code, or else of its first
  comment. The markers around an embedded language are code of the outer one.
- A line of whitespace is blank, even in a string or a comment.
- An embedded language ends only in its code or in a line comment.
- Markers, names and file patterns match exactly, including their case. A marker matches even in the
  middle of a word.
- An escape passes over any CRs, so it hides the whole of a CR LF.
- A `one_line` string that a line ending closed isn't open, and gets no warning.
- If an embedded language's close is also one of its own markers, the close wins.
- Open levels of one comment, or of one embedded language with the same close, share a warning, which
  names the outermost one's line.
- A warning that can't be written doesn't change the exit code.
- A description is refused if it has no language, repeats a language or a file pattern, starts two
  things in one language with the same marker, begins a marker with a space, nests a comment whose
  markers are the same, embeds an unknown language, or has a file pattern that begins with `#` or has
  `*` or `/` in it.
- In a folder, only regular files of a known language are counted. Symbolic links, and subfolders whose
  names begin with a dot, are passed over unless they're named on the command line.
- A named file whose language is unknown is an error. The other files are still counted.
- A file that's reached more than once, even by a hard link, is counted once, under its first name.
  That includes the file or pipe on standard input.
- Two names are one file if they lead to the same place, or are hard links when the first is read. So a
  save that parts two links, before they're read, makes two files. A file on standard input that's
  replaced before the command looks it up is no longer the one at its old path.
- If the file on standard input has been partly read, or is open for writing too, `-` stands for the
  rest of it. But if it has another name as well, it's counted whole under that one.
- All the pipes that are named are read at once, however few cores there are, so one program can write
  to them in any order. They have to fit within the system's limit on open files, beside any files that
  the caller left open and a margin of about a dozen.
- Near the limit on open files, fewer cores are used, whether or not there are pipes.
- A pipe that this user may not read won't be counted, so it's refused beside one that will. Each
  argument that names an uncounted pipe gets a message, and nothing else is reported. For this rule,
  standard input is a pipe if it's a socket or can't be looked up, and a device isn't one.
- A named device counts as a pipe toward that limit, and a pipe that's named twice counts once. There
  can be any number of ordinary files.
- What a search finds, and is gone before it's read, was never there. So is what has given its name, or
  that of a folder above it, to a link or to something else of another kind. A file that has another
  name is then counted under that one.
- A named path that's gone before it's read is reported like one that was always missing. That includes
  a folder that goes after it's been listed, if any of its files were still to be read.
- A file that's written in place is counted as it stands when it's read, even if that's half written.
  One that's cut short during the read is read again, and reported if that happens 20 times running.
- A folder that's replaced while it's listed is listed again, and reported after 1,000 times running.
- A file that fails partway through adds nothing to the counts.
- Languages are listed with the most code first, and then by name. Those with no lines are left out.
- Under `--by`, paths with the most code over all their languages come first, and ties go by the bytes
  of the path, before any are replaced, and with a folder's last `/`. A path's rows stay together, in
  the order of the languages above. There are no subtotals.
- A path is spelled as in warnings, and a folder's like the start of its files' paths. So naming `src`
  or `src/` gives `src/`, and naming `./src` gives `./src/`.
- A file that's reached more than once is in the rows that its first name gives, at the depth that it
  has under that name. A file that's empty, fails or is refused adds to no row.
- The table replaces control characters in paths as warnings do. Different files or folders keep
  separate rows, even if their names then look alike.
- In CSV, each byte of a path that isn't valid UTF-8 becomes U+FFFD. Nothing else in a path or a
  language's name is replaced.
- CSV leaves a name that begins with `=`, `+`, `-` or `@` as it is, though a spreadsheet may take it for
  a formula, since a script has to be able to open each path.
- A CSV field is quoted only if it holds a comma, a double quote, a CR or an LF. The header is printed
  even if there are no rows, and each row ends in an LF.
- The N of `--depth` is decimal digits, with or without a `+`, and can be of any size. Any other N, any
  word after `--by` but `file` or `folder`, and `--depth` without `--by folder` are bad options.
  Otherwise `--by`, `--depth` and `--csv` change no warning, message or exit code.
- A pattern of `--exclude` that begins with a dot is an ending, which may be all of a name. Any other is
  a whole name. One that's empty, is `.` or `..`, or has `/` or `*` in it is a bad option. Unlike in a
  description, it can have spaces or begin with `#`.
- A pattern that looks like an option has to be joined to its own, as in `--exclude=-old`.
- A search passes over each file and subfolder whose name matches. A named path is left out if its last
  part matches, ignoring any number of `/` at its end. `-` and the description never are, but the
  description is like any other file if it's also named as a path or found in a search.
- What's left out isn't opened, and is only looked up if it's named beside a pipe to count. With no
  pipe to count, one that's left out takes no room under the limit on open files.
- Patterns match names as they're spelled, and not what those lead to. So `--exclude vendor` still counts
  `vendor/.`, a named link to `vendor`, and a file in it that has a hard link elsewhere. A name that's
  left out is never a file's first name.
