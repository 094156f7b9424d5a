# Notes

## Rules that must always hold
1. Every line is counted exactly once, under one language, as code, comment or blank.
2. A line with any code on it counts as code.
3. A comment marker inside a string never starts a comment.
4. A nested comment ends only at its matching close.
5. Anything left open at the end of a file gets a warning, and doesn't affect the next file.
6. The counts don't depend on where a file is cut into chunks.
7. No file is counted twice, however many times it's reached. One that should be counted, and is at its
   path throughout a run, is counted exactly once, whatever is saved, made or removed meanwhile. If it's
   replaced, it has its old text or its new.
8. A file that's marked as UTF-16 never adds to the counts, and is never left out silently, however
   it's given, unless `--exclude` leaves it out.
9. However many pipes are named, `-` included, one that isn't counted never leaves the command waiting.
   If there's a pipe to count, the command is refused at once, or else they're all read at the same
   time, however few cores there are, so that one program can write to them in any order.
10. Every counted line is in exactly one row. For each language, the rows add up to just what the
    plain table gives.
11. The same command on the same files gives the same rows in the same order, and the same exit code,
    however many cores there are, under any limit on open files.
12. A search gives the same rows, warnings and exit code as if what it passes over weren't there.

## Other rules
These are the ones that neither SPEC.md nor README.md gives.

### Lines and markers
- A last line without an LF still counts. Whitespace is a space, a tab, a CR, a vertical tab or a form
  feed. Any other byte is visible, and files needn't be valid UTF-8.
- A line of whitespace is blank even in a string or a comment.
- A UTF-8 byte-order mark at the start of a file or a description is ignored.
- Markers, names and file patterns match exactly, including their case. A marker matches even in the
  middle of a word.
- An escape passes over any CRs, so it hides the whole of a CR LF.
- If an embedded language's close is also one of its own markers, the close wins.
- A description is refused if it has no language, repeats a language or a file pattern, starts two
  things in one language with the same marker, begins a marker with a space, nests a comment whose
  markers are the same, embeds an unknown language, or has a file pattern with `*` or `/` in it.

### Warnings and failures
- A `one_line` string that a line ending closed isn't open, and gets no warning.
- Open levels of one comment, or of one embedded language with the same close, share a warning, which
  names the outermost one's line.
- A warning that can't be written doesn't change the exit code.
- A named file whose language is unknown is an error. The other files are still counted.
- A file that fails partway through adds nothing to the counts.
- A UTF-16 input is treated like a file that can't be read, even if it's only the mark, so it gets one
  message and no warnings. The bytes of the mark mean nothing special later in a file.

### Which files are counted
- A search counts only regular files. A folder is hidden if its name begins with a dot, but no file is.
- A file that's reached more than once, even by a hard link or on standard input, is counted under its
  first name, and at the depth that it has under that name. So is a pipe.
- Two names are one file if they have the same real path, or are hard links when the first is read. So a
  save that parts two links, before they're read, makes two files. A file on standard input that's
  replaced before the command looks it up is no longer the one at its old path.
- If the file on standard input has been partly read, or is open for writing too, `-` stands for the
  rest of it. But if it has another name as well, it's counted whole under that one. The rest is UTF-16
  if either it or its file begins with the mark. If this user may not open the file, only the rest is
  looked at.
- `--exclude` matches names as they're spelled, and not what those lead to. So `--exclude vendor` still
  counts `vendor/.`, a named link to `vendor`, and a file in it that has a hard link elsewhere. A name
  that's left out is never a file's first name, and is only looked up if it's named beside a pipe to
  count. A description that's also named as a path, or found in a search, is like any other file.
- A pattern of `--exclude` can have spaces or begin with `#`, and an ending may be all of a name.

### Pipes
- A description that's given as a pipe isn't one of the named pipes. It's read first, to its end, so a
  program that writes both has to write the description first.
- When the command is refused for pipes that won't be counted, each argument that names one gets a
  message, and nothing else is reported. For this rule, standard input is a pipe if it's a socket or
  can't be looked up, and a device isn't one.
- The pipes to count have to fit within the limit on open files, beside any files that the caller left
  open and a margin of about a dozen. A named device counts as a pipe here, one that's named twice
  counts once, and one that's left out takes no room. There can be any number of ordinary files.
- A pipe that's refused as UTF-16 is still read to its end.

### Files that change during a run
- What a search finds is gone if it has given its name, or that of a folder above it, to a link or to
  something else of another kind. A file that has another name is then counted under that one.
- A named path that's gone is reported like one that was always missing. That includes a folder that
  goes after it's been listed, if any of its files were still to be read.
- A file that's cut short during the read is read again, and reported if that happens 20 times running.
- A folder that's replaced while it's listed is listed again, and reported after 1,000 times running.

### Rows
- Languages are listed with the most code first, and then by name. Those with no lines are left out, and
  a file that's empty, fails or is refused adds to no row.
- Under `--by`, a path's code is that of all its languages. Ties go by the bytes of the path, before any
  are replaced, and with a folder's last `/`. A path's rows stay together, in the order of the
  languages above. There are no subtotals.
- A path is spelled as in warnings, and a folder's like the start of its files' paths. So naming `src`
  or `src/` gives `src/`, and naming `./src` gives `./src/`.
- The table replaces control characters in paths as warnings do. Different files or folders keep
  separate rows, even if their names then look alike.
- In CSV, each byte of a path that isn't valid UTF-8 becomes one U+FFFD, and nothing in a language's
  name is replaced. A field is quoted only if it holds a comma, a double quote, a CR or an LF. The header
  is printed even if there are no rows, and each row ends in an LF.
- The N of `--depth` is decimal digits, with or without a `+`, and can be of any size. Any other N, any
  word after `--by` but `file` or `folder`, and `--depth` without `--by folder` are bad options.
