# Reviews

## 2027-01-07, at 39b9b60

One minor bug was found, and it isn't silent. No file that was read got a wrong count.

### What was tried
- **Counts and warnings,** against a counter that was written for this review: 4,800 random
  descriptions with overlapping markers, on 45,000 small files and 1,000 of 8 MB or more. Files were
  found in a folder, redirected and piped. All agreed, down to each warning's line.
- **Searches,** against another model: 30,000 commands that mix `--exclude`, `--as`, `--by`, `--depth`,
  arguments that overlap, links, hard links, and missing and UTF-16 files. All agreed. Also 45 odd
  names as paths and patterns, some not UTF-8. No system call touched the path that was left out.
- **Streams:** empty pipes, a socket, a terminal, closed and non-blocking streams, a writer or a reader
  that's 70 s late, a full disk, and the command piped into itself.
- **Files in use:** a 2 GB file that's replaced keeps its old counts, and one that's cut short is
  reported.
- **Size:** 60,000 arguments, 300 embedded languages, 512 kinds of string, 20 million open embedded
  languages and 100 million open comments. None took over 4 s. A search stops with a message at about
  1,000 levels or a path of 4 KB.
- **Not tried:** files that the user may not read, since the review ran as root.

### Bug: under a low limit on open files, a search fails on many cores and works on one
Input, where `ulimit -n` lowers the hard limit too:

    mkdir tree
    for i in $(seq 200); do mkdir tree/$i; for j in 1 2 3 4 5; do echo x > tree/$i/$j.ql; done; done
    (ulimit -n 16; STET_CORES=4 tmp/main -l examples/languages.txt --csv tree)

The right answer is `Quill,1000,1000,0,0` and exit code 0. NOTES.md promises the same rows "however many
cores there are" (rule 11), and says that fewer cores are used near the limit. One core gives that
answer under the same limit. So do four, if `--as Quill /dev/null` is added.

The program counted 73, 43 and 59 lines in three runs, printed about 220 messages such as
`tree/1: too many files are open`, and exited with 1. Under `ulimit -n 12` it printed no table, only
`stopped: Memory: the event loop's file descriptor couldn't be created`, and exited with 102, which
README.md doesn't list.

More cores fail at higher limits. On a tree of 40,000 folders, `STET_CORES=16` under a limit of 64 and
`STET_CORES=96` under 256 each counted about a fifth of the lines or less, and `STET_CORES=128` under 256
exited with 102. It wasn't seen under a limit of 1,024, or with only the soft limit lowered.

### For the owner to decide
These follow README.md or NOTES.md, so they aren't counted as bugs, but each could hurt a user. The
first five give a doubtful count with no warning, and exit code 0.

1. **Links and hidden folders are passed over silently.** A project that has only `.github/a.ql` and a
   link `lib -> ../lib` counts 0 lines. NOTES.md has the rule, but README.md and the help don't.
2. **Lines that end in CR alone are one line.** `// a\rx\ry\r` is 1 comment and no code.
3. **UTF-16 with no mark is counted as bytes.** `// a\n\n// b\nx\n` in UTF-16LE is 5 lines of code, where
   its text has 1 of code, 2 comments and 1 blank. UTF-32BE is counted likewise, even with its mark.
4. **A UTF-8 byte-order mark after the start is code.** If `b.ql` is the mark and `// a\n`, then
   `cat b.ql b.ql` on standard input is 1 line of code and 1 comment.
5. **Two kinds of nested comment don't nest in each other, even if they share a close.** With
   `block_comment /* */ nested` and `block_comment /** */ nested`, the text `/** a\n/* b */\nstill\n*/\n`
   has 2 lines of code. Describing only the first kind makes all 4 lines comments.
6. **A pipe that's left out can make the command wait forever,** as NOTES.md's open question says.
   `--exclude old.ql old.ql new.ql` hangs if one program writes to those two pipes in that order.
