# Reviews

## 2027-01-07, at 39b9b60

One minor bug was found, and it isn't silent. No file that was read got a wrong count.

### What was tried
- **Counts and warnings,** against a counter that was written for this review: 4,800 random
  descriptions with overlapping markers, on 45,000 small files and 1,000 of 8 MB or more. Files were
  found in a folder, redirected and piped. All agreed, down to each warning's line.
- **Searches,** against another model: 30,000 commands that mix `--exclude`, `--as`, `--by`, `--depth`,
  arguments that overlap, links, hard links, and missing and UTF-16 files. All agreed. Also 45 odd
  names as paths and patterns, some not UTF-8. No system call touched the path that was left out.
- **Streams:** empty pipes, a socket, a terminal, closed and non-blocking streams, a writer or a reader
  that's 70 s late, a full disk, and the command piped into itself.
- **Files in use:** a 2 GB file that's replaced keeps its old counts, and one that's cut short is
  reported.
- **Size:** 60,000 arguments, 300 embedded languages, 512 kinds of string, 20 million open embedded
  languages and 100 million open comments. None took over 4 s. A search stops with a message at about
  1,000 levels or a path of 4 KB.
- **Not tried:** files that the user may not read, since the review ran as root.

### Bug: under a low limit on open files, a search fails on many cores and works on one
Input, where `ulimit -n` lowers the hard limit too:

    mkdir tree
    for i in $(seq 200); do mkdir tree/$i; for j in 1 2 3 4 5; do echo x > tree/$i/$j.ql; done; done
    (ulimit -n 16; STET_CORES=4 tmp/main -l examples/languages.txt --csv tree)

The right answer is `Quill,1000,1000,0,0` and exit code 0. NOTES.md promises the same rows "however many
cores there are" (rule 11), and says that fewer cores are used near the limit. One core gives that
answer under the same limit. So do four, if `--as Quill /dev/null` is added.

The program counted 73, 43 and 59 lines in three runs, printed about 220 messages such as
`tree/1: too many files are open`, and exited with 1. Under `ulimit -n 12` it printed no table, only
`stopped: Memory: the event loop's file descriptor couldn't be created`, and exited with 102, which
README.md doesn't list.

More cores fail at higher limits. On a tree of 40,000 folders, `STET_CORES=16` under a limit of 64 and
`STET_CORES=96` under 256 each counted about a fifth of the lines or less, and `STET_CORES=128` under 256
exited with 102. It wasn't seen under a limit of 1,024, or with only the soft limit lowered.

### For the owner to decide
These follow README.md or NOTES.md, so they aren't counted as bugs, but each could hurt a user. The
first five give a doubtful count with no warning, and exit code 0.

1. **Links and hidden folders are passed over silently.** A project that has only `.github/a.ql` and a
   link `lib -> ../lib` counts 0 lines. NOTES.md has the rule, but README.md and the help don't.
2. **Lines that end in CR alone are one line.** `// a\rx\ry\r` is 1 comment and no code.
3. **UTF-16 with no mark is counted as bytes.** `// a\n\n// b\nx\n` in UTF-16LE is 5 lines of code, where
   its text has 1 of code, 2 comments and 1 blank. UTF-32BE is counted likewise, even with its mark.
4. **A UTF-8 byte-order mark after the start is code.** If `b.ql` is the mark and `// a\n`, then
   `cat b.ql b.ql` on standard input is 1 line of code and 1 comment.
5. **Two kinds of nested comment don't nest in each other, even if they share a close.** With
   `block_comment /* */ nested` and `block_comment /** */ nested`, the text `/** a\n/* b */\nstill\n*/\n`
   has 2 lines of code. Describing only the first kind makes all 4 lines comments.
6. **A pipe that's left out can make the command wait forever,** as NOTES.md's open question says.
   `--exclude old.ql old.ql new.ql` hangs if one program writes to those two pipes in that order.

## 2027-01-07, at 791ffa0

Four bugs were found. Three need files to be saved or removed during a search, and the first two of
those give a wrong count with no message. The code hasn't changed since the review above, so its bug
is still open too.

### What was tried
- **A tree that's in use:** files that are saved by renaming, files that are removed, and temporary
  files that come and go, on ext4 and tmpfs, with one core and four.
- **Permissions,** as root without the capabilities that override them: unreadable files, pipes and
  redirected input, and folders that can't be listed or entered. Each was reported and the rest were
  counted, apart from bug 4.
- **Paths:** `..` after a link, named links inside named folders, deleted files and folders that are
  still open, and files in /proc and /sys. The counts were right. 40,000 named folders or links took
  at most 8 s, even if they overlapped.
- **Descriptions:** likely slips, other encodings, markers that aren't ASCII or have 10,000 bytes,
  10,000 languages, and 60 that all embed each other. All followed README.md. Only a contrived one was
  slow: a 1,000-byte marker that begins with an embed's marker took 15 s on 6 MB of near matches.

Bugs 1 to 3 depend on timing, so repeat each command. They were seen on four cores, after this:

    count() { tmp/main -l examples/languages.txt --csv "$@"; echo "exit $?"; }
    for i in $(seq 100); do mkdir -p tree/$i; for j in $(seq 100); do echo x > tree/$i/$j.ql; done; done
    mkdir slow; truncate -s 1M $(seq -f slow/%g.ql 3000)    # a search that lasts a few tenths of a second

### Bug 1: files are silently left out while others are being saved

    timeout 45 bash -c 'while :; do sed -i s/x/x/ tree/*/*.ql; done' &
    for k in $(seq 200); do count tree; done

The right answer is `Quill,10000,10000,0,0`. `sed -i` saves by renaming, as many editors and formatters
do, so all 10,000 files are there at every moment, with the same text. README.md says that exit code 0
means everything was counted, and rule 7 in NOTES.md that each file is counted once. With the same loop
running, `find` and `cat` gave 10,000 lines in all of 60 runs.

In 10 of 200 runs, the program counted 9,996 to 9,999 lines, **with no message and exit code 0**. Under
`--by file`, files that exist have no row, and with `STET_CORES=1` it happened in 14 of 60 runs. It was
seen on ext4, but not on tmpfs.

### Bug 2: if arguments overlap, a file that's saved during the search is silently counted twice

    echo x > slow/1.ql
    (sleep 0.05; sed -i s/x/x/ slow/1.ql) & count slow slow/1.ql

The right answer is `Quill,3000,3000,0,0`, by rule 7, and that's what it gives without the save.

In 10 of 10 runs it gave `Quill,3001,3001,0,0`, **with no message and exit code 0**. Under `--by file`,
the one-line file has a single row with 2 lines. With bug 1's loop running, `count tree tree` gave up to
10,421 lines on tmpfs, and 10,002 on ext4.

### Bug 3: one file that vanishes during a search loses other files' counts, or the whole table

    echo x > slow/1.ql
    (sleep 0.05; rm slow/1.ql) & count slow

The right answer is a table with the other 2,999 lines, with or without a message about that file. A
file that's missing or unreadable from the start doesn't stop the rest from being counted, and an exit
code of 1 doesn't mean that the table was lost.

In 8 of 10 runs it printed **no table**, only `error: "slow/1.ql": no such file or folder`, and exited
with 1.

A file of no known language does harm too, though a search should pass over it (rule 12):

    timeout 40 bash -c 'while :; do : > tree/build.tmp; rm tree/build.tmp; done' &
    for k in $(seq 100); do count tree tree/1; done

The right answer is 10,000 lines and exit code 0. In 7 of 100 runs it counted **1,600** and exited with
1. Its only message was `tree/build.tmp: no such file or folder`, so nothing says that 8,400 files are
missing. The arguments needn't overlap: 8 of bug 1's 200 runs lost 21 to 77 files, and named only one
of `sed`'s temporary files.

### Bug 4 (minor): a readable path that begins with `..` is refused below a folder that can't be entered
As root, put `setpriv --bounding-set=-dac_override,-dac_read_search` before the last two commands:

    top=$PWD; mkdir -p shut/in/deep; echo x > shut/in/a.ql; cd shut/in/deep; chmod 0 ../..
    cat ../a.ql
    $top/tmp/main -l $top/examples/languages.txt --csv ../a.ql

The right answer is `Quill,1,1,0,0`, since `cat` reads the file, and the program counts it as `a.ql` from
one folder up. It said `../a.ql: access is denied`, counted nothing and exited with 1.

### For the owner to decide
Nothing rules these out, but each gives a doubtful count with no warning, and exit code 0.

1. **A second `-l` replaces the first.** `-l a.txt -l b.txt .` passes over every file that only a.txt
   describes, though a user may well expect both to be used. A second `--as` replaces the first too.
2. **`/**/` opens a comment if `/**` is described as well as `/*`,** since the longest marker wins. Then
   `/**/\na\nb\n/* c */\n` is 4 comments and no code.
3. **Some slips in a description are accepted.** `files .x, .y` and `files x` both pass over `a.x`. A
   no-break space after a marker, as when it's pasted from a web page, becomes part of the marker, so
   those comments count as code.
4. **Unicode spaces are code.** A line of one no-break space is code, and so is a comment that's indented
   with U+3000. NOTES.md has the rule, but README.md only says "whitespace".
