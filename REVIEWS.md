# Reviews

## 2027-01-06, at 73f66cd

Three bugs. The first two need a piped export whose last line has no ending.

### 1. Running it again on a finished folder can undo an edit without saying so

    printf 'ring,site,note\nR1,A,"net 3\nwet"\nR2,B,x\nR3,C,x' > e.csv
    cat e.csv | ringsplit - out --expect-records 3     # exits with 0
    sed -i s/R2/R200/ out/sites/B.csv
    cat e.csv | ringsplit - out --expect-records 3

- **Right:** exit 1, name `sites/B.csv` and touch nothing, as it does if e.csv ends in a line break.
  Exit code 0 means finished, and NOTES.md says that a finished folder's files are checked again.
  README.md only warns that a cut last record is replaced, and R2 is neither cut nor last.
- **It did:** exit 0, with `R200` back at `R2` and no word about the edit. With one quoted line break
  near the top of 50,000 records, an edit to the eighth record was lost in the same way. README.md
  does limit the check to what "the checkpoint covers", but here that's none of a finished folder.

### 2. A run with the wrong count changes a finished folder, and its own export is then refused

    printf 'ring,site\nR1,A\nR2,B' > jan.csv
    printf 'ring,site\nR1,A\nR2,B\nR3,C\nR4,A\n' > feb.csv
    cat jan.csv | ringsplit - out --expect-records 2   # exits with 0
    ringsplit feb.csv out --expect-records 2           # the wrong export; a pipe does the same
    cat jan.csv | ringsplit - out --expect-records 2

- **Right:** the second run leaves the files alone, and the third exits with 0, as they do if jan.csv
  ends in a line break. Of a wrong count, NOTES.md says "The site files and rejects of a folder that
  had finished stay as they were". README.md's exception for such a pipe is only for the reports.
- **It did:** the second run exited with 2, having added R4 to `A.csv` and made `C.csv`. The third
  exited with 1: "this isn't the export that the output folder was made from".

### 3. An ordinary large split runs out of files at `--max-open-files 12`

    awk 'BEGIN { print "ring,site,note"
      for (i = 0; i < 3000000; i++) printf "R%d,S%d,%060d\n", i, i % 5000, 0 }' > e.csv
    ringsplit e.csv out --max-open-files 12

- **Right:** it finishes, since README.md allows 12. It was started with only the three standard
  streams open.
- **It did:** exit 3 partway, with `"out/checkpoint": too many files are open`, in six runs of six.
  It doesn't always happen: one run of a 3 GB export passed. Limits of 13, 14 and the default 16 passed
  seven times each, but 13 failed with one more descriptor inherited. Nothing was lost, and a resume at
  the default gave the right files.

### Gaps for the owner to decide
Each was tried, and is as README.md or NOTES.md allows, but could hurt.
- **Stray quotes send one site's records to another, with exit 0.** The rows `R1,A,"`, `R2,B,x` and
  `R3,C,"` all go to `A.csv`. Two ditto marks in a register drop a site, whose records become unknown.
- **A piece of a rejected row is filed.** Under three columns, `R1,A,x,"seen at` and then
  `net 3,B,wet"` puts the second line in `B.csv`.
- **Joined exports whose headers differ are misfiled.** Without a register, a second header
  `"ring","site"` goes to `site.csv`, and after `site,ring`, each ring gets a site file.
- **A cut inside the last record passes, even with the count.** `R2,S12`, cut from `R2,S123`, goes to
  `S12.csv`. From a file there's no warning.
- **A rerun removes the user's own files in `sites/` without saying so.** `Fair_Isle.csv`, a copy of
  `Fair Isle.csv`, went. So did the export itself, by `cat out/sites/export.csv | ringsplit - out`.
- **A pipe that differs only past the checkpoint is refused after the files are cut,** where SPEC.md
  says before. If that run is killed, neither export can resume the folder.
- **Some wrong feeds cost the folder.** The right export is refused after a cut file, after a pipe cut
  at a line break with no count, and after a counted pipe that had too many records.
- **An edit during a run that keeps a file's size ends in exit 0.** Only another run notices it.
- **A wrong count removes a finished folder's reports,** if a pipe with no last line ending finished it.
- **Some names may not survive being sent out.** `Fair Isle` and `FAIR ISLE` get a file each, which
  would collide on a disk that ignores case. A space outside a name's quotes leaves the quotes in the
  file's name, as in `"Fair Isle".csv`.

### Tried, and found right
- 2,843 drawn exports and registers, split by name, each also through three cut pipes and two reruns.
  Two thirds were compared with a separate model. The rest ended in junk, and were compared with an
  uninterrupted run.
- 1,059 runs with a kill, a full disk or an I/O error at one system call, each then resumed.
- 41 odd names, including those at the length limit, with quotes, and not in UTF-8.
- 40 million records over 10,000 sites, by code and by name, with each site file's bytes checked. Also
  100,000 sites, five million unknown codes, a chain of 500,000 old codes, a 300 MB line and three
  million stray quotes. None took a minute.
- An export that grew, was cut, edited or replaced during a run, and a site file that grew or was
  removed. Links, one folder inside another, a folder moved while in use, two runs at once, signals, a
  pipe that stalled for 70 seconds, a site file fed back in, and three earlier versions' folders.

Not tried: a real power cut, or a disk that ignores case.

## 2027-01-06, at 38156e9

A second look at the same code, where the review above didn't go. One small bug, and no new way to lose
or misfile a record that the documents rule out. The three bugs above are still open.

### 1. A name with a quoted word at each end loses two of its quotes

    printf 'ring,site\nR1,A\n' > e.csv
    printf 'code,name\nA,"Old" Light "North"\n' > r.csv
    ringsplit e.csv out --register r.csv --by-name

- **Right:** `sites/"Old" Light "North".csv`, or else a bad register. NOTES.md says "Only quotes around
  the whole cell are taken off", and each of these pairs is around one word. `"Old" Light` and
  `Light "North"` do keep theirs.
- **It did:** exit 0, with `sites/Old" Light "North.csv`. It takes a register typed by hand: the same
  name in proper CSV quoting comes out right.

### Gaps for the owner to decide
Each was tried. None is plainly a bug, but each could hurt.
- **A `now` heading that's slightly off makes every old code a current site, with exit 0.** With the
  rows `SPURN,` and `KILN,SPURN`, Spurn's record went to `KILN.csv` under `code,"now "`, under
  `code,now_code`, and with a no-break space after `now`. A plain space after a bare `now` is fine.
- **A record added by hand to a finished site file is cut off without a word** by the next run, even one
  that exits with 2 for a wrong count. An edit to the earlier bytes is refused instead.
- **An error line from the pipe's writer costs the folder, even with the count.** After a counted pipe
  that ended early with `ERROR: connection lost`, the full export is refused as changed. If that line
  stands in for just the last record, the count is met and the run exits with 0.
- **A full disk under standard output gives exit code 101,** which README.md doesn't list, as with
  `ringsplit e.csv out > /dev/full`. The split is finished and right.
- **`ringsplit e.csv .` says "access is denied" if `e.csv` is a link to outside the folder,** and advises
  editing package.stet. So does `data/e.csv` where `data` is such a link, or a linked register.
- **Standard input from a file counts as a pipe if it's partly read, or opened with `<>`.** With
  `{ read title; ringsplit - out; } < e.csv`, a changed export is refused only after the files are cut.
- **A blank line at the export's end counts as a record,** so the true count exits with 2.
- **An export whose lines end in CR alone is read whole into memory,** 2.2 GB for 2.2 GB, and is then
  said to have "no complete header line".
- **Some register rows make surprising files.** A repeated header is a site, with the file `name.csv`. A
  name that's only a no-break space isn't blank. `Ynys Môn` with its accent encoded in two ways gives
  two files that look the same.

### Tried, and found right
- 2,000 drawn histories of nine runs on one folder, which mixed files and pipes, cut, longer and edited
  exports, counts, three registers, `--by-name` and kills. Every exit 0 matched a fresh split of what it
  was fed, and `summary.csv` only ever stood beside a finished split. A finished folder changed only
  after a pipe with no last line ending, and a refusal changed files only at the export's end.
- An export from a named pipe, `<(…)`, `/dev/stdin`, a non-blocking pipe, a terminal, a socket and a
  socket that was reset. A piped register, odd forms of the command line, paths that aren't UTF-8, a
  copied folder, and `.` as the folder.
- A 4.7 GB site file: killed past 4 GiB, resumed by pipe, compared, and then refused after an edit past
  4 GiB. Also 6 GB of rejects, eight million records with quoted line breaks, 2,000 columns with
  300,000 stray quotes, and 500,000 sites. No run took half a minute.
- Slow or failing syncs, missing system calls, a failing lock, a quota and a limit on file size. Each
  finished, or exited with 3 and then resumed to the right files.
- A kill in each save leaves no temporary file after the resume. In traces of 476 saves, all the records
  written had been synced first.

Not tried: a real power cut, a disk that ignores case, a network disk, or running without root's rights.
