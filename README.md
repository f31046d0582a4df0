# ringsplit

A bird ringing scheme keeps the records of thousands of sites in one database, and owes each site a
file of its own records. ringsplit is for the scheme's coordinator, who has to make those files from
one enormous CSV export. It writes a file for each site, and sets aside any record that it can't file,
with the reason.

If a run is killed, loses power or fills the disk, run the same command again. It goes back to its last
checkpoint and carries on, and the files end up just as an uninterrupted run's would.

## Splitting an export
The export needs a header line, with a column called `site`. Build the program, and then give it the
export, a folder to write in and the number of records that the database says it exported.

    stet build -o ringsplit
    printf 'ring,site\nR1,FAIR\nR2,SPURN\nR3,../x\nR4,FAIR\n' > export.csv
    ./ringsplit export.csv split --expect-records 4

That prints `3 records filed, 1 rejected`, and exits with 0. **Send the files out only after exit code 0.**

| In the folder | What it holds |
|-|-|
| `sites/FAIR.csv`, `sites/SPURN.csv` | The export's header, and then that site's records, unchanged and in order |
| `rejects.csv` | The line, the reason and the text of each record that wasn't filed, such as R3 with its unsafe site code |
| `checkpoint` | How far the work has got. Without it, the folder can't be resumed |

A record is rejected for an `unclosed quote`, a `repeated header`, a `missing site code`, the `wrong
number of cells`, an `unsafe site code` or, with a register, an `unknown site code`. A safe code has up
to 251 ASCII letters, digits, `-`, `_` and `.`, and starts with a letter or a digit.

To read the export from a pipe, give `-` in its place.

    cat export.csv | ./ringsplit - piped --expect-records 4

On a four-core machine, a 4.5 GB export of 60 million records and 10,000 sites took about 35 seconds
and 190 MB of memory. A register adds about 40% to the time, and `--by-name` another 15 to 20%.

## Limits that you're likely to meet
- Nothing in an export says that it's whole, so always give `--expect-records`. The count includes the
  rejects, but not the header. It can't catch a cut inside the last record, so `S12` cut from `S123`
  goes to `S12.csv`.
- A blank last line counts as a record, and is rejected.
- A folder belongs to one export. If a pipe falls short of its count, the full export can follow it.
  After a file that was cut, or a pipe with records that the right export lacks, use a new folder.
- An error line from a pipe's writer counts as a record. It can meet the count in place of a lost
  record, or get the full export refused as changed.
- Use a file if you can. A resume checks all of a file before it touches anything, but only the part of
  a pipe that it had read before.
- Until the split has finished, keep nothing of your own in `sites/`, not even an export that you pipe
  from there. A resume removes any `CODE.csv` that it doesn't remember, and with `--by-name`, any such
  file that has a current site's name.
- Join two exports only if their headers are the same. Without a register, a second header that's quoted
  or ordered differently is filed as a record. The rows below it are read by the first header.
- Stray quotes that make valid CSV are taken as written. Two ditto marks in one column join the rows
  from one to the other into one record, which goes to a single site. In a register, they hide sites.
- A register's own repeated header becomes a site, unless it has a `now` column, which makes the
  register bad. A heading that isn't quite `now`, such as `"now "` or `now_code`, is ignored, so its old
  codes become current sites.
- A site's name may have `\`, `:` or `?`, which some disks refuse. Names that differ only in case, or in
  how an accent is encoded, get a file each, and those may collide on another disk. A name with a slash,
  such as `Spurn/Kilnsea`, is refused.

[Rarer limits](#rarer-limits) are further down.

## Options and exit codes
| Option | Default | Meaning |
|-|-|-|
| `--expect-records N` | none | Finish only if the filed and rejected records add up to N. After a wrong count, run it again with the full export, the right number or none |
| `--site-column NAME` | `site` | The heading of the column that has the site code |
| `--register FILE` | none | Split against this register of sites, as below |
| `--by-name` | off | Call each site's file by its name in the register, as below. It needs `--register` |
| `--checkpoint-bytes N` | 64 MiB | How much to gather before each write and checkpoint. Memory peaks at about three times this, unless one line is longer |
| `--max-open-files N` | 16 | The open-file limit that it sets on itself. It needs 13, and one more for each descriptor that it inherits besides the standard three |

| Exit code | Meaning |
|-|-|
| 0 | The split has finished, with or without rejects |
| 1 | It was refused. The export, the register's meaning or a site's file name has changed, a file is missing or has changed, a finished folder has been added to, or the folder is in use or can't be resumed |
| 2 | The command line is wrong, the open-file limit is too low, the register is bad, or the export can't be read, has no usable header or hasn't the expected number of records |
| 3 | The folder or a file in it couldn't be used, as on a full disk, or a file changed size during the run. Put that right and run it again |

## Running it again
A resume reads back all that the checkpoint covers. If any of it has changed, it names the file and
touches nothing. Put that file back, and the split carries on. In an unfinished folder, whatever a file
has past the checkpoint is cut off.

A folder is finished once a run has exited with 0 on it, until a longer export carries on in it after a
cut pipe. Running it again checks the export and the files, and prints the same totals.

- If a site file or the rejects has been edited or lengthened, or `sites/` has a file of yours that a
  resume would remove, the run exits with 1, names the file and touches nothing. Your other files are
  left alone.
- A run with the wrong count exits with 2 and touches nothing. The exception is a longer export from a
  pipe, whose count is known only at its end. That leaves the folder unfinished, and either export then
  finishes it.

## Using a register of sites
A register lists the scheme's sites, so that a mistyped code gets no file and an old code's records reach
the right site.

    printf 'code,now\nFair,\nKilnsea,\nSPURN,kilnsea\nBARD,\n' > register.csv
    ./ringsplit export.csv by-site --expect-records 4 --register register.csv

That also prints `3 sites, 1 with no records, 0 unknown codes`.

The register is CSV with a column `code`, and perhaps one called `now`. A row with no `now` is a current
site, and gets a file that's named as the row spells it, even if it has no records. Any other row is an
old code, whose records go to the current site that `now` leads to, in any number of steps. Codes are
trimmed of spaces and tabs, and compared ignoring ASCII case. The records themselves aren't changed.

The folder then gets two reports. `summary.csv` has `site,records,bytes` for each current site, in byte
order, and `unknown.csv` has `code,records,first_line` for each unknown code, the commonest first. They're
there only while the split is finished, and running it again restores one that was edited or deleted.

To resume, give a register with the same current sites, spelled the same, and the same old codes, each
ending at the same site. A register can't be added to a split that has begun, or dropped from one.

### Calling the files by name

    printf 'code,name\nFAIR,Fair Isle\nSPURN,"Spurn, the Point"\nBARD,\n' > names.csv
    ./ringsplit export.csv by-name --expect-records 4 --register names.csv --by-name

That makes `Fair Isle.csv`, `Spurn, the Point.csv` and `BARD.csv` in `by-name/sites`.

The register then needs a column `name`. A current site's file is called by the name in its own row, or
by its code if that's blank. The cell is trimmed of spaces and tabs. If it's then one quoted text, with
every inner quote doubled, it's unquoted and trimmed again. Any other is kept as typed, such as
`"Old" Light "North"`. An old code's name is ignored. Records are still matched by code, the files hold
the same bytes, and `summary.csv` still lists codes.

The register is bad if two current sites' files would have the same name, or if one's name has a `/` or
an ASCII control character, starts with a dot or is over 251 bytes. The message gives the line.

To resume, every site's file has to keep its name. So to add or drop `--by-name`, or to change a name,
use a new folder.

## Rarer limits
**Odd input**
- A row of the wrong width that has a quoted line break is taken for an unclosed quote. Its first line
  is rejected, and its other lines are read as records of their own. A piece that happens to fit the
  header is then filed.
- An export whose lines end in CR alone is read whole into memory, and then said to have no header.
- An export or a register that's a link from inside the output folder to outside it is refused, with
  exit code 2 and "access is denied".
- A name that's only a no-break space isn't blank. On a disk that ignores case, two names that differ
  only in case make the run exit with 3.

**Cut exports and pipes**
- After a cut that leaves the count right, or any cut without a count, each of these exits with 0:
  - A pipe that ends with a line break, even inside a quoted cell, is taken as the whole export. The
    full export is then refused as changed.
  - A pipe that ends in the middle of a line is split as it stands, with a warning. Feeding the full
    export later replaces the cut record and carries on.
  - A file that's cut, or still being written, is split with no warning, as far as it went when it was
    opened. The full file is then refused as changed.
- A counted pipe that's cut even shorter than an earlier one can't be told from a changed export, so it
  exits with 1, and not 2. The folder is untouched, and the full export still finishes it.
- If a longer pipe is interrupted while it carries on in a finished folder, its records may stay in the
  checkpoint, whatever its count. Only that longer export can then finish the folder.
- If an earlier run read a file, a pipe that differs only past what the checkpoint had read is caught at
  its end, with exit code 1, after the files have been cut back. The right export can still be resumed.
  But if that run is interrupted first, its wrong records may stay in the checkpoint, and the split has
  to start again in a new folder. The same goes for a file that's edited during a run.
- If every run read a pipe, such a change can't be seen, and the result is the split of the export that
  was fed last.
- A file on standard input counts as a pipe if it has been partly read, or was opened with `<>`.

**The machine**
- If the totals can't be printed, as on a full disk, the exit code is 101, though the split has finished.
- An edit to an output file during a run may go unnoticed until the next run.
- The register and each different unknown code are kept in memory, and in every checkpoint. A register
  of a million rows took 310 MB of memory, and five million different unknown codes took 750 MB, or 930 MB
  with a resume or a cut pipe. With `--by-name`, 100,000 sites with the longest names took 300 MB.

**Old folders**
- A folder from before checkpoints had CRCs is refused with exit code 1, and left as it is.
- A folder from before checkpoints had a stage, which says whether it has finished, still resumes, unless
  a name's quotes were read differently then. The stage is guessed from its files.
  - One that had the whole export but the wrong count may pass for finished.
  - One that a pipe with no last line ending finished, and that has no `summary.csv`, passes for
    unfinished if the records from about the export's last 1 MiB have been shortened, or if they've been
    lengthened and the export is longer. That edit is then undone, and your files in `sites/` removed.

## What's proved
`stet prove` checks these for every input. They're about the calls that one run makes, on an export that
stays as it is meanwhile. src/expected.stet says what each finished file should hold.

- **The files are right.** A run that starts afresh, or from an accurate checkpoint, writes only the bytes
  that the finished files have, each in its place. It succeeds only once every file has been written to
  its end, or found with its finished size and CRC. Each record goes unchanged to its own site's file, or
  else to the rejects with its line and reason. None is filed unless it has as many cells as the header.
- **The count is right.** Such a run's filed and rejected records add up to the export's. With
  `--expect-records N`, no split exits with 0 unless they add up to N.
- **A checkpoint can be trusted.** Each one that such a run saves is accurate, covers only files that
  have been synced, and reads back as it was saved. A run that's refused leaves none of its own records
  in it.
- **A resume checks before it cuts.** Nothing is cut or removed until the site column, the register and
  each remembered file's size and CRC match the checkpoint. So must the hash of the part of the export
  that had been read, and that of a whole file if it was known. Nor can the export or the register be a
  site file or the rejects, unless it comes through a pipe.
- **A resume takes back just what's past the checkpoint.** A file is cut only to its remembered size.
  Apart from the reports, one is removed only if it isn't remembered and has a name that a split could
  give it.
- **A finished folder is safe.** If the checkpoint says finished, nothing is cut or removed, and no record
  written, unless the export is longer and the folder is as it was left. After a wrong count, that
  checkpoint has got no further.
- **A folder has one register.** It never mixes two registers' meanings or two ways of naming files. A
  run succeeds only once each current site has a file, and no other site gets a record. A site's file
  has the same bytes whatever it's called.
- **The reports come last.** They're saved only after the split has succeeded, `summary.csv` last, and
  exit code 0 means that they were. A resume that doesn't have the whole export in its checkpoint removes
  them before it changes a site file or the rejects.
- **No code or name can escape.** Records go only to `rejects.csv` and to files directly inside `sites/`,
  and no two sites have the same path.
- **The open-file limit comes first.** It's lowered, and the check for room under it has passed, before
  the export or the folder is opened.

Some rules are checked as it runs. The kernel enforces the open-file limit, a checkpoint has to match its
checksum, and a file has to have the expected size before each append. The runtime keeps the program to
the export, the register, `/dev/null` and the output folder, in which it follows no link.

## What's only tested
`stet test --scripts` runs the tests. They simulate kills, power cuts and disk errors, also during a
recovery, and the scripts in test/ kill the built program.

- **Joining runs.** It's only tested that interrupted runs end with an uninterrupted one's files, since
  that takes a disk that keeps what was synced. So is feeding a cut pipe again in full.
- **Reading the input.** The proofs take the header, any record that has quotes or no line ending, and the
  register as the program reads them. That includes following old codes, trimming a code and ignoring
  its case, refusing a bad register and giving each file the right name.
- **Knowing the folder.** The tests cover listing its files, keeping a second run out, refusing a report
  that's in the way, marking the folder finished and recognizing an old one. They also cover telling a
  file from a pipe, and that a file's wrong count leaves a finished folder untouched.
- **Noticing a change.** A hash or a CRC has 64 bits, and catches accidents but not forgery.
- **The outcome.** It's only tested that a good run does finish, within its open-file limit, and that no
  file is made for a site that shouldn't have one. So are the totals that it prints, what the reports
  say, which exit code an error gets and how often it saves a checkpoint.
