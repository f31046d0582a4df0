# ringsplit

Splits a huge export of bird ringing records, in CSV with a header, into one file for each site, with
at most 16 files open. After a kill, a power cut or a full disk, run the same command again. It cuts
the files back to its last checkpoint and carries on, and ends with the same bytes as an uninterrupted
run.

## Running it

    stet build -o ringsplit
    printf 'ring,site\nR1,FAIR\nR2,SPURN\nR3,../x\nR4,FAIR\n' > export.csv
    ./ringsplit export.csv split              # prints "3 records filed, 1 rejected"
    cat export.csv | ./ringsplit - split      # the same from a pipe, which finds it already done

| In the folder | What it holds |
|-|-|
| `sites/CODE.csv` | The export's header, and then that site's records, unchanged and in order. With `--by-name`, it's `sites/NAME.csv` |
| `rejects.csv` | `line,reason,record` for an `unclosed quote`, a `repeated header`, a `missing site code`, the `wrong number of cells`, an `unsafe site code` or, with a register, an `unknown site code` |
| `summary.csv` | With a register, `site,records,bytes` for each current site, in byte order |
| `unknown.csv` | With a register, `code,records,first_line` for each unknown code, the commonest first |
| `checkpoint` | How far the work has got. Without it, the folder can't be resumed |

A safe code is up to 251 ASCII letters, digits, `-`, `_` and `.`, and starts with a letter or a digit.
Until the split has finished, keep nothing of your own in `sites/`: a resume removes any `CODE.csv` that
it doesn't remember, and with `--by-name`, any such file that has a current site's name.

| Option | Default | Meaning |
|-|-|-|
| `--site-column NAME` | `site` | The heading of the column that has the site code |
| `--register FILE` | none | Split against this register of sites, as below |
| `--by-name` | off | Call each site's file by its name in the register, as below. It needs `--register` |
| `--expect-records N` | none | Finish only if the filed and rejected records add up to N. After a wrong count, run it again with the full export, the right number or none |
| `--checkpoint-bytes N` | 64 MiB | How much to gather before each write and checkpoint. Memory peaks at about three times this, unless one line is longer |
| `--max-open-files N` | 16 | The open-file limit that it sets on itself. It needs 13, and one more for each descriptor that it inherits besides the standard three |

| Exit code | Meaning |
|-|-|
| 0 | Finished, with or without rejects. Send the files out only after this |
| 1 | Refused: the export, the register's meaning or a site's file name has changed, a file is missing or has changed, a finished folder has been added to, or the folder is in use or can't be resumed |
| 2 | The command line is wrong, the open-file limit is too low, the register is bad, or the export can't be read, has no usable header or hasn't the expected number of records |
| 3 | The folder or a file in it couldn't be used, as on a full disk, or a file changed size during the run. Put that right and run it again |

A resume reads back all that the checkpoint covers. If any of it has changed, it names the file and
touches nothing. Put that file back, and the split carries on. In an unfinished folder, bytes past a
file's remembered size are cut off.

On a four-core machine, a 4.5 GB export of 60 million records and 10,000 sites took about 35 seconds
and 190 MB of memory. A register adds about 40% to the time, and `--by-name` another 15 to 20%.

## A finished folder
A folder is finished once a run has exited with 0 on it, until a longer export carries on in it after a
cut pipe.

- If a site file or the rejects has been edited or lengthened, or `sites/` has a file of yours that a
  resume would remove, a run exits with 1, names the file and touches nothing. Put that right, and it
  goes ahead. Your other files are left alone, and the reports are restored.
- A run with the wrong count exits with 2 and touches nothing, not even the reports. The exception is a
  longer export from a pipe, whose count is known only at its end. That leaves the folder unfinished,
  and either export then finishes it.

## With a register

    printf 'code,now\nFair,\nKilnsea,\nSPURN,kilnsea\nBARD,\n' > register.csv
    ./ringsplit export.csv by-site --register register.csv
    # also prints "3 sites, 1 with no records, 0 unknown codes"

The register is CSV with a column `code`, and perhaps one called `now`. A row with no `now` is a current
site, and gets a file that's named as the row spells it, even if it has no records. Any other row is an
old code, whose records go to the current site that `now` leads to, in any number of steps. Codes are
trimmed of spaces and tabs, and compared ignoring ASCII case. The records themselves aren't changed.

The two reports appear only once the split has finished, so if `summary.csv` is there, the folder is
done. They're gone while a longer export carries on after a cut pipe. Running it again restores one that
was edited or deleted.

To resume, give a register with the same current sites, spelled the same, and the same old codes, each
ending at the same site. A register can't be added to a split that has begun, or dropped from one.

## Calling the files by name

    printf 'code,name\nFAIR,Fair Isle\nSPURN,"Spurn, the Point"\nBARD,\n' > names.csv
    ./ringsplit export.csv by-name --register names.csv --by-name
    # by-name/sites has "Fair Isle.csv", "Spurn, the Point.csv" and "BARD.csv"

The register then needs a column `name`. A current site's file is called by the name in its own row, or
by its code if that's blank. The cell is trimmed of spaces and tabs. If it's then one quoted text, with
every inner quote doubled, it's unquoted and trimmed again. Any other is kept as typed, such as
`"Old" Light "North"`. An old code's name is ignored. Records are still matched by code, the files hold
the same bytes, and `summary.csv` still lists codes.

The register is bad if two current sites' files would have the same name, or if one's name has a `/` or
an ASCII control character, starts with a dot or is over 251 bytes. The message gives the line.

To resume, every site's file has to keep its name. So to add or drop `--by-name`, or to change a name,
use a new folder.

## Limits
- Stray quotes that make valid CSV are taken as written. Two ditto marks in one column join the rows
  from one to the other into one record, which goes to a single site.
- A row of the wrong width that has a quoted line break is taken for an unclosed quote. Its first line
  is rejected, and its other lines are read as records of their own. A piece that happens to fit the
  header is then filed.
- Nothing in an export says that it's whole, so give `--expect-records`. If only pipes have fed the
  folder, the full export can then follow one that was cut. After a file that was cut, it needs a new
  folder.
- A counted pipe that's cut even shorter than an earlier one can't be told from a changed export, so it
  exits with 1, and not 2. The folder is untouched, and the full export still finishes it.
- If a longer pipe is interrupted while it carries on in a finished folder, its records may stay in the
  checkpoint, whatever its count. Only that longer export can then finish the folder.
- A cut which leaves the count right isn't noticed, such as one inside the last record. After such a
  cut, or any cut without the option, each of these exits with 0:
  - A pipe that ends with a line break, even inside a quoted cell, is taken as the whole export. The
    full export is then refused as changed.
  - One that ends in the middle of a line is split as it stands, with a warning, so `S12` cut from
    `S123` goes to `S12.csv`. Feeding the full export later replaces the cut record and carries on.
  - A file that's still being written is split as far as it went when it was opened, and the finished
    file is then refused as changed.
- A pipe is never copied to the disk, so before a resume cuts anything, it's compared only as far as
  it had been read at the last checkpoint. A file is compared in full, so prefer one.
  - If an earlier run read a file, a pipe that differs only further on is caught at its end, with exit
    code 1. The checkpoint then goes back to where that run began, so the right export can still be
    resumed. But if that run is interrupted first, its wrong records may stay in the checkpoint, and
    the split has to start again in a new folder. The same goes for a file that's edited during a run.
  - If every run read a pipe, such a change can't be seen, and the result is the split of the export
    that was fed last.
- A name with a slash, such as `Spurn/Kilnsea`, is refused, and not mended. Names that differ only in case
  get a file each, and may collide on another disk. On one that ignores case, the run exits with 3.
- A register's heading that isn't quite `now`, such as `"now "` or `now_code`, is ignored, so its old
  codes become current sites.
- The register and each different unknown code are kept in memory, and in every checkpoint. A register
  of a million rows took 310 MB of memory, and five million different unknown codes took 750 MB, or 930 MB
  with a resume or a cut pipe. With `--by-name`, 100,000 sites with the longest names took 300 MB.
- An edit to an output file during a run may go unnoticed until the next run.
- A folder from the version whose checkpoints had no CRCs is refused with exit code 1, and left as it
  is. Use a new one.
- Later versions' folders resume, unless a name's quotes were read differently then. But they didn't
  record whether they had finished, so that's judged from their files until a run next exits with 0.
  - One that had the whole export but the wrong count may pass for finished.
  - One that a pipe with no last line ending finished, and that has no `summary.csv`, passes for
    unfinished if the records from about the export's last 1 MiB have been shortened, or if they've been
    lengthened and the export is longer. That edit is then undone, and your files in `sites/` removed.

## What's proved
src/expected.stet says what each finished file holds: its heading, and then its records in the
export's order. The claims are about the calls that the program makes, for an export that stays as it
is during the run. What the disk then does with those calls is only tested. So is reading the header,
the register and any record that has quotes: see "What's only tested".

**Splitting**
- A run that starts afresh, or from an accurate checkpoint, writes only the bytes that the finished
  files have, each in its own place. It succeeds only once every file has been written to its end, or,
  in a finished folder, been found to have its finished size and CRC.
- Every checkpoint that such a run saves is accurate: it has the CRC of what each file should hold so
  far, and carrying on from it adds just the rest. A checkpoint reads back as it was saved.
- No run succeeds unless a listing of the folder, after the last write, has each file at its size.
- When such a run succeeds, its filed and rejected records add up to the number in the export. With
  `--expect-records N`, no split ends in exit code 0 unless they add up to N.
- Each record goes unchanged to its own site's file, or else to the rejects, with its line, its reason
  and its text. The quoting of that text can't break out of its cell, and reads back as it was.
- No record goes to a site's file unless it has as many cells as the header.
- The records are the export's bytes with none left over, however the input arrives in pieces. A
  complete line with no quotes is one record, its site is the cell in the site column, and it has one
  more cell than commas.
- A file's size in the checkpoint grows by just the bytes that were written at its old size. The
  checkpoint is saved only after those files and their folders have been synced, unless it has just the
  files of the one that was loaded.

**Resuming**
- Nothing is cut or removed until all of these have passed, against the checkpoint that was loaded:
  - The part of the export that had been read by then has the same fingerprint, which is the size and
    the XXH64 hash of its bytes.
  - So has the whole export, if it's a file and its fingerprint was known.
  - The site column is the same.
  - The register means the same and gives each site's file the same name, or there was none and
    still is none.
  - Neither the export nor the register is a site file or the rejects file. That can't protect a file
    that's fed through a pipe, as by `cat`.
  - Each remembered file was found, and is no shorter than remembered.
  - The bytes that the checkpoint covers in each have the remembered CRC-64.
- Nor is any record written, or any checkpoint saved, until the files have passed those last two.
  In an unfinished folder, bytes past the checkpoint aren't checked.
- A file is cut only to its size in the checkpoint.
- Apart from the reports, a file is removed only if the checkpoint doesn't have it. It has to be
  `rejects.csv`, or be in `sites/` and called by any safe code or by a name in the register.
- A resume carries on only once it has cut each grown file that it found, removed each new one, and
  synced.
- An export file's fingerprint is saved before any of its records is written, even if a pipe began the
  split. After that, no run succeeds with an export that has another fingerprint.
- A run that's refused leaves none of its own records in the checkpoint. If it's refused only at the
  export's end, they may stay in the files until the next resume.

**A finished folder**
- If the checkpoint says that the folder has finished, nothing is cut or removed, and no record written,
  unless the export is longer than the one that finished it and these have passed too:
  - The folder has just the finished files, of those that a resume could remove, each at its size.
  - Each has the CRC-64 of what that export gives, even past the checkpoint.
- With the same export, a run succeeds only once those have passed, and the files have been synced.
- After a wrong count in a folder that had finished, either no checkpoint has been saved, or the last one
  has got no further than the one that was loaded. That a file's wrong count touches nothing is only
  tested.

**With a register**
- All of the above holds, and a record's site is the one that the register gives for its code. No
  record goes to any other, and a run succeeds only once each current site has a file.
- A folder never mixes two registers: no record is written, and no checkpoint saved, under other
  sites or old codes than the given register's.
- Each record that's filed or has an unknown code adds one to that site's or code's tally, and to no
  other. An unknown code keeps its first line.
- The reports are saved only after the split has succeeded with any expected count, and exit code 0
  means that they were. `summary.csv` is saved last and removed first, and each step asks to be durable.
- Unless its checkpoint covers the whole export, a resume removes both reports before it cuts, removes
  or adds to a site file or the rejects. Without a register, neither is saved or removed.

**With `--by-name`**
- All of the above holds, whatever each site's file is called.
- No split starts if two current sites' files would have the same name.
- Given the same codes for each site, a site's finished file has the same bytes whatever it's called.
- A folder never mixes two ways of naming its files.
- Each site's file is called by its name in the register, or by its code without the option. It's
  proved that no names are taken without the option. Giving each file the right one is only tested.

**Files**
- The only files that are made for records are `rejects.csv` and those directly inside `sites/`, and no
  two sites have the same path.
- A safe code has only ASCII letters, digits, `-`, `_` and `.`, and doesn't start with a dot or a dash.
  A name has no `/` or ASCII control character, and doesn't start with a dot.
- The open-file limit is lowered, and the check for room under it has passed, before the export or the
  folder is opened.

## What's checked at run time
- The kernel enforces the open-file limit, and the runtime keeps the program to the export, the
  register and the folder, in which it follows no link. It also opens `/dev/null`, to see how much room
  the limit leaves.
- Before each append, the file has to have the size that the run expects, or be new.
- A checkpoint has to match its checksum.

## What's only tested
- That the finished files match an uninterrupted run's. The proofs cover one run at a time. Joining
  them takes a disk that keeps what was synced and saves a checkpoint atomically. The tests simulate
  kills, power cuts and disk errors, also during a recovery, and the scripts in test/ kill the built
  program.
- That a pipe which was cut mid-line, or short of its count, can be fed again in full. The proof takes
  it for the whole export.
- That a run which exits with 0 leaves a checkpoint that says finished, and telling whether an earlier
  version's folder has. Also counting a longer file's records ahead.
- That a good run does finish, how often it saves a checkpoint, each total that it prints, and which
  exit code an error gets.
- Checking the header, counting its cells, finding its site column and recognizing a repeat of it,
  and finding the end, the site and the cell count of a record that has quotes or no line ending. The
  proofs take those as the program finds them.
- That a code with a `-`, `_` or `.` is accepted, and that an old code gets no file, nor, without a
  register, a site with no records.
- Reading a register, refusing a bad one, following its old codes, and trimming a code and ignoring its
  case. The proofs take those as the program finds them.
- Reading a site's name from its row, limiting its length, and that `--by-name` changes nothing in how
  the codes are read, nor in the rejects, the totals or the reports.
- What the reports say: their rows, order and sizes, and that the tallies add up over a whole export
  and its resumes. Also refusing a folder that has a report but no checkpoint, and an export or a
  register that is itself a report.
- Finding the output files and their sizes, telling a file from a pipe, and keeping a second run out.
- That a changed export, a changed output file or a damaged checkpoint has another hash or CRC. Each
  has 64 bits, and catches accidents but not forgery.
- Telling an earlier version's checkpoint from a damaged one.
- That thousands of sites fit within any open-file limit that's accepted.
