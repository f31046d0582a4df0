# ringsplit

Splits a huge CSV export of bird ringing records into one file for each site, with at most 16 files
open. After a kill, a power cut or a full disk, run the same command again. It cuts the files back to
its last checkpoint and carries on, and ends with the same bytes as an uninterrupted run.

## Running it

    stet build -o ringsplit
    printf 'ring,site\nR1,FAIR\nR2,SPURN\nR3,../x\nR4,FAIR\n' > export.csv
    ./ringsplit export.csv split              # prints "3 records filed, 1 rejected"
    cat export.csv | ./ringsplit - split      # the same from a pipe, which finds it already done

| In the folder | What it holds |
|-|-|
| `sites/CODE.csv` | The export's header, and then that site's records, unchanged and in order |
| `rejects.csv` | `line,reason,record` for a `missing site code`, an `unsafe site code` or an `unclosed quote` |
| `checkpoint` | How far the work has got. Without it, the folder can't be resumed |

A safe code is up to 251 ASCII letters, digits, `-`, `_` and `.`, and starts with a letter or a digit.
Keep nothing of your own in `sites/`: a resume removes any `CODE.csv` that it doesn't remember.

| Option | Default | Meaning |
|-|-|-|
| `--site-column NAME` | `site` | The heading of the column that has the site code |
| `--checkpoint-bytes N` | 64 MiB | How much to gather before each write and checkpoint. Memory peaks at about three times this |
| `--max-open-files N` | 16 | The open-file limit that it sets on itself, at least 12 |

| Exit code | Meaning |
|-|-|
| 0 | Finished, with or without rejects. Send the files out only after this |
| 1 | Refused: the export has changed, a file is short or missing, or the folder can't be used |
| 2 | The command line is wrong, or the export can't be read or has no site column |
| 3 | An output file couldn't be used, as on a full disk. Put that right and run it again |

A file is compared in full before a resume. A pipe can be compared only as far as it had been read,
so prefer a file. NOTES.md has the details. On a four-core machine, a 4.5 GB export of 60 million
records and 10,000 sites took about 35 seconds and 190 MB of memory.

## What's proved
- A record that's taken from the input is its next bytes, unchanged, and any bytes that remain at the
  end still yield a record.
- In memory, a record with a safe code is added after its own site's earlier records and nowhere
  else. Any other record adds only to the rejects.
- A safe code has no slash, space or control character, and doesn't start with a dot or a dash.
- Given the files' sizes, the plan for a rollback refuses exactly when a remembered file is short or
  missing. Otherwise it cuts each grown file to its remembered size, removes each new one, and does
  nothing else.
- A rollback cuts and removes nothing until that plan has been made, and the check of the export's
  already-read part has passed.
- A batch's checkpoint is saved only after its appends, and then a sync, have succeeded.

## What's only tested
- Where records end, which cell is the site's, and the wording of a reject.
- That the checks notice a changed export or a damaged checkpoint. They use a 64-bit hash, which
  catches accidents and not forgery.
- Reading the files' sizes, writing the right bytes to each file, and syncing the right files.
- That the finished files match an uninterrupted run's. The tests simulate kills, power cuts and
  disk errors, also during a recovery, and the scripts in test/ kill the built program.
- The open-file limit, with thousands of sites. The kernel enforces it at run time.

A site file that was edited without becoming shorter isn't noticed.
