# Notes

## Open questions about the spec
None.

## Rules that must always hold
1. Every record lands exactly once, unchanged and in the export's order: in its own site's file, or
   in the rejects file with a reason. None reaches a site's file unless it has as many cells as the
   header.
2. However often a run is killed, loses power or fills the disk, the finished files, reports
   included, are byte for byte those of an uninterrupted run. So a checkpoint never promises bytes
   that aren't safely on the disk.
3. A resume cuts, removes and adds nothing if the export has changed, if a file has lost or changed
   any of its remembered bytes, or if a finished folder has anything of the user's that it would
   undo. For a pipe, that goes only as far as the limits in README.md say.
4. No site code or name can make the program write outside the folder of site files, and no two
   sites share a file.
5. Only a handful of files are ever open, however many sites there are. A limit on them is either
   enough for any export, or is turned down before the folder is made or touched.
6. With `--expect-records N`, exit code 0 means that exactly N records have landed. A wrong count
   leaves a finished folder untouched, unless it comes with a longer export from a pipe. Either
   export then still finishes the folder, however many more wrong counts follow.
7. With a register, the site files are exactly its current sites. Each has all its records, under
   whichever code and whatever the file is called.
8. One folder never mixes two registers' meanings, or work with a register and work without one, or
   two ways of naming its files.
9. Barring the user's own edits, whenever `summary.csv` exists, the site files and the rejects are
   finished, and both reports are true of them.

## Other rules
### The export
- Cells are separated by commas, and lines end in LF or CR LF. Any ASCII-compatible encoding will do.
- The header is one whole line, and is refused if a lone CR breaks it. The site column's name is matched
  ignoring ASCII case and any spaces outside its quotes, and has to appear just once.
- A site code may be quoted. Without a register it isn't trimmed, and its case matters. On a disk that
  ignores case, two codes that differ only in case then stop the run.
- With a register, a code is unquoted first and trimmed second, so a space outside its quotes makes it
  unsafe.
- A record is rejected for the first of these reasons that applies:
  1. `unclosed quote`, as below.
  2. `repeated header`: it has the header's bytes, ignoring the line ending and a leading byte order
     mark of each.
  3. `missing site code`: its site cell is blank, or the line is too short to have one.
  4. `wrong number of cells`: it has more or fewer than the header. Empty cells at the end count.
  5. `unsafe site code`, which with a register is judged after trimming.
  6. `unknown site code`: there's a register, and it doesn't list the code.
- A quoted cell may have line breaks, if its record then has as many cells as the header and ends
  within 1 MiB of its first line. Otherwise that first line alone is rejected as an unclosed quote,
  since it would spoil its site's file, and the following lines are read as records of their own.
- A reject gives the line on which the record starts, counting the header as line 1, and the record as
  one quoted cell without its line ending. The rejects file is made even if there are none.
- A last record that has no line ending is filed without one.

### Stopping and resuming
- A folder that has `sites` or `rejects.csv` but no checkpoint is refused, and so, with a register, is one
  that has a report. A resume is refused if the checkpoint is damaged, the site column is another one,
  or the export or the register is itself an output file. The reports count as those only with a register.
- If an export file is edited during a run, the run either splits it as it was when first read, or
  stops with an error.
- If a pipe ends before the file that an earlier run read, it counts as changed, and the next run
  starts where this one did.
- On a folder that has never finished, a run with the wrong count writes the records that it read, and a
  later run can still replace those at the end. A changed export or file outranks a wrong count, and an
  export that's cut inside its header is reported as having none.
- An output file that's removed or changes size during a run is noticed at its next append, or else at
  the end.
- A folder counts as finished from just before its reports are saved, so a run that's stopped between
  then and its exit leaves a finished one.
- If several files have changed or been added, the refusal names just one.

### The register
- A line of only spaces and tabs is blank, and blank lines may come before the header. They count in a
  faulty row's line number. A row whose `now` is its own code is a loop.
- A bad register's message names one fault: the first row that's wrong in itself or repeats a code, or
  else the first `now` that isn't listed, or else a row on a loop, or else two rows whose files would
  have the same name. A bad register outranks any refusal.
- A name's bytes are kept, whatever the register's encoding. A quote protects a comma only if it's the
  cell's first byte, so `B, "Spurn, the Point"` has a cell too many.
- A name that's just the site's code is the same as a blank one.
