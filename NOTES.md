# Notes

## Open questions about the spec
None.

## Rules that must always hold
1. Every record lands exactly once, unchanged and in the export's order: in its own site's file, or
   in the rejects file with a reason.
2. However often a run is killed, loses power or fills the disk, the finished files, reports
   included, are byte for byte those of an uninterrupted run.
3. A checkpoint never promises bytes that aren't safely on the disk.
4. If the export has changed, or a file is shorter than remembered, nothing is cut or removed. For a
   pipe, that goes only as far as the limits in README.md say.
5. No site code or name can make the program write outside the folder of site files.
6. Only a handful of files are ever open, however many sites there are. A limit on them is either
   enough for any export, or is turned down before the folder is made or touched.
7. No record reaches a site's file unless it has as many cells as the header.
8. With `--expect-records N`, exit code 0 means that exactly N records have landed, in the same files
   as an uninterrupted run's.
9. A resume never cuts or adds to a folder whose remembered bytes have changed.
10. With a register, the site files are exactly its current sites. Each has all its records, under
    whichever code, once and in the export's order.
11. One folder never mixes two registers' meanings, or work with a register and work without one, or
    two ways of naming its files.
12. Barring the user's own edits, whenever `summary.csv` exists, the site files and the rejects are
    finished, and both reports are true of them.
13. A site's file has the same bytes with `--by-name` as without it, so no two sites share a file.
14. No run removes or undoes anything of the user's in a finished folder's site files, rejects or
    `sites/`.
15. A run with the wrong count leaves a finished folder untouched, unless it's fed a longer export from
    a pipe. Either export then still finishes the folder, however many more wrong counts follow.

## Other rules
- Cells are separated by commas, and lines end in LF or CR LF. Any ASCII-compatible encoding will do.
- The header is one whole line, and is refused if a lone CR breaks it. The site column's name is matched
  ignoring ASCII case and any spaces outside its quotes, and has to appear just once.
- A site code may be quoted. Without a register it isn't trimmed, and its case matters. On a disk that
  ignores case, two codes that differ only in case then stop the run.
- With a register, a code is unquoted first and trimmed second, so a space outside its quotes makes it
  unsafe.
- A record is rejected for the first of these reasons that applies:
  1. `unclosed quote`, as below.
  2. `repeated header`: it has the header's bytes, ignoring the line ending and a leading byte order
     mark of each.
  3. `missing site code`: its site cell is blank, or the line is too short to have one.
  4. `wrong number of cells`: it has more or fewer than the header. Empty cells at the end count.
  5. `unsafe site code`, which with a register is judged after trimming.
  6. `unknown site code`: there's a register, and it doesn't list the code.
- A quoted cell may have line breaks, if its record then has as many cells as the header and ends
  within 1 MiB of its first line. Otherwise that first line alone is rejected as an unclosed quote,
  since it would spoil its site's file, and the following lines are read as records of their own.
- A reject gives the line on which the record starts, counting the header as line 1, and the record as
  one quoted cell without its line ending. The rejects file is made even if there are none.
- A last record that has no line ending is filed without one.
- A folder that has `sites` or `rejects.csv` but no checkpoint is refused, and so is one that another
  run is using. A resume is also refused if the checkpoint is damaged, the site column is another one,
  or the export is itself one of the site files.
- If an export file is edited during a run, the run either splits it as it was when first read, or
  stops with an error.
- If a pipe ends before the file that an earlier run read, it counts as changed, and the next run
  starts where this one did.
- On a folder that has never finished, a run with the wrong count writes the records that it read, and a
  later run can still replace those at the end. A changed export or file outranks a wrong count, and an
  export that's cut inside its header is reported as having none.
- If an output file is removed or changes size during a run, the run stops with exit code 3, at that
  file's next append or else at the end.
- A folder counts as finished from just before its reports are saved, so a run that's stopped between
  then and its exit leaves a finished one.
- A folder from before checkpoints recorded that is taken for finished if it looks so, even if its
  last run had the wrong count.
- Running it on a finished folder checks the export and the files again, and prints the same totals. If
  several files have changed or been added, the refusal names just one.
- No link inside the output folder is followed.
- In a register, a line of only spaces and tabs is blank, and blank lines may come before the header.
  They count in a faulty row's line number. A row whose `now` is its own code is a loop.
- A bad register's message names one fault: the first row that's wrong in itself or repeats a code, or
  else the first `now` that isn't listed, or else a row on a loop, or else two rows whose files would
  have the same name. A bad register outranks any refusal.
- With `--by-name`, a register is bad if a current site's name has a `/` or an ASCII control character,
  such as a line break or an inner tab, starts with a dot, or has more than 251 bytes. So is one in
  which two current sites' files would have the same name, counting a site that keeps its code.
- A name's bytes are kept, whatever the register's encoding. A quote protects a comma only if it's the
  cell's first byte, so `B, "Spurn, the Point"` has a cell too many.
- A resume is refused unless each site's file has the name that it had, whether `--by-name` was added or
  dropped or a name was edited. A name that's just the site's code is the same as a blank one.
- With `--by-name`, a resume removes a file in `sites/` that it doesn't remember if it has a current
  site's name or could be a code's, and leaves any other alone.
- With a register, the reports are output files, so neither can be the export or the register. Without
  one, files with their names are left alone.
