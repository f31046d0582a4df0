# Notes

## Open questions about the spec
- **Should a row of the wrong width that has a quoted line break be rejected whole?** It can't be told
  from a quote that's never closed, so its first line is rejected as one, and the rest is read as records
  of its own. A piece that happens to fit the header is then filed.
- **Should a counted pipe that's cut even shorter than the last one exit with 2?** If it ends within
  what an earlier run had read, it can't be told from a changed export, so it's refused with exit code
  1 before it's counted. The folder is untouched, and the full export still finishes it.

## Rules that must always hold
1. Every record lands exactly once, unchanged and in the export's order: in its own site's file, or
   in the rejects file with a reason.
2. However often a run is killed, loses power or fills the disk, the finished files are byte for byte
   those of an uninterrupted run.
3. A checkpoint never promises bytes that aren't safely on the disk.
4. If the export has changed, or a file is shorter than remembered, nothing is cut or removed. For a
   pipe, that goes only as far as the limits in README.md say.
5. No site code can make the program write outside the folder of site files.
6. Only a handful of files are ever open, however many sites there are.
7. No record reaches a site's file unless it has as many cells as the header.
8. With `--expect-records N`, exit code 0 means that exactly N records have landed, in the same files
   as an uninterrupted run's.
9. A resume never cuts or adds to a folder whose remembered bytes have changed.

## Other rules
- Cells are separated by commas, and lines end in LF or CR LF. Any ASCII-compatible encoding will do.
- The header is one whole line, and is refused if a lone CR breaks it. The site column's name is matched
  ignoring ASCII case and any spaces outside its quotes, and has to appear just once.
- A site code may be quoted. It isn't trimmed, and its case matters. On a disk that ignores case, two
  codes that differ only in case stop the run.
- A record is rejected for the first of these reasons that applies:
  1. `unclosed quote`, as below.
  2. `repeated header`: it has the header's bytes, ignoring the line ending and a leading byte order
     mark of each.
  3. `missing site code`: its site cell is blank, or the line is too short to have one.
  4. `wrong number of cells`: it has more or fewer than the header. Empty cells at the end count.
  5. `unsafe site code`.
- A quoted cell may have line breaks, if its record then has as many cells as the header and ends
  within 1 MiB of its first line. Otherwise that first line alone is rejected as an unclosed quote,
  since it would spoil its site's file, and the following lines are read as records of their own.
- A reject gives the line on which the record starts, counting the header as line 1, and the record as
  one quoted cell without its line ending. The rejects file is made even if there are none.
- A last record that has no line ending is filed without one.
- A folder that has `sites` or `rejects.csv` but no checkpoint is refused, and so is one that another
  run is using. A resume is also refused if the checkpoint is damaged, the site column is another one,
  or the export is itself one of the site files.
- If an export file is edited during a run, the run either splits it as it was when first read, or
  stops with an error.
- If a pipe ends before the file that an earlier run read, it counts as changed, and the next run
  starts where this one did.
- A run with the wrong count writes the records that it read, and a later run can still replace those
  at the end. A folder that had finished stays as it was. A changed export outranks a wrong count, and
  an export that's cut inside its header is reported as having none.
- If an output file is removed or changes size during a run, the run stops with exit code 3, at that
  file's next append or else at the end.
- Running it on a finished folder checks the export and the files again, cuts back any file that has
  grown, and prints the same totals. If several files have changed, the refusal names just one.
- No link inside the output folder is followed.
