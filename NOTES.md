# Notes

## Open questions about the spec
- **What does an export look like?** The spec doesn't say. It's taken to be CSV with a header line,
  in which one column holds the site code. Each site file starts with that header.
- **How much of a change can be seen in a pipe?** A pipe can be read only once, so before cutting
  anything the program can compare only the part that it had read by the checkpoint. A file is
  compared in full.
- **Did a pipe end, or did its writer die?** The two look alike. A pipe that ends with a line break is
  taken as the whole export. One that ends in the middle of a line is split as it stands, with a
  warning, and feeding the full export later replaces the cut record and carries on.

## Rules that must always hold
1. Every record lands exactly once, unchanged and in the export's order: in its own site's file, or
   in the rejects file with a reason.
2. However often a run is killed, loses power or fills the disk, the finished files are byte for byte
   those of an uninterrupted run.
3. A checkpoint never promises bytes that aren't safely on the disk.
4. If the export has changed, or a file is shorter than remembered, nothing is cut or removed.
5. No site code can make the program write outside the folder of site files.
6. Only a handful of files are ever open, however many sites there are.
