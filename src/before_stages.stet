// Guesses whether a folder has finished, if its checkpoint is from before they had a stage. Any
// checkpoint that a run saves today has one.
import ./checkpoint { Checkpoint, Files }
import ./feed { Feed }
import ./output { Output }
import ./records
import ./register { given_names }

// `files` are those that it would have finished with. `export` has to have caught up with `saved`.
pub fn seems_finished(edit export: Feed, output: Output, saved: Checkpoint, files: Files) -> Bool {
  if saved.whole is not none { return saved.covers_whole_export() and files == saved.files }

  // A cut pipe left the same checkpoint whether or not its run then finished.
  records.ends_mid_line(export.seen_past(saved))
    and seem_written(output, saved, files, export.ends_at(saved.seen.size))
}

// An interrupted run leaves a file short, or with zeros where a power cut lost a write. It leaves
// one longer only if it had more of the export.
fn seem_written(output: Output, saved: Checkpoint, files: Files, is_same_export: Bool) -> Bool {
  if saved.register is not none and output.has_summary() { return true }
  sizes = output.find_sizes(given_names(saved.register))
  for path, kept in files {
    size = sizes.get(path) else return false
    if size < kept.size or (size > kept.size and not is_same_export) { return false }
    covered = saved.files.get(path)?.size else 0
    if covered < kept.size and output.has_zero(path, covered, kept.size) { return false }
  }

  true
}
