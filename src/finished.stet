// Works out whether a folder has finished, and what it then holds. After a pipe that may have been
// cut, that's more than its checkpoint covers.
import ./batch { Batch }
import ./checkpoint { Checkpoint, Files }
import ./feed { Feed }
import ./output { Output, heading_of, path_of }
import ./records { Layout }
import ./register { given_names }
import ./sites { Target }
import ./written { Written }

// Returns the progress with which the folder finished, or none if it hasn't. `export` has to have
// caught up with the checkpoint.
pub fn find(edit export: Feed, output: Output, layout: Layout, saved: Checkpoint) -> Checkpoint? {
  if saved.stage is :unfinished | :reopened { return none }
  rest = export.pending()[..saved.seen.size - saved.position]
  ended = progress_at_end(saved, rest, layout)
  is_finished = if saved.stage is :finished {
    true
  } else if saved.whole is not none {
    saved.covers_whole_export() and ended.files == saved.files
  } else {
    records.ends_mid_line(rest)
      and seems_finished(output, saved, ended.files, export.ends_at(saved.seen.size))
  }

  if is_finished { ended } else { none }
}

// An earlier build saved the same checkpoint for a cut pipe whether or not the run then finished,
// so this goes by the files. An interrupted run leaves one short, or with zeros where a power cut
// lost a write. It leaves one longer only if it had more of the export.
fn seems_finished(output: Output, saved: Checkpoint, files: Files, is_same_export: Bool) -> Bool {
  if saved.register is not none and output.has_summary() { return true }
  sizes = output.find_sizes(given_names(saved.register))
  for path, kept in files {
    size = sizes.get(path) else return false
    if size < kept.size or (size > kept.size and not is_same_export) { return false }
    covered = saved.files.get(path)?.size else 0
    if covered < kept.size and output.has_zero(path, covered, kept.size) { return false }
  }

  true
}

// Returns the progress at the end of an export that has just `rest` past the checkpoint's position.
fn progress_at_end(saved: Checkpoint, rest: [u8], layout: Layout) -> Checkpoint {
  require saved.position + rest.size == saved.seen.size

  var progress = saved, batch = Batch(), sorted: Size = 0
  while records.next(rest[sorted..], true, layout) is some(record) {
    batch.add_and_count(record, layout, edit progress)
    sorted += record.bytes.size
  }

  if progress.register is some(register) { batch.include(register) }
  remember(:rejects, batch.rejects, edit progress)
  for name, bytes in batch.by_site { remember(:site(name), bytes, edit progress) }
  progress.position = saved.seen.size
  progress
}

// Changes `progress` as an append does, without writing anything.
fn remember(target: Target, bytes: [u8], edit progress: Checkpoint) {
  path = path_of(target)
  is_new = not progress.files.has(path)
  edit kept = progress.files.get_or_insert(path, Written {})
  if is_new { kept.add(heading_of(target, progress.header)) }
  kept.add(bytes)
}
