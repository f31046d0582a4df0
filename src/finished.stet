// Works out what a finished folder holds. After a pipe that may have been cut, that's more than its
// checkpoint covers.
import ./batch { Batch }
import ./checkpoint { Checkpoint }
import ./output
import ./records { Layout }
import ./sites { Target }
import ./written { Written }

// Returns the progress at the end of an export that has just `rest` past the checkpoint's position.
pub fn progress_at_end(saved: Checkpoint, rest: [u8], layout: Layout) -> Checkpoint {
  require saved.position + rest.size == saved.seen.size

  var progress = saved, batch = Batch(), sorted: Size = 0
  while records.next(rest[sorted..], true, layout) is some(record) {
    batch.add_and_count(record, layout, edit progress)
    sorted += record.bytes.size
  }

  if progress.register is some(register) { batch.include(register) }
  remember(:rejects, batch.rejects, edit progress)
  for name, bytes in batch.by_site { remember(:site(name), bytes, edit progress) }
  progress.position = saved.seen.size
  progress
}

// Changes `progress` as an append does, without writing anything.
fn remember(target: Target, bytes: [u8], edit progress: Checkpoint) {
  path = output.path_of(target)
  is_new = not progress.files.has(path)
  edit kept = progress.files.get_or_insert(path, Written {})
  if is_new { kept.add(output.heading_of(target, progress.header)) }
  kept.add(bytes)
}
