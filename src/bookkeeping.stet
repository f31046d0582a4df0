// Works out the size and the CRC that a file has once bytes have been added to it.
import ./batch { Batch }
import ./checkpoint { Checkpoint, Files }
import ./expected
import ./output { heading_of, path_of }
import ./sites { Target }
import ./written { Written, crc_after }

// A new file starts with its heading.
pub fn add_bytes(target: Target, bytes: [u8], edit progress: Checkpoint) {
  claim is_added(old progress, progress, target, bytes)
  claim identical(progress, Checkpoint { ..old progress, files: progress.files })
  claim every other: Target {
    other == target or is_left_alone(old progress, progress, other)
  } by {
    expected.paths_differ(other, target)
  }

  path = path_of(target)
  is_new = not progress.files.has(path)
  edit kept = progress.files.get_or_insert(path, Written {})
  if is_new { kept.add(heading_of(target, progress.header)) }
  kept.add(bytes)
}

// The same for all of a batch that an earlier run wrote.
pub fn add_batch(batch: Batch, edit progress: Checkpoint) {
  claim has_grown(old progress, progress, batch) and has_files_for(progress.files, batch)

  add_bytes(:rejects, batch.rejects, edit progress)
  for name, bytes in batch.by_site {
    invariant every target: Target {
      if batch.has(target) and not (target is :site(later) and _rest.has(later)) {
        is_added(old progress, progress, target, batch.bytes_for(target))
      } else {
        is_left_alone(old progress, progress, target)
      }
    }

    add_bytes(:site(name), bytes, edit progress)
  }
}

pub spec fn is_added(before: Checkpoint, after: Checkpoint, target: Target, bytes: [u8]) -> Bool {
  after.files.get(expected.path(target)) is some(kept)
    and kept.size == expected.end_of(before, target) + bytes.size
    and kept.crc == crc_after(expected.crc_of(before, target), bytes)
}

// Returns true if `after` differs only in its files, which have grown by the batch.
pub spec fn has_grown(before: Checkpoint, after: Checkpoint, batch: Batch) -> Bool {
  identical(after, Checkpoint { ..before, files: after.files }) and every target: Target {
    expected.end_of(after, target) == expected.end_of(before, target) + batch.bytes_for(target).size
      and expected.crc_of(after, target)
        == crc_after(expected.crc_of(before, target), batch.bytes_for(target))
  }
}

pub spec fn has_files_for(files: Files, batch: Batch) -> Bool {
  opaque
  every target: Target {
    if batch.has(target) { files.has(expected.path(target)) }
  }
}

pub spec fn is_left_alone(before: Checkpoint, after: Checkpoint, target: Target) -> Bool {
  after.files.get(expected.path(target)) == before.files.get(expected.path(target))
}
