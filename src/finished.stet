// Whether a folder has finished, and what it then holds. After a pipe that may have been cut,
// that's more than its checkpoint covers.
import ./batch { Batch }
import ./before_stages
import ./bookkeeping
import ./checkpoint { Checkpoint, Files }
import ./expected { Export }
import ./feed { Feed }
import ./output { Output, are_intact }
import ./records { Layout }

// Returns the progress with which the folder finished, or none if it hasn't. `export` has to have
// caught up with the checkpoint.
pub fn find(edit export: Feed, output: Output, layout: Layout, saved: Checkpoint) -> Checkpoint? {
  claim export.name() == (old export).name() and export.position() == (old export).position()
  claim every contents: List<u8> {
    if succeeds and export.holds(contents) and (old export).is_reading(contents) {
      export.is_reading(contents)
    }
  }

  // A checkpoint that says whether the folder has finished is believed.
  claim if succeeds and saved.stage is not :unrecorded {
    (result is not none) == (saved.stage is :finished)
  }

  claim if succeeds and result is some(ended) {
    is_ending_of(ended, saved) and every given: Export {
      if is_all_seen(given, saved, layout)
          and agree_so_far((old export).pending(), given.contents[saved.position..]) {
        given.is_ended_by(ended)
      }
    }
  }

  if saved.stage is :unfinished | :reopened { return none }
  ended = progress_at_end(saved, export.seen_past(saved), layout)
  is_finished = saved.stage is :finished
    or before_stages.seems_finished(edit export, output, saved, ended.files)
  if is_finished { ended } else { none }
}

// Returns the progress at the end of an export that has just `rest` past the checkpoint's position.
fn progress_at_end(saved: Checkpoint, rest: [u8], layout: Layout) -> Checkpoint {
  require saved.position + rest.size == saved.seen.size
  claim is_ending_of(result, saved)
  claim every given: Export {
    if is_all_seen(given, saved, layout) and given.contents[saved.position..] == rest {
      given.is_ended_by(result)
    }
  }

  var progress = saved, batch = Batch()
  batch.add_last_records(rest, layout, edit progress)
  bookkeeping.add_batch(batch, edit progress)
  progress.position = saved.seen.size
  progress
}

// Saves the folder's last checkpoint again, as a finished one.
pub fn mark(output: Output, edit last: Checkpoint) {
  claim identical(last, Checkpoint { ..old last, stage: :finished })
  claim before Output.save(_, saved) {
    identical(saved, Checkpoint { ..old last, stage: :finished }) and every given: Export {
      if given.is_accurate(old last) { given.is_accurate(saved) }
    }
  }

  last.stage = :finished
  output.save(last)
}

// Returns true if the checkpoint is accurate for this export, and had seen all of it.
pub spec fn is_all_seen(given: Export, saved: Checkpoint, layout: Layout) -> Bool {
  given.layout == layout and given.is_accurate(saved) and given.contents.size == saved.seen.size
}

spec fn agree_so_far(a: [u8], b: [u8]) -> Bool { a.starts_with(b) or b.starts_with(a) }

spec fn is_ending_of(ended: Checkpoint, saved: Checkpoint) -> Bool {
  identical(ended.register, saved.register) and expected.has_every_site(ended)
}

// Returns true if this checkpoint's folder may be changed: it hasn't finished, or else it's just as
// it was left and the export is longer.
pub spec fn may_be_changed(saved: Checkpoint) -> Bool {
  any find(_, _, _, asked) returned found {
    identical(asked, saved)
      and if found is some(ended) {
        are_unedited(ended.files) and Feed.ends_at(size: saved.seen.size) returned false
      } else {
        saved.stage is not :finished
      }
  }
}

// Returns true if the folder was found to have just these files, which were then synced.
pub spec fn has_confirmed(files: Files) -> Bool {
  are_unedited(files) and (any Output.sync(_, synced) returned _ { identical(synced, files) })
}

// Returns true if the folder was found to have just these files, each with just these bytes.
spec fn are_unedited(files: Files) -> Bool {
  any Output.check_unedited(_, found, earlier, _) returned _ {
    identical(found, files) and are_intact(earlier)
  }
}
