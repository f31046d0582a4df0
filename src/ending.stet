// Writes an export's last records, and marks the folder finished.
import ./batch { Batch }
import ./bookkeeping { has_files_for }
import ./checkpoint { Checkpoint }
import ./expected { Export, has_every_site }
import ./feed { Feed }
import ./finished
import ./output { Output }
import ./record_count { WrongCount }
import ./records { Layout }
import ./register { given_names }
import ./sorting { commit, is_on_track, sort_last_records }
import ./split_terms { has_completed, has_found_all_written }

// Returns the progress at the export's end.
pub fn finish(
  edit export: Feed,
  output: Output,
  layout: Layout,
  expected_records: Int?,
  take batch: Batch,
  take progress: Checkpoint,
) -> Checkpoint {
  proved require export.has_ended
  proved require progress.whole is none or progress.whole == export.seen()
  claim before Output.append(_, target, bytes, current) {
    every given: Export {
      if given.layout == layout and is_on_track(given, old export, old batch, old progress) {
        given.continues_with(current, target, bytes)
      }
    }
  }

  claim before Output.save(_, saved) {
    every given: Export {
      if given.layout == layout and is_on_track(given, old export, old batch, old progress) {
        given.is_accurate(saved)
      }
    }
  }

  claim every given: Export {
    if succeeds
        and given.layout == layout
        and is_on_track(given, old export, old batch, old progress) {
      has_completed(given) and given.is_totaled_by(result.counts)
    }
  }

  claim if succeeds { has_found_all_written() }

  claim before Output.write(_, _, current) { identical(current.register, old progress.register) }
  claim before Output.save(_, saved) { identical(saved.register, old progress.register) }
  claim if succeeds { identical(result.register, old progress.register) }
  claim if succeeds { has_every_site(result) }

  // A wrong count fails, and what was read is never saved as the whole export, or as finished.
  claim if succeeds and expected_records is some(count) {
    result.counts.filed + result.counts.rejected == count
  }

  claim if fails WrongCount(_) {
    every Output.save(_, saved) returned _ {
      saved.whole == old progress.whole and saved.stage == old progress.stage
    }
  }

  claim export.seen() == (old export).seen()
  claim before Output.save(_, saved) {
    old progress.whole is none or saved.whole == old progress.whole
  }

  // A pipe that stops in the middle of a line may have lost its writer.
  if progress.whole is none and records.ends_mid_line(export.pending()) {
    finish_cut_pipe(edit export, output, layout, expected_records, edit batch, edit progress)
  } else {
    finish_whole(edit export, output, layout, expected_records, edit batch, edit progress)
  }

  progress
}

// The last checkpoint covers every record.
fn finish_whole(
  edit export: Feed,
  output: Output,
  layout: Layout,
  expected_records: Int?,
  edit batch: Batch,
  edit progress: Checkpoint,
) {
  proved require export.has_ended

  // A wrong count would mean that the last records may be cut, so no checkpoint is to cover them.
  if expected_records is not none { commit(export, output, edit batch, edit progress) }
  sort_last_records(edit export, layout, edit batch, edit progress)
  record_count.check(expected_records, progress.counts.records()) catch wrong {
    output.write(batch, edit progress)
    check_none_lost(output, progress)
    fail wrong
  }

  spec last_batch = batch
  progress.whole = export.seen()
  commit(export, output, edit batch, edit progress)
  proof included_sites_have_files(last_batch, progress)
  check_none_lost(output, progress)
  finished.mark(output, edit progress)
}

// The last checkpoint goes before the last records, so that the full export can take their place.
fn finish_cut_pipe(
  edit export: Feed,
  output: Output,
  layout: Layout,
  expected_records: Int?,
  edit batch: Batch,
  edit progress: Checkpoint,
) {
  proved require export.has_ended

  commit(export, output, edit batch, edit progress)
  var before_cut = copy progress
  sort_last_records(edit export, layout, edit batch, edit progress)
  output.write(batch, edit progress)
  proof included_sites_have_files(batch, progress)
  check_none_lost(output, progress)
  record_count.check(expected_records, progress.counts.records())
  finished.mark(output, edit before_cut)
}

// An append checks its own file, but one that had no more records could have been lost since.
fn check_none_lost(output: Output, progress: Checkpoint) {
  output.check_sizes_as_written(progress.files, given_names(progress.register))
}

proof fn included_sites_have_files(batch: Batch, progress: Checkpoint) {
  require batch.includes_every_site(progress.register), has_files_for(progress.files, batch)
  claim has_every_site(progress)
}
