// One run, from the start of the export to its end.
import ./batch { Batch }
import ./bookkeeping { has_files_for }
import ./checkpoint { Checkpoint, Counts }
import ./expected { Export, has_every_site }
import ./feed { Feed }
import ./finished
import ./inputs
import ./output { Output, are_intact, has_carried_out, is_safe_plan }
import ./record_count { WrongCount }
import ./records { Layout }
import ./refusal { Refusal }
import ./register { Register, given_names, mean_the_same }
import ./register_file { RegisterFile }
import ./sites { Target }
import ./sorting { commit, is_on_track, is_ready, sort_last_records, sort_to_end }
import ./split_terms {
  agrees_with_known, are_loaded_files_intact, had_finished, has_completed, has_found_all_written,
  has_no_stale_reports, has_saved, is_given, is_starting_point,
}

pub data NoHeader {}

// Returns the progress at the export's end. After a cut pipe, that's further than the saved one.
pub fn run(
  edit export: Feed,
  output: Output,
  site_column: Str,
  register_file: RegisterFile?,
  checkpoint_bytes: Int,
  expected_records: Int?,
) -> Checkpoint {
  proved require export.is_unread()

  // Every byte that's appended is the byte that the finished file has in that place.
  claim before Output.append(_, target, bytes, current) {
    every given: Export {
      if is_given(given, (old export).name(), site_column, register_file) {
        given.continues_with(current, target, bytes)
      }
    }
  }

  // Every checkpoint that's saved is accurate, as `is_given` asks of one that's loaded. So these
  // claims hold again for the next run, wherever this one stops.
  claim before Output.save(_, saved) {
    every given: Export {
      if is_given(given, (old export).name(), site_column, register_file) {
        given.is_accurate(saved)
      }
    }
  }

  // It succeeds only once every file has been written to its end, or, if it writes nothing, been
  // found to have its finished size and CRC.
  claim every given: Export {
    if succeeds and is_given(given, (old export).name(), site_column, register_file) {
      if Output.write called { has_completed(given) } else { given.is_ended_by(result) }
    }
  }

  // And only if the folder, when it's looked at after the last write, has them at those sizes.
  claim if succeeds { not Output.write called or has_found_all_written() }
  claim if succeeds { Output.write called or finished.has_confirmed(result.files) }

  // Its totals count each of the export's records once, and meet any number that was expected.
  claim every given: Export {
    if succeeds and is_given(given, (old export).name(), site_column, register_file) {
      given.is_totaled_by(result.counts)
    }
  }

  claim if succeeds and expected_records is some(count) {
    result.counts.filed + result.counts.rejected == count
  }

  // Once the whole export's fingerprint is known, every checkpoint has it, and it has to be met.
  claim before Output.save(_, saved) { agrees_with_known(saved.whole) }
  claim if succeeds { agrees_with_known(export.seen()) }

  // A resume adds nothing until every remembered file has passed its checks.
  claim before Output.write(_, _, _) { are_loaded_files_intact() }
  claim before Output.save(_, _) { are_loaded_files_intact() }

  // Nor does it write beside earlier reports, unless the checkpoint covers the whole export.
  claim before Output.write(_, _, _) {
    every Output.load_checkpoint(_) returned loaded {
      if loaded is some(saved) { has_no_stale_reports(saved) }
    }
  }

  // Nor in a finished folder, unless that's as it was left and the export is longer.
  claim before Output.write(_, _, _) {
    every Output.load_checkpoint(_) returned loaded {
      if loaded is some(saved) { finished.may_be_changed(saved) }
    }
  }

  // A wrong count leaves the checkpoint of a folder that had finished where it was.
  claim if fails WrongCount(_) and Output.save called and had_finished() {
    last Output.save(_, saved) returned _ and is_starting_point(saved)
  }

  // One register's meaning holds for all of a folder's work.
  claim before Output.write(_, _, current) {
    mean_the_same(current.register, register_file?.register)
  }

  claim before Output.save(_, saved) { mean_the_same(saved.register, register_file?.register) }
  claim if succeeds { mean_the_same(result.register, register_file?.register) }

  // Every current site gets a file.
  claim if succeeds { has_every_site(result) }

  // A run that's refused leaves none of its export's records in the checkpoint.
  claim if fails Refusal(_) and Output.save called {
    last Output.save(_, saved) returned _ and is_starting_point(saved)
  }

  var progress = if output.load_checkpoint() is some(saved) {
    resume(edit export, output, site_column, register_file, expected_records, saved)
  } else {
    begin(edit export, output, site_column, register_file?.register)
  }

  if progress.stage is :finished { return progress }
  layout = records.read_header(progress.header, site_column)

  var batch = Batch()
  prove every given: Export {
    if is_given(given, export.name(), site_column, register_file) {
      is_ready(given, export, progress)
        and progress.header == given.header()
        and given.layout == layout
    }
  }

  prove every target: Target { batch.bytes_for(target).is_empty() }
  prove mean_the_same(progress.register, register_file?.register)
  start = progress
  progress.stage = :unfinished
  prove mean_the_same(progress.register, register_file?.register)
  prove is_starting_point(start) and if had_finished() { start.stage is :reopened }
  prove every given: Export {
    if is_given(given, export.name(), site_column, register_file) {
      is_on_track(given, export, batch, progress) and given.is_accurate(start)
    }
  }

  sort_to_end(edit export, output, layout, checkpoint_bytes, edit batch, edit progress)

  // Only now can a pipe, or a file that was edited under this run, be told from the right export.
  // Any checkpoint that this run has saved may have wrong records, so they're all taken back.
  if progress.whole is some(whole) and whole != export.seen() {
    output.save(start)
    fail Refusal.export_changed_late
  }

  // This step keeps the search short.
  prove agrees_with_known(progress.whole)
  prove every given: Export {
    if is_given(given, export.name(), site_column, register_file) {
      given.layout == layout
        and is_on_track(given, export, batch, progress)
        and given.is_accurate(start)
    }
  }

  finish(edit export, output, layout, expected_records, start, batch, progress)
}

// Sorts the records that could only be told apart once the export had ended. `start` is where this
// run began.
fn finish(
  edit export: Feed,
  output: Output,
  layout: Layout,
  expected_records: Int?,
  start: Checkpoint,
  take batch: Batch,
  take progress: Checkpoint,
) -> Checkpoint {
  proved require export.has_ended
  proved require progress.whole is none or progress.whole == export.seen()
  claim before Output.append(_, target, bytes, current) {
    every given: Export {
      if given.layout == layout and is_on_track(given, old export, old batch, old progress) {
        given.continues_with(current, target, bytes)
      }
    }
  }

  claim before Output.save(_, saved) {
    identical(saved, start) or every given: Export {
      if given.layout == layout and is_on_track(given, old export, old batch, old progress) {
        given.is_accurate(saved)
      }
    }
  }

  claim every given: Export {
    if succeeds
        and given.layout == layout
        and is_on_track(given, old export, old batch, old progress) {
      has_completed(given) and given.is_totaled_by(result.counts)
    }
  }

  claim if succeeds { has_found_all_written() }

  claim before Output.write(_, _, current) { identical(current.register, old progress.register) }
  claim before Output.save(_, saved) {
    identical(saved, start) or identical(saved.register, old progress.register)
  }

  claim if succeeds { identical(result.register, old progress.register) }
  claim if succeeds { has_every_site(result) }

  // A wrong count fails, and what was read is never saved as the whole export, or as finished.
  claim if succeeds and expected_records is some(count) {
    result.counts.filed + result.counts.rejected == count
  }

  claim if fails WrongCount(_) {
    every Output.save(_, saved) returned _ {
      identical(saved, start)
        or (saved.whole == old progress.whole and saved.stage == old progress.stage)
    }
  }

  claim if fails WrongCount(_) and start.stage is :reopened {
    last Output.save(_, saved) returned _ and identical(saved, start)
  }

  claim export.seen() == (old export).seen()
  claim before Output.save(_, saved) {
    identical(saved, start) or old progress.whole is none or saved.whole == old progress.whole
  }

  // A pipe that stops in the middle of a line may have lost its writer. The last checkpoint then
  // goes before the remaining bytes, so that the full export can still take their place. A
  // wrong count is treated alike, but it's only known once those bytes have been sorted.
  may_be_cut = progress.whole is none and records.ends_mid_line(export.pending())
  if may_be_cut or expected_records is not none {
    commit(export, output, edit batch, edit progress)
  }

  var before_cut: Checkpoint? = if may_be_cut { copy progress } else { none }
  sort_last_records(edit export, layout, edit batch, edit progress)
  spec last_batch = batch
  is_count_wrong = expected_records is some(count) and count != progress.counts.records()
  if may_be_cut or is_count_wrong {
    output.write(batch, edit progress)
  } else {
    progress.whole = export.seen()
    commit(export, output, edit batch, edit progress)
  }

  proof included_sites_have_files(last_batch, progress)

  // An append checks its own file, but one that had no more records could have been lost since.
  output.check_sizes_as_written(progress.files, given_names(progress.register))

  // This may have been the wrong export, so the one that had finished the folder has to fit too.
  if is_count_wrong and start.stage is :reopened { output.save(start) }
  record_count.check(expected_records, progress.counts.records())
  if edit before_cut is some(last) {
    mark_finished(output, edit last)
  } else {
    mark_finished(output, edit progress)
  }

  progress
}

fn mark_finished(output: Output, edit last: Checkpoint) {
  claim identical(last, Checkpoint { ..old last, stage: :finished })
  claim before Output.save(_, saved) {
    identical(saved, Checkpoint { ..old last, stage: :finished }) and every given: Export {
      if given.is_accurate(old last) { given.is_accurate(saved) }
    }
  }

  last.stage = :finished
  output.save(last)
}

fn begin(
  edit export: Feed,
  output: Output,
  site_column: Str,
  take register: Register?,
) -> Checkpoint {
  proved require export.is_unread()
  claim export.name() == (old export).name()
  claim before Output.save(_, saved) {
    every given: Export {
      if (old export).holds(given.contents) and identical(given.register, old register) {
        given.is_accurate(saved)
      }
    }
  }

  claim every given: Export {
    if succeeds and export.holds(given.contents) and identical(given.register, old register) {
      is_ready(given, export, result)
    }
  }

  claim before Output.save(_, saved) { identical(saved.register, old register) }
  claim before Output.save(_, saved) { agrees_with_known(saved.whole) }
  claim if succeeds {
    Feed.survey called and agrees_with_known(result.whole) and has_saved(result)
  }

  claim if succeeds { identical(result.register, old register) }
  claim if succeeds {
    result.position == result.header.size
      and result.files.is_empty()
      and result.stage is :unfinished
  }

  header = export.read_line() else fail NoHeader {}
  layout = records.read_header(header, site_column)
  whole = export.survey()
  first = Checkpoint {
    header,
    site_column: layout.site_column,
    position: export.position(),
    seen: export.seen(),
    whole,
    counts: Counts {},
    files: Map(),
    register,
    stage: :unfinished,
  }

  output.begin(first)
  first
}

// Returns where to carry on from, or the progress at the end if the folder has already finished.
fn resume(
  edit export: Feed,
  output: Output,
  site_column: Str,
  register_file: RegisterFile?,
  expected_records: Int?,
  take saved: Checkpoint,
) -> Checkpoint {
  proved require export.is_unread()
  claim export.name() == (old export).name()
  claim before Output.save(_, again) {
    every given: Export {
      if (old export).holds(given.contents) and given.is_accurate(old saved) {
        given.is_accurate(again)
      }
    }
  }

  claim before Output.save(_, again) { agrees_with_known(again.whole) }

  claim before Output.save(_, again) {
    identical(again, Checkpoint { ..old saved, whole: again.whole, stage: again.stage })
      and mean_the_same(again.register, register_file?.register)
      and are_intact(old saved.files)
  }

  claim every given: Export {
    if succeeds and export.holds(given.contents) and given.is_accurate(old saved) {
      result.stage is :finished or is_ready(given, export, result)
    }
  }

  claim every given: Export {
    if succeeds
        and result.stage is :finished
        and export.holds(given.contents)
        and given.is_accurate(old saved)
        and (records.read_header(given.header(), site_column) returns layout
          and layout == given.layout) {
      given.is_ended_by(result)
    }
  }

  // If the whole export can be read ahead, its fingerprint is on the disk before work goes on.
  claim if succeeds {
    any Feed.survey(_) returned found {
      result.whole == (found else old saved.whole)
        and (result.whole == old saved.whole or result.stage is :finished or has_saved(result))
    }
  }

  claim if succeeds {
    agrees_with_known(result.whole) and are_intact(old saved.files)
  }

  claim if succeeds { mean_the_same(result.register, register_file?.register) }

  claim if succeeds and result.stage is :finished {
    finished.has_confirmed(result.files)
      and has_every_site(result)
      and (result.whole is none or result.whole == export.seen())
      and if expected_records is some(count) { result.counts.records() == count }
  }

  // It carries on only once it has cut each file that had grown, and removed each new one.
  claim if succeeds and result.stage is not :finished {
    identical(result, Checkpoint { ..old saved, whole: result.whole, stage: result.stage })
      and has_no_stale_reports(old saved)
      and finished.may_be_changed(old saved)
      and any Output.plan_rollback(_, _, _) returned plan { has_carried_out(plan) }
  }

  claim if succeeds and old saved.stage is :finished | :reopened {
    result.stage is :finished | :reopened
  }

  // A wrong count that's found here has touched nothing.
  claim if fails WrongCount(_) { Output.save never called and Output.roll_back never called }

  whole = inputs.compare(edit export, output, register_file, saved)
  layout = records.read_header(saved.header, site_column)
  if layout.site_column != saved.site_column { fail Refusal.other_site_column }

  prove every given: Export {
    if export.holds(given.contents) and given.is_accurate(saved) {
      is_ready(given, export, saved)
        and given.contents[saved.position..].starts_with(export.pending())
        and given.is_accurate(Checkpoint { ..saved, whole })
    }
  }

  last = finished.find(edit export, output, layout, saved)
  prove every given: Export {
    if last is some(ended)
        and export.holds(given.contents)
        and finished.is_all_seen(given, saved, layout) {
      given.is_ended_by(ended)
    }
  }

  is_done = last is not none and export.ends_at(saved.seen.size)
  reopens = not is_done and (last is not none or saved.stage is :reopened)

  // Counting can take a while, so it comes before the files are looked at.
  ahead = if reopens and expected_records is not none { export.count_ahead(layout) } else { none }
  prove every given: Export {
    if export.holds(given.contents) and given.is_accurate(saved) { is_ready(given, export, saved) }
  }

  names = given_names(saved.register)
  plan = output.plan_rollback(saved.files, names)
  if take last is some(ended) {
    output.check_unedited(ended.files, saved.files, names)
    if is_done {
      prove every given: Export {
        if export.holds(given.contents) and given.is_accurate(saved) and given.layout == layout {
          finished.is_all_seen(given, saved, layout) and given.is_ended_by(ended)
        }
      }

      return confirm(export, output, expected_records, Checkpoint { ..saved, whole }, ended)
    }
  }

  if ahead is some(count) {
    record_count.check(expected_records, saved.counts.records() + count)
  }

  // Reports stay true only if there's no record to take back or to add.
  withdraws_reports = saved.register is not none and not saved.covers_whole_export()
  is_whole_new = saved.whole != whole
  saved.whole = whole
  saved.stage = if reopens { :reopened } else { :unfinished }

  // If the checkpoint on the disk still said finished, it would take the cuts for the user's edits.
  if reopens { output.save(saved) }
  prove finished.may_be_changed(old saved)
    and is_safe_plan(plan, saved.files, given_names(saved.register))
  output.roll_back(saved.files, plan, withdraws_reports)

  // This run may stop before its first batch is saved, and the next one still has to know the file.
  if is_whole_new and not reopens { output.save(saved) }
  log_resume(saved)
  saved
}

// Ends a run that has found the folder finished, and as it was left, with the same export.
fn confirm(
  export: Feed,
  output: Output,
  expected_records: Int?,
  take saved: Checkpoint,
  take ended: Checkpoint,
) -> Checkpoint {
  claim if succeeds and has_every_site(old ended) { has_every_site(result) }
  claim every given: Export {
    if succeeds and given.is_ended_by(old ended) { given.is_ended_by(result) }
  }

  if saved.whole is some(whole) and whole != export.seen() { fail Refusal.export_changed }
  record_count.check(expected_records, ended.counts.records())

  // A file may just have been put back, or the last run have stopped before it had synced.
  output.sync(ended.files)
  ended.whole = saved.whole
  ended.stage = :finished
  log_resume(saved)
  mark_finished(output, edit saved)
  ended
}

fn log_resume(saved: Checkpoint) {
  Log.line("ringsplit: resuming after line {saved.counts.lines}")
}

proof fn included_sites_have_files(batch: Batch, progress: Checkpoint) {
  require batch.includes_every_site(progress.register), has_files_for(progress.files, batch)
  claim has_every_site(progress)
}
