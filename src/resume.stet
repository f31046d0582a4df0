// Takes up a folder that has a checkpoint. Each kind of resume makes all of its checks before it
// changes anything.
import ./checkpoint { Checkpoint, Files, Fingerprint }
import ./expected { Export, has_every_site }
import ./feed { Feed }
import ./finished
import ./inputs
import ./output { Output, are_intact, has_carried_out }
import ./record_count { WrongCount }
import ./records { Layout }
import ./refusal { Refusal }
import ./register { given_names, mean_the_same }
import ./register_file { RegisterFile }
import ./sorting { is_ready }
import ./split_terms { agrees_with_known, has_no_stale_reports, has_saved }

pub type Outcome =
  | carry_on(start: Checkpoint)          // The files have been taken back to this checkpoint.
  | already_finished(ended: Checkpoint)  // This is the progress at the export's end.

pub spec fn Outcome.progress(self) -> Checkpoint {
  match self {
    :carry_on(start) => start
    :already_finished(ended) => ended
  }
}

type Kind =
  | interrupted                     // The folder has never finished.
  | same_export(ended: Checkpoint)  // It has finished, and with this export.
  | longer_export(files: Files)     // A cut pipe finished it with these, and this export goes on.
  | still_reopened                  // A longer export has begun in it since, and didn't finish.

pub fn take_up(
  edit export: Feed,
  output: Output,
  site_column: Str,
  register_file: RegisterFile?,
  expected_records: Int?,
  take saved: Checkpoint,
) -> Outcome {
  proved require export.is_unread()
  claim export.name() == (old export).name()
  claim if succeeds { are_intact(old saved.files) }

  claim before Output.save(_, again) {
    every given: Export {
      if (old export).holds(given.contents) and given.is_accurate(old saved) {
        given.is_accurate(again)
      }
    }
  }

  claim before Output.save(_, again) { agrees_with_known(again.whole) }
  claim before Output.save(_, again) {
    identical(again, Checkpoint { ..old saved, whole: again.whole, stage: again.stage })
      and mean_the_same(again.register, register_file?.register)
      and are_intact(old saved.files)
  }

  // Whichever the outcome, it has the given register, and the fingerprint of a whole file.
  claim if succeeds {
    mean_the_same(result.progress().register, register_file?.register)
  }

  claim if succeeds { agrees_with_known(result.progress().whole) }
  claim if succeeds {
    any Feed.survey(_) returned found { result.progress().whole == (found else old saved.whole) }
  }

  // It carries on only once it has cut each file that had grown, and removed each new one.
  claim if succeeds and result is :carry_on(_) {
    has_no_stale_reports(old saved)
      and finished.may_be_changed(old saved)
      and any Output.plan_rollback(_, _, _) returned plan { has_carried_out(plan) }
  }

  // A new fingerprint is on the disk by then.
  claim if succeeds and result is :carry_on(start) {
    start.whole == old saved.whole or has_saved(start)
  }

  // It starts from the checkpoint, and knows a folder that had finished for one.
  claim if succeeds and result is :carry_on(start) {
    identical(start, Checkpoint { ..old saved, whole: start.whole, stage: start.stage })
      and if old saved.stage is :finished | :reopened { start.stage is :reopened }
  }

  claim every given: Export {
    if succeeds
        and result is :carry_on(start)
        and export.holds(given.contents)
        and given.is_accurate(old saved) {
      is_ready(given, export, start)
    }
  }

  // A folder is called finished only if it has the finished files, and any count is met.
  claim if succeeds and result is :already_finished(ended) { finished.has_confirmed(ended.files) }

  claim if succeeds and result is :already_finished(ended) { has_every_site(ended) }
  claim if succeeds and result is :already_finished(ended) {
    (ended.whole is none or ended.whole == export.seen())
      and if expected_records is some(count) { ended.counts.filed + ended.counts.rejected == count }
  }

  claim every given: Export {
    if succeeds
        and result is :already_finished(ended)
        and export.holds(given.contents)
        and given.is_accurate(old saved)
        and (records.read_header(given.header(), site_column) returns layout
          and layout == given.layout) {
      given.is_ended_by(ended)
    }
  }

  // A wrong count that's found here has touched nothing.
  claim if fails WrongCount(_) { Output.save never called and Output.roll_back never called }

  whole = inputs.compare(edit export, output, register_file, saved)
  layout = records.read_header(saved.header, site_column)
  if layout.site_column != saved.site_column { fail Refusal.other_site_column }

  kind = find_kind(edit export, output, layout, saved)
  prove if kind is :interrupted | :still_reopened { finished.may_be_changed(saved) }
  prove if kind is :same_export(ended) { has_every_site(ended) }
  match take kind {
    :interrupted => :carry_on(recover(output, saved, whole))
    :same_export(ended) =>
      :already_finished(confirm(export, output, expected_records, saved, whole, ended))
    :longer_export(files) =>
      :carry_on(reopen(edit export, output, layout, expected_records, saved, whole, files))
    :still_reopened =>
      :carry_on(reopen(edit export, output, layout, expected_records, saved, whole, none))
  }
}

// `export` has to have caught up with the checkpoint.
fn find_kind(edit export: Feed, output: Output, layout: Layout, saved: Checkpoint) -> Kind {
  ended = finished.find(edit export, output, layout, saved) else {
    return if saved.stage is :reopened { :still_reopened } else { :interrupted }
  }

  if export.ends_at(saved.seen.size) { :same_export(ended) } else { :longer_export(ended.files) }
}

// Takes back what an interrupted run wrote past its checkpoint.
fn recover(output: Output, take saved: Checkpoint, whole: Fingerprint?) -> Checkpoint {
  plan = output.plan_rollback(saved.files, given_names(saved.register))
  output.roll_back(saved.files, plan, outdates_reports(saved))

  is_whole_new = saved.whole != whole
  saved.whole = whole
  saved.stage = :unfinished

  // This run may stop before its first batch is saved, and the next one still has to know the file.
  if is_whole_new { output.save(saved) }
  log_resume(saved)
  saved
}

// Checks that a finished folder is as it was left, and writes no record.
fn confirm(
  export: Feed,
  output: Output,
  expected_records: Int?,
  take saved: Checkpoint,
  whole: Fingerprint?,
  take ended: Checkpoint,
) -> Checkpoint {
  claim if succeeds and has_every_site(old ended) { has_every_site(result) }
  claim every given: Export {
    if succeeds and given.is_ended_by(old ended) { given.is_ended_by(result) }
  }

  names = given_names(saved.register)
  _ = output.plan_rollback(saved.files, names)  // Only its checks are wanted.
  output.check_unedited(ended.files, saved.files, names)
  if whole is not none and whole != export.seen() { fail Refusal.export_changed }
  record_count.check(expected_records, ended.counts.records())

  // A file may just have been put back, or the last run have stopped before it had synced.
  output.sync(ended.files)
  saved.whole = whole
  ended.whole = whole
  log_resume(saved)
  finished.mark(output, edit saved)
  ended
}

// Takes a folder that a cut pipe finished back to before the cut. It has to have just the
// `finished_files`, which are none if an earlier run has reopened it already.
fn reopen(
  edit export: Feed,
  output: Output,
  layout: Layout,
  expected_records: Int?,
  take saved: Checkpoint,
  whole: Fingerprint?,
  take finished_files: Files?,
) -> Checkpoint {
  // Counting can take a while, so it comes before the files are looked at.
  records_left = if expected_records is none { none } else { export.count_ahead(layout) }

  names = given_names(saved.register)
  plan = output.plan_rollback(saved.files, names)
  if finished_files is some(files) { output.check_unedited(files, saved.files, names) }
  if records_left is some(count) {
    record_count.check(expected_records, saved.counts.records() + count)
  }

  withdraws_reports = outdates_reports(saved)
  saved.whole = whole
  saved.stage = :reopened

  // If the checkpoint on the disk still said finished, it would take the cuts for the user's edits.
  output.save(saved)
  output.roll_back(saved.files, plan, withdraws_reports)
  log_resume(saved)
  saved
}

// Reports stay true only if there's no record to take back or to add.
fn outdates_reports(saved: Checkpoint) -> Bool {
  saved.register is not none and not saved.covers_whole_export()
}

fn log_resume(saved: Checkpoint) {
  Log.line("ringsplit: resuming after line {saved.counts.lines}")
}
