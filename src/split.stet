// One run, from the start of the export to its end.
import ./batch { Batch }
import ./checkpoint { Checkpoint, Counts }
import ./ending
import ./expected { Export, has_every_site }
import ./feed { Feed }
import ./finished
import ./output { Output }
import ./record_count { WrongCount }
import ./records
import ./refusal { Refusal }
import ./register { Register, mean_the_same }
import ./register_file { RegisterFile }
import ./resume
import ./sites { Target }
import ./sorting { is_on_track, is_ready, sort_to_end }
import ./split_terms {
  agrees_with_known, are_loaded_files_intact, had_finished, has_completed, has_found_all_written,
  has_no_stale_reports, has_saved, is_given, is_starting_point,
}

pub data NoHeader {}

// Returns the progress at the export's end. After a cut pipe, that's further than the saved one.
pub fn run(
  edit export: Feed,
  output: Output,
  site_column: Str,
  register_file: RegisterFile?,
  checkpoint_bytes: Int,
  expected_records: Int?,
) -> Checkpoint {
  proved require export.is_unread()

  // Every byte that's appended is the byte that the finished file has in that place.
  claim before Output.append(_, target, bytes, current) {
    every given: Export {
      if is_given(given, (old export).name(), site_column, register_file) {
        given.continues_with(current, target, bytes)
      }
    }
  }

  // Every checkpoint that's saved is accurate, as `is_given` asks of one that's loaded. So these
  // claims hold again for the next run, wherever this one stops.
  claim before Output.save(_, saved) {
    every given: Export {
      if is_given(given, (old export).name(), site_column, register_file) {
        given.is_accurate(saved)
      }
    }
  }

  // It succeeds only once every file has been written to its end, or, if it writes nothing, been
  // found to have its finished size and CRC.
  claim every given: Export {
    if succeeds and is_given(given, (old export).name(), site_column, register_file) {
      if Output.write called { has_completed(given) } else { given.is_ended_by(result) }
    }
  }

  // And only if the folder, when it's looked at after the last write, has them at those sizes.
  claim if succeeds { not Output.write called or has_found_all_written() }
  claim if succeeds { Output.write called or finished.has_confirmed(result.files) }

  // Its totals count each of the export's records once, and meet any number that was expected.
  claim every given: Export {
    if succeeds and is_given(given, (old export).name(), site_column, register_file) {
      given.is_totaled_by(result.counts)
    }
  }

  claim if succeeds and expected_records is some(count) {
    result.counts.filed + result.counts.rejected == count
  }

  // Once the whole export's fingerprint is known, every checkpoint has it, and it has to be met.
  claim before Output.save(_, saved) { agrees_with_known(saved.whole) }
  claim if succeeds { agrees_with_known(export.seen()) }

  // A resume adds nothing until every remembered file has passed its checks.
  claim before Output.write(_, _, _) { are_loaded_files_intact() }
  claim before Output.save(_, _) { are_loaded_files_intact() }

  // Nor does it write beside earlier reports, unless the checkpoint covers the whole export.
  claim before Output.write(_, _, _) {
    every Output.load_checkpoint(_) returned loaded {
      if loaded is some(saved) { has_no_stale_reports(saved) }
    }
  }

  // Nor in a finished folder, unless that's as it was left and the export is longer.
  claim before Output.write(_, _, _) {
    every Output.load_checkpoint(_) returned loaded {
      if loaded is some(saved) { finished.may_be_changed(saved) }
    }
  }

  // A wrong count leaves the checkpoint of a folder that had finished where it was.
  claim if fails WrongCount(_) and Output.save called and had_finished() {
    last Output.save(_, saved) returned _ and is_starting_point(saved)
  }

  // One register's meaning holds for all of a folder's work.
  claim before Output.write(_, _, current) {
    mean_the_same(current.register, register_file?.register)
  }

  claim before Output.save(_, saved) { mean_the_same(saved.register, register_file?.register) }
  claim if succeeds { mean_the_same(result.register, register_file?.register) }

  // Every current site gets a file.
  claim if succeeds { has_every_site(result) }

  // A run that's refused leaves none of its export's records in the checkpoint.
  claim if fails Refusal(_) and Output.save called {
    last Output.save(_, saved) returned _ and is_starting_point(saved)
  }

  outcome: resume.Outcome = if output.load_checkpoint() is some(saved) {
    resume.take_up(edit export, output, site_column, register_file, expected_records, saved)
  } else {
    :carry_on(begin(edit export, output, site_column, register_file?.register))
  }

  start = match take outcome {
    :already_finished(ended) => return ended
    :carry_on(from) => from
  }

  layout = records.read_header(start.header, site_column)
  var batch = Batch(), progress = Checkpoint { ..start, stage: :unfinished }
  prove every given: Export {
    if is_given(given, export.name(), site_column, register_file) {
      is_ready(given, export, start) and start.header == given.header() and given.layout == layout
    }
  }

  // These are what it takes to save `start` again, as a run that fails at the end may do.
  prove mean_the_same(start.register, register_file?.register)
  prove are_loaded_files_intact()
  prove is_starting_point(start)
  prove if had_finished() { start.stage is :reopened }

  prove every target: Target { batch.bytes_for(target).is_empty() }
  prove every given: Export {
    if is_given(given, export.name(), site_column, register_file) {
      is_on_track(given, export, batch, progress) and given.is_accurate(start)
    }
  } by {
    sorting.starts_on_track(given, export, batch, start)
  }

  sort_to_end(edit export, output, layout, checkpoint_bytes, edit batch, edit progress)

  // Only now can a pipe, or a file that was edited under this run, be told from the right export.
  // Any checkpoint that this run has saved may have wrong records, so they're all taken back.
  if progress.whole is some(whole) and whole != export.seen() {
    output.save(start)
    fail Refusal.export_changed_late
  }

  // This step keeps the search short.
  prove agrees_with_known(progress.whole)
  prove every given: Export {
    if is_given(given, export.name(), site_column, register_file) {
      given.layout == layout
        and is_on_track(given, export, batch, progress)
        and given.is_accurate(start)
    }
  }

  ending.finish(
    edit export,
    output,
    layout,
    expected_records,
    batch,
    progress,
  ) catch WrongCount(wrong) {
    // This may have been the wrong export, so the one that had finished the folder has to fit too.
    if start.stage is :reopened { output.save(start) }
    fail wrong
  }
}

fn begin(
  edit export: Feed,
  output: Output,
  site_column: Str,
  take register: Register?,
) -> Checkpoint {
  proved require export.is_unread()
  claim export.name() == (old export).name()
  claim before Output.save(_, saved) {
    every given: Export {
      if (old export).holds(given.contents) and identical(given.register, old register) {
        given.is_accurate(saved)
      }
    }
  }

  claim every given: Export {
    if succeeds and export.holds(given.contents) and identical(given.register, old register) {
      is_ready(given, export, result)
    }
  }

  claim before Output.save(_, saved) { identical(saved.register, old register) }
  claim before Output.save(_, saved) { agrees_with_known(saved.whole) }
  claim if succeeds {
    Feed.survey called and agrees_with_known(result.whole) and has_saved(result)
  }

  claim if succeeds { identical(result.register, old register) }
  claim if succeeds {
    result.position == result.header.size
      and result.files.is_empty()
      and result.stage is :unfinished
  }

  header = export.read_line() else fail NoHeader {}
  layout = records.read_header(header, site_column)
  whole = export.survey()
  first = Checkpoint {
    header,
    site_column: layout.site_column,
    position: export.position(),
    seen: export.seen(),
    whole,
    counts: Counts {},
    files: Map(),
    register,
    stage: :unfinished,
  }

  output.begin(first)
  first
}
