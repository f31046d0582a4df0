// Moves the export's records into batches, and commits those to the output folder.
import ./batch { Batch }
import ./bookkeeping { has_files_for }
import ./checkpoint { Checkpoint, Counts }
import ./expected { Export }
import ./feed { Feed }
import ./output { Output }
import ./records { Layout, Record }
import ./register { Register }
import ./sites { Target }
import ./split_terms { has_completed }

// Reads the rest of the export, and commits each batch that grows to `checkpoint_bytes`.
pub fn sort_to_end(
  edit export: Feed,
  output: Output,
  layout: Layout,
  checkpoint_bytes: Int,
  edit batch: Batch,
  edit progress: Checkpoint,
) {
  claim before Output.append(_, target, bytes, current) {
    every given: Export {
      if began_on_track(given, layout, old export, old batch, old progress) {
        given.continues_with(current, target, bytes)
      }
    }
  }

  claim before Output.save(_, saved) {
    saved.whole == old progress.whole and every given: Export {
      if began_on_track(given, layout, old export, old batch, old progress) {
        given.is_accurate(saved)
      }
    }
  }

  claim before Output.write(_, _, current) { identical(current.register, old progress.register) }
  claim before Output.save(_, saved) { identical(saved.register, old progress.register) }
  claim if succeeds { identical(progress.register, old progress.register) }

  claim if succeeds {
    export.has_ended and progress.whole == old progress.whole and every given: Export {
      if began_on_track(given, layout, old export, old batch, old progress) {
        is_on_track(given, export, batch, progress)
      }
    }
  }

  loop {
    invariant export.name() == (old export).name() and progress.whole == old progress.whole
    invariant identical(progress.register, old progress.register)
    invariant every given: Export {
      if began_on_track(given, layout, old export, old batch, old progress) {
        is_on_track(given, export, batch, progress)
      }
    }

    if sort_next_record(edit export, layout, edit batch, edit progress) {
      if batch.size >= checkpoint_bytes { commit(export, output, edit batch, edit progress) }
    } else if export.has_ended {
      break
    } else {
      export.read_more()
    }
  }
}

// Moves a record from the export to the batch, or returns false if no whole one is pending.
fn sort_next_record(
  edit export: Feed,
  layout: Layout,
  edit batch: Batch,
  edit progress: Checkpoint,
) -> Bool {
  // The bytes that leave the export are the ones that join the batch, and they're counted once.
  claim if records.next((old export).pending(), false, layout) is some(record) {
    result
      and export.position() == (old export).position() + record.bytes.size
      and (old export).pending() == record.bytes + export.pending()
      and is_counted(record, layout, progress.register, old progress.counts, progress.counts)
      and every target: Target {
        batch.bytes_for(target)
          == (old batch).bytes_for(target) + expected.addition(
            record,
            layout,
            progress.register,
            old progress.counts.lines + 1,
            target,
          )
      }
  } else {
    not result
      and export.position() == (old export).position()
      and export.pending() == (old export).pending()
      and identical(batch, old batch)
      and identical(progress, old progress)
  }

  claim export.name() == (old export).name() and export.has_ended == old export.has_ended
  claim export.seen() == (old export).seen()
  claim identical(progress, Checkpoint {
    ..old progress,
    counts: progress.counts,
    tally: progress.tally,
  })

  claim every given: Export {
    if given.layout == layout and is_on_track(given, old export, old batch, old progress) {
      is_on_track(given, export, batch, progress)
    }
  }

  record = records.next(export.pending(), false, layout) else return false
  prove every given: Export {
    if given.layout == layout and export.is_reading(given.contents) {
      given.has_record_at(export.position(), progress.counts.lines + 1, record)
    }
  } by {
    expected.found_record_is_next(
      given,
      export.position(),
      progress.counts.lines + 1,
      export.pending(),
      false,
    )
  }

  batch.add_and_count(record, layout, edit progress)
  export.skip(record.bytes.size)
  true
}

// Moves the records that could only be told apart once the export had ended.
pub fn sort_last_records(
  edit export: Feed,
  layout: Layout,
  edit batch: Batch,
  edit progress: Checkpoint,
) {
  proved require export.has_ended
  claim export.seen() == (old export).seen() and batch.includes_every_site(progress.register)
  claim identical(progress, Checkpoint {
    ..old progress,
    counts: progress.counts,
    tally: progress.tally,
  })

  claim every given: Export {
    if given.layout == layout and is_on_track(given, old export, old batch, old progress) {
      is_on_track(given, export, batch, progress)
        and export.position() == given.contents.size
        and given.is_totaled_by(progress.counts)
        and every target: Target {
          expected.end_of(progress, target) + batch.bytes_for(target).size
            == given.file(target).size
        }
    }
  }

  batch.add_last_records(export.pending(), layout, edit progress)
  export.skip(export.pending().size)
}

pub fn commit(export: Feed, output: Output, edit batch: Batch, edit progress: Checkpoint) {
  claim before Output.append(_, target, bytes, current) {
    every given: Export {
      if is_on_track(given, export, old batch, old progress) {
        given.continues_with(current, target, bytes)
      }
    }
  }

  claim before Output.save(_, saved) {
    every given: Export {
      if is_on_track(given, export, old batch, old progress) { given.is_accurate(saved) }
    }
  }

  claim every given: Export {
    if succeeds and is_on_track(given, export, old batch, old progress) {
      is_on_track(given, export, batch, progress)
    }
  }

  claim every given: Export {
    if succeeds
        and is_on_track(given, export, old batch, old progress)
        and export.position() == given.contents.size {
      has_completed(given)
    }
  }

  claim before Output.save(_, saved) {
    saved.whole == old progress.whole and saved.stage == old progress.stage
  }

  claim if succeeds {
    progress.whole == old progress.whole and progress.stage == old progress.stage
  }

  claim every given: Export {
    if succeeds and is_on_track(given, export, old batch, old progress) {
      given.is_accurate(progress)
    }
  }

  claim before Output.save(_, saved) { identical(saved.register, old progress.register) }
  claim if succeeds { identical(progress.register, old progress.register) }
  claim if succeeds { has_files_for(progress.files, old batch) }

  progress.seen = export.seen()
  progress.position = export.position()
  output.commit(replace(edit batch, Batch()), edit progress)
}

spec fn is_counted(
  record: Record,
  layout: Layout,
  register: Register?,
  before: Counts,
  after: Counts,
) -> Bool {
  rejected = if expected.reason_to_reject(record, layout, register) is none { 0 } else { 1 }
  after.lines == before.lines + record.line_count
    and after.rejected == before.rejected + rejected
    and after.filed == before.filed + 1 - rejected
}

pub spec fn is_ready(given: Export, export: Feed, progress: Checkpoint) -> Bool {
  export.is_reading(given.contents)
    and export.position() == progress.position
    and given.is_accurate(progress)
}

// Returns true if each file lacks just its part of the batch, and then of the records to come.
pub spec fn is_on_track(given: Export, export: Feed, batch: Batch, progress: Checkpoint) -> Bool {
  opaque
  export.is_reading(given.contents)
    and given.is_described_by(progress)
    and batch.is_sorted_up_to(export.position(), given, progress)
}

pub proof fn starts_on_track(given: Export, export: Feed, batch: Batch, start: Checkpoint) {
  require every target: Target { batch.bytes_for(target).is_empty() }
  claim if is_ready(given, export, start) {
    is_on_track(given, export, batch, Checkpoint { ..start, stage: :unfinished })
  }
}

// The same for an earlier state, where every read since then has agreed with `given`.
spec fn began_on_track(
  given: Export,
  layout: Layout,
  export: Feed,
  batch: Batch,
  progress: Checkpoint,
) -> Bool {
  export.holds(given.contents)
    and given.layout == layout
    and is_on_track(given, export, batch, progress)
}
