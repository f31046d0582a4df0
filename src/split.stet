// One run, from the start of the export to its end.
import ./batch { Batch }
import ./checkpoint { Checkpoint, Counts }
import ./expected
import ./feed { Feed }
import ./output { Output }
import ./records { Layout }
import ./refusal { Refusal }
import ./sites { Target }

pub data NoHeader {}

pub fn run(edit export: Feed, output: Output, site_column: Str, checkpoint_bytes: Int) -> Counts {
  proved require export.is_unread()

  var progress = if output.load_checkpoint() is some(saved) {
    resume(edit export, output, site_column, saved)
  } else {
    begin(edit export, output, site_column)
  }

  layout = records.read_header(progress.header, site_column)

  var batch = Batch()
  loop {
    if sort_next_record(edit export, false, layout, edit batch, edit progress.counts) {
      if batch.size >= checkpoint_bytes { commit(export, output, edit batch, edit progress) }
    } else if export.has_ended {
      break
    } else {
      export.read_more()
    }
  }

  finish(edit export, output, layout, batch, progress)
}

// Sorts the records that could only be told apart once the export had ended.
fn finish(
  edit export: Feed,
  output: Output,
  layout: Layout,
  take batch: Batch,
  take progress: Checkpoint,
) -> Counts {
  if progress.whole is some(whole) and whole != export.seen() { fail Refusal.export_changed_late }

  // A pipe that stops in the middle of a line may have lost its writer. The last checkpoint then
  // goes before the remaining bytes, so that the full export can still take their place.
  may_be_cut = progress.whole is none
    and not export.pending().is_empty()
    and not export.pending().ends_with("\n")
  if may_be_cut { commit(export, output, edit batch, edit progress) }
  while sort_next_record(edit export, true, layout, edit batch, edit progress.counts) {}
  if may_be_cut {
    output.write(batch, edit progress)
    Log.line("ringsplit: the last line has no ending; if the pipe was cut short, run it again")
  } else {
    progress.whole = export.seen()
    commit(export, output, edit batch, edit progress)
  }

  progress.counts
}

fn begin(edit export: Feed, output: Output, site_column: Str) -> Checkpoint {
  proved require export.is_unread()

  header = export.read_line() else fail NoHeader {}
  layout = records.read_header(header, site_column)
  whole = export.survey()
  first = Checkpoint {
    header,
    site_column: layout.site_column,
    position: export.position(),
    seen: export.seen(),
    whole,
    counts: Counts {},
    sizes: Map(),
  }

  output.begin(first)
  first
}

fn resume(
  edit export: Feed,
  output: Output,
  site_column: Str,
  take saved: Checkpoint,
) -> Checkpoint {
  proved require export.is_unread()

  if export.stat is some(file) and output.owns(file) { fail Refusal.export_in_output }
  export.catch_up(saved)
  was_whole_known = saved.whole is not none
  if saved.whole is some(whole) {
    export.compare_whole(whole)
  } else {
    saved.whole = export.survey()
  }

  if records.read_header(saved.header, site_column).site_column != saved.site_column {
    fail Refusal.other_site_column
  }

  output.roll_back(saved.sizes)

  // This run may stop before its first batch is saved, and the next one still has to know the file.
  if not was_whole_known and saved.whole is not none { output.save(saved) }
  Log.line("ringsplit: resuming after line {saved.counts.lines}")
  saved
}

// Moves a record from the export to the batch, or returns false if no whole one is pending.
fn sort_next_record(
  edit export: Feed,
  is_all: Bool,
  layout: Layout,
  edit batch: Batch,
  edit counts: Counts,
) -> Bool {
  // The bytes that leave the export are the ones that join the batch, and they're counted once.
  claim if records.next((old export).pending(), is_all, layout) is some(record) {
    result
      and export.position() == (old export).position() + record.bytes.size
      and (old export).pending() == record.bytes + export.pending()
      and counts.lines == old counts.lines + record.line_count
      and counts.filed + counts.rejected == old counts.filed + old counts.rejected + 1
      and (counts.filed == old counts.filed) == (expected.reason_to_reject(record) is not none)
      and every target: Target {
        batch.bytes_for(target)
          == (old batch).bytes_for(target) + expected.addition(record, old counts.lines + 1, target)
      }
  } else {
    not result
      and export.position() == (old export).position()
      and export.pending() == (old export).pending()
      and identical(batch, old batch)
      and counts == old counts
  }

  record = records.next(export.pending(), is_all, layout) else return false
  if batch.add(record, counts.lines + 1) is none { counts.filed += 1 } else { counts.rejected += 1 }
  counts.lines += record.line_count
  export.skip(record.bytes.size)
  true
}

fn commit(export: Feed, output: Output, edit batch: Batch, edit progress: Checkpoint) {
  progress.seen = export.seen()
  progress.position = export.position()
  output.commit(replace(edit batch, Batch()), edit progress)
}
