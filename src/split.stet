// One run, from the start of the export to its end.
import ./batch { Batch }
import ./checkpoint { Checkpoint, Counts }
import ./feed { Feed }
import ./output { Output }
import ./records { Layout }
import ./refusal { Refusal }

pub data NoHeader {}

pub fn run(edit export: Feed, output: Output, site_column: Str, checkpoint_bytes: Int) -> Counts {
  var progress = if output.load_checkpoint() is some(saved) {
    resume(edit export, output, site_column, saved)
  } else {
    begin(edit export, output, site_column)
  }

  layout = records.read_header(progress.header, site_column)

  var batch = Batch()
  loop {
    if sort_next_record(edit export, false, layout, edit batch, edit progress.counts) {
      if batch.size >= checkpoint_bytes { commit(export, output, edit batch, edit progress) }
    } else if export.has_ended {
      break
    } else {
      export.read_more()
    }
  }

  if progress.whole is some(whole) and whole != export.seen() { fail Refusal.export_changed_late }
  progress.whole = export.seen()
  while sort_next_record(edit export, true, layout, edit batch, edit progress.counts) {}
  commit(export, output, edit batch, edit progress)
  progress.counts
}

fn begin(edit export: Feed, output: Output, site_column: Str) -> Checkpoint {
  header = export.read_line() else fail NoHeader {}
  layout = records.read_header(header, site_column)
  whole = export.survey()
  first = Checkpoint {
    header,
    site_column: layout.site_column,
    position: export.position(),
    seen: export.seen(),
    whole,
    counts: Counts {},
    sizes: Map(),
  }

  output.begin(first)
  first
}

fn resume(
  edit export: Feed,
  output: Output,
  site_column: Str,
  take saved: Checkpoint,
) -> Checkpoint {
  export.catch_up(saved)
  if saved.whole is some(whole) {
    export.compare_whole(whole)
  } else {
    saved.whole = export.survey()
  }

  if records.read_header(saved.header, site_column).site_column != saved.site_column {
    fail Refusal.other_site_column
  }

  output.roll_back(saved.sizes)
  Log.line("ringsplit: resuming after line {saved.counts.lines}")
  saved
}

// Moves a record from the export to the batch, or returns false if no whole one is pending.
fn sort_next_record(
  edit export: Feed,
  is_all: Bool,
  layout: Layout,
  edit batch: Batch,
  edit counts: Counts,
) -> Bool {
  record = records.next(export.pending(), is_all, layout) else return false
  if batch.add(record, counts.lines + 1) is none { counts.filed += 1 } else { counts.rejected += 1 }
  counts.lines += record.line_count
  export.skip(record.bytes.size)
  true
}

fn commit(export: Feed, output: Output, edit batch: Batch, edit progress: Checkpoint) {
  progress.seen = export.seen()
  progress.position = export.position()
  output.commit(replace(edit batch, Batch()), edit progress)
}
