// Terms for the claims at the top of main.stet, which are about all the calls that a run has made.
import io
import ./checkpoint { Checkpoint, Files }
import ./expected
import ./feed { Feed }
import ./finished
import ./output { Output }
import ./records
import ./register { mean_the_same }
import ./register_file
import ./sites { Target }

// Returns true if the export, the register, the site column and the files have all passed their
// checks against this checkpoint.
pub spec fn is_cleared_to_resume(saved: Checkpoint, column_name: Str) -> Bool {
  is_same_export(saved)
    and is_export_outside_output(saved)
    and has_given_register(saved)
    and (every register_file.load(_, _) returned file { is_outside_output(file.stat, saved) })
    and is_same_column(saved, column_name)
    and output.are_intact(saved.files)
    and finished.may_be_changed(saved)
}

spec fn is_same_export(saved: Checkpoint) -> Bool {
  (any Feed.catch_up(_, compared) returned _ { identical(compared, saved) })
    and if saved.whole is some(whole) { Feed.compare_whole(expected: whole) returned _ }
}

spec fn is_export_outside_output(saved: Checkpoint) -> Bool {
  any feed.open(_) returned export {
    if export.stat is some(stat) { is_outside_output(stat, saved) }
  }
}

spec fn is_outside_output(stat: io.Stat, saved: Checkpoint) -> Bool {
  Output.owns(file: stat) returned false
    and (saved.register is none or Output.is_report(file: stat) returned false)
}

// Returns true if the checkpoint has the meaning of the register that was read, or none if none
// was.
pub spec fn has_given_register(progress: Checkpoint) -> Bool {
  (every register_file.load(_, _) returned file { mean_the_same(progress.register, file.register) })
    and (progress.register is none or register_file.load returned _)
}

spec fn is_same_column(saved: Checkpoint, column_name: Str) -> Bool {
  any records.read_header(header, name) returned layout {
    header == saved.header and name == column_name and layout.site_column == saved.site_column
  }
}

// Returns true if there are no files yet, or a write has left them as these, or an earlier run's
// checkpoint had them.
pub spec fn are_synced(files: Files) -> Bool {
  files.is_empty()
    or (any Output.write(_, _, written) returned _ { identical(written.files, files) })
    or any Output.load_checkpoint(_) returned some(saved) { identical(saved.files, files) }
}

pub spec fn is_output_file(path: [u8]) -> Bool {
  any target: Target { path == expected.path(target) }
}
