// Terms for the claims of split.run and its steps, which are about the calls that those have made.
import io
import ./checkpoint { Checkpoint, Fingerprint }
import ./expected { Export }
import ./feed { Feed }
import ./output { Output, are_intact }
import ./records
import ./register_file { RegisterFile }

// Returns true if `given` is the export that's being read, and any checkpoint that was loaded is
// accurate for it. Its register is that checkpoint's, or else the one in `register_file`.
pub spec fn is_given(
  given: Export,
  name: Str,
  site_column: Str,
  register_file: RegisterFile?,
) -> Bool {
  io.holds(name, given.contents)
    and (records.read_header(given.header(), site_column) returns layout and layout == given.layout)
    and every Output.load_checkpoint(_) returned loaded {
      if loaded is some(saved) {
        given.is_accurate(saved)
      } else {
        identical(given.register, register_file?.register)
      }
    }
}

pub spec fn has_completed(given: Export) -> Bool {
  any Output.write(_, _, written) returned _ { given.is_complete(written) }
}

pub spec fn has_found_all_written() -> Bool {
  (after Output.write(_, _, _) returned _ { Output.find_files returned _ })
    and last Output.write(_, _, written) returned _
    and output.are_sizes_as_written(written.files)
}

pub spec fn had_finished() -> Bool {
  any Output.load_checkpoint(_) returned some(saved) { saved.stage is :finished | :reopened }
}

pub spec fn are_loaded_files_intact() -> Bool {
  any Output.load_checkpoint(_) returned loaded {
    if loaded is some(saved) { are_intact(saved.files) }
  }
}

pub spec fn has_no_stale_reports(saved: Checkpoint) -> Bool {
  saved.register is none
    or (saved.whole is some(whole) and saved.position == whole.size)
    or output.has_withdrawn_reports()
}

pub spec fn has_saved(progress: Checkpoint) -> Bool {
  any Output.save(_, saved) returned _ { identical(saved, progress) }
}

// Returns true if `saved` has got no further than the checkpoint that was loaded, or the header.
pub spec fn is_starting_point(saved: Checkpoint) -> Bool {
  every Output.load_checkpoint(_) returned loaded {
    if loaded is some(found) {
      identical(saved, Checkpoint { ..found, whole: saved.whole, stage: saved.stage })
    } else {
      saved.position == saved.header.size and saved.files.is_empty()
    }
  }
}

// Returns true if `whole` is any fingerprint of the whole export that was loaded or worked out.
pub spec fn agrees_with_known(whole: Fingerprint?) -> Bool {
  (every Feed.survey(_) returned found { found is none or found == whole })
    and every Output.load_checkpoint(_) returned loaded {
      if loaded is some(saved) { saved.whole is none or saved.whole == whole }
    }
}
