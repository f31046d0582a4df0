// Compares the export and the register with those that a checkpoint was made from.
import io
import ./checkpoint { Checkpoint, Fingerprint }
import ./expected { Export }
import ./feed { Feed }
import ./output { Output }
import ./refusal { Refusal }
import ./register { Register, given_names, mean_the_same }
import ./register_file { RegisterFile }
import ./sorting { is_ready }

// Fails unless the export and the register fit the checkpoint, as far as can be told yet. Returns
// the whole export's fingerprint, if that's known.
pub fn compare(
  edit export: Feed,
  output: Output,
  register_file: RegisterFile?,
  saved: Checkpoint,
) -> Fingerprint? {
  proved require export.is_unread()
  claim export.name() == (old export).name()
  claim every given: Export {
    if succeeds and export.holds(given.contents) and given.is_accurate(saved) {
      is_ready(given, export, saved) and given.is_accurate(Checkpoint { ..saved, whole: result })
    }
  }

  if export.stat is some(file) and is_output(file, output, saved) { fail Refusal.export_in_output }
  if register_file is some(file) and is_output(file.stat, output, saved) {
    fail Refusal.register_in_output
  }

  compare_registers(saved.register, register_file?.register)
  export.catch_up(saved)
  whole = saved.whole else return export.survey()
  export.compare_whole(whole)
  whole
}

fn is_output(file: io.Stat, output: Output, saved: Checkpoint) -> Bool {
  output.owns(file, given_names(saved.register))
    or (saved.register is not none and output.is_report(file))
}

fn compare_registers(remembered: Register?, given: Register?) {
  claim succeeds == mean_the_same(remembered, given)

  if remembered == given { return }
  before = remembered else fail Refusal.register_added
  after = given else fail Refusal.register_dropped
  if before.site_by_code != after.site_by_code { fail Refusal.register_changed }
  fail Refusal.names_changed
}
