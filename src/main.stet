// ringsplit EXPORT FOLDER
//
// Reads the command line, runs the split, and turns its outcome into a message and an exit code.
import cli
import io
import system
import ./checkpoint { Checkpoint }
import ./feed
import ./open_files
import ./output
import ./record_count
import ./records
import ./refusal { Refusal }
import ./register { given_names }
import ./register_file { RegisterFile }
import ./reports
import ./rules
import ./split

// Nothing is cut or removed until every check against the folder's checkpoint has passed. A
// finished folder has to be just as it was left, and the export longer.
claim before io.File.resize(_, _) { has_passed_checks() }
claim before io.Folder.remove(_, _, _) { has_passed_checks() }

// A file is cut only to the size that the checkpoint has for it, and removed only if it has none.
claim before io.File.resize(file, size) {
  any output.Output.load_checkpoint(_) returned some(saved) {
    output.is_remembered_size(saved.files, file, size)
  }
}

claim before io.Folder.remove(_, path, _) {
  is_report(path)
    or any output.Output.load_checkpoint(_) returned some(saved) { not saved.files.has(path) }
}

claim before io.Folder.remove(_, path, _) {
  is_report(path) or any output.Output.load_checkpoint(_) returned some(saved) {
    output.is_own_path(path, given_names(saved.register))
  }
}

claim before output.Output.load_checkpoint(_) { not output.Output.load_checkpoint called }

// A checkpoint is saved only with files that have been synced, and only where it's loaded
// from.
claim before output.Output.save(_, progress) { rules.are_synced(progress.files) }

claim before io.Folder.save(_, path, _, _, durable) {
  (path == "checkpoint" or is_report(path)) and durable
}

claim never uses io.Folder.save except [output.Output.save, output.Output.save_reports]

// Records are written only as a batch, and no file is made but the rejects and the site files.
claim never uses io.File.write_at except [output.Output.append]
claim never uses output.Output.append except [output.Output.write]
claim before io.Folder.create_new(_, path, _, _, _) { rules.is_output_file(path) }
claim before io.Folder.open_to_write(_, _, create, _, _) { not create }

// All of that is done by one call of split.run, whose claims say what the files then hold.
claim never uses output.Output.write except [split.run]
claim never uses output.Output.save except [split.run]
claim before split.run(_, _, _, _, _, _) { not split.run called }

// Nothing is added to a folder under any register but the one that was given.
claim before output.Output.write(_, _, progress) { rules.has_given_register(progress) }
claim before output.Output.save(_, progress) { rules.has_given_register(progress) }

// Names are read just if they were asked for, and no split starts with two sites sharing one.
claim before register_file.load(_, by_name) {
  any cli.read<Options>(_, _, _, _, _) returned options { by_name == options.by_name }
}

claim before split.run(_, _, _, given, _, _) {
  if given is some(file) { file.register.has_distinct_names() }
}

// The reports are saved only once the split has finished, with any expected count met.
claim before output.Output.save_reports(_, _, _) { has_met_expected_count() }

// The open-file limit is lowered, and found to leave room, before the export or folder is opened.
claim before open_files.check_room() { has_lowered_limit() }
claim before feed.open(_) { has_lowered_limit() and open_files.check_room returned _ }
claim before output.open(_) { has_lowered_limit() and open_files.check_room returned _ }

// There's no other way to change a file than those that the claims are about.
claim never uses files except [
  files.read,
  io.Folder.open_or_create,
  io.Folder.lock,
  io.Folder.make_folders,
  io.Folder.create_new,
  io.Folder.open_to_write,
  io.File.write_at,
  io.File.resize,
  io.File.close,
  io.Folder.remove,
  io.Folder.sync_all,
  io.Folder.save,
]

spec fn has_passed_checks() -> Bool {
  any cli.read<Options>(_, _, _, _, _) returned options {
    any output.Output.load_checkpoint(_) returned some(saved) {
      rules.is_cleared_to_resume(saved, options.site_column)
    }
  }
}

// Without a register, files with the reports' names aren't this program's.
spec fn is_report(path: [u8]) -> Bool {
  output.is_report_path(path) and register_file.load returned _
}

spec fn has_lowered_limit() -> Bool {
  any cli.read<Options>(_, _, _, _, _) returned options {
    open_files.lower_limit(options.max_open_files) returned _
  }
}

spec fn has_met_expected_count() -> Bool {
  any cli.read<Options>(_, _, _, _, _) returned options {
    any split.run(_, _, _, _, _, _) returned finished {
      if options.expect_records is some(count) {
        finished.counts.filed + finished.counts.rejected == count
      }
    }
  }
}

const exit_refused = 1
const exit_bad_input = 2
const exit_write_failed = 3

type Spacing = Int where it >= 1, "must be at least 1"
type RecordCount = Int where it >= 0, "must be at least 0"

// Splits a CSV export of ringing records into FOLDER/sites/CODE.csv and FOLDER/rejects.csv.
// After a kill or a full disk, run it again with the same export to carry on.
data Options {
  export: cli.FileOrDash,  // the export, or - for standard input
  folder: cli.File,  // where to write
  site_column: Text = "site",  // the heading of the column that has the site code
  register: cli.File?,  // file by this CSV of sites, and write summary.csv and unknown.csv
  by_name: Bool,  // call each site's file by its name in the register
  expect_records: RecordCount?,  // finish only if the export has N records, counting rejects
  checkpoint_bytes: Spacing = 64 << 20,  // save a checkpoint after each N bytes of output
  max_open_files: open_files.Limit = open_files.default_limit,  // lower the open-file limit to N
} where register is not none or not by_name, "--by-name needs --register FILE"

Options is cli.Cli {
  export as "EXPORT",
  folder as "FOLDER",
  site_column as "--site-column NAME",
  register as "--register FILE"
}

fn run(options: Options) -> Checkpoint {
  open_files.lower_limit(options.max_open_files)
  open_files.check_room()
  register: RegisterFile? = if options.register is some(file) {
    register_file.load(file.path(), options.by_name)
  } else {
    none
  }

  var export = feed.open(options.export.path())
  folder = output.open(options.folder.path())
  finished = split.run(
    edit export,
    folder,
    options.site_column,
    register,
    options.checkpoint_bytes,
    options.expect_records,
  )
  if finished.whole is none {
    Log.line("ringsplit: the last line has no ending; if the pipe was cut short, run it again")
  }

  if finished.register is some(listed) {
    folder.save_reports(
      reports.summary(listed, finished.tally, finished.files),
      reports.unknown_codes(finished.tally),
    )
  }

  finished
}

fn report(exit_code: u8, message: Str) -> u8 {
  io.report(exit_code, "ringsplit: {system.unquoted_line(message)}")
}

fn main() -> u8 {
  // Once the command line has been accepted, it exits with 0 only if the split has finished.
  claim if result == 0 { split.run returned _ or cli.read<Options> failed _ }

  // And only with the number of records that it was told to expect.
  claim if result == 0 { has_met_expected_count() or cli.read<Options> failed _ }

  // With a register, it has saved the reports too.
  claim if result == 0 {
    after register_file.load(_, _) returned _ { output.Output.save_reports returned _ }
  }

  options = cli.read<Options>("ringsplit") catch e { return cli.report(e) }
  finished = run(options) catch failure {
    return match failure {
      Refusal(refusal) => report(exit_refused, refusal.message())
      feed.Unreadable(unreadable) =>
        report(exit_bad_input, "can't read the export: {unreadable.cause}")
      register_file.BadRegister(bad) => report(exit_bad_input, bad.message())
      split.NoHeader(_) => report(exit_bad_input, "the export has no complete header line")
      record_count.WrongCount(count) => report(
        exit_bad_input,
        "wrong number of records: expected {count.expected}, found {count.found}",
      )
      records.HeaderProblem(problem) =>
        report(exit_bad_input, "the header has {problem.message} named \"{options.site_column}\"")
      open_files.LimitNotSet(limit) =>
        report(exit_bad_input, "can't lower the open-file limit: {limit.reason}")
      open_files.NoRoom(room) => report(
        exit_bad_input,
        "the open-file limit is {room.lacking} too low; raise --max-open-files, or ulimit -n",
      )
      io.Error(error) if error.reason is :too_many =>
        report(exit_write_failed, "{error}; run it again with a higher --max-open-files")
      io.Error(error) => report(exit_write_failed, "{error}; put that right and run it again")
    }
  }

  counts = finished.counts
  Console.print(
    "{counts.filed.with_noun("record", "records")} filed, {counts.rejected.with_commas()} rejected"
  )
  if finished.register is some(register) { Console.print(reports.totals(register, finished.tally)) }
  0
}
