// What the tests of the whole program share: an export, a machine to run the program on, and ways
// to look at its output folder.
import server/scenarios {
  CommandResult, main_host, power_loss, read_file, read_file_bytes, run_command, start_command,
  wait, write_file,
}
import ./checkpoint { Checkpoint }
import ./main as program

pub type Files = List<(Text, Text)>

pub const export = "ring,site,note\n1,A,x\n2,B,\"wet\ncold\"\n3,,x\n4,A,y\n5,../up,x\n6,C,z\n"

pub const finished_files: Files = [
  (
    "out/rejects.csv",
    "line,reason,record\n5,missing site code,\"3,,x\"\n7,unsafe site code,\"5,../up,x\"\n",
  ),
  ("out/sites/A.csv", "ring,site,note\n1,A,x\n4,A,y\n"),
  ("out/sites/B.csv", "ring,site,note\n2,B,\"wet\ncold\"\n"),
  ("out/sites/C.csv", "ring,site,note\n6,C,z\n"),
]

pub const success = CommandResult { stdout: "4 records filed, 2 rejected\n" }

pub const four_records = "ring,site,note\nR1,S123,\nR2,S123,\"net 3,\nwet\"\nR3,,\nR4,S9,\n"

pub const export_changed =
  "won't resume: this isn't the export that the output folder was made from"

// Runs `scene` on a simulated machine that has the program, the file "in" and perhaps "reg".
pub fn with_tool(input: Str = export, register: Str? = none, scene: fn()) {
  var files: List<(Str, [u8])> = [("in", input)]
  if register is some(text) { files.push(("reg", text)) }
  scenarios.run(program.main, autostart: false, files: files, scene)
}

pub fn failure(exit_code: Int, message: Str) -> CommandResult {
  CommandResult { exit_code, stderr: "ringsplit: {message}\n" }
}

pub fn expect_refusal(command: Str, input: Str, message: Str) {
  before = all_files()
  expect run_command(command, input: input) == failure(1, message)
  expect all_files() == before
}

// The same, where it's enough that the message names the file at `path`.
pub fn expect_file_refused(command: Str, input: Str, path: Str) {
  before = all_files()
  refused = run_command(command, input: input)
  expect refused.exit_code == 1 and refused.stderr.contains(path.trim_prefix("out/"))
  expect all_files() == before
}

// Every file on the disk, sorted by path.
pub fn all_files() -> Files {
  main_host()
    .edit_disk(disk => disk.files.map((path, bytes) => (path, bytes.utf8_lossy())))
    .sorted()
}

// The site files and the rejects.
pub fn split_files() -> Files { all_files().filter(((path, _)) => path.ends_with(".csv")) }

// Returns none if there's no checkpoint, or it's damaged.
pub fn saved_checkpoint() -> Checkpoint? {
  checkpoint.decode(try read_file_bytes("out/checkpoint"))
}

// Runs the command twice under faults, so that the recovery is interrupted too, and then once more
// if it hasn't finished. With `cuts_power`, that last run finds only what the others had synced.
pub fn check_recovery(command: Str, input: Str, totals: Str, finished: Files, cuts_power: Bool) {
  splits = [split_files(), finished]
  is_finished = simulate(() => {
    _ = run_command(command, input: input)
    expect_true_reports(splits)
    run_command(command, input: input).exit_code == 0
  })

  expect_true_reports(splits)
  if cuts_power {
    power_loss()
    expect_true_reports(splits)
  }

  if not is_finished { expect run_command(command, input: input).stdout == totals }
  expect split_files() == finished
  power_loss()
  expect all_files().filter(((path, _)) => path.starts_with("out/") and path != "out/checkpoint")
    == finished
}

// Fails unless each report is one of these finished splits', and a summary comes with all its
// files.
fn expect_true_reports(splits: [Files]) {
  if read_file("out/summary.csv") is not none { expect splits.has(split_files()) }
  if read_file("out/unknown.csv") is some(text) {
    expect splits.any(files => files.has(("out/unknown.csv", text)))
  }
}

pub type ByteCount = Int where 0 <= it <= 3

// A drawn change to an output file. A negative `place` counts back from the file's end.
pub data Edit { file: u8, place: i8, removed: ByteCount, inserted: List<u8> }

// Makes the change to one of these files. Returns its path, and what it had held.
pub fn Edit.apply(self, files: Files) -> (Text, Text) {
  (path, had) = files[Int(@file) % files.size]
  at = Int(@place).floor_mod(had.size + 1)
  rest = had.bytes[min(at + @removed, had.size)..]
  write_file(path, concat([had.bytes[..at], @inserted, rest]))
  (path, had)
}

// Leaves a checkpoint after line 2, with more lines seen. Then it adds what a killed run might
// have written since: a torn record, a torn reject and a new site's file.
pub fn interrupt() {
  run = start_command("- out --checkpoint-bytes 1")
  run.type_text(export[..export.find_bytes("4,A") else panic("it's in the export")])
  wait(1s)
  run.signal(:kill)
  _ = run.wait_for_exit(1m)

  for path in ["out/sites/A.csv", "out/rejects.csv", "out/sites/C.csv"] {
    write_file(path, "{read_file(path) else ""}torn")
  }
}
