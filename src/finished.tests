// These tests run the real main on a folder that has finished.
import codec
import server/scenarios {
  power_loss, read_file, read_file_bytes, remove_file, run_command, write_file,
}
import ./checkpoint
import ./helpers {
  Edit, Files, all_files, expect_file_refused, expect_refusal, export, failure, finished_files,
  saved_checkpoint, split_files, success, with_tool,
}

const scheme = "code\nA\nB\nQUIET\n"

fn add_to(path: Str, text: Str) { write_file(path, "{read_file(path) else ""}{text}") }

test "a file or a record that was added is refused until it's taken away" with scenarios {
  with_tool(export, scheme, () => {
    expect run_command("in out") == success
    right = read_file("out/sites/A.csv") else panic("it has been written")
    write_file("out/sites/A_checked.csv", right)
    add_to("out/sites/A.csv", "9,A,mine\n")
    expect_refusal("in out", "", "won't resume: sites/A.csv has grown since the split finished")

    write_file("out/sites/A.csv", right)
    expect_refusal("in out", "", "won't resume: sites/A_checked.csv isn't one of the split's files")

    remove_file("out/sites/A_checked.csv")
    expect run_command("in out").stdout == success.stdout
    expect split_files() == finished_files
  })
}

test "an export that's piped from among the site files is kept" with scenarios {
  with_tool(export, scheme, () => {
    expect run_command("in out") == success
    write_file("out/sites/export.csv", export)
    expect_refusal("- out", export, "won't resume: sites/export.csv isn't one of the split's files")
  })
}

// Where the coordinator might add something, and whether a rollback could take it for its own.
table Spot    | path: Str                 | is_in_the_way: Bool {
  site_file   | "out/sites/A.csv"         | true
  rejects     | "out/rejects.csv"         | true
  like_a_code | "out/sites/A_checked.csv" | true
  spaced      | "out/sites/A checked.csv" | false
  notes       | "out/sites/notes.txt"     | false
  outside     | "out/checked.csv"         | false
}

data Run { is_pipe: Bool, is_counted: Bool = false }

fn Run.command(self, has_register: Bool) -> Text {
  register = if has_register { " --register reg" } else { "" }
  count = if @is_counted { " --expect-records 6" } else { "" }
  "{if @is_pipe { "-" } else { "in" }} out{register}{count}"
}

test "nothing that's added to a finished folder is ever lost" (
  first: Run,
  has_register: Bool,
  steps: List<(Spot, Text, Run)>,
) with scenarios {
  with_tool(export, scheme, () => {
    expect run_command(first.command(has_register), input: export).exit_code == 0
    var in_the_way = List<Text>()
    for (spot, text, run) in steps.first_items(3) {
      before = all_files()
      add_to(spot.path, text)
      mine = all_files()
      if spot.is_in_the_way and mine != before { in_the_way.push(spot.path.trim_prefix("out/")) }

      result = run_command(run.command(has_register), input: export)
      expect all_files() == mine
      if in_the_way.is_empty() {
        expect result.exit_code == 0
      } else {
        expect result.exit_code == 1 and in_the_way.any(path => result.stderr.contains(path))
      }
    }
  })
}

test "a folder that has had its whole export but no exit code 0 is still cut back" with scenarios {
  with_tool(export, scheme, () => {
    expect run_command("{each("in", "-")} out --expect-records 7", input: export).exit_code == 2
    for path in ["out/sites/A.csv", "out/rejects.csv", "out/sites/D.csv"] { add_to(path, "torn") }
    expect run_command(each("in out", "- out"), input: export).stdout == success.stdout
    expect split_files() == finished_files
  })
}

const unended = "ring,site,note\nR1,A,\"net 3\nwet\"\nR2,B,x\nR3,C,x"

test "an edit is refused after a pipe that had no last line ending" with scenarios {
  with_tool(export, scheme, () => {
    command = "- out --expect-records 3"
    expect run_command(command, input: unended).stdout == "3 records filed, 0 rejected\n"
    write_file("out/sites/B.csv", "ring,site,note\nR200,B,x\n")
    expect_refusal(command, unended, "won't resume: sites/B.csv has been changed")

    write_file("out/sites/B.csv", "ring,site,note\nR2,B,x\n")
    expect run_command(command, input: unended).stdout == "3 records filed, 0 rejected\n"
    write_file("out/sites/A_checked.csv", "ring,site,note\nR1,A,checked\n")
    expect_refusal(
      command,
      unended,
      "won't resume: sites/A_checked.csv isn't one of the split's files",
    )
  })
}

// Returns the files that an uninterrupted split of `text` makes.
fn files_for(text: Str, has_register: Bool) -> Files {
  var files: Files = []
  with_tool(export, scheme, () => {
    expect run_command(Run { is_pipe: true }.command(has_register), input: text).exit_code == 0
    files = split_files()
  })

  files
}

type CutSize = Int where "ring,site,note\n".size <= it <= export.size

test "wherever a pipe ended, any edit is refused, and the run goes ahead once it's put back" (
  size: CutSize,
  has_register: Bool,
  change: Edit,
  is_deletion: Bool,
  is_pipe: Bool,
  wants_more: Bool,
) with scenarios {
  first = export[..size]
  next = if wants_more and not first.ends_with("\n") { export[..] } else { first }
  expected = files_for(next, has_register)
  with_tool(export, scheme, () => {
    expect run_command(Run { is_pipe: true }.command(has_register), input: first).exit_code == 0
    files = split_files().filter(((path, _)) => path.contains("sites/") or path.contains("rejects"))
    (path, right) = change.apply(files)
    if is_deletion { remove_file(path) }

    write_file("in", next)
    command = Run { is_pipe }.command(has_register)
    if read_file_bytes(path) != right.bytes {
      expect_file_refused(command, next, path)
      write_file(path, right)
    }

    expect run_command(command, input: next).exit_code == 0
    expect split_files() == expected
  })
}

test "whatever fails when it's run again, a cut pipe's folder stays finished" with scenarios {
  with_tool(export, scheme, () => {
    command = "- out --register reg"
    expect run_command(command, input: unended).exit_code == 0
    before = split_files()
    _ = simulate(() => run_command(command, input: unended))
    power_loss()
    expect split_files() == before

    write_file("out/sites/B.csv", "ring,site,note\nR7,B,x\n")
    expect_refusal(command, unended, "won't resume: sites/B.csv has been changed")
  })
}

test "the wrong export, with the wrong count, doesn't cost a finished folder" with scenarios {
  with_tool(export, scheme, () => {
    (own, longer) = ("ring,site\nR1,A\nR2,B", "ring,site\nR1,A\nR2,B\nR3,C\nR4,A\n")
    expect run_command("- out --expect-records 2", input: own).exit_code == 0
    (before, files) = (all_files(), split_files())

    write_file("in", longer)
    source = each("in", "-")
    wrong = run_command("{source} out --expect-records 2", input: longer)
    expect wrong.exit_code == 2 and wrong.stderr.contains("expected 2, found 4")
    write_file("in", export)
    if source == "in" { expect all_files() == before }

    expect run_command("- out --expect-records 2", input: own).exit_code == 0
    expect split_files() == files
  })
}

test "a longer file is counted to its end, past any quoted line break" with scenarios {
  with_tool(export, scheme, () => {
    expect run_command("- out --expect-records 3", input: unended).exit_code == 0
    (more, count) = each(("R4,A,x\nR5,D,x\n", 5), ("R4,A,\"a\nb\"\n".repeat(10_000), 10_003))
    write_file("in", "{unended}\n{more}")
    before = all_files()
    expect run_command("in out --expect-records 3")
      == failure(2, "wrong number of records: expected 3, found {count}")
    expect all_files() == before
    expect run_command("in out --expect-records {count}").stdout
      == "{count.with_commas()} records filed, 0 rejected\n"
  })
}

data Mistake { is_pipe: Bool, size: CutSize, spacing: u8 }

test "after any runs with a wrong count, a folder is as it was, or either export finishes it" (
  size: CutSize,
  has_register: Bool,
  mistakes: List<Mistake>,
  is_pipe: Bool,
  wants_more: Bool,
) with scenarios {
  own = export[..size]
  may_be_cut = not own.ends_with("\n")
  next = if wants_more and may_be_cut { export[..] } else { own }
  expected = files_for(next, has_register)
  with_tool(export, scheme, () => {
    expect run_command(Run { is_pipe: true }.command(has_register), input: own).exit_code == 0
    var is_finished = true
    for mistake in mistakes.first_items(3) {
      text = export[..mistake.size]
      write_file("in", text)
      before = all_files()
      command = Run { is_pipe: mistake.is_pipe }.command(has_register)
      options = "--expect-records 99 --checkpoint-bytes {Int(mistake.spacing) + 1}"
      is_changed = mistake.size < size or (mistake.size > size and not may_be_cut)
      expect run_command("{command} {options}", input: text).exit_code
        == if is_changed { 1 } else { 2 }

      if mistake.is_pipe and mistake.size > size and may_be_cut { is_finished = false }
      if is_finished or is_changed { expect all_files() == before }
    }

    write_file("in", next)
    command = Run { is_pipe }.command(has_register)
    expect run_command(command, input: next).exit_code == 0
    expect split_files() == expected
  })
}

test "whatever fails, a longer file with the wrong count touches nothing" with scenarios {
  with_tool(export, scheme, () => {
    expect run_command("- out --register reg", input: export[..40]).exit_code == 0
    before = all_files()
    expect simulate(() => run_command("in out --register reg --expect-records 2").exit_code) != 0
    expect all_files() == before
  })
}

test "whatever fails in a longer pipe with the wrong count, that export still finishes"
    with scenarios {
  with_tool(export, scheme, () => {
    expect run_command("- out", input: export[..40]).exit_code == 0
    command = "- out --expect-records 2 --checkpoint-bytes 30"
    exit_code = simulate(() => run_command(command, input: export).exit_code)
    expect exit_code != 0
    power_loss()
    expect run_command("- out", input: export).stdout == success.stdout
    expect split_files() == finished_files
  })
}

test "a folder from before stages that a cut pipe finished is kept safe" with scenarios {
  // The program of that time saved this after `unended`.
  saved = codec.from_hex(
    "5b13fae9361dd60789e830a85c2f72997d777e618b2f9645dd7ae24f72696e672c736974652c6e6f74650ae0"
      + "e082cc0482076060624b72656a656374732e63737682fd25fcfa1f2a769307adb4c91a13018214b9fcfa1f3d"
      + "07b9ac6556625b182d0f838207389ed8c7000001"
  ) else panic("it's hex")
  with_tool(export, scheme, () => {
    expect run_command("- out", input: unended).exit_code == 0
    recorded = all_files()
    write_file("out/checkpoint", saved)
    write_file("out/sites/B.csv", "ring,site,note\nR200,B,x\n")
    expect_refusal("- out", unended, "won't resume: sites/B.csv has been changed")

    write_file("out/sites/B.csv", "ring,site,note\nR2,B,x\n")
    expect run_command("- out", input: unended).stdout == "3 records filed, 0 rejected\n"
    expect all_files() == recorded
  })
}

// Makes any checkpoint read as one from before stages does.
fn forget_stage() {
  saved = saved_checkpoint() else return
  write_file("out/checkpoint", checkpoint.encode(Checkpoint { ..saved, stage: :unrecorded }))
}

test "a finished folder from before stages keeps what's added, and is spared a wrong count" (
  size: CutSize,
  has_register: Bool,
  is_pipe: Bool,
  spot: Spot,
) with scenarios {
  with_tool(export, scheme, () => {
    own = export[..size]
    write_file("in", own)
    command = Run { is_pipe }.command(has_register)
    expect run_command(command, input: own).exit_code == 0
    forget_stage()

    if is_pipe and not own.ends_with("\n") { write_file("in", export) }
    before = all_files()
    counted = "{Run { is_pipe: false }.command(has_register)} --expect-records 99"
    expect run_command(counted).exit_code == 2 and all_files() == before

    add_to(spot.path, "mine\n")
    mine = split_files()
    expect run_command(command, input: own).exit_code == if spot.is_in_the_way { 1 } else { 0 }
    expect split_files() == mine
  })
}

test "wherever a run from before stages was stopped, the same export finishes its folder"
    with scenarios {
  (is_pipe, has_register, size) =
    each((true, false, 40), (true, true, 62), (false, true, export.size))
  text = export[..size]
  expected = files_for(text, has_register)
  with_tool(export, scheme, () => {
    command = "{Run { is_pipe }.command(has_register)} --checkpoint-bytes 20"
    _ = simulate(() => run_command(command, input: text))
    power_loss()
    forget_stage()
    expect run_command(command, input: text).exit_code == 0
    expect split_files() == expected
  })
}
