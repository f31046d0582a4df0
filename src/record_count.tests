// These tests run the real main with --expect-records.
import server/scenarios { read_file, run_command, write_file }
import ./helpers {
  expect_refusal, export, export_changed, failure, finished_files, four_records, split_files,
  success, with_tool,
}

type Excess = Int where -2 <= it <= 2

test "a cut pipe doesn't pass for the records that were expected" with scenarios {
  with_tool(() => {
    expect run_command("- out --expect-records 4", input: "ring,site,note\nR1,S123,\n")
      == failure(2, "wrong number of records: expected 4, found 1")

    cut_run =
      run_command("- out --expect-records 4", input: "ring,site,note\nR1,S123,\nR2,S123,\"net 3,\n")
    expect cut_run.exit_code == 2 and cut_run.stdout == ""
    expect cut_run.stderr.contains("expected 4, found 2")

    write_file("in", four_records)
    expect run_command("in out --expect-records 4").stdout == "3 records filed, 1 rejected\n"
    expect read_file("out/sites/S123.csv") == "ring,site,note\nR1,S123,\nR2,S123,\"net 3,\nwet\"\n"

    wrong_run = run_command("in out --expect-records 3")
    expect wrong_run.exit_code == 2 and wrong_run.stdout == ""
    expect wrong_run.stderr.contains("expected 3, found 4")
  })
}

test "wherever a counted pipe is cut, the full export finishes the same folder" with scenarios {
  with_tool(() => {
    // A cut in the last record leaves the count right.
    size = each(0..=(export.find_bytes("6,C") else panic("it's in the export")))
    options = "--expect-records 6 --checkpoint-bytes {each(1, 1000)}"
    cut_run = run_command("- out {options}", input: export[..size])
    expect cut_run.exit_code == 2 and cut_run.stdout == ""
    expect cut_run.stderr.contains(if export[..size].has('\n') { "expected 6" } else { "header" })

    expect run_command("{each("in", "-")} out {options}", input: export).stdout == success.stdout
    expect split_files() == finished_files
  })
}

test "a counted pipe that's cut shorter than the last is refused, and costs no work"
    with scenarios {
  with_tool(() => {
    command = "- out --expect-records 6"
    expect run_command(command, input: export[..50]).exit_code == 2
    expect_refusal(command, export[..21], export_changed)
    expect run_command(command, input: export).stdout == success.stdout
    expect split_files() == finished_files
  })
}

test "a run succeeds just if its own count is right, whatever earlier runs expected" (
  records: List<Bool>,
  has_last_ending: Bool,
  runs: List<(Bool, Excess?)>,
) with scenarios {
  lines = "site\n" + records.map(is_safe => if is_safe { "A\n" } else { "/\n" }).join("")
  text = if has_last_ending or records.is_empty() { lines[..] } else { lines.trim_end() }
  with_tool(() => {
    write_file("in", text)
    expect run_command("in plain").exit_code == 0
    var is_finished = false
    for (is_pipe, excess) in runs.first_items(4) {
      count = max(records.size + (excess else 0), 0)
      option = if excess is none { "" } else { " --expect-records {count}" }
      run = run_command("{if is_pipe { "-" } else { "in" }} out{option}", input: text)
      if count == records.size {
        expect run.exit_code == 0
        is_finished = true
      } else {
        expect run.exit_code == 2 and run.stdout == ""
        expect run.stderr.contains("expected {count}, found {records.size}\n")
      }

      // A wrong count doesn't spoil a folder that had finished.
      if is_finished {
        for path in ["rejects.csv", "sites/A.csv"] {
          expect read_file("out/{path}") == read_file("plain/{path}")
        }
      }
    }
  })
}

test "a change still outranks a wrong count, once the whole export is known" with scenarios {
  with_tool(() => {
    (first, exit_code) = each(("- out --expect-records 6", 0), ("in out --expect-records 7", 2))
    expect run_command(first, input: export).exit_code == exit_code
    other = each("{export}7,D,x\n", export.replace("6,C,z\n", ""))
    write_file("in", other)
    expect_refusal("{each("in", "-")} out --expect-records {each(5, 6, 7)}", other, export_changed)
  })
}
