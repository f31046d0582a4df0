// These tests run the real main again on a folder, with an export that has changed.
import io
import server/scenarios {
  main_host, read_file, read_file_bytes, run_command, start_command, wait, write_file,
}
import ./helpers {
  expect_refusal, export, export_changed, interrupt, saved_checkpoint, split_files, success,
  with_tool,
}

const long_export: Text = "site\n" + "A\nB\n".repeat(25_000)

// Fills the disk after a few checkpoints, before the run has come to the file's end.
fn interrupt_file_run() {
  write_file("in", long_export)
  main_host().edit_disk(disk => disk.free_bytes = 2000)
  expect run_command("in out --checkpoint-bytes 500").exit_code == 3
  main_host().edit_disk(disk => disk.free_bytes = 1_000_000)
  saved = saved_checkpoint() else panic("it's whole")
  expect saved.counts.filed > 0 and saved.seen.size < long_export.size - 10
}

test "a change to any byte that was seen is refused" with scenarios {
  with_tool(() => {
    interrupt()
    for at in 0..(export.find_bytes("4,A") else panic("it's in the export")) {
      expect_refusal("- out", "{export[..at]}#{export[at + 1..]}", export_changed)
      expect_refusal("- out", export[..at], export_changed)
    }
  })
}

test "a file is refused even if it has changed only past the checkpoint" with scenarios {
  with_tool(() => {
    interrupt_file_run()
    shorter = long_export[..long_export.size - 2]
    write_file("in", each(shorter, "{shorter}C\n", "{long_export}C\n"))
    expect_refusal("in out", "", export_changed)
  })
}

test "a file that takes over from a pipe is remembered in full" with scenarios {
  with_tool(() => {
    expect run_command("- out", input: "site\nA\nB").exit_code == 0  // It's cut mid-line.

    // With the larger spacing, the disk fills before the first batch has been written.
    write_file("in", long_export)
    main_host().edit_disk(disk => disk.free_bytes = 2000)
    expect run_command("in out --checkpoint-bytes {each(500, 1_000_000)}").exit_code == 3
    main_host().edit_disk(disk => disk.free_bytes = 1_000_000)

    shorter = long_export[..long_export.size - 2]
    for other in [shorter, "{shorter}C\n", "{long_export}C\n"] {
      write_file("in", other)
      expect_refusal("in out", "", export_changed)
    }

    write_file("in", long_export)
    expect run_command("in out").stdout == "50,000 records filed, 0 rejected\n"
    expect read_file("out/sites/B.csv") == "site\n" + "B\n".repeat(25_000)
  })
}

test "a pipe that falls short of the first run's file doesn't pass for finished" with scenarios {
  with_tool(() => {
    interrupt_file_run()
    short_run = run_command("- out", input: long_export[..long_export.size - 2])
    expect short_run.exit_code == 1 and short_run.stderr.contains("the export ended early")

    expect run_command("- out", input: long_export).stdout == "50,000 records filed, 0 rejected\n"
    expect read_file("out/sites/B.csv") == "site\n" + "B\n".repeat(25_000)
  })
}

test "a counted pipe that falls short of the first run's file is a change" with scenarios {
  with_tool(() => {
    interrupt_file_run()
    short = long_export[..long_export.size - 2]
    expect run_command("- out --expect-records {each(49_999, 50_000)}", input: short).exit_code == 1
  })
}

test "the right export still resumes after a pipe with a newer one was refused" with scenarios {
  with_tool(() => {
    interrupt_file_run()
    newer = long_export + "C\n".repeat(25_000)
    expect run_command("- out --checkpoint-bytes 20000", input: newer).exit_code == 1

    expect run_command("in out").stdout == "50,000 records filed, 0 rejected\n"
    expect read_file("out/sites/C.csv") is none
  })
}

test "however a pipe differs from the first run's file, its refusal costs no work" with scenarios {
  with_tool(() => {
    interrupt_file_run()
    before = read_file_bytes("out/checkpoint")
    at = each(10_001, 70_001, long_export.size - 2)
    rest = long_export[at + 2..]
    other = long_export[..at] + each("C\n{rest}", rest, "A\nC\n{rest}", "", "C")
    spacing = each(20_000, 1_000_000)
    expect run_command("- out --checkpoint-bytes {spacing}", input: other).exit_code == 1
    expect read_file_bytes("out/checkpoint") == before

    expect run_command("- out", input: long_export).exit_code == 0
    expect split_files() == [
      ("out/rejects.csv", "line,reason,record\n"),
      ("out/sites/A.csv", "site\n" + "A\n".repeat(25_000)),
      ("out/sites/B.csv", "site\n" + "B\n".repeat(25_000)),
    ]
  })
}

test "a file that's edited during a run can be put back, and split" with scenarios {
  with_tool(() => {
    write_file("in", long_export)
    run = start_command("in out --checkpoint-bytes 5000")
    while read_file("out/sites/A.csv") is none { wait(1ms) }
    main_host().run_function(() => io.open_to_write("in").write_at(90_001, "C"))
    expect run.wait_for_exit(1m) == 1

    write_file("in", long_export)
    expect run_command("in out").stdout == "50,000 records filed, 0 rejected\n"
    expect read_file("out/sites/C.csv") is none
  })
}

test "a finished export can't be added to" with scenarios {
  with_tool(() => {
    expect run_command(each("in out", "- out"), input: export) == success
    write_file("in", "{export}7,D,x\n")
    expect_refusal(each("in out", "- out"), "{export}7,D,x\n", export_changed)
  })
}
