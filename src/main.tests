// These tests run the real main on a simulated machine.
import codec
import file_details
import io
import server/scenarios {
  CommandResult, main_host, power_loss, read_file, read_file_bytes, remove_file, run_command,
  start_command, wait, write_file,
}
import ./helpers {
  Edit, all_files, expect_file_refused, expect_refusal, export, failure, finished_files,
  saved_checkpoint, split_files, success, with_tool,
}

test "splits a file or a pipe" with scenarios {
  with_tool(() => {
    expect run_command(each("in out", "- out"), input: export) == success
    expect split_files() == finished_files
  })
}

test "a row that doesn't fit the header is rejected" with scenarios {
  with_tool(() => {
    header = "ring,species,site,age\n"
    write_file(
      "in",
      header
        + "R1,Robin,FAIR,4\nR2,Tit,Blue,FAIR,4\nR3,FAIR,4\nR4,\"Gull, Herring\",FAIR,3\n"
        + "ring,species,site,age\r\nR5,Wren,FAIR,2,\nR6,Wren\nR7,Tit,Great Tit,SPURN,1\n",
    )
    expect run_command("in out") == CommandResult { stdout: "2 records filed, 6 rejected\n" }

    rejects = """
      line,reason,record
      3,wrong number of cells,"R2,Tit,Blue,FAIR,4"
      4,wrong number of cells,"R3,FAIR,4"
      6,repeated header,"ring,species,site,age"
      7,wrong number of cells,"R5,Wren,FAIR,2,"
      8,missing site code,"R6,Wren"
      9,wrong number of cells,"R7,Tit,Great Tit,SPURN,1"

      """
    expect split_files() == [
      ("out/rejects.csv", rejects),
      ("out/sites/FAIR.csv", header + "R1,Robin,FAIR,4\nR4,\"Gull, Herring\",FAIR,3\n"),
    ]
  })
}

test "the site column can have another name" with scenarios {
  with_tool(() => {
    expect run_command("- out --site-column place", input: "site,place\nA,B\n").exit_code == 0
    expect read_file("out/sites/B.csv") == "site,place\nA,B\n"
  })
}

test "a folder that was split by another column isn't resumed by the default one" with scenarios {
  with_tool(() => {
    write_file("in", "ring,site, Place \nR1,X,FAIR\nR2,X,\nR3,Y,FAIR\nR4,,SPURN\nR5,,SPURN\n")
    expect run_command("in out --site-column place --checkpoint-bytes 1")
      == CommandResult { stdout: "4 records filed, 1 rejected\n" }
    expect_refusal(
      "in out",
      "",
      "won't resume: the output folder was made with another site column",
    )
  })
}

test "a split resumes whichever column has the site" with scenarios {
  with_tool(() => {
    column = each("a", "b", "c", "d")
    input = "a,b,c,d\nA,B,C,D\n"
    for _ in 0..2 {
      expect run_command("- out --site-column {column}", input: input).exit_code == 0
      expect read_file("out/sites/{column.upper_ascii()}.csv") == input
    }

    for other in ["a", "b", "c", "d"].filter(name => name != column) {
      expect_refusal(
        "- out --site-column {other}",
        input,
        "won't resume: the output folder was made with another site column",
      )
    }
  })
}

test "a wrong command line exits with 2, and writes nothing" with scenarios {
  with_tool(() => {
    before = all_files()
    command = each(
      "in",
      "in out --checkpoint-bytes 0",
      "in out --max-open-files 11",
      "in out --max-open-files 12",
      "in out --x",
      "in out --expect-records -1",
      "in out --expect-records 1.5",
    )
    expect run_command(command).exit_code == 2
    expect all_files() == before
  })
}

test "an export with no records leaves only an empty rejects file" with scenarios {
  with_tool(() => {
    expect run_command("- out", input: "site\n")
      == CommandResult { stdout: "0 records filed, 0 rejected\n" }
    expect split_files() == [("out/rejects.csv", "line,reason,record\n")]
  })
}

test "an export that can't be used writes nothing" with scenarios {
  with_tool(() => {
    before = all_files()
    expect run_command("nowhere out")
      == failure(2, "can't read the export: \"nowhere\": no such file or folder")
    expect run_command("- out") == failure(2, "the export has no complete header line")
    expect run_command("- out", input: "a,b\n")
      == failure(2, "the header has no column named \"site\"")
    expect all_files() == before
  })
}

test "an export whose lines end in CR isn't taken for one long header" with scenarios {
  with_tool(() => {
    before = all_files()
    expect run_command("- out", input: "ring,site,note\r1,A,x\r2,B,y\r\n").exit_code == 2
    expect all_files() == before
  })
}

test "someone else's files are left alone" with scenarios {
  with_tool(() => {
    write_file(each("out/rejects.csv", "out/sites/A.csv"), "precious")
    before = all_files()
    expect run_command("in out").exit_code == 1
    expect all_files() == before
  })
}

test "a second run is kept out while the first is going" with scenarios {
  with_tool(() => {
    first = start_command("- out")
    wait(1s)
    expect run_command("in out") == failure(1, "another run is using the output folder")

    first.type_text(export)
    first.close_input()
    expect first.wait_for_exit(1m) == 0
    expect split_files() == finished_files
  })
}

test "the files don't depend on how often checkpoints are saved" with scenarios {
  with_tool(() => {
    expect run_command("in out --checkpoint-bytes {each(1, 20, 50)}") == success
    expect split_files() == finished_files
  })
}

test "a checkpoint, and the records that it covers, survive a power cut" with scenarios {
  with_tool(() => {
    start_command("- out --checkpoint-bytes 1").type_text("site\nA\nB\nC")
    wait(1s)
    power_loss()

    saved = saved_checkpoint() else panic("it's whole")
    expect saved.position == 9 and saved.seen.size == 10 and saved.counts.filed == 2
    expect saved.files["sites/B.csv"].size == 7 and read_file("out/sites/B.csv") == "site\nB\n"
  })
}

test "rejects alone bring on a checkpoint" with scenarios {
  with_tool(() => {
    start_command("- out --checkpoint-bytes 40").type_text("site\n/\n/\n")
    wait(1s)
    power_loss()

    saved = saved_checkpoint() else panic("it's whole")
    expect saved.counts.rejected == 2
  })
}

// Leaves a checkpoint after line 2, with more lines seen. Then it adds what a killed run might
// have written since: a torn record, a torn reject and a new site's file.
fn interrupt() {
  run = start_command("- out --checkpoint-bytes 1")
  run.type_text(export[..export.find_bytes("4,A") else panic("it's in the export")])
  wait(1s)
  run.signal(:kill)
  _ = run.wait_for_exit(1m)

  for path in ["out/sites/A.csv", "out/rejects.csv", "out/sites/C.csv"] {
    write_file(path, "{read_file(path) else ""}torn")
  }
}

test "a second run cuts the files back and carries on" with scenarios {
  with_tool(() => {
    interrupt()
    expect run_command(each("in out", "- out"), input: export)
      == CommandResult { ..success, stderr: "ringsplit: resuming after line 2\n" }
    expect split_files() == finished_files
  })
}

test "running it again after the end changes nothing" with scenarios {
  with_tool(() => {
    expect run_command("in out") == success
    before = all_files()
    expect run_command("in out").stdout == success.stdout
    expect all_files() == before
  })
}

const changed = "won't resume: this isn't the export that the output folder was made from"

test "a change to any byte that was seen is refused" with scenarios {
  with_tool(() => {
    interrupt()
    for at in 0..(export.find_bytes("4,A") else panic("it's in the export")) {
      expect_refusal("- out", "{export[..at]}#{export[at + 1..]}", changed)
      expect_refusal("- out", export[..at], changed)
    }
  })
}

test "a short, missing or linked file is refused" with scenarios {
  with_tool(() => {
    interrupt()
    write_file("out/rejects.csv", "line")
    expect_refusal(
      "in out",
      "",
      "won't resume: rejects.csv has 4 bytes, and had 19 at the checkpoint",
    )

    write_file("out/rejects.csv", "line,reason,record\ntorn")
    write_file("out/sites/A.csv", "ring,site,note\n1,A,x")
    expect_refusal(
      "in out",
      "",
      "won't resume: sites/A.csv has 20 bytes, and had 21 at the checkpoint",
    )

    missing = "won't resume: sites/A.csv is missing, or isn't a regular file"
    remove_file("out/sites/A.csv")
    expect_refusal("in out", "", missing)

    main_host().run_function(() => file_details.make_symlink("../../in", "out/sites/A.csv"))
    expect_refusal("in out", "", missing)
  })
}

test "a site file that was edited is refused until it's put back" with scenarios {
  with_tool(() => {
    write_file("in", four_records)
    expect run_command("in out").exit_code == 0
    right = read_file("out/sites/S123.csv") else panic("it has been written")
    for ring in ["R100", "R7"] {
      write_file("out/sites/S123.csv", right.replace("R1", ring))
      expect_refusal("in out", "", "won't resume: sites/S123.csv has been changed")
    }

    write_file("out/sites/S123.csv", "{right}R9,S1")
    expect_refusal(
      "in out --expect-records 4",
      "",
      "won't resume: sites/S123.csv has grown since the split finished",
    )

    write_file("out/sites/S123.csv", right)
    expect run_command("in out --expect-records 4").stdout == "3 records filed, 1 rejected\n"
    expect read_file("out/sites/S123.csv") == right
  })
}

test "a resume is refused just if an edit reaches what the checkpoint covers, or has finished" (
  change: Edit,
  is_finished: Bool,
  is_pipe: Bool,
) with scenarios {
  with_tool(() => {
    if is_finished { expect run_command("in out") == success } else { interrupt() }
    (path, right) = change.apply(split_files())
    edited = read_file_bytes(path) else panic("it has been written")

    command = if is_pipe { "- out" } else { "in out" }
    is_allowed = if is_finished {
      edited == right.bytes
    } else {
      edited.starts_with(right.trim_suffix("torn"))
    }

    if not is_allowed {
      expect_file_refused(command, export, path)
      write_file(path, right)
    }

    expect run_command(command, input: export).stdout == success.stdout
    expect split_files() == finished_files
  })
}

test "an edit anywhere in a long file is noticed" with scenarios {
  with_tool(() => {
    text = "site,note\n" + "A,{"x".repeat(97)}\n".repeat(3000)
    write_file("in", text)
    expect run_command("in out --checkpoint-bytes 70000").exit_code == 0
    expect run_command("in out").exit_code == 0

    at = each(0, text.size / 2, text.size - 1)
    write_file("out/sites/A.csv", "{text[..at]}#{text[at + 1..]}")
    expect_refusal("in out", "", "won't resume: sites/A.csv has been changed")
  })
}

test "an edit during a run is noticed by the next" with scenarios {
  with_tool(() => {
    run = start_command("- out --checkpoint-bytes 1")
    run.type_text("site\nA\n")
    wait(1s)
    write_file("out/sites/A.csv", "site\n#\n")
    run.type_text("A\n")
    run.close_input()
    _ = run.wait_for_exit(1m)
    expect_refusal("- out", "site\nA\nA\n", "won't resume: sites/A.csv has been changed")
  })
}

test "a damaged checkpoint or another site column is refused" with scenarios {
  with_tool(() => {
    interrupt()
    expect_refusal(
      "in out --site-column ring",
      "",
      "won't resume: the output folder was made with another site column",
    )
    write_file("out/checkpoint", "not a checkpoint")
    expect_refusal("in out", "", "won't resume: the checkpoint is damaged")
  })
}

// The version before CRCs saved this, for the example in README.md.
test "a folder from before CRCs is refused" with scenarios {
  saved = codec.from_hex(
    "80fc622c43ae029787e8302f72618b2f96c8a145dd7ae24a72696e672c736974650a8214b9fcfa1fed6ac656"
      + "80fb41d7182b018214b9fcfa1fed6ac65680fb41d7182b664b72656a656374732e63737618304e7369746573"
      + "2f464149522e637376181a4f73697465732f535055524e2e63737613182b838207389ed8c7030105"
  ) else panic("it's hex")
  with_tool(() => {
    write_file("out/checkpoint", saved)
    write_file("out/sites/FAIR.csv", "ring,site\nR1,FAIR\nR4,FAIR\ntorn")
    expect_refusal(
      "- out",
      "ring,site\nR1,FAIR\nR2,SPURN\nR3,../x\nR4,FAIR\n",
      "won't resume: an earlier version began this split, so use a new folder",
    )
  })
}

test "a rollback spares the export, and files that can't be a site's" with scenarios {
  with_tool(() => {
    interrupt()
    write_file("out/sites/export.csv", export)
    expect_refusal("out/sites/export.csv out", "", "the export can't be among the site files")

    write_file("out/sites/notes.txt", "mine")
    expect run_command("in out").exit_code == 0
    expect read_file("out/sites/notes.txt") == "mine"
  })
}

test "the rejects file is checked as a site's file is" with scenarios {
  with_tool(() => {
    interrupt()
    expect_refusal("out/rejects.csv out", "", "the export can't be among the site files")

    remove_file("out/rejects.csv")
    main_host().run_function(() => file_details.make_symlink("../in", "out/rejects.csv"))
    expect_refusal("in out", "", "won't resume: rejects.csv is missing, or isn't a regular file")
  })
}

test "a checkpoint that can't be read isn't taken for none" with scenarios {
  with_tool(() => {
    interrupt()
    remove_file("out/checkpoint")
    write_file("out/checkpoint/inside", "")
    before = all_files()
    expect run_command("in out")
      == failure(3, "\"out/checkpoint\": it's a folder; put that right and run it again")
    expect all_files() == before
  })
}

const long_export: Text = "site\n" + "A\nB\n".repeat(25_000)

// Fills the disk after a few checkpoints, before the run has come to the file's end.
fn interrupt_file_run() {
  write_file("in", long_export)
  main_host().edit_disk(disk => disk.free_bytes = 2000)
  expect run_command("in out --checkpoint-bytes 500").exit_code == 3
  main_host().edit_disk(disk => disk.free_bytes = 1_000_000)
  saved = saved_checkpoint() else panic("it's whole")
  expect saved.counts.filed > 0 and saved.seen.size < long_export.size - 10
}

test "a file is refused even if it has changed only past the checkpoint" with scenarios {
  with_tool(() => {
    interrupt_file_run()
    shorter = long_export[..long_export.size - 2]
    write_file("in", each(shorter, "{shorter}C\n", "{long_export}C\n"))
    expect_refusal("in out", "", changed)
  })
}

test "a file that takes over from a pipe is remembered in full" with scenarios {
  with_tool(() => {
    expect run_command("- out", input: "site\nA\nB").exit_code == 0  // It's cut mid-line.

    // With the larger spacing, the disk fills before the first batch has been written.
    write_file("in", long_export)
    main_host().edit_disk(disk => disk.free_bytes = 2000)
    expect run_command("in out --checkpoint-bytes {each(500, 1_000_000)}").exit_code == 3
    main_host().edit_disk(disk => disk.free_bytes = 1_000_000)

    shorter = long_export[..long_export.size - 2]
    for other in [shorter, "{shorter}C\n", "{long_export}C\n"] {
      write_file("in", other)
      expect_refusal("in out", "", changed)
    }

    write_file("in", long_export)
    expect run_command("in out").stdout == "50,000 records filed, 0 rejected\n"
    expect read_file("out/sites/B.csv") == "site\n" + "B\n".repeat(25_000)
  })
}

test "a pipe that falls short of the first run's file doesn't pass for finished" with scenarios {
  with_tool(() => {
    interrupt_file_run()
    short_run = run_command("- out", input: long_export[..long_export.size - 2])
    expect short_run.exit_code == 1 and short_run.stderr.contains("the export ended early")

    expect run_command("- out", input: long_export).stdout == "50,000 records filed, 0 rejected\n"
    expect read_file("out/sites/B.csv") == "site\n" + "B\n".repeat(25_000)
  })
}

test "the right export still resumes after a pipe with a newer one was refused" with scenarios {
  with_tool(() => {
    interrupt_file_run()
    newer = long_export + "C\n".repeat(25_000)
    expect run_command("- out --checkpoint-bytes 20000", input: newer).exit_code == 1

    expect run_command("in out").stdout == "50,000 records filed, 0 rejected\n"
    expect read_file("out/sites/C.csv") is none
  })
}

test "however a pipe differs from the first run's file, its refusal costs no work" with scenarios {
  with_tool(() => {
    interrupt_file_run()
    before = read_file_bytes("out/checkpoint")
    at = each(10_001, 70_001, long_export.size - 2)
    rest = long_export[at + 2..]
    other = long_export[..at] + each("C\n{rest}", rest, "A\nC\n{rest}", "", "C")
    spacing = each(20_000, 1_000_000)
    expect run_command("- out --checkpoint-bytes {spacing}", input: other).exit_code == 1
    expect read_file_bytes("out/checkpoint") == before

    expect run_command("- out", input: long_export).exit_code == 0
    expect split_files() == [
      ("out/rejects.csv", "line,reason,record\n"),
      ("out/sites/A.csv", "site\n" + "A\n".repeat(25_000)),
      ("out/sites/B.csv", "site\n" + "B\n".repeat(25_000)),
    ]
  })
}

test "a file that's edited during a run can be put back, and split" with scenarios {
  with_tool(() => {
    write_file("in", long_export)
    run = start_command("in out --checkpoint-bytes 5000")
    while read_file("out/sites/A.csv") is none { wait(1ms) }
    main_host().run_function(() => io.open_to_write("in").write_at(90_001, "C"))
    expect run.wait_for_exit(1m) == 1

    write_file("in", long_export)
    expect run_command("in out").stdout == "50,000 records filed, 0 rejected\n"
    expect read_file("out/sites/C.csv") is none
  })
}

test "a finished export can't be added to" with scenarios {
  with_tool(() => {
    expect run_command(each("in out", "- out"), input: export) == success
    write_file("in", "{export}7,D,x\n")
    expect_refusal(each("in out", "- out"), "{export}7,D,x\n", changed)
  })
}

test "a pipe that was cut in the middle of a line can be fed again in full" with scenarios {
  with_tool(() => {
    size = each("ring,site,note\n".size..export.size)
    if export[size - 1] == '\n' { return }  // That can't be told from a shorter export.
    cut_run = run_command("- out", input: export[..size])
    expect cut_run.exit_code == 0 and cut_run.stderr.contains("the last line has no ending")

    expect run_command("- out", input: export).stdout == success.stdout
    expect split_files() == finished_files
  })
}

const four_records = "ring,site,note\nR1,S123,\nR2,S123,\"net 3,\nwet\"\nR3,,\nR4,S9,\n"

test "a cut pipe doesn't pass for the records that were expected" with scenarios {
  with_tool(() => {
    expect run_command("- out --expect-records 4", input: "ring,site,note\nR1,S123,\n")
      == failure(2, "wrong number of records: expected 4, found 1")

    cut_run =
      run_command("- out --expect-records 4", input: "ring,site,note\nR1,S123,\nR2,S123,\"net 3,\n")
    expect cut_run.exit_code == 2 and cut_run.stdout == ""
    expect cut_run.stderr.contains("expected 4, found 2")

    write_file("in", four_records)
    expect run_command("in out --expect-records 4").stdout == "3 records filed, 1 rejected\n"
    expect read_file("out/sites/S123.csv") == "ring,site,note\nR1,S123,\nR2,S123,\"net 3,\nwet\"\n"

    wrong_run = run_command("in out --expect-records 3")
    expect wrong_run.exit_code == 2 and wrong_run.stdout == ""
    expect wrong_run.stderr.contains("expected 3, found 4")
  })
}

test "wherever a counted pipe is cut, the full export finishes the same folder" with scenarios {
  with_tool(() => {
    // A cut in the last record leaves the count right.
    size = each(0..=(export.find_bytes("6,C") else panic("it's in the export")))
    options = "--expect-records 6 --checkpoint-bytes {each(1, 1000)}"
    cut_run = run_command("- out {options}", input: export[..size])
    expect cut_run.exit_code == 2 and cut_run.stdout == ""
    expect cut_run.stderr.contains(if export[..size].has('\n') { "expected 6" } else { "header" })

    expect run_command("{each("in", "-")} out {options}", input: export).stdout == success.stdout
    expect split_files() == finished_files
  })
}

test "a counted pipe that's cut shorter than the last is refused, and costs no work"
    with scenarios {
  with_tool(() => {
    command = "- out --expect-records 6"
    expect run_command(command, input: export[..50]).exit_code == 2
    expect_refusal(command, export[..21], changed)
    expect run_command(command, input: export).stdout == success.stdout
    expect split_files() == finished_files
  })
}

type Excess = Int where -2 <= it <= 2

test "a run succeeds just if its own count is right, whatever earlier runs expected" (
  records: List<Bool>,
  has_last_ending: Bool,
  runs: List<(Bool, Excess?)>,
) with scenarios {
  lines = "site\n" + records.map(is_safe => if is_safe { "A\n" } else { "/\n" }).join("")
  text = if has_last_ending or records.is_empty() { lines[..] } else { lines.trim_end() }
  with_tool(() => {
    write_file("in", text)
    expect run_command("in plain").exit_code == 0
    var is_finished = false
    for (is_pipe, excess) in runs.first_items(4) {
      count = max(records.size + (excess else 0), 0)
      option = if excess is none { "" } else { " --expect-records {count}" }
      run = run_command("{if is_pipe { "-" } else { "in" }} out{option}", input: text)
      if count == records.size {
        expect run.exit_code == 0
        is_finished = true
      } else {
        expect run.exit_code == 2 and run.stdout == ""
        expect run.stderr.contains("expected {count}, found {records.size}\n")
      }

      // A wrong count doesn't spoil a folder that had finished.
      if is_finished {
        for path in ["rejects.csv", "sites/A.csv"] {
          expect read_file("out/{path}") == read_file("plain/{path}")
        }
      }
    }
  })
}

test "a change still outranks a wrong count, once the whole export is known" with scenarios {
  with_tool(() => {
    (first, exit_code) = each(("- out --expect-records 6", 0), ("in out --expect-records 7", 2))
    expect run_command(first, input: export).exit_code == exit_code
    other = each("{export}7,D,x\n", export.replace("6,C,z\n", ""))
    write_file("in", other)
    expect_refusal("{each("in", "-")} out --expect-records {each(5, 6, 7)}", other, changed)
  })
}

test "a counted pipe that falls short of the first run's file is a change" with scenarios {
  with_tool(() => {
    interrupt_file_run()
    short = long_export[..long_export.size - 2]
    expect run_command("- out --expect-records {each(49_999, 50_000)}", input: short).exit_code == 1
  })
}

test "a last record with no ending lands once, however often it's fed" with scenarios {
  with_tool(() => {
    write_file("in", "site\nA\nA")
    for command in [each("in out", "- out"), each("in out", "- out")] {
      expect run_command(command, input: "site\nA\nA").stdout == "2 records filed, 0 rejected\n"
      expect read_file("out/sites/A.csv") == "site\nA\nA"
    }
  })
}

test "a file that's shortened during a run isn't padded" with scenarios {
  with_tool(() => {
    run = start_command("- out --checkpoint-bytes 1")
    run.type_text("site\nA\n")
    wait(1s)
    write_file("out/sites/A.csv", "site")
    run.type_text("A\n")
    expect run.wait_for_exit(1m) == 3
    expect read_file("out/sites/A.csv") == "site"
  })
}

test "a file that's added to during a run isn't written over" with scenarios {
  with_tool(() => {
    run = start_command("- out --checkpoint-bytes 1")
    run.type_text("site\nA\n")
    wait(1s)
    write_file("out/sites/A.csv", "site\nA\nsomeone else's\n")
    run.type_text("A\n")
    expect run.wait_for_exit(1m) == 3
    expect read_file("out/sites/A.csv") == "site\nA\nsomeone else's\n"
  })
}

test "a file that's lost after its last record doesn't pass for finished" with scenarios {
  with_tool(() => {
    run = start_command("- out --checkpoint-bytes 1")
    run.type_text("site\nA\n")
    wait(1s)
    remove_file("out/sites/A.csv")
    run.type_text("B\n")
    run.close_input()
    expect run.wait_for_exit(1m) == 3
  })
}

test "no run succeeds once a file's size has been changed under it" with scenarios {
  with_tool(() => {
    run = start_command("- out --checkpoint-bytes 1")
    run.type_text("site\nA\nB\n/\n")
    wait(1s)
    path = each("out/sites/A.csv", "out/sites/B.csv", "out/rejects.csv")
    had = read_file(path) else panic("it has been written")
    remove_file(path)
    left: Text? = each(none, "", had[..had.size - 1], "{had}x")
    if left is some(contents) { write_file(path, contents) }

    run.type_text(each("", "A\n", "C\n", "A", "C"))
    run.close_input()
    expect run.wait_for_exit(1m) == 3
    expect run.stderr().contains(path) and not run.stderr().contains("no ending")
  })
}

test "two sites never share a file on a disk that ignores case" with scenarios {
  with_tool(() => {
    main_host().edit_disk(disk => disk.ignores_case = true)
    expect run_command("- out", input: "site\nab\nAB\n").exit_code == 3
    expect read_file("out/sites/ab.csv") == "site\nab\n"
  })
}

test "a link that's planted in a new site's place isn't followed" with scenarios {
  with_tool(() => {
    interrupt()
    write_file("out/precious", "mine")
    main_host().run_function(() => file_details.make_symlink("../precious", "out/sites/B.csv"))
    expect run_command("in out").exit_code == 3
    expect read_file("out/precious") == "mine"
  })
}
