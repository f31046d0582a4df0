// These tests run the real main on a simulated machine.
import server/scenarios {
  CommandResult, power_loss, read_file, read_file_bytes, run_command, start_command, wait,
  write_file,
}
import ./helpers { all_files, export, failure, finished_files, split_files, success }

fn with_tool(scene: fn()) {
  scenarios.run(main, autostart: false, files: [("in", export)], scene)
}

test "splits a file or a pipe" with scenarios {
  with_tool(() => {
    expect run_command(each("in out", "- out"), input: export) == success
    expect split_files() == finished_files
  })
}

test "the site column can have another name" with scenarios {
  with_tool(() => {
    expect run_command("- out --site-column place", input: "site,place\nA,B\n").exit_code == 0
    expect read_file("out/sites/B.csv") == "site,place\nA,B\n"
  })
}

test "an export with no records leaves only an empty rejects file" with scenarios {
  with_tool(() => {
    expect run_command("- out", input: "site\n")
      == CommandResult { stdout: "0 records filed, 0 rejected\n" }
    expect split_files() == [("out/rejects.csv", "line,reason,record\n")]
  })
}

test "an export that can't be used writes nothing" with scenarios {
  with_tool(() => {
    before = all_files()
    expect run_command("nowhere out")
      == failure(2, "can't read the export: \"nowhere\": no such file or folder")
    expect run_command("- out") == failure(2, "the export has no complete header line")
    expect run_command("- out", input: "a,b\n")
      == failure(2, "the header has no column named \"site\"")
    expect all_files() == before
  })
}

test "someone else's files are left alone" with scenarios {
  with_tool(() => {
    write_file(each("out/rejects.csv", "out/sites/A.csv"), "precious")
    before = all_files()
    expect run_command("in out").exit_code == 1
    expect all_files() == before
  })
}

test "a second run is kept out while the first is going" with scenarios {
  with_tool(() => {
    first = start_command("- out")
    wait(1s)
    expect run_command("in out") == failure(1, "another run is using the output folder")

    first.type_text(export)
    first.close_input()
    expect first.wait_for_exit(1m) == 0
    expect split_files() == finished_files
  })
}

test "the files don't depend on how often checkpoints are saved" with scenarios {
  with_tool(() => {
    expect run_command("in out --checkpoint-bytes {each(1, 20, 50)}") == success
    expect split_files() == finished_files
  })
}

test "a checkpoint, and the records that it covers, survive a power cut" with scenarios {
  with_tool(() => {
    start_command("- out --checkpoint-bytes 1").type_text("site\nA\nB\nC")
    wait(1s)
    power_loss()

    saved = checkpoint.decode(read_file_bytes("out/checkpoint") else []) else panic("it's whole")
    expect saved.position == 9 and saved.seen.size == 10 and saved.counts.filed == 2
    expect saved.sizes["sites/B.csv"] == 7 and read_file("out/sites/B.csv") == "site\nB\n"
  })
}
