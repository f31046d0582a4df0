// These tests run the real main on an export whose last line has no ending.
import server/scenarios { read_file, run_command, write_file }
import ./helpers { export, finished_files, split_files, success, with_tool }

test "a pipe that was cut in the middle of a line can be fed again in full" with scenarios {
  with_tool(() => {
    size = each("ring,site,note\n".size..export.size)
    if export[size - 1] == '\n' { return }  // That can't be told from a shorter export.
    cut_run = run_command("- out", input: export[..size])
    expect cut_run.exit_code == 0 and cut_run.stderr.contains("the last line has no ending")

    expect run_command("- out", input: export).stdout == success.stdout
    expect split_files() == finished_files
  })
}

test "a last record with no ending lands once, however often it's fed" with scenarios {
  with_tool(() => {
    write_file("in", "site\nA\nA")
    for command in [each("in out", "- out"), each("in out", "- out")] {
      expect run_command(command, input: "site\nA\nA").stdout == "2 records filed, 0 rejected\n"
      expect read_file("out/sites/A.csv") == "site\nA\nA"
    }
  })
}
