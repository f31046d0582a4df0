// These tests run the real main on a folder that has finished.
import server/scenarios { read_file, remove_file, run_command, write_file }
import ./main as program
import ./helpers { all_files, expect_refusal, export, finished_files, split_files, success }

fn with_tool(scene: fn()) {
  scenarios.run(program.main, autostart: false, files: [("in", export)], scene)
}

fn add_to(path: Str, text: Str) { write_file(path, "{read_file(path) else ""}{text}") }

test "a file or a record that was added is refused until it's taken away" with scenarios {
  with_tool(() => {
    expect run_command("in out") == success
    right = read_file("out/sites/A.csv") else panic("it has been written")
    write_file("out/sites/A_checked.csv", right)
    add_to("out/sites/A.csv", "9,A,mine\n")
    expect_refusal("in out", "", "won't resume: sites/A.csv has grown since the split finished")

    write_file("out/sites/A.csv", right)
    expect_refusal("in out", "", "won't resume: sites/A_checked.csv isn't one of the split's files")

    remove_file("out/sites/A_checked.csv")
    expect run_command("in out").stdout == success.stdout
    expect split_files() == finished_files
  })
}

test "an export that's piped from among the site files is kept" with scenarios {
  with_tool(() => {
    expect run_command("in out") == success
    write_file("out/sites/export.csv", export)
    expect_refusal("- out", export, "won't resume: sites/export.csv isn't one of the split's files")
  })
}
