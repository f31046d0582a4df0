// These tests run the real main while its output files are changed, or others are in their way.
import file_details
import server/scenarios {
  main_host, read_file, remove_file, run_command, start_command, wait, write_file,
}
import ./helpers { expect_refusal, interrupt, with_tool }

test "an edit during a run is noticed by the next" with scenarios {
  with_tool(() => {
    run = start_command("- out --checkpoint-bytes 1")
    run.type_text("site\nA\n")
    wait(1s)
    write_file("out/sites/A.csv", "site\n#\n")
    run.type_text("A\n")
    run.close_input()
    _ = run.wait_for_exit(1m)
    expect_refusal("- out", "site\nA\nA\n", "won't resume: sites/A.csv has been changed")
  })
}

test "a file that's shortened during a run isn't padded" with scenarios {
  with_tool(() => {
    run = start_command("- out --checkpoint-bytes 1")
    run.type_text("site\nA\n")
    wait(1s)
    write_file("out/sites/A.csv", "site")
    run.type_text("A\n")
    expect run.wait_for_exit(1m) == 3
    expect read_file("out/sites/A.csv") == "site"
  })
}

test "a file that's added to during a run isn't written over" with scenarios {
  with_tool(() => {
    run = start_command("- out --checkpoint-bytes 1")
    run.type_text("site\nA\n")
    wait(1s)
    write_file("out/sites/A.csv", "site\nA\nsomeone else's\n")
    run.type_text("A\n")
    expect run.wait_for_exit(1m) == 3
    expect read_file("out/sites/A.csv") == "site\nA\nsomeone else's\n"
  })
}

test "a file that's lost after its last record doesn't pass for finished" with scenarios {
  with_tool(() => {
    run = start_command("- out --checkpoint-bytes 1")
    run.type_text("site\nA\n")
    wait(1s)
    remove_file("out/sites/A.csv")
    run.type_text("B\n")
    run.close_input()
    expect run.wait_for_exit(1m) == 3
  })
}

test "no run succeeds once a file's size has been changed under it" with scenarios {
  with_tool(() => {
    run = start_command("- out --checkpoint-bytes 1")
    run.type_text("site\nA\nB\n/\n")
    wait(1s)
    path = each("out/sites/A.csv", "out/sites/B.csv", "out/rejects.csv")
    had = read_file(path) else panic("it has been written")
    remove_file(path)
    left: Text? = each(none, "", had[..had.size - 1], "{had}x")
    if left is some(contents) { write_file(path, contents) }

    run.type_text(each("", "A\n", "C\n", "A", "C"))
    run.close_input()
    expect run.wait_for_exit(1m) == 3
    expect run.stderr().contains(path) and not run.stderr().contains("no ending")
  })
}

test "two sites never share a file on a disk that ignores case" with scenarios {
  with_tool(() => {
    main_host().edit_disk(disk => disk.ignores_case = true)
    expect run_command("- out", input: "site\nab\nAB\n").exit_code == 3
    expect read_file("out/sites/ab.csv") == "site\nab\n"
  })
}

test "a link that's planted in a new site's place isn't followed" with scenarios {
  with_tool(() => {
    interrupt()
    write_file("out/precious", "mine")
    main_host().run_function(() => file_details.make_symlink("../precious", "out/sites/B.csv"))
    expect run_command("in out").exit_code == 3
    expect read_file("out/precious") == "mine"
  })
}
