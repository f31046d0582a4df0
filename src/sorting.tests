// These tests run the real main, and look at the checkpoints that it saves along the way.
import server/scenarios { power_loss, read_file, run_command, start_command, wait }
import ./helpers { finished_files, saved_checkpoint, split_files, success, with_tool }

test "the files don't depend on how often checkpoints are saved" with scenarios {
  with_tool(() => {
    expect run_command("in out --checkpoint-bytes {each(1, 20, 50)}") == success
    expect split_files() == finished_files
  })
}

test "a checkpoint, and the records that it covers, survive a power cut" with scenarios {
  with_tool(() => {
    start_command("- out --checkpoint-bytes 1").type_text("site\nA\nB\nC")
    wait(1s)
    power_loss()

    saved = saved_checkpoint() else panic("it's whole")
    expect saved.position == 9 and saved.seen.size == 10 and saved.counts.filed == 2
    expect saved.files["sites/B.csv"].size == 7 and read_file("out/sites/B.csv") == "site\nB\n"
  })
}

test "rejects alone bring on a checkpoint" with scenarios {
  with_tool(() => {
    start_command("- out --checkpoint-bytes 40").type_text("site\n/\n/\n")
    wait(1s)
    power_loss()

    saved = saved_checkpoint() else panic("it's whole")
    expect saved.counts.rejected == 2
  })
}
