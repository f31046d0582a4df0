// These tests run the real main again on a folder, whose files may have been changed since.
import codec
import file_details
import server/scenarios {
  CommandResult, main_host, read_file, read_file_bytes, remove_file, run_command, write_file,
}
import ./helpers {
  Edit, all_files, expect_file_refused, expect_refusal, export, failure, finished_files,
  four_records, interrupt, split_files, success, with_tool,
}

test "a second run cuts the files back and carries on" with scenarios {
  with_tool(() => {
    interrupt()
    expect run_command(each("in out", "- out"), input: export)
      == CommandResult { ..success, stderr: "ringsplit: resuming after line 2\n" }
    expect split_files() == finished_files
  })
}

test "running it again after the end changes nothing" with scenarios {
  with_tool(() => {
    expect run_command("in out") == success
    before = all_files()
    expect run_command("in out").stdout == success.stdout
    expect all_files() == before
  })
}

test "a short, missing or linked file is refused" with scenarios {
  with_tool(() => {
    interrupt()
    write_file("out/rejects.csv", "line")
    expect_refusal(
      "in out",
      "",
      "won't resume: rejects.csv has 4 bytes, and had 19 at the checkpoint",
    )

    write_file("out/rejects.csv", "line,reason,record\ntorn")
    write_file("out/sites/A.csv", "ring,site,note\n1,A,x")
    expect_refusal(
      "in out",
      "",
      "won't resume: sites/A.csv has 20 bytes, and had 21 at the checkpoint",
    )

    missing = "won't resume: sites/A.csv is missing, or isn't a regular file"
    remove_file("out/sites/A.csv")
    expect_refusal("in out", "", missing)

    main_host().run_function(() => file_details.make_symlink("../../in", "out/sites/A.csv"))
    expect_refusal("in out", "", missing)
  })
}

test "a site file that was edited is refused until it's put back" with scenarios {
  with_tool(() => {
    write_file("in", four_records)
    expect run_command("in out").exit_code == 0
    right = read_file("out/sites/S123.csv") else panic("it has been written")
    for ring in ["R100", "R7"] {
      write_file("out/sites/S123.csv", right.replace("R1", ring))
      expect_refusal("in out", "", "won't resume: sites/S123.csv has been changed")
    }

    write_file("out/sites/S123.csv", "{right}R9,S1")
    expect_refusal(
      "in out --expect-records 4",
      "",
      "won't resume: sites/S123.csv has grown since the split finished",
    )

    write_file("out/sites/S123.csv", right)
    expect run_command("in out --expect-records 4").stdout == "3 records filed, 1 rejected\n"
    expect read_file("out/sites/S123.csv") == right
  })
}

test "a resume is refused just if an edit reaches what the checkpoint covers, or has finished" (
  change: Edit,
  is_finished: Bool,
  is_pipe: Bool,
) with scenarios {
  with_tool(() => {
    if is_finished { expect run_command("in out") == success } else { interrupt() }
    (path, right) = change.apply(split_files())
    edited = read_file_bytes(path) else panic("it has been written")

    command = if is_pipe { "- out" } else { "in out" }
    is_allowed = if is_finished {
      edited == right.bytes
    } else {
      edited.starts_with(right.trim_suffix("torn"))
    }

    if not is_allowed {
      expect_file_refused(command, export, path)
      write_file(path, right)
    }

    expect run_command(command, input: export).stdout == success.stdout
    expect split_files() == finished_files
  })
}

test "an edit anywhere in a long file is noticed" with scenarios {
  with_tool(() => {
    text = "site,note\n" + "A,{"x".repeat(97)}\n".repeat(3000)
    write_file("in", text)
    expect run_command("in out --checkpoint-bytes 70000").exit_code == 0
    expect run_command("in out").exit_code == 0

    at = each(0, text.size / 2, text.size - 1)
    write_file("out/sites/A.csv", "{text[..at]}#{text[at + 1..]}")
    expect_refusal("in out", "", "won't resume: sites/A.csv has been changed")
  })
}

test "a damaged checkpoint or another site column is refused" with scenarios {
  with_tool(() => {
    interrupt()
    expect_refusal(
      "in out --site-column ring",
      "",
      "won't resume: the output folder was made with another site column",
    )
    write_file("out/checkpoint", "not a checkpoint")
    expect_refusal("in out", "", "won't resume: the checkpoint is damaged")
  })
}

// The version before CRCs saved this, for the example in README.md.
test "a folder from before CRCs is refused" with scenarios {
  saved = codec.from_hex(
    "80fc622c43ae029787e8302f72618b2f96c8a145dd7ae24a72696e672c736974650a8214b9fcfa1fed6ac656"
      + "80fb41d7182b018214b9fcfa1fed6ac65680fb41d7182b664b72656a656374732e63737618304e7369746573"
      + "2f464149522e637376181a4f73697465732f535055524e2e63737613182b838207389ed8c7030105"
  ) else panic("it's hex")
  with_tool(() => {
    write_file("out/checkpoint", saved)
    write_file("out/sites/FAIR.csv", "ring,site\nR1,FAIR\nR4,FAIR\ntorn")
    expect_refusal(
      "- out",
      "ring,site\nR1,FAIR\nR2,SPURN\nR3,../x\nR4,FAIR\n",
      "won't resume: an earlier version began this split, so use a new folder",
    )
  })
}

test "a rollback spares the export, and files that can't be a site's" with scenarios {
  with_tool(() => {
    interrupt()
    write_file("out/sites/export.csv", export)
    expect_refusal("out/sites/export.csv out", "", "the export can't be among the site files")

    write_file("out/sites/notes.txt", "mine")
    expect run_command("in out").exit_code == 0
    expect read_file("out/sites/notes.txt") == "mine"
  })
}

test "the rejects file is checked as a site's file is" with scenarios {
  with_tool(() => {
    interrupt()
    expect_refusal("out/rejects.csv out", "", "the export can't be among the site files")

    remove_file("out/rejects.csv")
    main_host().run_function(() => file_details.make_symlink("../in", "out/rejects.csv"))
    expect_refusal("in out", "", "won't resume: rejects.csv is missing, or isn't a regular file")
  })
}

test "a checkpoint that can't be read isn't taken for none" with scenarios {
  with_tool(() => {
    interrupt()
    remove_file("out/checkpoint")
    write_file("out/checkpoint/inside", "")
    before = all_files()
    expect run_command("in out")
      == failure(3, "\"out/checkpoint\": it's a folder; put that right and run it again")
    expect all_files() == before
  })
}
