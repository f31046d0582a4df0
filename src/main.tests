// These tests run the real main on a simulated machine: its command line, and a plain split.
import server/scenarios { CommandResult, read_file, run_command, start_command, wait, write_file }
import ./helpers {
  all_files, expect_refusal, export, failure, finished_files, split_files, success, with_tool,
}

test "splits a file or a pipe" with scenarios {
  with_tool(() => {
    expect run_command(each("in out", "- out"), input: export) == success
    expect split_files() == finished_files
  })
}

test "a row that doesn't fit the header is rejected" with scenarios {
  with_tool(() => {
    header = "ring,species,site,age\n"
    write_file(
      "in",
      header
        + "R1,Robin,FAIR,4\nR2,Tit,Blue,FAIR,4\nR3,FAIR,4\nR4,\"Gull, Herring\",FAIR,3\n"
        + "ring,species,site,age\r\nR5,Wren,FAIR,2,\nR6,Wren\nR7,Tit,Great Tit,SPURN,1\n",
    )
    expect run_command("in out") == CommandResult { stdout: "2 records filed, 6 rejected\n" }

    rejects = """
      line,reason,record
      3,wrong number of cells,"R2,Tit,Blue,FAIR,4"
      4,wrong number of cells,"R3,FAIR,4"
      6,repeated header,"ring,species,site,age"
      7,wrong number of cells,"R5,Wren,FAIR,2,"
      8,missing site code,"R6,Wren"
      9,wrong number of cells,"R7,Tit,Great Tit,SPURN,1"

      """
    expect split_files() == [
      ("out/rejects.csv", rejects),
      ("out/sites/FAIR.csv", header + "R1,Robin,FAIR,4\nR4,\"Gull, Herring\",FAIR,3\n"),
    ]
  })
}

test "the site column can have another name" with scenarios {
  with_tool(() => {
    expect run_command("- out --site-column place", input: "site,place\nA,B\n").exit_code == 0
    expect read_file("out/sites/B.csv") == "site,place\nA,B\n"
  })
}

test "a folder that was split by another column isn't resumed by the default one" with scenarios {
  with_tool(() => {
    write_file("in", "ring,site, Place \nR1,X,FAIR\nR2,X,\nR3,Y,FAIR\nR4,,SPURN\nR5,,SPURN\n")
    expect run_command("in out --site-column place --checkpoint-bytes 1")
      == CommandResult { stdout: "4 records filed, 1 rejected\n" }
    expect_refusal(
      "in out",
      "",
      "won't resume: the output folder was made with another site column",
    )
  })
}

test "a split resumes whichever column has the site" with scenarios {
  with_tool(() => {
    column = each("a", "b", "c", "d")
    input = "a,b,c,d\nA,B,C,D\n"
    for _ in 0..2 {
      expect run_command("- out --site-column {column}", input: input).exit_code == 0
      expect read_file("out/sites/{column.upper_ascii()}.csv") == input
    }

    for other in ["a", "b", "c", "d"].filter(name => name != column) {
      expect_refusal(
        "- out --site-column {other}",
        input,
        "won't resume: the output folder was made with another site column",
      )
    }
  })
}

test "a wrong command line exits with 2, and writes nothing" with scenarios {
  with_tool(() => {
    before = all_files()
    command = each(
      "in",
      "in out --checkpoint-bytes 0",
      "in out --max-open-files 11",
      "in out --max-open-files 12",
      "in out --x",
      "in out --expect-records -1",
      "in out --expect-records 1.5",
    )
    expect run_command(command).exit_code == 2
    expect all_files() == before
  })
}

test "an export with no records leaves only an empty rejects file" with scenarios {
  with_tool(() => {
    expect run_command("- out", input: "site\n")
      == CommandResult { stdout: "0 records filed, 0 rejected\n" }
    expect split_files() == [("out/rejects.csv", "line,reason,record\n")]
  })
}

test "an export that can't be used writes nothing" with scenarios {
  with_tool(() => {
    before = all_files()
    expect run_command("nowhere out")
      == failure(2, "can't read the export: \"nowhere\": no such file or folder")
    expect run_command("- out") == failure(2, "the export has no complete header line")
    expect run_command("- out", input: "a,b\n")
      == failure(2, "the header has no column named \"site\"")
    expect all_files() == before
  })
}

test "an export whose lines end in CR isn't taken for one long header" with scenarios {
  with_tool(() => {
    before = all_files()
    expect run_command("- out", input: "ring,site,note\r1,A,x\r2,B,y\r\n").exit_code == 2
    expect all_files() == before
  })
}

test "someone else's files are left alone" with scenarios {
  with_tool(() => {
    write_file(each("out/rejects.csv", "out/sites/A.csv"), "precious")
    before = all_files()
    expect run_command("in out").exit_code == 1
    expect all_files() == before
  })
}

test "a second run is kept out while the first is going" with scenarios {
  with_tool(() => {
    first = start_command("- out")
    wait(1s)
    expect run_command("in out") == failure(1, "another run is using the output folder")

    first.type_text(export)
    first.close_input()
    expect first.wait_for_exit(1m) == 0
    expect split_files() == finished_files
  })
}
