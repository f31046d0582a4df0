// These tests run the real main with --by-name.
import codec
import tasks
import server/scenarios { CommandResult, main_host, read_file, run_command, write_file }
import ./helpers {
  Files, all_files, check_recovery, expect_refusal, failure, split_files, with_tool,
}

const export = "ring,site\nR1,FAIR\nR2,KILN\nR3,spurn\nR4,fair\nR5,BARD\nR6,SPURN\nR7,ZZ9\n"

const scheme = "code,Name,now\nFAIR, Fair Isle ,\nSPURN,\"Spurn, the Point\",\nKILN,Kilnsea,SPURN\n"
  + "BARD,,\nMON,Ynys Môn,\n"

const finished_files: Files = [
  ("out/rejects.csv", "line,reason,record\n8,unknown site code,\"R7,ZZ9\"\n"),
  ("out/sites/BARD.csv", "ring,site\nR5,BARD\n"),
  ("out/sites/Fair Isle.csv", "ring,site\nR1,FAIR\nR4,fair\n"),
  ("out/sites/Spurn, the Point.csv", "ring,site\nR2,KILN\nR3,spurn\nR6,SPURN\n"),
  ("out/sites/Ynys Môn.csv", "ring,site\n"),
  ("out/summary.csv", "site,records,bytes\nBARD,1,18\nFAIR,2,26\nMON,0,10\nSPURN,3,36\n"),
  ("out/unknown.csv", "code,records,first_line\nZZ9,1,8\n"),
]

const totals = "6 records filed, 1 rejected\n4 sites, 1 with no records, 1 unknown code\n"
const by_code = "in out --register reg"
const from_file = "in out --register reg --by-name"
const from_pipe = "- out --register reg --by-name"
const renamed = "won't resume: the register's names have changed, or --by-name was added or dropped"

// A pipe that ends here leaves Spurn's file, which the checkpoint doesn't have.
const cut_export = "ring,site\nR1,FAIR\nR2,KILN"

test "each site's file is called by its name, and reads back as an export" with scenarios {
  with_tool(export, scheme, () => {
    expect run_command(each(from_file, from_pipe), input: export)
      == CommandResult { stdout: totals }
    expect split_files() == finished_files
    expect run_command(from_file).stdout == totals
    expect split_files() == finished_files

    (name, count) =
      each(("Spurn, the Point", "3 records"), ("BARD", "1 record"), ("Ynys Môn", "0 records"))
    expect run_command("'out/sites/{name}.csv' check")
      == CommandResult { stdout: "{count} filed, 0 rejected\n" }
  })
}

test "a name that was typed by hand keeps its own quotes, and loses those around it"
    with scenarios {
  register = "code,name\nA,\"Old\" Light \"North\"\nB, \"Fair Isle\"\n"
    + "C,\"The \"\"Mound\"\"\" \nD,\"Old\" Light\n"
  with_tool("ring,site\nR1,A\nR2,B\nR3,B\n", register, () => {
    expect run_command(from_file).stdout
      == "3 records filed, 0 rejected\n4 sites, 2 with no records, 0 unknown codes\n"
    expect split_files().filter(((path, _)) => path.starts_with("out/sites/")) == [
      (`out/sites/"Old" Light "North".csv`, "ring,site\nR1,A\n"),
      (`out/sites/"Old" Light.csv`, "ring,site\n"),
      ("out/sites/Fair Isle.csv", "ring,site\nR2,B\nR3,B\n"),
      (`out/sites/The "Mound".csv`, "ring,site\n"),
    ]
    expect run_command(`'out/sites/"Old" Light "North".csv' check1`).stdout
      == "1 record filed, 0 rejected\n"
    expect run_command("'out/sites/Fair Isle.csv' check2").stdout == "2 records filed, 0 rejected\n"
  })
}

test "a space outside its quotes is trimmed from a name, but not from a `now`" with scenarios {
  register = "name,now,code\r\n\"Spurn, the Point\",,SPURN\r\nKilnsea,\" spurn \",KILN\r\n"
    + " \"Fair Isle\" ,,\"FAIR\"\r\n"
  with_tool("ring,site\nR1,kiln\nR2,SPURN\nR3,ZZ9\n", register, () => {
    expect run_command(from_file).stdout
      == "2 records filed, 1 rejected\n2 sites, 1 with no records, 1 unknown code\n"
    expect read_file("out/sites/Spurn, the Point.csv") == "ring,site\nR1,kiln\nR2,SPURN\n"
    expect read_file("out/sites/Fair Isle.csv") == "ring,site\n"

    write_file("reg", "code,now\nSPURN,\nKILN, \"SPURN\"\n")
    before = all_files()
    expect run_command("in other --register reg")
      == failure(2, "line 3 of the register has a \"now\" that isn't listed")
    expect all_files() == before
  })
}

test "--by-name needs a register" with scenarios {
  with_tool(export, scheme, () => {
    before = all_files()
    result = run_command("in out --by-name")
    expect result.exit_code == 2 and result.stderr.contains("--by-name needs --register FILE")
    expect result.stdout.is_empty() and all_files() == before
  })
}

test "a register whose names won't do is bad, but only with --by-name" with scenarios {
  with_tool(export, scheme, () => {
    (text, message) = each(
      ("code,now\nFAIR,\n", "the register's header has no column named \"name\""),
      (
        "code,name\nFAIR,BARD\nBARD,\n",
        "line 3 of the register gives the same file name as line 2",
      ),
      (
        "code,name\nFAIR,../rejects\n",
        "line 2 of the register has an unsafe name, with a slash, a control character or a "
          + "leading dot",
      ),
    )
    write_file("reg", text)
    before = all_files()
    expect run_command(from_file) == failure(2, message)
    expect all_files() == before
    expect run_command(by_code).exit_code == 0
  })
}

test "--by-name can't be added or dropped" with scenarios {
  with_tool(export, scheme, () => {
    (first, second) = each((from_pipe, by_code), ("- out --register reg", from_file))
    expect run_command(first, input: each(cut_export, export)).exit_code == 0
    expect_refusal(second, "", renamed)
  })
}

test "a changed name is refused, even if its file has yet to be made" with scenarios {
  with_tool(export, scheme, () => {
    expect run_command(from_pipe, input: each(cut_export, export)).exit_code == 0
    (from, to) = each(("Isle", "isle"), ("Ynys Môn", ""), ("BARD,,", "BARD,Bardsey,"))
    write_file("reg", scheme.replace(from, to))
    expect_refusal(from_file, "", renamed)
  })
}

test "an edit that renames no file doesn't stop a resume" with scenarios {
  with_tool(export, scheme, () => {
    expect run_command(from_pipe, input: each(cut_export, export)).exit_code == 0
    (from, to) =
      each((" Fair Isle ", "\"Fair Isle\""), ("Kilnsea", "K/S"), ("BARD,,", "BARD,BARD,"))
    write_file("reg", scheme.replace(from, to))
    expect run_command(from_file).stdout == totals
    expect split_files() == finished_files
  })
}

test "a rollback spares an input in a named file's place, and the user's own files" with scenarios {
  with_tool(export, scheme, () => {
    expect run_command("{from_pipe} --expect-records 7", input: cut_export).exit_code == 2
    path = "out/sites/Ynys Môn.csv"
    write_file(path, export)
    expect_refusal(
      "'{path}' out --register reg --by-name",
      "",
      "the export can't be among the site files",
    )
    write_file(path, scheme)
    expect_refusal(
      "in out --register '{path}' --by-name",
      "",
      "the register can't be among the output files",
    )

    write_file("out/sites/Fair Isle copy.csv", "mine")
    expect run_command(from_file).stdout == totals
    expect split_files() == (finished_files + [("out/sites/Fair Isle copy.csv", "mine")]).sorted()
  })
}

test "without --by-name, a copy that has a site's name is left alone" with scenarios {
  with_tool(export, scheme, () => {
    expect run_command(by_code).stdout == totals
    write_file("out/sites/Fair Isle.csv", "mine")
    expect run_command(by_code).stdout == totals
    expect read_file("out/sites/Fair Isle.csv") == "mine"
  })
}

test "a named file that only a cut record went to is taken back" with scenarios {
  with_tool(export, scheme, () => {
    write_file("reg", "code,name\nS12,Fair Isle\nS123,Ynys Môn\n")
    expect run_command(from_pipe, input: "site\nS12").exit_code == 0
    expect read_file("out/sites/Fair Isle.csv") == "site\nS12"
    expect run_command(from_pipe, input: "site\nS123\n").exit_code == 0
    expect read_file("out/sites/Fair Isle.csv") == "site\n"
    expect read_file("out/sites/Ynys Môn.csv") == "site\nS123\n"
  })
}

// Ways to fill a name's cell, and the name that each gives.
table Naming | cell: Str      | stem: Str {
  blank      | " "            | ""
  code_a     | "A"            | "A"
  code_b     | "\"B\""        | "B"
  old_code   | "OLD"          | "OLD"
  report     | "summary"      | "summary"
  quoted     | `" Ô, ""x"" "` | `Ô, "x"`
}

test "names change nothing but what the files are called, even after a full disk" (
  namings: [Naming; 3],
  picks: List<u8>,
  spacing: u8,
  room: u16,
) with scenarios {
  codes = ["A", "B", "C", "old", "ZZ9", ""]
  var text = "ring,site\n", register = "code,name,now\nOLD,A,B\n", new_paths = Map<Text, Text>()
  for ring, pick in picks { text.add("{ring},{codes[Int(pick) % codes.size]}\n") }
  for index, naming in namings {
    code = codes[index]
    register.add("{code},{naming.cell},\n")
    stem = if naming is :blank { code } else { naming.stem }
    new_paths["out/sites/{code}.csv"] = "out/sites/{stem}.csv"
  }

  var expected: Files = [], printed = ""
  with_tool(text, register, () => {
    printed = run_command(by_code).stdout
    expected = split_files().map(((path, contents)) => (new_paths.get(path) else path, contents))
  })

  with_tool(text, register, () => {
    if Set.of(new_paths.values()).size < namings.size {
      expect run_command(from_file).exit_code == 2 and split_files().is_empty()
      return
    }

    main_host().edit_disk(disk => disk.free_bytes = Int(room) % 1000)
    first = run_command("{from_file} --checkpoint-bytes {Int(spacing) + 1}")
    expect first.exit_code == 0 or (first.exit_code == 3 and first.stderr.contains("full"))

    main_host().edit_disk(disk => disk.free_bytes = 1_000_000)
    expect run_command(from_file).stdout == printed
    expect split_files() == expected.sorted()
  })
}

test "whatever fails, a split by name ends as an uninterrupted one does" with scenarios {
  with_tool(export, scheme, () => {
    command = "{from_file} --checkpoint-bytes 30"
    check_recovery(command, "", totals, finished_files, cuts_power: true)
  })
}

test "of two runs at once, by name and by code, one has the folder" with scenarios {
  with_tool(export, scheme, () => {
    commands: List<Text> = [from_file, by_code]
    codes =
      simulate(only: [], () => tasks.map_index(2, index => run_command(commands[index]).exit_code))
    expect codes.sorted() == [0, 1]
    expect split_files().size == finished_files.size
    expect (split_files() == finished_files) == (codes[0] == 0)
  })
}

test "two names never share a file on a disk that ignores case" with scenarios {
  with_tool(export, scheme, () => {
    main_host().edit_disk(disk => disk.ignores_case = true)
    write_file("reg", scheme.replace("BARD,,", "BARD,FAIR ISLE,"))
    for _ in 0..2 { expect run_command(from_file).exit_code == 3 }
    expect read_file("out/sites/Fair Isle.csv") == "ring,site\nR1,FAIR\nR4,fair\n"
  })
}

test "a folder from before there were names resumes, but only by code" with scenarios {
  // That build saved this after `cut_export`.
  saved = codec.from_hex(
    "5754cbc3defa999b89e830a85c2f72997d777e618b2f9645dd7ae24a72696e672c736974650a8120ae6a4446"
      + "414952444641495245535055524e45535055524e444b494c4e45535055524e44424152444442415244434d4f"
      + "4e434d4f4ee082cc0482076062444641495201644b72656a656374732e63737682fd25fcfa1f2a769307adb4"
      + "c91a134e73697465732f464149522e63737682fd25fcfa1f961b89d8c68469a212018214b9fcfa1f97ab0a5b"
      + "90f33c29181912838207389ed8c7010002"
  ) else panic("it's hex")
  with_tool(export, scheme, () => {
    expect run_command("- out --register reg", input: cut_export).exit_code == 0
    write_file("out/checkpoint", saved)
    expect_refusal(from_file, "", renamed)
    expect run_command(by_code).stdout == totals
    expect read_file("out/sites/FAIR.csv") == "ring,site\nR1,FAIR\nR4,fair\n"
  })
}
