// These tests run the real main with a register.
import tasks
import server/scenarios {
  main_host, read_file, remove_file, run_command, start_command, wait, write_file,
}
import ./helpers {
  Files, all_files, check_recovery, expect_refusal, failure, saved_checkpoint, split_files,
  with_tool,
}

const export = "ring,site\nR1,FAIR\nR2,fair \nR3,KILN\nR4,zz9\nR5,\" SPURN\"\nR6,../x\nR7,\n"
  + "R8,Q1\nR9,ZZ9 \nR10,NEW,4\n"

const scheme = "code,name,now\nFAIR,Fair Isle,\nSpurn,\"Spurn, the Point\",\nKILN,Kilnsea,SP1\n"
  + "SP1,Spurn Warren,spurn\nBARD,Bardsey,\n"

const rejects = """
  line,reason,record
  5,unknown site code,"R4,zz9"
  7,unsafe site code,"R6,../x"
  8,missing site code,"R7,"
  9,unknown site code,"R8,Q1"
  10,unknown site code,"R9,ZZ9 "
  11,wrong number of cells,"R10,NEW,4"

  """

const finished_files: Files = [
  ("out/rejects.csv", rejects),
  ("out/sites/BARD.csv", "ring,site\n"),
  ("out/sites/FAIR.csv", "ring,site\nR1,FAIR\nR2,fair \n"),
  ("out/sites/Spurn.csv", "ring,site\nR3,KILN\nR5,\" SPURN\"\n"),
  ("out/summary.csv", "site,records,bytes\nBARD,0,10\nFAIR,2,27\nSpurn,2,30\n"),
  ("out/unknown.csv", "code,records,first_line\nZZ9,2,5\nQ1,1,9\n"),
]

const reports: List<Text> = ["out/summary.csv", "out/unknown.csv"]

const totals = "4 records filed, 6 rejected\n3 sites, 1 with no records, 2 unknown codes\n"
const from_file = "in out --register reg"
const from_pipe = "- out --register reg"

test "a record goes to its current site, under whichever code" with scenarios {
  with_tool(export, scheme, () => {
    expect run_command(each(from_file, from_pipe), input: export).stdout == totals
    expect split_files() == finished_files
  })
}

test "a bad register exits with 2, before the folder is made or touched" with scenarios {
  with_tool(export, scheme, () => {
    is_resume = each(false, true)
    if is_resume { expect run_command(from_file).exit_code == 0 }
    (text, message) = each(
      ("code,now\nFAIR,\nA1,B1\nB1,a1\n", "line 3 of the register is part of a loop of old codes"),
      ("code\nFAIR\nBARD\nfair\n", "line 4 of the register has a repeated code"),
      ("site\nFAIR\n", "the register's header has no column named \"code\""),
      ("code\n", "the register has no rows"),
    )
    write_file("reg", text)
    before = all_files()
    expect run_command(from_file) == failure(2, message)
    expect run_command("in out --register nowhere")
      == failure(2, "can't read the register: \"nowhere\": no such file or folder")
    expect all_files() == before
  })
}

test "a register that means the same resumes the split" with scenarios {
  with_tool(export, scheme, () => {
    expect run_command(from_pipe, input: export[..each(30, export.size)]).exit_code == 0
    write_file(
      "reg",
      "\u{feff}Now,CODE\r\n,BARD\r\nSPURN,kiln\r\n\r\nSpurn,SP1\r\n,Spurn \r\n,\"FAIR\"",
    )
    expect run_command(from_file).stdout == totals
    expect split_files() == finished_files
  })
}

test "any change of meaning is refused, even one that no record has met" with scenarios {
  with_tool(export, scheme, () => {
    expect run_command(from_pipe, input: export[..each(15, export.size)]).exit_code == 0
    changed = each(
      scheme.replace("Kilnsea,SP1", "Kilnsea,FAIR"),
      scheme.replace("Kilnsea,SP1", "Kilnsea,"),
      scheme.replace("KILN,Kilnsea,SP1\n", ""),
      scheme.replace("BARD", "Bard"),
      scheme.replace("Bardsey,", "Bardsey,FAIR"),
      scheme.replace("BARD,Bardsey,\n", ""),
      "{scheme}MORE,,\n",
      "{scheme}MORE,,FAIR\n",
    )
    write_file("reg", changed)
    expect_refusal(from_file, "", "won't resume: the register's sites or old codes have changed")
  })
}

test "a register can't be added or dropped" with scenarios {
  with_tool(export, scheme, () => {
    (first, second, made) = each((from_file, "in out", "with"), ("in out", from_file, "without"))
    expect run_command(first).exit_code == 0
    expect_refusal(second, "", "won't resume: the output folder was made {made} a register")
  })
}

test "a register that's among the output files is refused" with scenarios {
  with_tool(export, scheme, () => {
    expect run_command(from_file).exit_code == 0
    path = each("out/sites/register.csv", "out/summary.csv", "out/unknown.csv")
    write_file(path, scheme)
    expect_refusal("in out --register {path}", "", "the register can't be among the output files")

    remove_file("out/sites/register.csv")
    write_file("out/register.csv", scheme)
    expect run_command("in out --register out/register.csv").stdout == totals
  })
}

test "a quiet site's file is checked as any other is" with scenarios {
  with_tool(export, scheme, () => {
    expect run_command(from_file).exit_code == 0
    write_file("out/sites/BARD.csv", "RING,SITE\n")
    expect_refusal(from_file, "", "won't resume: sites/BARD.csv has been changed")
  })
}

test "a code that was cut short isn't counted once the full export has come" with scenarios {
  with_tool(export, scheme, () => {
    write_file("reg", "code\nS123\nS9\n")
    expect run_command(from_pipe, input: "ring,site\nR1,S123\nR2,s12").stdout
      == "1 record filed, 1 rejected\n2 sites, 1 with no records, 1 unknown code\n"
    expect run_command(from_pipe, input: "ring,site\nR1,S123\nR2,s123\nR3,S9\n").stdout
      == "3 records filed, 0 rejected\n2 sites, 0 with no records, 0 unknown codes\n"
  })
}

fn has_no_reports() -> Bool { reports.all(path => read_file(path) is none) }

test "the reports wait for the expected count, and then a wrong one leaves them" with scenarios {
  with_tool(export, scheme, () => {
    command = each(from_file, from_pipe)
    expect run_command("{command} --expect-records 11", input: export)
      == failure(2, "wrong number of records: expected 11, found 10")
    expect has_no_reports()

    expect run_command("{command} --expect-records 10", input: export).stdout == totals
    expect run_command("{command} --expect-records 11", input: export).exit_code == 2
    expect split_files() == finished_files
  })
}

test "the reports are gone while a longer export carries on after a cut pipe" with scenarios {
  with_tool(export, scheme, () => {
    expect run_command(from_pipe, input: export[..32]).exit_code == 0
    expect read_file("out/unknown.csv") == "code,records,first_line\nKI,1,4\n"

    run = start_command(from_pipe)
    run.type_text(export)
    wait(1s)
    expect has_no_reports()

    run.close_input()
    expect run.wait_for_exit(1m) == 0
    expect split_files() == finished_files
  })
}

test "after a wrong count, a cut pipe's reports go only if the export was longer" with scenarios {
  with_tool(export, scheme, () => {
    expect run_command(from_pipe, input: export[..32]).exit_code == 0
    before = all_files()
    command = "{from_pipe} --expect-records 10"
    expect run_command(command, input: export[..32]).exit_code == 2 and all_files() == before
    expect run_command(command, input: export[..35]).exit_code == 2 and has_no_reports()
  })
}

test "a refused resume leaves the reports alone" with scenarios {
  with_tool(export, scheme, () => {
    expect run_command(from_pipe, input: export[..each(32, export.size)]).exit_code == 0
    (path, text) = each(
      ("in", export.replace("R1,", "R0,")),
      ("reg", "code\nFAIR\n"),
      ("out/sites/FAIR.csv", "ring,site\n"),
      ("out/sites/FAIR.csv", "ring,site\nR0,FAIR\nR2,fair \n"),
    )
    write_file(path, text)
    before = all_files()
    expect run_command(from_file).exit_code == 1
    expect all_files() == before
  })
}

test "running it again restores a report that was edited or deleted" with scenarios {
  with_tool(export, scheme, () => {
    expect run_command(from_file).exit_code == 0
    path = each(reports)
    if each(false, true) { remove_file(path) } else { write_file(path, "edited\n") }
    expect run_command(from_file).stdout == totals
    expect split_files() == finished_files
  })
}

test "someone else's report is refused with a register, and left alone without one" with scenarios {
  with_tool(export, scheme, () => {
    path = each(reports)
    write_file(path, export)
    expect_refusal(from_file, "", "{path} is already there, so use another output folder")

    expect run_command("- out", input: export[..32]).exit_code == 0
    expect run_command("{path} out").exit_code == 0
    expect read_file(path) == export
  })
}

test "an export that's in a report's place is refused" with scenarios {
  with_tool(export, scheme, () => {
    expect run_command(from_file).exit_code == 0
    path = each(reports)
    write_file(path, export)
    expect_refusal("{path} out --register reg", "", "the export can't be among the site files")
  })
}

// Ways to fill the site cell, and what `scheme` makes of each.
table Cell        | text: Str    | site: Str | reason: Str             | unknown: Str {
  current         | "FAIR"       | "FAIR"    | ""                      | ""
  padded          | "\t bard "   | "BARD"    | ""                      | ""
  quoted          | "\" SPURN\"" | "Spurn"   | ""                      | ""
  renamed         | "Sp1"        | "Spurn"   | ""                      | ""
  renamed_twice   | "kiln"       | "Spurn"   | ""                      | ""
  blank           | " "          | ""        | "missing site code"     | ""
  wide            | "ZZ9,x"      | ""        | "wrong number of cells" | ""
  spaced          | "FA IR"      | ""        | "unsafe site code"      | ""
  form_feed       | "FAIR\u{c}"  | ""        | "unsafe site code"      | ""
  unlisted        | "ZZ9"        | ""        | "unknown site code"     | "ZZ9"
  unlisted_padded | " zz9"       | ""        | "unknown site code"     | "ZZ9"
  prefix          | "Fai"        | ""        | "unknown site code"     | "FAI"
}

data Row { cell: Cell, has_two_lines: Bool }

// A row of the wrong width that has a quoted line break is read as two records.
fn Row.is_torn(self) -> Bool { @cell is :wide and @has_two_lines }

// Returns the export for these rows, and the files that it should give.
fn model(rows: [Row]) -> (Text, Files) {
  header = "site,note\n"
  current = ["BARD", "FAIR", "Spurn"]
  var text: Text = header, files = Map<Text, Text>(), first_lines = Map<Text, Int>()
  files["out/rejects.csv"] = "line,reason,record\n"
  for site in current { files["out/sites/{site}.csv"] = header }
  for index, row in rows {
    line = text.count("\n") + 1
    record = "{row.cell.text},\"{index}{if row.has_two_lines { "\nx" } else { "" }}\""
    text.add("{record}\n")
    if row.cell.reason.is_empty() {
      files["out/sites/{row.cell.site}.csv"].add("{record}\n")
    } else if row.is_torn() {
      files["out/rejects.csv"].add("{line},unclosed quote,\"ZZ9,x,\"\"{index}\"\n")
      files["out/rejects.csv"].add("{line + 1},wrong number of cells,\"x\"\"\"\n")
    } else {
      files["out/rejects.csv"].add("{line},{row.cell.reason},\"{record.replace("\"", "\"\"")}\"\n")
    }

    if not row.cell.unknown.is_empty() { _ = first_lines.get_or_insert(row.cell.unknown, line) }
  }

  files["out/summary.csv"] = "site,records,bytes\n"
  for site in current {
    size = files["out/sites/{site}.csv"].size
    files["out/summary.csv"].add("{site},{rows.count(row => row.cell.site == site)},{size}\n")
  }

  files["out/unknown.csv"] = "code,records,first_line\n"
  for count in reverse 1..rows.size + 1 {
    for code in ["FAI", "ZZ9"] {
      if rows.count(row => row.cell.unknown == code) == count {
        files["out/unknown.csv"].add("{code},{count},{first_lines[code]}\n")
      }
    }
  }

  (text, files.map((path, contents) => (path, contents)).sorted())
}

test "matches a simple model, even after a cut pipe or a full disk" (
  rows: List<Row>,
  spacing: u8,
  lost: u8,
  room: u16,
) with scenarios {
  (text, expected) = model(rows)
  count = rows.size + rows.count(row => row.is_torn())
  with_tool(export, scheme, () => {
    main_host().edit_disk(disk => disk.free_bytes = Int(room) % 2000)
    sent = text[..text.size - Int(lost) % (text.size - "site,note".size)]
    first = run_command(
      "{from_pipe} --checkpoint-bytes {Int(spacing) + 1} --expect-records {count}",
      input: sent,
    )
    expect (first.exit_code == 0) == (read_file("out/summary.csv") is not none)

    main_host().edit_disk(disk => disk.free_bytes = 1_000_000)
    write_file("in", text)

    // A cut at a line break in the last record leaves the count right, so it passes for the whole.
    if rows.last() is some(last)
        and not last.is_torn()
        and text == "{sent}x\"\n"
        and saved_checkpoint()?.whole is not none {
      expect run_command(from_file).exit_code == 1
      return
    }

    expect run_command(from_file).exit_code == 0
    expect split_files() == expected
  })
}

test "whatever fails, a summary is true, and the split ends as an uninterrupted one does"
    with scenarios {
  with_tool(export, scheme, () => {
    command = "{from_file} --checkpoint-bytes 60"
    check_recovery(command, export, totals, finished_files, cuts_power: true)
  })
}

test "whatever fails after a cut pipe, its summary never outlasts its files" with scenarios {
  with_tool(export, scheme, () => {
    expect run_command(from_pipe, input: export[..32]).exit_code == 0
    check_recovery(from_pipe, export, totals, finished_files, cuts_power: true)
  })
}

test "of two runs at once with different registers, one has the folder" with scenarios {
  with_tool(export, scheme, () => {
    write_file("other", scheme.replace("Kilnsea,SP1", "Kilnsea,FAIR"))
    commands: List<Text> = [from_file, "in out --register other"]
    codes =
      simulate(only: [], () => tasks.map_index(2, index => run_command(commands[index]).exit_code))
    expect codes.sorted() == [0, 1]
    expect read_file("out/summary.csv")
      == "site,records,bytes\nBARD,0,10\n"
        + if codes[0] == 0 { "FAIR,2,27\nSpurn,2,30\n" } else { "FAIR,3,35\nSpurn,1,22\n" }
  })
}
