// These tests run the real main with --by-name.
import server/scenarios { CommandResult, read_file, run_command, write_file }
import ./main as program
import ./helpers { Files, all_files, expect_refusal, failure, split_files }

const export = "ring,site\nR1,FAIR\nR2,KILN\nR3,spurn\nR4,fair\nR5,BARD\nR6,SPURN\nR7,ZZ9\n"

const scheme = "code,Name,now\nFAIR, Fair Isle ,\nSPURN,\"Spurn, the Point\",\nKILN,Kilnsea,SPURN\n"
  + "BARD,,\nMON,Ynys Môn,\n"

const finished_files: Files = [
  ("out/rejects.csv", "line,reason,record\n8,unknown site code,\"R7,ZZ9\"\n"),
  ("out/sites/BARD.csv", "ring,site\nR5,BARD\n"),
  ("out/sites/Fair Isle.csv", "ring,site\nR1,FAIR\nR4,fair\n"),
  ("out/sites/Spurn, the Point.csv", "ring,site\nR2,KILN\nR3,spurn\nR6,SPURN\n"),
  ("out/sites/Ynys Môn.csv", "ring,site\n"),
  ("out/summary.csv", "site,records,bytes\nBARD,1,18\nFAIR,2,26\nMON,0,10\nSPURN,3,36\n"),
  ("out/unknown.csv", "code,records,first_line\nZZ9,1,8\n"),
]

const totals = "6 records filed, 1 rejected\n4 sites, 1 with no records, 1 unknown code\n"
const by_code = "in out --register reg"
const from_file = "in out --register reg --by-name"
const from_pipe = "- out --register reg --by-name"
const renamed = "won't resume: the register's names have changed, or --by-name was added or dropped"

// A pipe that ends here leaves Spurn's file, which the checkpoint doesn't have.
const cut_export = "ring,site\nR1,FAIR\nR2,KILN"

fn with_tool(scene: fn()) {
  scenarios.run(program.main, autostart: false, files: [("in", export), ("reg", scheme)], scene)
}

test "each site's file is called by its name, and reads back as an export" with scenarios {
  with_tool(() => {
    expect run_command(each(from_file, from_pipe), input: export)
      == CommandResult { stdout: totals }
    expect split_files() == finished_files
    expect run_command(from_file).stdout == totals
    expect split_files() == finished_files

    (name, count) =
      each(("Spurn, the Point", "3 records"), ("BARD", "1 record"), ("Ynys Môn", "0 records"))
    expect run_command("'out/sites/{name}.csv' check")
      == CommandResult { stdout: "{count} filed, 0 rejected\n" }
  })
}

test "--by-name needs a register" with scenarios {
  with_tool(() => {
    before = all_files()
    result = run_command("in out --by-name")
    expect result.exit_code == 2 and result.stderr.contains("--by-name needs --register FILE")
    expect result.stdout.is_empty() and all_files() == before
  })
}

test "a register whose names won't do is bad, but only with --by-name" with scenarios {
  with_tool(() => {
    (text, message) = each(
      ("code,now\nFAIR,\n", "the register's header has no column named \"name\""),
      (
        "code,name\nFAIR,BARD\nBARD,\n",
        "line 3 of the register gives the same file name as line 2",
      ),
      (
        "code,name\nFAIR,../rejects\n",
        "line 2 of the register has an unsafe name, with a slash, a control character or a "
          + "leading dot",
      ),
    )
    write_file("reg", text)
    before = all_files()
    expect run_command(from_file) == failure(2, message)
    expect all_files() == before
    expect run_command(by_code).exit_code == 0
  })
}

test "--by-name can't be added or dropped" with scenarios {
  with_tool(() => {
    (first, second) = each((from_pipe, by_code), ("- out --register reg", from_file))
    expect run_command(first, input: each(cut_export, export)).exit_code == 0
    expect_refusal(second, "", renamed)
  })
}

test "a changed name is refused, even if its file has yet to be made" with scenarios {
  with_tool(() => {
    expect run_command(from_pipe, input: each(cut_export, export)).exit_code == 0
    (from, to) = each(("Isle", "isle"), ("Ynys Môn", ""), ("BARD,,", "BARD,Bardsey,"))
    write_file("reg", scheme.replace(from, to))
    expect_refusal(from_file, "", renamed)
  })
}

test "an edit that renames no file doesn't stop a resume" with scenarios {
  with_tool(() => {
    expect run_command(from_pipe, input: each(cut_export, export)).exit_code == 0
    (from, to) =
      each((" Fair Isle ", "\"Fair Isle\""), ("Kilnsea", "K/S"), ("BARD,,", "BARD,BARD,"))
    write_file("reg", scheme.replace(from, to))
    expect run_command(from_file).stdout == totals
    expect split_files() == finished_files
  })
}

test "a rollback spares an input in a named file's place, and the user's own files" with scenarios {
  with_tool(() => {
    expect run_command(from_pipe, input: cut_export).exit_code == 0
    path = "out/sites/Ynys Môn.csv"
    write_file(path, export)
    expect_refusal(
      "'{path}' out --register reg --by-name",
      "",
      "the export can't be among the site files",
    )
    write_file(path, scheme)
    expect_refusal(
      "in out --register '{path}' --by-name",
      "",
      "the register can't be among the output files",
    )

    write_file("out/sites/Fair Isle copy.csv", "mine")
    expect run_command(from_file).stdout == totals
    expect split_files() == (finished_files + [("out/sites/Fair Isle copy.csv", "mine")]).sorted()
  })
}

test "without --by-name, a copy that has a site's name is left alone" with scenarios {
  with_tool(() => {
    expect run_command(by_code).stdout == totals
    write_file("out/sites/Fair Isle.csv", "mine")
    expect run_command(by_code).stdout == totals
    expect read_file("out/sites/Fair Isle.csv") == "mine"
  })
}
