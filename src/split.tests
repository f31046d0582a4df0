// These tests compare the real main's files with a simple model's, and interrupt it in every way.
import csv
import tasks
import server/scenarios { main_host, power_loss, read_file, run_command }
import ./helpers { Files, check_recovery, export, finished_files, split_files, success, with_tool }

table Site | cell: Str | code: Str | reason: Str {
  a        | "A"       | "A"       | ""
  quoted_a | "\"A\""   | "A"       | ""
  lower_a  | "a"       | "a"       | ""
  rejects  | "rejects" | "rejects" | ""
  blank    | ""        | ""        | "missing site code"
  escaping | "../A"    | ""        | "unsafe site code"
}

table Note  | cell: Str         | extra_lines: Int {
  plain     | "x"               | 0
  comma     | "\"x,B\""         | 0
  two_lines | "\"x\n9,B,\"\"\"" | 1
}

data Row { site: Site, note: Note, is_crlf: Bool }

const header = "ring,site,note\n"

// Returns the export for these rows, and the files that it should give.
fn model(rows: [Row]) -> (Text, Files) {
  var text: Text = header, line = 2, files = Map<Text, Text>()
  files["out/rejects.csv"] = "line,reason,record\n"
  for ring, row in rows {
    cells = "{ring},{row.site.cell},{row.note.cell}"
    record = cells + if row.is_crlf { "\r\n" } else { "\n" }
    text.add(record)
    if row.site.reason.is_empty() {
      files.get_or_insert("out/sites/{row.site.code}.csv", header).add(record)
    } else {
      files["out/rejects.csv"].add("{line},{row.site.reason},\"{cells.replace("\"", "\"\"")}\"\n")
    }

    line += 1 + row.note.extra_lines
  }

  (text, files.map((path, contents) => (path, contents)).sorted())
}

test "matches a simple model, even after a full disk" (rows: List<Row>, spacing: u8, room: u16)
    with scenarios {
  (text, expected) = model(rows)
  with_tool(text, () => {
    main_host().edit_disk(disk => disk.free_bytes = Int(room) % 1000)
    first = run_command("- out --checkpoint-bytes {Int(spacing) + 1}", input: text)
    expect first.exit_code == 0 or (first.exit_code == 3 and first.stderr.contains("full"))

    main_host().edit_disk(disk => disk.free_bytes = 1_000_000)
    expect run_command("in out").exit_code == 0
    expect split_files() == expected
  })
}

table Cell | text: Str | value: Str {
  code     | "A"       | "A"
  quoted   | "\"B\""   | "B"
  heading  | "site"    | "site"
  empty    | ""        | ""
  comma    | "\"A,B\"" | "A,B"
}

type Line = cells(List<Cell>) | header(has_mark: Bool)
type Column = Int where 0 <= it <= 2

fn mark(is_wanted: Bool) -> Str {
  if is_wanted { "\u{feff}" } else { "" }
}

fn ending(is_crlf: Bool) -> Str {
  if is_crlf { "\r\n" } else { "\n" }
}

// Returns the first reason to reject a row that isn't the header, or none if it's to be filed.
fn model_reason(cells: [Cell], site_column: Int, width: Int) -> Str? {
  site = cells.get(site_column) else Cell.empty
  if site is :empty { return "missing site code" }
  if cells.size != width { return "wrong number of cells" }
  if site is :comma { "unsafe site code" } else { none }
}

test "a row of any width is filed, or rejected for the first reason that applies" (
  before: Column,
  after: Column,
  style: (Bool, Bool),
  lines: List<(Line, Bool)>,
) with scenarios {
  names = "x,".repeat(before) + "site" + ",y".repeat(after)
  first_line = "{mark(style.0)}{names}{ending(style.1)}"
  var text = copy first_line, files = Map<Text, Text>()
  files["out/rejects.csv"] = "line,reason,record\n"
  for index, (line, is_crlf) in lines {
    row = match line {
      :cells(cells) => cells.map(cell => cell.text).join(",")
      :header(has_mark) => "{mark(has_mark)}{names}"
    }

    text.add(row + ending(is_crlf))
    var reason: Str? = "repeated header"
    if line is :cells(cells) and row != names {
      reason = model_reason(cells, before, before + 1 + after)
      if reason is none {
        files.get_or_insert("out/sites/{cells[before].value}.csv", first_line)
          .add(row + ending(is_crlf))
      }
    }

    if reason is some(why) {
      files["out/rejects.csv"].add("{index + 2},{why},\"{row.replace("\"", "\"\"")}\"\n")
    }
  }

  with_tool(text, () => {
    expect run_command("in out").exit_code == 0
    expect split_files() == files.map((path, contents) => (path, contents)).sorted()
  })
}

// This asks nothing of the rejects, and has a CSV library read the site files as their owners
// would.
test "a site's file has only its own rows, each as wide as the header" (rows: List<List<Cell>>)
    with scenarios {
  var text: Text = header
  for cells in rows { text.add("{cells.map(cell => cell.text).join(",")}\n") }

  with_tool(text + header, () => {
    expect run_command("in out").exit_code == 0
    for (path, contents) in split_files().filter(((path, _)) => path.starts_with("out/sites/")) {
      for row in csv.rows(contents, ',')[1..] {
        expect row.size == 3 and path == "out/sites/{row[1]}.csv" and row[0] != "ring"
      }
    }
  })
}

test "whatever fails, a file's split ends as an uninterrupted one does" with scenarios {
  command = "in out --checkpoint-bytes 20"
  with_tool(() => check_recovery(command, "", success.stdout, finished_files, cuts_power: false))
}

test "whatever fails, a pipe's split ends as an uninterrupted one does" with scenarios {
  command = "- out --checkpoint-bytes 20"
  with_tool(
    () => check_recovery(command, export, success.stdout, finished_files, cuts_power: false)
  )
}

test "whatever fails, a file can take over from a pipe that was cut" with scenarios {
  with_tool(() => {
    // It's cut inside a cell that has a line break, so that record is rejected at first.
    size = export.find_bytes("old") else panic("it's in the export")
    expect run_command("- out", input: export[..size]).stdout == "1 record filed, 2 rejected\n"
    is_finished = simulate(() => run_command("in out --checkpoint-bytes 20").exit_code == 0)

    if not is_finished { expect run_command("in out").stdout == success.stdout }
    power_loss()
    expect split_files() == finished_files
  })
}

test "whatever fails, the full export can follow a pipe that was short of its count"
    with scenarios {
  with_tool(() => {
    // It's cut at a line break inside a cell, so its last line looks like a record.
    size = export.find_bytes("cold") else panic("it's in the export")
    command = "- out --expect-records 6 --checkpoint-bytes 20"
    expect simulate(() => run_command(command, input: export[..size]).exit_code) != 0

    expect run_command(command, input: export).stdout == success.stdout
    power_loss()
    expect split_files() == finished_files
  })
}

test "whatever fails during a rollback, what it took away stays away" with scenarios {
  with_tool("", () => {
    // The pipe is cut inside a site code, so its last record goes to the wrong site at first.
    full = "site\nA\n{each("A", "B")}1\n"
    expect run_command("- out", input: full[..full.size - 2]).exit_code == 0
    is_finished = simulate(() => run_command("- out", input: full).exit_code == 0)

    if not is_finished { expect run_command("- out", input: full).exit_code == 0 }
    power_loss()
    code = full.lines()[2]
    expect split_files() == [
      ("out/rejects.csv", "line,reason,record\n"),
      ("out/sites/A.csv", "site\nA\n"),
      ("out/sites/{code}.csv", "site\n{code}\n"),
    ]
  })
}

test "two runs at once don't spoil the files" with scenarios {
  with_tool(() => {
    results =
      simulate(only: [], () => tasks.map_index(2, _ => run_command("in out --checkpoint-bytes 20")))
    expect results.any(result => result.exit_code == 0)
    expect results.all(result => result.exit_code == 0 or result.stderr.contains("another run"))
    expect split_files() == finished_files
  })
}

// Past a few dozen files, the library syncs them in another way.
test "a batch of many sites survives a power cut" with scenarios {
  codes = List.filled_by(50, index => "S{index}")
  with_tool("site\n{codes.join("\n")}\n", () => {
    expect run_command("in out").exit_code == 0
    power_loss()
    for code in codes { expect read_file("out/sites/{code}.csv") == "site\n{code}\n" }
  })
}
