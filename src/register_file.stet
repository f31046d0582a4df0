// Reads the register's CSV, and follows each old code to its current site.
import io
import ./records { HeaderProblem, Layout, Record }
import ./register { Register, key_of, trimmed }
import ./sites { Code, Name }

pub table RowProblem | message: Str {
  unclosed_quote     | "has an unclosed quote"
  wrong_cell_count   | "has the wrong number of cells"
  blank_code         | "has a blank code"
  unsafe_code        | "has an unsafe code"
  repeated_code      | "has a repeated code"
  unsafe_name        | "has an unsafe name, with a slash, a control character or a leading dot"
  long_name          | "has a name that's too long for a file"
  unlisted_now       | "has a \"now\" that isn't listed"
  in_loop            | "is part of a loop of old codes"
}

pub type BadRegister =
  | unreadable(cause: io.Error)
  | header(problem: HeaderProblem, column: Text)
  | no_rows
  | row(line: Size, problem: RowProblem)
  | shared_name(line: Size, earlier_line: Size)

pub fn BadRegister.message(self) -> Text {
  match self {
    :unreadable(cause) => "can't read the register: {cause}"
    :header(problem, column) => "the register's header has {problem.message} named \"{column}\""
    :no_rows => "the register has no rows"
    :row(line, problem) => "line {line} of the register {problem.message}"
    :shared_name(line, earlier) =>
      "line {line} of the register gives the same file name as line {earlier}"
  }
}

pub data RegisterFile { register: Register, stat: io.Stat }

pub fn load(path: Path, by_name: Bool) -> RegisterFile {
  claim if succeeds { result.register.has_distinct_names() }

  // Unless names are asked for, every site keeps its code.
  claim if succeeds and not by_name { result.register.name_by_site.is_empty() }

  (text, stat) = {
    file = io.open(path)
    (file.read_all(), file.stat())
  } catch cause {
    fail BadRegister.unreadable(cause)
  }

  RegisterFile { register: parse(text, by_name), stat }
}

data Row {
  line: Size,
  code: Code,
  now: List<u8>,  // A key, which is empty for a current site.
  name: Name?,    // None if it's blank, or isn't wanted.
}

// Each row by its code's key, in the file's order.
type Rows = Map<List<u8>, Row>

fn parse(text: [u8], by_name: Bool = false) -> Register {
  claim if succeeds {
    result.has_distinct_names() and (by_name or result.name_by_site.is_empty())
  }

  rows = read_rows(text, by_name)
  if rows.is_empty() { fail BadRegister.no_rows }
  for _, row in rows {
    if not row.now.is_empty() and not rows.has(row.now) {
      fail BadRegister.row(row.line, :unlisted_now)
    }
  }

  register = Register { site_by_code: resolve(rows), name_by_site: names_in(rows) }
  check_names_differ(register, rows)
  register
}

fn read_rows(text: [u8], by_name: Bool) -> Rows {
  claim if succeeds and not by_name {
    every _, row in result { row.name is none }
  }

  var input = Input { rest: records.without_mark(text) }, rows: Rows = Map()
  input.skip_blank_lines()
  header = first_line(input.rest)
  code_layout = find_column(header, "code") else fail BadRegister.header(:no_column, "code")
  now_layout = find_column(header, "now")
  name_layout: Layout? = if by_name {
    find_column(header, "name") else fail BadRegister.header(:no_column, "name")
  } else {
    none
  }

  input.skip(header.size, 1)

  loop {
    input.skip_blank_lines()
    line = input.line
    record = records.next(input.rest, true, code_layout) else return rows
    cell = record.site_cell else fail BadRegister.row(line, :unclosed_quote)
    if record.cell_count != code_layout.cell_count { fail BadRegister.row(line, :wrong_cell_count) }
    if trimmed(cell).is_empty() { fail BadRegister.row(line, :blank_code) }
    code = sites.parse(trimmed(cell)) else fail BadRegister.row(line, :unsafe_code)
    if rows.has(key_of(cell)) { fail BadRegister.row(line, :repeated_code) }

    now = key_of(next_cell(input.rest, now_layout) else [])
    name = if name_layout is some(layout) and now.is_empty() {
      read_name(record, layout.site_column, line)
    } else {
      none
    }

    rows[key_of(cell)] = Row { line, code, now, name }
    input.skip(record.bytes.size, record.line_count)
  }
}

// Returns a layout that has this column in the site column's place, or none if there's no such one.
fn find_column(header: [u8], name: Str) -> Layout? {
  records.read_header(header, name) catch problem {
    if problem is :no_column { return none }
    fail BadRegister.header(problem, name)
  }
}

fn next_cell(text: [u8], layout: Layout?) -> [u8]? {
  records.next(text, true, try layout)?.site_cell
}

// Returns none if the name is blank.
fn read_name(record: Record, column: Size, line: Size) -> Name? {
  cell = trimmed(record.cell_in(column) else panic("the row is as wide as the header"))
  text = records.quoted_text(cell) else copy cell
  name = trimmed(text)
  if name.is_empty() { return none }
  if sites.is_too_long(name) { fail BadRegister.row(line, :long_name) }
  sites.parse_name(name) else fail BadRegister.row(line, :unsafe_name)
}

// A name that's just its site's code is left out, since it means the same as a blank one.
fn names_in(rows: Rows) -> Map<Code, Name> {
  var names = Map<Code, Name>()
  for _, row in rows {
    if row.name is some(name) and name != row.code { names[row.code] = name }
  }

  names
}

fn check_names_differ(register: Register, rows: Rows) {
  claim succeeds == register.has_distinct_names()

  var site_by_name = Map<Name, Code>()
  for _, site in register.site_by_code {
    invariant every taken, owner in site_by_name {
      register.site_by_code.values().has(owner) and register.name_of(owner) == taken
    }

    name = register.name_of(site)
    if site_by_name.get(name) is some(other) and other != site {
      (line, other_line) = (rows[key_of(site)].line, rows[key_of(other)].line)
      fail BadRegister.shared_name(max(line, other_line), min(line, other_line))
    }

    site_by_name[name] = site
  }
}

// Every `now` has to be listed. A walk stops at a code that's settled, so each is passed only once.
fn resolve(rows: Rows) -> Map<List<u8>, Code> {
  var site_by_code = Map<List<u8>, Code>()
  for start, _ in rows {
    var key = start[..], passed = Set<List<u8>>()
    while not site_by_code.has(key) {
      row = rows[key]
      if passed.has(key) { fail BadRegister.row(row.line, :in_loop) }
      passed.add(key)
      if row.now.is_empty() { site_by_code[key] = row.code } else { key = row.now }
    }

    site = site_by_code[key]
    for code in passed { site_by_code[code] = site }
  }

  site_by_code
}

// The part of the file that's still to be read, and the line that it starts on.
data Input { rest: [u8], line: Size = 1 }

fn Input.skip(edit self, size: Size, lines: Size) {
  @rest = @rest[size..]
  @line += lines
}

fn Input.skip_blank_lines(edit self) {
  while not @rest.is_empty() {
    line = first_line(@rest)
    if not trimmed(records.without_ending(line)).is_empty() { return }
    @skip(line.size, 1)
  }
}

fn first_line(text: [u8]) -> [u8] { text.first_items(text.find_or_end('\n') + 1) }
