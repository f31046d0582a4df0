// Reads the register's CSV, and follows each old code to its current site.
import io
import ./records { HeaderProblem, Layout, Record }
import ./register { Register, key_of, trimmed }
import ./sites { Code, Name }

pub table RowProblem | message: Str {
  unclosed_quote     | "has an unclosed quote"
  wrong_cell_count   | "has the wrong number of cells"
  blank_code         | "has a blank code"
  unsafe_code        | "has an unsafe code"
  repeated_code      | "has a repeated code"
  unsafe_name        | "has an unsafe name, with a slash, a control character or a leading dot"
  long_name          | "has a name that's too long for a file"
  unlisted_now       | "has a \"now\" that isn't listed"
  in_loop            | "is part of a loop of old codes"
}

pub type BadRegister =
  | unreadable(cause: io.Error)
  | header(problem: HeaderProblem, column: Text)
  | no_rows
  | row(line: Size, problem: RowProblem)
  | shared_name(line: Size, earlier_line: Size)

pub fn BadRegister.message(self) -> Text {
  match self {
    :unreadable(cause) => "can't read the register: {cause}"
    :header(problem, column) => "the register's header has {problem.message} named \"{column}\""
    :no_rows => "the register has no rows"
    :row(line, problem) => "line {line} of the register {problem.message}"
    :shared_name(line, earlier) =>
      "line {line} of the register gives the same file name as line {earlier}"
  }
}

pub data RegisterFile { register: Register, stat: io.Stat }

pub fn load(path: Path, by_name: Bool) -> RegisterFile {
  claim if succeeds { result.register.has_distinct_names() }

  // Unless names are asked for, every site keeps its code.
  claim if succeeds and not by_name { result.register.name_by_site.is_empty() }

  (text, stat) = {
    file = io.open(path)
    (file.read_all(), file.stat())
  } catch cause {
    fail BadRegister.unreadable(cause)
  }

  RegisterFile { register: parse(text, by_name), stat }
}

data Row {
  line: Size,
  code: Code,
  now: List<u8>,  // A key, which is empty for a current site.
  name: Name?,    // None if it's blank, or isn't wanted.
}

// Each row by its code's key, in the file's order.
type Rows = Map<List<u8>, Row>

fn parse(text: [u8], by_name: Bool = false) -> Register {
  claim if succeeds {
    result.has_distinct_names() and (by_name or result.name_by_site.is_empty())
  }

  rows = read_rows(text, by_name)
  if rows.is_empty() { fail BadRegister.no_rows }
  for _, row in rows {
    if not row.now.is_empty() and not rows.has(row.now) {
      fail BadRegister.row(row.line, :unlisted_now)
    }
  }

  register = Register { site_by_code: resolve(rows), name_by_site: names_in(rows) }
  check_names_differ(register, rows)
  register
}

fn read_rows(text: [u8], by_name: Bool) -> Rows {
  claim if succeeds and not by_name {
    every _, row in result { row.name is none }
  }

  var input = Input { rest: records.without_mark(text) }, rows: Rows = Map()
  input.skip_blank_lines()
  header = first_line(input.rest)
  columns = read_columns(header, by_name)
  layout = Layout.of_width(columns.count)
  input.skip(header.size, 1)

  loop {
    input.skip_blank_lines()
    line = input.line
    record = records.next(input.rest, true, layout) else return rows
    if record.has_unclosed_quote() { fail BadRegister.row(line, :unclosed_quote) }
    if record.cell_count != columns.count { fail BadRegister.row(line, :wrong_cell_count) }

    spelled = code_text(cell_of(record, columns.code))
    if spelled.is_empty() { fail BadRegister.row(line, :blank_code) }
    code = sites.parse(spelled) else fail BadRegister.row(line, :unsafe_code)
    if rows.has(key_of(spelled)) { fail BadRegister.row(line, :repeated_code) }

    now = key_of(code_text(cell_of(record, columns.now)))
    name = if by_name and now.is_empty() {
      parse_name(name_text(cell_of(record, columns.name)), line)
    } else {
      none
    }

    rows[key_of(spelled)] = Row { line, code, now, name }
    input.skip(record.bytes.size, record.line_count)
  }
}

data Columns {
  count: Size,
  code: Size,
  now: Size?,
  name: Size?,  // None if names aren't wanted.
}

fn read_columns(header: [u8], by_name: Bool) -> Columns {
  names = records.column_names(header) catch problem { fail BadRegister.header(problem, "code") }
  Columns {
    count: names.size,
    code: required_column(names, "code"),
    now: optional_column(names, "now"),
    name: if by_name { required_column(names, "name") } else { none },
  }
}

fn optional_column(names: [[u8]], wanted: Str) -> Size? {
  records.find_column(names, wanted) catch problem { fail BadRegister.header(problem, wanted) }
}

fn required_column(names: [[u8]], wanted: Str) -> Size {
  optional_column(names, wanted) else fail BadRegister.header(:no_column, wanted)
}

// Returns a cell as it was typed. A column that the register lacks is blank in every row.
fn cell_of(record: Record, column: Size?) -> [u8] {
  record.cell_in(column else return []) else panic("the row is as wide as the header")
}

// A code is read as the export's are, so a space outside its quotes leaves them in it.
fn code_text(cell: [u8]) -> [u8] { trimmed(records.unquoted(cell)) }

// A name may have quotes of its own, so it loses only those that enclose all of it.
fn name_text(cell: [u8]) -> List<u8> {
  typed = trimmed(cell)
  text = records.quoted_text(typed) else return copy typed
  copy trimmed(text)
}

// Returns none if the name is blank.
fn parse_name(name: [u8], line: Size) -> Name? {
  if name.is_empty() { return none }
  if sites.is_too_long(name) { fail BadRegister.row(line, :long_name) }
  sites.parse_name(name) else fail BadRegister.row(line, :unsafe_name)
}

// A name that's just its site's code is left out, since it means the same as a blank one.
fn names_in(rows: Rows) -> Map<Code, Name> {
  var names = Map<Code, Name>()
  for _, row in rows {
    if row.name is some(name) and name != row.code { names[row.code] = name }
  }

  names
}

fn check_names_differ(register: Register, rows: Rows) {
  claim succeeds == register.has_distinct_names()

  var site_by_name = Map<Name, Code>()
  for _, site in register.site_by_code {
    invariant every taken, owner in site_by_name {
      register.site_by_code.values().has(owner) and register.name_of(owner) == taken
    }

    name = register.name_of(site)
    if site_by_name.get(name) is some(other) and other != site {
      (line, other_line) = (rows[key_of(site)].line, rows[key_of(other)].line)
      fail BadRegister.shared_name(max(line, other_line), min(line, other_line))
    }

    site_by_name[name] = site
  }
}

// Every `now` has to be listed. A walk stops at a code that's settled, so each is passed only once.
fn resolve(rows: Rows) -> Map<List<u8>, Code> {
  var site_by_code = Map<List<u8>, Code>()
  for start, _ in rows {
    var key = start[..], passed = Set<List<u8>>()
    while not site_by_code.has(key) {
      row = rows[key]
      if passed.has(key) { fail BadRegister.row(row.line, :in_loop) }
      passed.add(key)
      if row.now.is_empty() { site_by_code[key] = row.code } else { key = row.now }
    }

    site = site_by_code[key]
    for code in passed { site_by_code[code] = site }
  }

  site_by_code
}

// The part of the file that's still to be read, and the line that it starts on.
data Input { rest: [u8], line: Size = 1 }

fn Input.skip(edit self, size: Size, lines: Size) {
  @rest = @rest[size..]
  @line += lines
}

fn Input.skip_blank_lines(edit self) {
  while not @rest.is_empty() {
    line = first_line(@rest)
    if not trimmed(records.without_ending(line)).is_empty() { return }
    @skip(line.size, 1)
  }
}

fn first_line(text: [u8]) -> [u8] { text.first_items(text.find_or_end('\n') + 1) }
