// Finds where the export's CSV records end, and the site cell in each. Records stay as bytes, so
// they're copied exactly, whatever their encoding.

// How far past a record's first line its end is sought. Without this, one quote that's never closed
// would pull the rest of the export into memory.
const max_continuation_bytes = 1 << 20

const cell_endings = ascii_set(",\n")
const byte_order_mark: [u8; 3] = [0xef, 0xbb, 0xbf]

pub data Layout {
  header: List<u8>,  // Without its line ending or a byte order mark.
  site_column: Size,
  cell_count: Size,
}

pub data Record {
  bytes: [u8],  // With its line ending.
  line_count: Size,
  cell_count: Size,  // 0 if a quote isn't closed.
  site_cell: [u8]?,  // Empty if the record lacks that cell, and none if a quote isn't closed.
}

pub table HeaderProblem | message: Str {
  no_column             | "no column"
  repeated_column       | "more than one column"
  unclosed_quote        | "an unclosed quote, so there's no telling which column is"
  lone_cr               | "a line that ends in CR alone, so there's no telling which column is"
}

// Returns the position just past the quote that closes the one at `start`.
fn quote_end(text: [u8], start: Size) -> Size? {
  require start < text.size
  claim if result is some(end) { start < end <= text.size }

  var at = start + 1
  loop {
    invariant start < at <= text.size

    at += try text[at..].find('"') + 1
    if text.get(at) != '"' { return at }
    at += 1  // A doubled quote is part of the cell.
  }
}

// Returns the position of the comma or LF after the cell at `start`, or else the text's size.
// Returns none if the cell opens a quote and doesn't close it.
fn cell_end(text: [u8], start: Size) -> Size? {
  require start <= text.size
  claim if result is some(end) { start <= end <= text.size }
  claim if result is some(end) { end == text.size or text[end] is ',' | '\n' }
  claim if text.get(start) != '"' {
    result is some(end) and every at in start..end { text[at] != ',' and text[at] != '\n' }
  }

  is_quoted = text.get(start) == '"'
  plain_from = if is_quoted { try quote_end(text, start) } else { start }
  end = plain_from + (text[plain_from..].find_in(cell_endings) else text.size - plain_from)

  // A quote on a later line that doesn't end the cell most likely belongs to another record.
  if is_quoted and not without_ending(text[plain_from..end]).is_empty() {
    if text[start..end].has('\n') { return none }
  }

  end
}

pub fn without_ending(bytes: [u8]) -> [u8] {
  claim bytes
    == result
      + if bytes.ends_with("\r\n") {
        "\r\n".bytes
      } else if bytes.ends_with("\n") or bytes.ends_with("\r") {
        bytes[bytes.size - 1..]
      } else {
        []
      }

  line = bytes.strip_suffix("\n") else bytes
  line.strip_suffix("\r") else line
}

pub fn ends_mid_line(text: [u8]) -> Bool { not text.is_empty() and not text.ends_with("\n") }

pub fn without_mark(text: [u8]) -> [u8] { text.strip_prefix(byte_order_mark) else text }

fn bare(line: [u8]) -> [u8] { without_ending(without_mark(line)) }

// Takes off the quotes around a cell, and leaves any inner ones as they are.
pub fn unquoted(cell: [u8]) -> [u8] {
  inner = cell.strip_prefix("\"") else return cell
  inner.strip_suffix("\"") else cell
}

// Returns what a cell says if it's one quoted text, with every inner quote doubled.
pub fn quoted_text(cell: [u8]) -> List<u8>? {
  if not cell.starts_with("\"") or quote_end(cell, 0) != cell.size { return none }
  unquoted(cell).replace("\"\"", "\"")
}

pub fn Record.has_unclosed_quote(self) -> Bool { @site_cell is none }

// Returns one of a record's cells as it was typed, or none if there's no such cell.
pub fn Record.cell_in(self, column: Size) -> [u8]? {
  line = without_ending(@bytes)
  var start: Size = 0
  for _ in 0..column {
    start = try cell_end(line, start) + 1
    if start > line.size { return none }
  }

  line[start..try cell_end(line, start)]
}

// Returns the names in a header line, without the spaces and the quotes around each.
pub fn column_names(header: [u8]) -> List<[u8]> {
  line = bare(header)

  // An export whose lines end in CR would otherwise lose its records to the header.
  if line.trim_end().has('\r') { fail HeaderProblem.lone_cr }
  var names = List<[u8]>(), at: Size = 0
  while at <= line.size {
    end = cell_end(line, at) else fail HeaderProblem.unclosed_quote
    names.push(unquoted(line[at..end].trim()))
    at = end + 1
  }

  names
}

// Returns the one column that has this name, ignoring ASCII case, or none if no column has.
pub fn find_column(names: [[u8]], wanted: Str) -> Size? {
  column = try names.find_where(name => name.equals_no_case_ascii(wanted))
  if names[column + 1..].any(name => name.equals_no_case_ascii(wanted)) {
    fail HeaderProblem.repeated_column
  }

  column
}

pub fn read_header(header: [u8], column_name: Str) -> Layout {
  names = column_names(header)
  site_column = find_column(names, column_name) else fail HeaderProblem.no_column
  Layout { header: bare(header), site_column, cell_count: names.size }
}

// Returns the layout of a CSV that isn't an export, and so has no site column.
pub fn Layout.of_width(cell_count: Size) -> Layout {
  Layout { header: [], site_column: cell_count, cell_count }
}

// A second header is what's left where two exports were joined.
pub fn Layout.is_header(self, record: Record) -> Bool { bare(record.bytes) == @header }

// Returns a cell of a line that has no quotes, or nothing if the line is too short to have it.
spec fn plain_cell(line: [u8], column: Int) -> [u8] {
  decreases line.size
  require line.size <= 1 << 48

  comma = line.find(',') else return if column == 0 { without_ending(line) } else { [] }
  if column == 0 { line[..comma] } else { plain_cell(line[comma + 1..], column - 1) }
}

spec fn commas_in(text: [u8]) -> Int { text.count(byte => byte == ',') }

spec fn is_plain_line(text: [u8]) -> Bool { text.find('\n') == text.size - 1 and not text.has('"') }

data Row { size: Size, cell_count: Size, site_cell: [u8] }

// Reads cells as far as the first LF outside quotes, or the end of the text. Returns none if a
// quote isn't closed, or if there are more than `max_cells` cells.
fn scan_row(text: [u8], site_column: Size, max_cells: Int) -> Row? {
  claim if result is some(row) { row.size <= text.size and (row.size > 0 or text.is_empty()) }
  claim if result is some(row) { row.size == text.size or text[row.size - 1] == '\n' }
  claim if is_plain_line(text) and max_cells > text.size {
    result is some(row)
      and row.site_cell == plain_cell(text, site_column)
      and row.cell_count == commas_in(text) + 1
  }

  var at: Size = 0, site_cell = text[..0]
  for column in 0..max_cells {
    invariant if is_plain_line(text) { column == commas_in(text[..at]) }
    invariant if is_plain_line(text) {
      if column <= site_column {
        site_cell.is_empty()
          and plain_cell(text[at..], site_column - column) == plain_cell(text, site_column)
      } else {
        site_cell == plain_cell(text, site_column)
      }
    }

    end = try cell_end(text, at)
    is_last = text.get(end) != ','
    if column == site_column {
      site_cell = unquoted(if is_last { without_ending(text[at..end]) } else { text[at..end] })
    }

    if is_last {
      return Row { size: min(end + 1, text.size), cell_count: column + 1, site_cell }
    }

    at = end + 1
  }

  none
}

// Returns the record at the start of `input`, or none if it takes more input to tell. `is_all` says
// that no more will come. The answer mustn't depend on how much has arrived, since a resumed run
// gets its input in other pieces than the first run did.
pub fn next(input: [u8], is_all: Bool, layout: Layout) -> Record? {
  // A record is the next bytes of the input as they are, and no byte is left over at the end.
  claim if result is some(record) { record.bytes.size > 0 and input.starts_with(record.bytes) }
  claim if is_all and not input.is_empty() { result is not none }
  claim never panics
  claim terminates

  // Only the last record can lack an ending, so two never run together in a site's file.
  claim if result is some(record) {
    if record.bytes.ends_with("\n") {
      record.line_count == record.bytes.count(byte => byte == '\n')
    } else {
      is_all and record.bytes == input
    }
  }

  // A line that has no quotes is one record, whose site is the cell under the site's heading. Each
  // comma starts another cell, even an empty one.
  claim if input.find('\n') is some(end) and not input[..end + 1].has('"') {
    result is some(record)
      and record.bytes == input[..end + 1]
      and record.site_cell == plain_cell(input[..end + 1], layout.site_column)
      and record.cell_count == commas_in(input[..end + 1]) + 1
  }

  line_feed = input.find('\n')
  if input.is_empty() or (line_feed is none and not is_all) { return none }
  line = if line_feed is some(at) { input[..at + 1] } else { input }
  if scan_row(line, layout.site_column, line.size + 1) is some(row) {
    return Record {
      bytes: line,
      line_count: 1,
      cell_count: row.cell_count,
      site_cell: row.site_cell,
    }
  }

  // A quote is still open at the line's end. Either its cell has line breaks, or it's a stray.
  window = input.first_items(line.size + max_continuation_bytes)
  reaches_end = window.size == input.size
  if reaches_end and not is_all { return none }
  if scan_row(window, layout.site_column, layout.cell_count) is some(row) {
    bytes = window[..row.size]
    if row.cell_count == layout.cell_count and (bytes.ends_with("\n") or reaches_end) {
      return Record {
        bytes,
        line_count: bytes.count(byte => byte == '\n'),
        cell_count: row.cell_count,
        site_cell: row.site_cell,
      }
    }
  }

  Record { bytes: line, line_count: 1, cell_count: 0, site_cell: none }
}

// A record that's been found stays the same, however much more of the export arrives.
pub proof fn more_input_changes_nothing(part: [u8], whole: [u8], is_all: Bool, layout: Layout) {
  require part.is_prefix_of(whole), whole.size <= 1 << 48

  claim if next(part, false, layout) is some(record) { next(whole, is_all, layout) == record }
}
