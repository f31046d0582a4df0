import csv

const layout = Layout { header: copy "ring,site,date".bytes, site_column: 1, cell_count: 3 }

// Returns the text and the site cell of each record, with "?" for the site if a quote isn't closed.
fn split_all(text: Str) -> List<(Text, Text)> {
  var found = List<(Text, Text)>(), at = 0
  while next(text.bytes[at..], true, layout) is some(record) {
    found.push((record.bytes.utf8_lossy(), (record.site_cell else "?".bytes).utf8_lossy()))
    at += record.bytes.size
  }

  found
}

fn sites_of(text: Str) -> List<Text> { split_all(text).map(((_, site)) => site) }

test "a record keeps its line ending, and its site cell doesn't" {
  expect split_all("1,A,x\n2,B\r\n3,\"C\"\r\n4,D")
    == [("1,A,x\n", "A"), ("2,B\r\n", "B"), ("3,\"C\"\r\n", "C"), ("4,D", "D")]
}

test "short and blank lines have an empty site cell" {
  expect sites_of("1\n\n2,,x\n3,\"\",x\n") == ["", "", "", ""]
}

test "quoted cells may hold commas, quotes and line breaks" {
  expect sites_of("\"1,\"\"2\"\",3\",A,x\n1,B,\"wet\n2,C,cold\"\r\n\"a\nb\",D,x") == ["A", "B", "D"]
}

test "sloppy quotes within a line do no harm" {
  expect sites_of("5\" ring,A,x\n\"big\" bird,B,x\n") == ["A", "B"]
}

test "a quote that isn't closed costs only its own line" {
  expect sites_of("1,A,\"oops\n2,B,x\n") == ["?", "B"]
  expect sites_of("1,A,\"oops\n2,B,\"fine\"\n") == ["?", "B"]
  expect sites_of("1,\"A,x\n2,B,5\"\n") == ["?", "B"]     // Joined, they'd have too few cells.
  expect sites_of("1,A,\"oops\n2\",B,x\n") == ["?", "B"]  // And here too many.
}

test "a record's end is sought only so far" {
  filler = "x".repeat(max_continuation_bytes - 3)
  expect sites_of("1,A,\"\n{filler}\"\n2,B,x\n") == ["A", "B"]
  expect sites_of("1,A,\"\n{filler}x\"\n2,B,x\n") == ["A", "B"]
  expect sites_of("1,A,\"\n{filler}xx\"\n2,B,x\n") == ["?", "", "B"]
  expect next("1,A,\"\n{filler}", false, layout) is none
  expect next("1,A,\"\n{filler}xxxx", false, layout) is some(record) and record.site_cell is none
}

test "near the limit, a record is whole just if it fits, whatever follows it" {
  excess = each(-3..=3)
  ending = each("\"\n", "\"\r\n")
  record = "1,A,\"\n" + "x".repeat(max_continuation_bytes + excess - ending.size) + ending
  input = record + each("", "\n", "2,B,x\n")
  found = next(input, true, layout) else panic("the input isn't empty")
  expect (found.bytes.size, found.site_cell is none)
    == if excess <= 0 { (record.size, false) } else { ("1,A,\"\n".size, true) }
}

table Piece | text: Str {
  letter    | "a"
  comma     | ","
  quote     | "\""
  line_feed | "\n"
  crlf      | "\r\n"
}

fn text_of(pieces: [Piece]) -> Text { pieces.map(piece => piece.text).join("") }

test "more input never changes an answer" (pieces: List<Piece>) {
  text = text_of(pieces)
  for size in 0..=text.size {
    if next(text.bytes[..size], false, layout) is some(early) {
      expect next(text, true, layout) == early
    }
  }
}

// The register's codes are read in the first way, and the export's in the second.
test "a cell that's asked for by its column is the one that a scan finds there" {
  var texts: List<Text> = [""]
  for _ in 0..6 {
    texts = [""] + texts.flat_map(text => "a,\"\r\n".chars.map(first => "{first}{text}"))
  }

  plain = Layout.of_width(each(1..=3))
  for text in texts {
    record = next(text, true, plain) else continue
    for column in 0..record.cell_count {
      by_site = Layout { ..plain, site_column: column }
      expect record.cell_in(column) is some(cell)
        and unquoted(cell) == next(text, true, by_site)?.site_cell
    }
  }
}

test "what a CSV library writes is read back" (rows: List<(List<Piece>, List<Piece>)>) {
  var expected = List<(Text, Text)>()
  for index, (before, after) in rows {
    var writer = csv.Writer.for_programs(',')
    writer.write_row([text_of(before), "S{index}", text_of(after)])
    expected.push((writer.take_text(), "S{index}"))
  }

  expect split_all(expected.map(((text, _)) => text).join("")) == expected
}

test "the header names the site column" {
  expect read_header("ring,site,date\n", "site") == layout
  expect read_header("\"a,b\", Site ,\r\n", "site")
    == Layout { ..layout, header: copy "\"a,b\", Site ,".bytes }
  expect read_header(concat([byte_order_mark, "\"site\"\n"]), "site").site_column == 0
  expect read_header("ring,site,date\r\r\n", "site")
    == Layout { ..layout, header: copy "ring,site,date\r".bytes }
  expect read_header("ring,place\n", "site") fails :no_column
  expect read_header("site,SITE\n", "site") fails :repeated_column
  expect read_header("site,\"ring\n", "site") fails :unclosed_quote
}

// Whatever is taken for the header is never filed or rejected, so it mustn't have a record in it.
test "a header that's accepted has just one line" (pieces: List<Piece>) {
  header = "site,{text_of(pieces).replace("\n", "")}\n"  // Each CR LF becomes a lone CR.
  _ = read_header(header, "site") catch _ { return }
  expect header.split_in(ascii_set("\r\n")).filter(line => not line.is_blank()).size == 1
}
