const layout = Layout { header: copy "ring,site".bytes, site_column: 1, cell_count: 2 }

fn record(text: Str, site: Str) -> Record {
  Record { bytes: text, line_count: 1, cell_count: 2, site_cell: site.bytes }
}

test "records are gathered by site, in order" {
  var batch = Batch(), tally = Tally {}
  for (text, site) in [("1,A\n", "A"), ("2,B\r\n", "B"), ("3,A\n", "A")] {
    expect batch.add(record(text, site), layout, none, 2, edit tally) is none
  }

  expect batch.by_site["A"] == "1,A\n3,A\n".bytes and batch.by_site["B"] == "2,B\r\n".bytes
  expect batch.rejects.is_empty() and batch.size == 13
}

test "a reject has its line, its reason and the record" {
  var batch = Batch(), tally = Tally {}
  expect batch.add(record("1, \r\n", " "), layout, none, 2, edit tally) == :missing_site
  expect batch.add(record("2,\"../x\"\n", "../x"), layout, none, 3, edit tally) == :unsafe_site
  unclosed = Record { bytes: "3,\"A", line_count: 1, cell_count: 0, site_cell: none }
  expect batch.add(unclosed, layout, none, 9, edit tally) == :unclosed_quote
  expect batch.rejects.utf8_lossy() == """
    2,missing site code,"1, "
    3,unsafe site code,"2,""../x""\"
    9,unclosed quote,"3,""A"

    """
  expect batch.by_site.is_empty() and batch.size == batch.rejects.size
}
