import ./sites { Code }
import ./written { Written }

fn register_of(codes: [Text]) -> Register {
  Register { site_by_code: Map.of(codes, code => (code.bytes.upper_ascii(), Code(code))) }
}

test "the totals have commas, and the singular for one" {
  (count, line) = each(
    (1, "1 site, 1 with no records, 1 unknown code"),
    (1200, "1,200 sites, 1,200 with no records, 1,200 unknown codes"),
  )
  var tally = Tally {}
  for index in 0..count { tally.add_unknown("U{index}", 2) }
  expect totals(register_of(List.filled_by(count, index => "S{index}")), tally) == line
}

test "the summary is in the byte order of the sites, and not of their files" {
  codes: List<Text> = ["a", "B-1", "B", "10", "9"]
  var tally = Tally {}
  for _ in 0..1000 { tally.add_filed("B") }
  files: Files = Map.of(codes, code => ("sites/{code}.csv", Written { size: 1000 * code.size }))
  expect summary(register_of(codes), tally, files)
    == "site,records,bytes\n10,0,2000\n9,0,1000\nB,1000,1000\nB-1,0,3000\na,0,1000\n"
}

test "the commonest unknown code comes first, and ties go in byte order" {
  var tally = Tally {}
  for index, code in ["Z", "A_", "AB", "Y", "A", "Z", "Y", "Z"] {
    tally.add_unknown(code, 1000 + index)
  }

  expect unknown_codes(tally).utf8_lossy()
    == "code,records,first_line\nZ,3,1000\nY,2,1003\nA,1,1004\nAB,1,1002\nA_,1,1001\n"
}
