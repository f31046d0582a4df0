import ./sites { Code }

fn register_of(codes: [Text]) -> Register {
  Register { site_by_code: Map.of(codes, code => (code.bytes.upper_ascii(), Code(code))) }
}

test "the totals have commas, and the singular for one" {
  (count, line) = each(
    (1, "1 site, 1 with no records, 1 unknown code"),
    (1200, "1,200 sites, 1,200 with no records, 1,200 unknown codes"),
  )
  var tally = Tally {}
  for index in 0..count { tally.add_unknown("U{index}", 2) }
  expect totals(register_of(List.filled_by(count, index => "S{index}")), tally) == line
}
