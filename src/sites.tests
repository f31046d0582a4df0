test "ordinary codes are accepted as they are" {
  code = each("A", "7", "GB-0412", "fair_isle.2", "x".repeat(251))
  expect parse(code) is some(parsed) and file_name(parsed) == "{code}.csv"
}

test "codes that would make a dangerous or awkward file name are refused" {
  code = each(
    "",
    ".",
    "..",
    "../up",
    "/etc/passwd",
    "a/b",
    "a\\b",
    ".hidden",
    "-rf",
    "a b",
    " a",
    "Öland",
  )
  expect parse(code) is none
}

expect parse("x".repeat(252)) is none
expect parse(['a', 0]) is none
expect parse(['a', 0xff]) is none

test "a site's file is called by a code, or by a name that was given" {
  names: Set<Text> = if each(false, true) { Set.of(["Fair Isle"]) } else { Set() }
  expect is_file_name("GB-1.csv", names)
  expect is_file_name("Fair Isle.csv", names) == not names.is_empty()
  expect not is_file_name(each("notes.txt", "A copy.csv", "Fair Isle"), names)
}
