// The number of records that --expect-records asks for.

pub data WrongCount { expected: Int, found: Int }

pub fn check(expected_records: Int?, found: Int) {
  if expected_records is some(count) and count != found {
    fail WrongCount { expected: count, found }
  }
}
