#!/bin/sh
# Tests the output and exit codes of the built program, $PROGRAM. It runs in an empty folder.
set -eu

# Runs a command, saves what it prints in the files out and err, and checks its exit code.
expect_exit() {
  expected_code=$1
  shift
  code=0
  "$@" > out 2> err || code=$?
  if [ "$code" != "$expected_code" ]; then
    echo "$*: expected exit code $expected_code, but got $code: $(cat err)"
    exit 1
  fi
}

expect_text() {
  grep -qF -- "$2" "$1" || { echo "expected '$2' in $1, but got: $(cat "$1")"; exit 1; }
}

printf 'ring,site\n1,A\n2,B\n3,A\n4,../up\n' > export.csv
printf 'ring,site\n1,A\n3,A\n' > expected
expect_exit 0 "$PROGRAM" export.csv from-file
diff expected from-file/sites/A.csv
expect_text from-file/rejects.csv '5,unsafe site code,"4,../up"'

cat export.csv | expect_exit 0 "$PROGRAM" - from-pipe
diff -r from-file from-pipe

expect_exit 0 "$PROGRAM" - from-redirect < export.csv
diff -r from-file from-redirect

head -3 export.csv | expect_exit 2 "$PROGRAM" - from-cut --expect-records 4
expect_text err 'expected 4, found 2'
cat export.csv | expect_exit 0 "$PROGRAM" - from-cut --expect-records 4
diff -r from-file from-cut

mkfifo fifo
cat export.csv > fifo &
expect_exit 0 "$PROGRAM" fifo from-fifo
diff -r from-file from-fifo

# This is what a shell's <(...) passes.
cat export.csv | expect_exit 0 "$PROGRAM" /dev/fd/7 from-descriptor 7<&0 < /dev/null
diff -r from-file from-descriptor

# A rollback would take this copy for a site's file, and remove it.
cp export.csv from-file/sites/export.csv
expect_exit 1 "$PROGRAM" - from-file < from-file/sites/export.csv
cmp export.csv from-file/sites/export.csv

expect_exit 2 "$PROGRAM" missing unused
expect_text err 'no such file or folder'

expect_exit 0 "$PROGRAM" --help
expect_text out usage
