import system { FakeDisk, FakeStdin }

with Fs, Disk, FileInfo, FileControl = FakeDisk.new(), Stdin = FakeStdin { input: [] }

// A survey reads the pending bytes again, and the fingerprint has them as they were at first.
test "a change to what's pending is noticed by a survey" {
  Fs.files["in"] = copy "site\nA\n".bytes
  var export = open("in")
  expect export.read_line() == "site\n".bytes

  io.open_to_write("in").write_at(5, "B")
  expect export.survey() fails Refusal.export_changed_late
}
