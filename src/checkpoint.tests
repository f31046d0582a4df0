import codec

test "a checkpoint reads back" (checkpoint: Checkpoint) {
  expect decode(encode(checkpoint)) == checkpoint
}

test "a changed or shortened checkpoint is noticed" (checkpoint: Checkpoint, place: u16, bit: u8) {
  var saved = encode(checkpoint)
  at = Int(place) % saved.size
  expect decode(saved[..at]) is none
  saved[at] ^= u8(1) << (bit % 8)
  expect decode(saved) is none
}

// The built program saved this for the example in README.md.
test "a checkpoint from an earlier build is still read" {
  saved = codec.from_hex(
    "80fc622c43ae029787e8302f72618b2f96c8a145dd7ae24a72696e672c736974650a8214b9fcfa1fed6ac656"
      + "80fb41d7182b018214b9fcfa1fed6ac65680fb41d7182b664b72656a656374732e63737618304e7369746573"
      + "2f464149522e637376181a4f73697465732f535055524e2e63737613182b838207389ed8c7030105"
  ) else panic("it's hex")
  loaded = decode(saved) else panic("it's whole")
  expect loaded.header == "ring,site\n".bytes and loaded.site_column == 1
  expect loaded.position == 43 and loaded.seen.size == 43 and loaded.whole == loaded.seen
  expect loaded.counts == Counts { lines: 5, filed: 3, rejected: 1 }
  expect loaded.sizes.map((path, size) => "{path} {size}")
    == ["rejects.csv 48", "sites/FAIR.csv 26", "sites/SPURN.csv 19"]
}
