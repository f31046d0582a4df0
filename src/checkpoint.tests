import codec
import crc

test "a checkpoint reads back" (checkpoint: Checkpoint) {
  expect decode(encode(checkpoint)) == checkpoint
}

test "a changed or shortened checkpoint is noticed" (checkpoint: Checkpoint, place: u16, bit: u8) {
  var saved = encode(checkpoint)
  at = Int(place) % saved.size
  expect decode(saved[..at]) is none
  saved[at] ^= u8(1) << (bit % 8)
  expect decode(saved) is none and not is_from_before_crcs(saved)
}

// The built program saved this for the example in README.md.
test "a checkpoint from before stages is still read" {
  saved = codec.from_hex(
    "efac7917d6c20da087e8302f72777e618b2f9645dd7ae24a72696e672c736974650a8214b9fcfa1fed6ac656"
      + "80fb41d7182b664b72656a656374732e63737682fd25fcfa1f3f8027f62e1555b618304e73697465732f4641"
      + "49522e63737682fd25fcfa1ff4b1a71db098928f181a4f73697465732f535055524e2e63737682fd25fcfa1f"
      + "8a4f07d29499499813018214b9fcfa1fed6ac65680fb41d7182b182b838207389ed8c7030105"
  ) else panic("it's hex")
  loaded = decode(saved) else panic("it's whole")
  expect loaded.header == "ring,site\n".bytes and loaded.site_column == 1
  expect loaded.position == 43 and loaded.seen.size == 43 and loaded.whole == loaded.seen
  expect loaded.counts == Counts { lines: 5, filed: 3, rejected: 1 } and loaded.register is none
  expect loaded.files.map((path, kept) => "{path} {kept.size}")
    == ["rejects.csv 48", "sites/FAIR.csv 26", "sites/SPURN.csv 19"]
  expect loaded.files["sites/SPURN.csv"].crc == crc.crc64(0, "ring,site\nR2,SPURN\n")
}
