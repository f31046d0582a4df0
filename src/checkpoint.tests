test "a checkpoint reads back" (checkpoint: Checkpoint) {
  expect decode(encode(checkpoint)) == checkpoint
}

test "a changed or shortened checkpoint is noticed" (checkpoint: Checkpoint, place: u16, bit: u8) {
  var saved = encode(checkpoint)
  at = Int(place) % saved.size
  expect decode(saved[..at]) is none
  saved[at] ^= u8(1) << (bit % 8)
  expect decode(saved) is none
}
