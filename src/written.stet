// What's remembered of an output file's bytes. It has a CRC, and not an XXH64 hash as the export
// does, because a later run can carry a CRC on from its value alone.
import crc

pub data Written { size: Size = 0, crc: u64 = 0 }

pub fn Written.add(edit self, bytes: [u8]) {
  claim @size == old @size + bytes.size and @crc == crc_after(old @crc, bytes)

  @size += bytes.size
  @crc = crc.crc64(@crc, bytes)
}

pub spec fn Written.is_start_of(self, contents: [u8]) -> Bool {
  @size <= contents.size and @crc == crc_after(0, contents[..@size])
}

pub spec fn crc_after(start: u64, bytes: [u8]) -> u64 {
  opaque

  claim if bytes.is_empty() { result == start }

  crc.crc64_of(start, bytes)
}
