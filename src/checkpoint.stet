// All that a later run needs to carry on, and its form on the disk.
import bytes { Bytes }
import xxh

// Identifies the first `size` bytes of an export.
pub data Fingerprint { size: Size, hash: u64 }

pub data Counts { lines: Size = 1, filed: Size = 0, rejected: Size = 0 }  // The header is line 1.

// The size of each file that has been written, by its path in the output folder.
pub type Sizes = Map<Text, Size>

pub data Checkpoint {
  header: List<u8>,
  site_column: Size,
  position: Size,  // Where the export's next record starts.
  // All that had been read. It goes past `position`, since finding a record can take a look ahead.
  seen: Fingerprint,
  whole: Fingerprint?,  // The entire export, once that's known. For a pipe, it's only at the end.
  counts: Counts,
  sizes: Sizes,
} where position <= seen.size

pub Checkpoint is Bytes { is_saved = true }

const checksum_bytes = 8

// A damaged size would cut good records off a file, so a checksum comes first.
pub fn encode(checkpoint: Checkpoint) -> List<u8> {
  body = bytes.encode(checkpoint)
  concat([xxh.xxh64(body).le_bytes(), body])
}

// Returns none if the checkpoint is damaged.
pub fn decode(saved: [u8]) -> Checkpoint? {
  checksum = try saved.le64(0)
  body = saved[checksum_bytes..]
  if checksum != xxh.xxh64(body) { return none }
  bytes.try_decode<Checkpoint>(body)
}

pub proof fn reads_back(checkpoint: Checkpoint) { claim decode(encode(checkpoint)) == checkpoint }
