// All that a later run needs to carry on, and its form on the disk.
import bytes { Bytes }
import xxh
import ./register { Register }
import ./tally { Tally }
import ./written { Written }

// Identifies the first `size` bytes of an export.
pub data Fingerprint { size: Size, hash: u64 }

pub data Counts { lines: Size = 1, filed: Size = 0, rejected: Size = 0 }  // The header is line 1.

pub fn Counts.records(self) -> Int { @filed + @rejected }

// Each file that has been written, by its path in the output folder.
pub type Files = Map<Text, Written>

pub type Stage =
  | unrecorded  // The checkpoint is from before stages, so before_stages.stet has to guess.
  | unfinished  // Whatever lies past the checkpoint is taken for an interrupted run's work.
  | finished    // Every record has landed, so anything else in the files is the user's.
  | reopened    // It had finished, and a longer export has begun. That makes it unfinished.

pub data Checkpoint {
  header: List<u8>,
  site_column: Size,
  position: Size,  // Where the export's next record starts.
  // All that had been read. It goes past `position`, since finding a record can take a look ahead.
  seen: Fingerprint,
  whole: Fingerprint?,  // The entire export, once that's known. For a pipe, it's only at the end.
  counts: Counts,
  files: Files,
  register: Register? = none,
  tally: Tally = Tally {},
  stage: Stage = :unrecorded,
} where position <= seen.size

pub Checkpoint is Bytes { is_saved = true }

pub fn Checkpoint.covers_whole_export(self) -> Bool { @whole?.size == @position }

const checksum_bytes = 8

// This seeds the checksum, so that a checkpoint's version is known before its body is read. Those
// of version 0 had no CRCs, and their folders may have misfiled rows.
const version = 1

// A damaged size would cut good records off a file, so a checksum comes first.
pub fn encode(checkpoint: Checkpoint) -> List<u8> {
  body = bytes.encode(checkpoint)
  concat([xxh.xxh64(body, version).le_bytes(), body])
}

// Returns none if the checkpoint is damaged, or is from before CRCs.
pub fn decode(saved: [u8]) -> Checkpoint? {
  bytes.try_decode<Checkpoint>(try body_of(saved, version))
}

pub fn is_from_before_crcs(saved: [u8]) -> Bool { body_of(saved, 0) is not none }

fn body_of(saved: [u8], seed: u64) -> [u8]? {
  checksum = try saved.le64(0)
  body = saved[checksum_bytes..]
  if checksum == xxh.xxh64(body, seed) { body } else { none }
}

pub proof fn reads_back(checkpoint: Checkpoint) { claim decode(encode(checkpoint)) == checkpoint }
