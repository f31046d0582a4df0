// Works out the fingerprint of bytes that arrive in pieces.
import xxh { Xxh64 }
import ./checkpoint { Fingerprint }

pub type Hasher {
  state: Xxh64 = Xxh64.new(),
  pub readonly size: Size = 0,
  pub readonly added: ProofOnly<List<u8>> = proof_only([]),
}
  claim @size == @added.size and is_state_after(@state, @added)

spec fn is_state_after(state: Xxh64, bytes: [u8]) -> Bool {
  opaque
  state.is_after_add(Xxh64.new(), bytes)
}

pub spec fn is_fingerprint_of(fingerprint: Fingerprint, bytes: [u8]) -> Bool {
  fingerprint.size == bytes.size and fingerprint.hash == hash_of(bytes)
}

pub spec fn is_fingerprint_of_start(fingerprint: Fingerprint, bytes: [u8]) -> Bool {
  fingerprint.size <= bytes.size and is_fingerprint_of(fingerprint, bytes[..fingerprint.size])
}

spec fn hash_of(bytes: [u8]) -> u64 {
  opaque
  xxh.xxh64_spec(bytes, 0)
}

pub fn Hasher.new() -> Hasher {
  claim result.added.is_empty()

  Hasher {}
}

pub fn Hasher.add(edit self, bytes: [u8]) {
  claim @added == old @added + bytes

  spec before = @state
  @state.add(bytes)
  proof xxh.adds_join64(Xxh64.new(), before, @state, @added, bytes)
  @size += bytes.size
  @added = proof_only(@added + bytes)
}

pub fn Hasher.fingerprint(self) -> Fingerprint {
  claim is_fingerprint_of(result, @added)

  proof xxh.new_matches_spec64(Xxh64.new(), 0, @added)
  Fingerprint { size: @size, hash: @state.digest() }
}
