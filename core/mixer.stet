// Mixes the bits of a number, for hashes and for drawn points.

// This is the SplitMix64 finalizer.
pub fn scramble(seed: u64) -> u64 {
  var bits = seed *% 0x9e37_79b9_7f4a_7c15
  bits = (bits ^ (bits >> 30)) *% 0xbf58_476d_1ce4_e5b9
  bits = (bits ^ (bits >> 27)) *% 0x94d0_49bb_1331_11eb
  bits ^ (bits >> 31)
}
