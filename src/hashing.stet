// A quick hash of some letters. Nothing relies on its being hard to collide.

// The multiplier of the 64-bit FNV-1a hash.
const fnv_prime: u64 = 0x100000001b3

// Returns the hash of the earlier letters and one more.
pub fn with_letter(hash: u64, letter: Char) -> u64 { (hash ^ u64(Int(letter))) *% fnv_prime }
