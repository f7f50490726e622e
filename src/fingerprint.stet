// The hash behind every fingerprint in the package.

import splitmix

// Folds a word into a fingerprint. It can afford to be cheap, since a collision only costs a
// comparison.
pub fn combine(fingerprint: u64, word: u64) -> u64 {
  (fingerprint.rotate_left(26) ^ word) *% splitmix.increment
}

// Packs two numbers into one word, so that they take one step to combine.
pub fn pair(high: u32, low: u32) -> u64 { (u64(high) << 32) | low }
