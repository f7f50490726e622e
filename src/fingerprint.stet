// The hash behind every fingerprint in the package.

import splitmix

// Folds a word into a fingerprint. It can afford to be cheap, since a collision only costs a
// comparison.
pub fn combine(fingerprint: u64, word: u64) -> u64 {
  (fingerprint.rotate_left(26) ^ word) *% splitmix.increment
}

// Packs two numbers into one word, so that they take one step to combine.
pub fn pair(high: u32, low: u32) -> u64 { (u64(high) << 32) | low }

const lane_count = 8

// Runs several hashes side by side, so that no multiplication has to wait for the one before.
pub fn of_words(words: [u32]) -> u64 {
  var lanes = [u64(0); lane_count], rest = words
  while rest.size >= 2 * lane_count {
    for k in 0..lane_count {
      lanes[k] = combine(lanes[k], pair(rest[2 * k + 1], rest[2 * k]))
    }

    rest = rest[2 * lane_count..]
  }

  var fingerprint = u64(words.size)
  for lane in lanes { fingerprint = combine(fingerprint, lane) }
  for word in rest { fingerprint = combine(fingerprint, word) }
  fingerprint
}
