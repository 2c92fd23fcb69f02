// How a run's bytes stand for its keys.
part of run

// How many bytes a gap takes.
spec fn gap_length(gap: u64) -> Int {
  claim 1 <= result <= max_gap_bytes

  length = (64 - (gap | 1).leading_zeros()).ceil_div(7)
  min(length, max_gap_bytes)
}

spec fn gap_before(keys: [u64], i: Int) -> u64 {
  if 0 < i < keys.size and keys[i - 1] <= keys[i] { u64(keys[i] - keys[i - 1]) } else { 0 }
}

// Where the gap that leads to key i ends.
spec fn gap_end(keys: [u64], i: Int) -> Int {
  claim 0 <= result <= max_gap_bytes * max(i, 0)

  if i <= 0 { 0 } else { gap_end(keys, i - 1) + gap_length(gap_before(keys, i)) }
}

// The first few bytes at this position are the word's lowest.
spec fn has_word(bytes: [u8], at: Int, word: u64, length: Int) -> Bool {
  0 <= at
    and at + length <= bytes.size
    and every j in 0..word_bytes { j >= length or bytes[at + j] == u8.wrap(word >> (8 * j)) }
}

spec fn has_gap(bytes: [u8], at: Int, gap: u64) -> Bool {
  length = gap_length(gap)
  if length <= word_bytes {
    has_word(bytes, at, (gap *% 2 +% 1) <<% (length - 1), length)
  } else {
    has_word(bytes, at, 0, 1) and has_word(bytes, at + 1, gap, word_bytes)
  }
}

spec fn has_gaps(bytes: [u8], keys: [u64], count: Int) -> Bool {
  every i in 1..count {
    gap_end(keys, i) <= gap_end(keys, count - 1)
      and has_gap(bytes, gap_end(keys, i - 1), gap_before(keys, i))
  }
}

proof fn loads_word(bytes: [u8], at: Int, word: u64, length: Int) {
  require 1 <= length <= word_bytes,
    has_word(bytes, at, word, length),
    at + word_bytes <= bytes.size
  claim (bytes.load_le64(at) ^ word) <<% (64 - 8 * length) == 0
}

proof fn short_gap_reads_back(word: u64, gap: u64, length: Int) {
  require 1 <= length <= word_bytes, gap >> (7 * length) == 0
  require (word ^ ((gap *% 2 +% 1) <<% (length - 1))) <<% (64 - 8 * length) == 0
  claim word.trailing_zeros() + 1 == length
    and (word >> length) & ((u64(1) << (7 * length)) - 1) == gap by bits
}

proof fn gap_reads_back(bytes: [u8], at: Int, gap: u64) {
  require has_gap(bytes, at, gap), at + gap_length(gap) + word_bytes <= bytes.size

  spec word = bytes.load_le64(at)
  spec length = gap_length(gap)
  claim if length <= word_bytes {
    word.trailing_zeros() + 1 == length and (word >> length) & ((u64(1) << (7 * length)) - 1) == gap
  } else {
    word.trailing_zeros() >= word_bytes and bytes.load_le64(at + 1) == gap
  }

  if length <= word_bytes {
    loads_word(bytes, at, (gap *% 2 +% 1) <<% (length - 1), length)
    short_gap_reads_back(word, gap, length)
  }
}

proof fn gap_is_kept(before: [u8], after: [u8], at: Int, gap: u64) {
  require has_gap(before, at, gap), at + gap_length(gap) <= after.size
  require every i in at..at + gap_length(gap) { after[i] == before[i] }
  claim has_gap(after, at, gap)
}

proof fn close_keys_are_short(keys: [u64], i: Int) {
  require is_ascending(keys), 0 <= i < keys.size
  claim gap_end(keys, i) <= 3 * i + (keys[i] - keys[0]) / (1 << 21)

  if i > 0 { close_keys_are_short(keys, i - 1) }
}
