// A sorted list of different keys, stored as the gaps between them. Arrangements that can be
// reached lie close together, so a gap usually takes two or three bytes where a key takes eight.
//
// A gap of up to 7n bits takes n bytes, little-endian, and begins with n - 1 zero bits and a one.
// A gap of over 56 bits is a zero byte and then all eight of its own. That's as short as LEB128,
// but a gap is read or written as one word, with no branch on its length to mispredict.

const word_bytes = 8
const max_gap_bytes = 1 + word_bytes

// The gaps are followed by a word of padding, so that the last can be read like the others.
pub type Run { pub readonly first: u64, pub readonly size: Size, gaps: List<u8> } where size > 0

// The keys have to be in ascending order.
pub fn Run.of(keys: [u64]) -> Run {
  require keys.size > 0

  var gaps = List.filled(max_gap_bytes * keys.size, u8(0)), at = 0
  for i in 1..keys.size {
    gap = keys[i] - keys[i - 1]
    length = (64 - (gap | 1).leading_zeros()).ceil_div(7)
    if length <= word_bytes {
      gaps.store_le64(at, (2 * gap + 1) << (length - 1))
      at += length
    } else {
      gaps[at] = 0
      gaps.store_le64(at + 1, gap)
      at += max_gap_bytes
    }
  }

  Run { first: keys[0], size: keys.size, gaps: copy gaps[..at + word_bytes] }
}

pub fn Run.keys(self) -> List<u64> {
  var keys = List.filled(@size, @first), key = @first, at = 0
  for edit slot in keys[1..] {
    word = @gaps.load_le64(at)
    length = word.trailing_zeros() + 1
    if length <= word_bytes {
      key += (word >> length) & ((u64(1) << (7 * length)) - 1)
      at += length
    } else {
      key += @gaps.load_le64(at + 1)
      at += max_gap_bytes
    }

    slot = key
  }

  keys
}

pub fn Run.byte_count(self) -> Int { record_bytes + @gaps.size }

// The size of a Run without its gaps.
const record_bytes = 40
