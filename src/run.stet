// A sorted list of different keys, stored as the gaps between them. Arrangements that can be
// reached lie close together, so a gap usually takes two or three bytes where a key takes eight.
//
// A gap of up to 7n bits takes n bytes, little-endian, and begins with n - 1 zero bits and a one.
// A gap of over 56 bits is a zero byte and then all eight of its own. That's as short as LEB128,
// but a gap is read or written as one word, with no branch on its length to mispredict.
part proofs/run

const word_bytes = 8
const max_gap_bytes = 1 + word_bytes

// The gaps are followed by a word of padding, so that the last can be read like the others.
pub type Run {
  pub readonly first: u64,
  pub readonly size: Size,
  pub readonly items: ProofOnly<List<u64>>,
  gaps: List<u8>,
} where size > 0
  claim @items.size == @size and @items[0] == @first and is_ascending(@items)
  claim @gaps.size == gap_end(@items, @size - 1) + word_bytes and has_gaps(@gaps, @items, @size)

pub spec fn is_ascending(keys: [u64]) -> Bool {
  every j in 0..keys.size {
    every i in 0..j { keys[i] < keys[j] }
  }
}

pub fn Run.of(keys: [u64]) -> Run {
  require keys.size > 0
  proved require is_ascending(keys)
  claim result.items == keys

  var gaps = List.filled(max_gap_bytes * keys.size, u8(0)), at = 0
  for i in 1..keys.size {
    invariant at == gap_end(keys, i - 1) and has_gaps(gaps, keys, i)

    at += write_gap(edit gaps, at, keys[i] - keys[i - 1])
  }

  prove every j in 1..keys.size {
    has_gap(gaps[..at + word_bytes], gap_end(keys, j - 1), gap_before(keys, j))
  } by {
    gap_is_kept(gaps, gaps[..at + word_bytes], gap_end(keys, j - 1), gap_before(keys, j))
  }

  Run {
    first: keys[0],
    size: keys.size,
    items: proof_only(keys),
    gaps: copy gaps[..at + word_bytes],
  }
}

// Returns how many bytes it took. It may write over a few of those that follow.
inline fn write_gap(edit gaps: [u8], at: Int, gap: u64) -> Int {
  claim result == gap_length(gap) and has_gap(gaps, at, gap)
  claim every i in 0..at { gaps[i] == (old gaps)[i] }

  length = (64 - (gap | 1).leading_zeros()).ceil_div(7)
  if length <= word_bytes {
    gaps.store_le64(at, (2 * gap + 1) << (length - 1))
    return length
  }

  gaps[at] = 0
  gaps.store_le64(at + 1, gap)
  max_gap_bytes
}

pub fn Run.keys(self) -> List<u64> {
  claim result == @items

  var keys = List.filled(@size, @first), key = @first, at = 0
  for done, edit slot in keys[1..] {
    invariant key == @items[done] and at == gap_end(@items, done)
    invariant every i in 0..=done { keys[i] == @items[i] }

    proof gap_reads_back(@gaps, at, gap_before(@items, done + 1))
    word = @gaps.load_le64(at)
    length = word.trailing_zeros() + 1
    if length <= word_bytes {
      key += (word >> length) & ((u64(1) << (7 * length)) - 1)
      at += length
    } else {
      key += @gaps.load_le64(at + 1)
      at += max_gap_bytes
    }

    slot = key
  }

  keys
}

pub fn Run.bytes_kept(self) -> Int {
  claim result == @bytes()

  record_bytes + @gaps.size
}

// A key takes three bytes, and one more for each two million in the gap before it, up to nine.
pub spec fn Run.bytes(self) -> Int {
  claim result <= overhead_bytes + max_gap_bytes * @size
  claim result <= overhead_bytes + 3 * @size + (@items[@size - 1] - @first) / (1 << 21) by {
    close_keys_are_short(@items, @size - 1)
  }

  record_bytes + @gaps.size
}

pub const overhead_bytes = record_bytes + word_bytes

// The size of a Run without its gaps.
const record_bytes = 40

pub spec fn keys_in(runs: [Run]) -> [u64] { runs.flat_map(each => each.items) }
