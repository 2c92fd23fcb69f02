// A sorted list of different keys, stored as the gaps between them. Arrangements that can be
// reached lie close together, so a gap usually takes two or three bytes where a key takes eight.
import leb128

pub type Run { pub readonly first: u64, pub readonly size: Size, gaps: List<u8> } where size > 0

// The keys have to be in ascending order.
pub fn Run.of(keys: [u64]) -> Run {
  require keys.size > 0

  var gaps = List<u8>()
  gaps.reserve(3 * keys.size)
  for i in 1..keys.size { leb128.put(edit gaps, keys[i] - keys[i - 1]) }
  gaps.shrink_to_fit()
  Run { first: keys[0], size: keys.size, gaps }
}

pub inline fn Run.each_key(self, visit: fn(u64)) {
  var key = @first, at = 0
  loop {
    visit(key)
    key += leb128.read(@gaps, edit at) else break
  }
}

pub fn Run.byte_count(self) -> Int { record_bytes + @gaps.size }

// The size of a Run without its gaps.
const record_bytes = 40
