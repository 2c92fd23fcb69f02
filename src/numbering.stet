// Gives keys the numbers from 0 up. It's a hash table that's smaller than a Set, and it takes keys
// in batches, so that it can wait for many parts of memory at once.

// A bucket fills from its first slot, and overflows into the next bucket.
const bucket_size = 16
type Bucket = [u32; bucket_size]

// A slot is 0 if it's free. Otherwise its low bits hold a key's number plus one, and the rest are a
// tag that's made from its hash, so that a search seldom reads the wrong key.
pub type Numbering { pub readonly keys: List<u64>, buckets: List<Bucket>, bits: BucketBits }

type BucketBits = Int where 1 <= it <= 28

const max_keys_per_bucket = 11

// `add_all` should be given about this many keys at a time.
pub const batch_size = 512

pub fn Numbering.new() -> Numbering {
  Numbering { keys: [], buckets: List.filled(2, [0; bucket_size]), bits: 1 }
}

pub fn Numbering.size(self) -> Int { @keys.size }

pub fn Numbering.byte_count(self) -> Int { 8 * @keys.size + 4 * bucket_size * @buckets.size }

// The factor is 2^64 over the golden ratio.
inline fn hash(key: u64) -> u64 { (key ^ (key >> 32)) *% u64(0x9e37_79b9_7f4a_7c15) }

inline fn Numbering.home(self, key: u64) -> Int { Int(hash(key) >> (64 - @bits)) }

inline fn Numbering.number_mask(self) -> u32 { u32((bucket_size << @bits) - 1) }

inline fn Numbering.tag(self, key: u64) -> u32 { u32.wrap(hash(key) >> 4) & ~@number_mask() }

// Returns a bit for each slot that's free or has the tag.
inline fn candidates(bucket: Bucket, tag: u32, number_mask: u32) -> u32 {
  var found: u32 = 0
  for k in 0..bucket_size {
    found |= if (bucket[k] == 0) | ((bucket[k] ^ tag) <= number_mask) { u32(1) << k } else { 0 }
  }

  found
}

// Returns the bucket and the slot that have the key, or else the free slot where it belongs.
inline fn Numbering.probe(self, key: u64) -> (Int, Int) {
  var at = @home(key)
  loop {
    var left = candidates(@buckets[at], @tag(key), @number_mask())
    while left != 0 {
      slot = @buckets[at][left.trailing_zeros()]
      if slot == 0 or @keys[Int(slot & @number_mask()) - 1] == key {
        return (at, left.trailing_zeros())
      }

      left &= left - 1
    }

    at = (at + 1) & (@buckets.size - 1)
  }
}

pub inline fn Numbering.find(self, key: u64) -> Int? {
  (at, slot) = @probe(key)
  number = Int(@buckets[at][slot] & @number_mask()) - 1
  if number < 0 { none } else { number }
}

pub simd fn Numbering.has_any(self, keys: [u64]) -> Bool {
  for at, key in keys {
    if keys.get(at + lookahead) is some(coming) { @buckets.prefetch(@home(coming)) }
    if @find(key) is not none { return true }
  }

  false
}

// Puts each key's number in `numbers`. The keys that are new get the next numbers, in some order.
pub simd fn Numbering.add_all(edit self, keys: [u64], edit numbers: [u32]) {
  require numbers.size == keys.size

  @make_room(@keys.size + keys.size)
  for key in keys.first_items(lookahead) { @buckets.prefetch(@home(key)) }

  // Whether a key is new can't be predicted, so this doesn't branch on it. It takes the first slot
  // with the right tag to be the key's, and the next loop mends the few that weren't.
  var count = @keys.size
  mask = @number_mask()
  @keys.grow_by(keys.size, 0)
  for at, key in keys {
    if keys.get(at + lookahead) is some(coming) { @buckets.prefetch(@home(coming)) }
    tag = @tag(key)
    edit bucket = @buckets[@home(key)]
    first = (candidates(bucket, tag, mask) | (1 << (bucket_size - 1))).trailing_zeros()
    is_new = bucket[first] == 0
    slot = bucket[first] | ((tag | u32(count + 1)) * u32(is_new))
    bucket[first] = slot
    numbers[at] = (slot & mask) - 1
    @keys[count] = key
    @keys.prefetch(numbers[at])
    count += Int(is_new)
  }

  @keys.truncate(count)
  for at, key in keys {
    if @keys[numbers[at]] != key { numbers[at] = @add_one(key) }
  }
}

inline fn Numbering.add_one(edit self, key: u64) -> u32 {
  (at, slot) = @probe(key)
  if @buckets[at][slot] == 0 {
    @keys.push(key)
    @buckets[at][slot] = @tag(key) | u32(@keys.size)
  }

  (@buckets[at][slot] & @number_mask()) - 1
}

const lookahead = 24

simd fn Numbering.make_room(edit self, count: Int) {
  if count <= max_keys_per_bucket << @bits { return }
  while count > max_keys_per_bucket << @bits { @bits += 1 }
  @buckets = []
  @buckets = List.filled(1 << @bits, [0; bucket_size])
  var sizes = List.filled(@buckets.size, u8(0))
  for number, key in @keys {
    if @keys.get(number + lookahead) is some(coming) { @buckets.prefetch(@home(coming)) }
    var at = @home(key)
    while sizes[at] == bucket_size { at = (at + 1) & (@buckets.size - 1) }
    @buckets[at][sizes[at]] = @tag(key) | u32(number + 1)
    sizes[at] += 1
  }
}
