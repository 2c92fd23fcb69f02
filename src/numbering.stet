// Gives keys the numbers from 0 up. It's a hash table that's smaller than a Set, and it takes keys
// in batches, so that it can wait for many parts of memory at once.
part proofs/numbering

// A bucket fills from its first slot, and overflows into the next bucket.
const bucket_size = 16
type Bucket = [u32; bucket_size]

// A slot is 0 if it's free. Otherwise its low bits hold a key's number plus one, and the rest are a
// tag that's made from its hash, so that a search seldom reads the wrong key.
pub type Numbering {
  pub readonly keys: List<u64>,
  buckets: List<Bucket>,
  bits: BucketBits,
  spots: ProofOnly<List<Spot>> = proof_only([]),  // by number
}
  claim are_different(@keys)
  claim is_table(@buckets, @bits, @keys, @spots)

pub spec fn are_different(keys: [u64]) -> Bool {
  every j in 0..keys.size {
    every i in 0..j { keys[i] != keys[j] }
  }
}

type BucketBits = Int where 1 <= it <= 28

const max_keys_per_bucket = 11

// `add_all` should be given about this many keys at a time.
pub const batch_size = 512

pub fn Numbering.new() -> Numbering {
  claim result.keys.is_empty()

  Numbering { keys: [], buckets: List.filled(2, [0; bucket_size]), bits: 1 }
}

pub fn Numbering.size(self) -> Int { @keys.size }

pub fn Numbering.bytes_kept(self) -> Int { 8 * @keys.size + 4 * bucket_size * @buckets.size }

// Returns the most that adding this many keys could add to `bytes_kept`.
pub fn Numbering.bytes_to_add(self, count: Int) -> Int {
  var buckets = @buckets.size
  while @keys.size + count > max_keys_per_bucket * buckets { buckets *= 2 }
  8 * count + 4 * bucket_size * (buckets - @buckets.size)
}

// The factor is 2^64 over the golden ratio.
inline fn hash(key: u64) -> u64 { (key ^ (key >> 32)) *% u64(0x9e37_79b9_7f4a_7c15) }

inline fn home(key: u64, bits: BucketBits) -> Int {
  claim 0 <= result < 1 << bits

  Int(hash(key) >> (64 - bits))
}

inline fn number_mask(bits: BucketBits) -> u32 { u32((bucket_size << bits) - 1) }

inline fn tag(key: u64, bits: BucketBits) -> u32 { u32.wrap(hash(key) >> 4) & ~number_mask(bits) }

inline fn next_bucket(at: Int, count: Int) -> Int {
  if at + 1 == count { 0 } else { at + 1 }
}

// Returns a bit for each slot that's free or has the tag.
inline fn candidates(bucket: Bucket, wanted: u32, mask: u32) -> u32 {
  claim result >> bucket_size == 0
  claim every k in 0..bucket_size {
    ((result >> k) & 1 == 1) == (bucket[k] == 0 or (bucket[k] ^ wanted) <= mask)
  }

  var found: u32 = 0
  for k in 0..bucket_size {
    found |= if (bucket[k] == 0) | ((bucket[k] ^ wanted) <= mask) { u32(1) << k } else { 0 }
  }

  found
}

// Returns the bucket and the slot that have the key, or else the free slot where it belongs.
inline fn Numbering.probe(self, key: u64) -> (Int, Int) {
  claim is_inside(Spot { bucket: result.0, slot: result.1 }, @buckets)
  claim if @buckets[result.0][result.1] == 0 {
    not @keys.has(key)
      and is_full_before(@buckets, home(key, @bits), Spot { bucket: result.0, slot: result.1 })
  } else {
    @keys.get(number_in(@buckets[result.0][result.1], @bits)) == key
  }

  var at = home(key, @bits)
  loop {
    invariant 0 <= at < @buckets.size
    invariant are_others_before(@buckets, @bits, @keys, key, Spot { bucket: at, slot: 0 })

    var left = candidates(@buckets[at], tag(key, @bits), number_mask(@bits))
    while left != 0 {
      invariant left >> bucket_size == 0
      invariant every k in 0..bucket_size {
        (left >> k) & 1 == 1 or is_another(@buckets[at][k], @bits, @keys, key)
      }

      first = left.trailing_zeros()
      slot = @buckets[at][first]
      proof lowest_bit(left)
      proof if slot == 0 {
        key_is_absent(@buckets, @bits, @keys, @spots, key, Spot { bucket: at, slot: first })
      }

      if slot == 0 or @keys[Int(slot & number_mask(@bits)) - 1] == key { return (at, first) }
      left &= left - 1
    }

    at = next_bucket(at, @buckets.size)
  }
}

pub inline fn Numbering.find(self, key: u64) -> Int? {
  claim if result is some(number) { @keys.get(number) == key } else { not @keys.has(key) }

  (at, slot) = @probe(key)
  number = Int(@buckets[at][slot] & number_mask(@bits)) - 1
  if number < 0 { none } else { number }
}

pub simd fn Numbering.has_any(self, keys: [u64]) -> Bool {
  claim result == keys.any(key => @keys.has(key))

  for at, key in keys {
    if keys.get(at + lookahead) is some(coming) { @buckets.prefetch(home(coming, @bits)) }
    if @find(key) is not none { return true }
  }

  false
}

// Puts each key's number in `numbers`. The keys that are new get the next numbers, in some order.
pub simd fn Numbering.add_all(edit self, keys: [u64], edit numbers: [u32]) {
  require numbers.size == keys.size

  // It never forgets, renumbers or invents a key.
  claim every at, key in keys { @keys.get(numbers[at]) == key }
  claim only_adds(old @keys, @keys, keys)

  @make_room(@keys.size + keys.size)
  bits = @bits
  for key in keys.first_items(lookahead) { @buckets.prefetch(home(key, bits)) }

  // Whether a key is new can't be predicted, so this doesn't branch on it. It takes the first slot
  // with the right tag to be the key's, and the next loop mends the few that weren't.
  var count = @keys.size
  spec var spots = @spots
  mask = number_mask(bits)
  @keys.grow_by(keys.size, 0)
  for at, key in keys {
    // The table is right for the keys that have been counted, though some numbers may be wrong.
    invariant is_table(@buckets, bits, @keys[..count], spots)
      and only_adds(old @keys, @keys[..count], keys)

    if keys.get(at + lookahead) is some(coming) { @buckets.prefetch(home(coming, bits)) }
    spec (table, known) = (@buckets, @keys[..count])
    wanted = tag(key, bits)
    edit bucket = @buckets[home(key, bits)]
    first = first_candidate(bucket, wanted, mask)
    is_new = bucket[first] == 0
    slot = bucket[first] | ((wanted | u32(count + 1)) * u32(is_new))
    bucket[first] = slot
    numbers[at] = (slot & mask) - 1
    @keys[count] = key
    @keys.prefetch(numbers[at])
    spec spot = Spot { bucket: home(key, bits), slot: first }
    proof if is_new {
      key_is_absent(table, bits, known, spots, key, spot)
      entry_is_right(bits, key, count)

      // So the key can go in the free slot.
      key_is_added(table, @buckets, bits, known, spots, key, spot)
    }

    spec spots = if is_new { spots + [spot] } else { spots }
    count += Int(is_new)
    prove is_new or @buckets == table
  }

  @keys.truncate(count)
  @spots = proof_only(spots)
  for at, key in keys {
    if @keys[numbers[at]] != key { numbers[at] = @add_one(key) }
  }
}

// The keys that were there keep their places, and any others are among those that were added.
pub spec fn only_adds(before: [u64], after: [u64], added: [u64]) -> Bool {
  before.size <= after.size and every i, key in after {
    if i < before.size { key == before[i] } else { added.has(key) }
  }
}

// Returns the first slot that's free or has the tag, or else the last.
inline fn first_candidate(bucket: Bucket, wanted: u32, mask: u32) -> Int {
  claim 0 <= result < bucket_size
  claim every k in 0..result { bucket[k] != 0 and (bucket[k] ^ wanted) > mask }

  found = candidates(bucket, wanted, mask)
  (found | (1 << (bucket_size - 1))).trailing_zeros()
}

inline fn Numbering.add_one(edit self, key: u64) -> u32 {
  claim @keys.get(result) == key and only_adds(old @keys, @keys, [key])

  (at, slot) = @probe(key)
  if @buckets[at][slot] == 0 {
    if @keys.size >= max_keys_per_bucket << @bits { panic("room was made for it") }
    spec spot = Spot { bucket: at, slot }
    proof entry_is_right(@bits, key, @keys.size)
    @keys.push(key)
    @buckets[at][slot] = tag(key, @bits) | u32(@keys.size)
    proof key_is_added(old @buckets, @buckets, @bits, old @keys, @spots, key, spot)
    @spots = proof_only(@spots + [spot])
  }

  (@buckets[at][slot] & number_mask(@bits)) - 1
}

const lookahead = 24

simd fn Numbering.make_room(edit self, count: Int) {
  proved require count >= @keys.size
  claim @keys == old @keys and count <= max_keys_per_bucket << @bits

  if count <= max_keys_per_bucket << @bits { return }
  while count > max_keys_per_bucket << @bits { @bits += 1 }
  @buckets = []
  @buckets = List.filled(1 << @bits, [0; bucket_size])
  var sizes = List.filled(@buckets.size, u8(0))
  spec var spots: [Spot] = []
  for number, key in @keys {
    // The new table is right for the keys that have been moved.
    invariant is_table(@buckets, @bits, @keys[..number], spots) and sizes.size == @buckets.size
    invariant every at, size in sizes {
      every slot in 0..bucket_size { (@buckets[at][slot] != 0) == (slot < size) }
    }

    if @keys.get(number + lookahead) is some(coming) { @buckets.prefetch(home(coming, @bits)) }
    var at = home(key, @bits)
    while sizes[at] == bucket_size {
      invariant 0 <= at < sizes.size
        and is_full_before(@buckets, home(key, @bits), Spot { bucket: at, slot: 0 })

      at = next_bucket(at, sizes.size)
    }

    spec (table, spot) = (@buckets, Spot { bucket: at, slot: sizes[at] })
    proof entry_is_right(@bits, key, number)
    @buckets[at][sizes[at]] = tag(key, @bits) | u32(number + 1)
    sizes[at] += 1
    spec spots = spots + [spot]
  }

  @spots = proof_only(spots)
}
