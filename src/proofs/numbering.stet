// Where each key is in the table, and why a search for it can stop at a free slot.
part of numbering

spec data Spot { bucket: Int, slot: Int }

spec fn is_inside(spot: Spot, buckets: [Bucket]) -> Bool {
  0 <= spot.bucket < buckets.size and 0 <= spot.slot < bucket_size
}

// A search that starts at `home` gets to one bucket before the other. It wraps around at the end.
spec fn is_sooner(home: Int, one: Int, other: Int) -> Bool {
  if (one < home) == (other < home) { one < other } else { other < home }
}

spec fn is_earlier(home: Int, bucket: Int, slot: Int, other: Spot) -> Bool {
  is_sooner(home, bucket, other.bucket) or (bucket == other.bucket and slot < other.slot)
}

spec fn is_full_before(buckets: [Bucket], home: Int, spot: Spot) -> Bool {
  every bucket in 0..buckets.size {
    every slot in 0..bucket_size {
      if is_earlier(home, bucket, slot, spot) { buckets[bucket][slot] != 0 }
    }
  }
}

spec fn number_in(entry: u32, bits: BucketBits) -> Int { Int(entry & number_mask(bits)) - 1 }

spec fn is_entry(entry: u32, bits: BucketBits, key: u64, number: Int) -> Bool {
  entry != 0 and number_in(entry, bits) == number and (entry ^ tag(key, bits)) <= number_mask(bits)
}

spec fn is_table(buckets: [Bucket], bits: BucketBits, keys: [u64], spots: [Spot]) -> Bool {
  buckets.size == 1 << bits
    and spots.size == keys.size
    and are_different(keys)
    and (every number, spot in spots {
      is_inside(spot, buckets)
        and is_entry(buckets[spot.bucket][spot.slot], bits, keys[number], number)
        and is_full_before(buckets, home(keys[number], bits), spot)
    })
    and every bucket in 0..buckets.size {
      every slot in 0..bucket_size {
        buckets[bucket][slot] == 0
          or spots.get(number_in(buckets[bucket][slot], bits)) == Spot { bucket, slot }
      }
    }
}

// The slot is taken, but not by this key.
spec fn is_another(entry: u32, bits: BucketBits, keys: [u64], key: u64) -> Bool {
  entry != 0
    and ((entry ^ tag(key, bits)) > number_mask(bits) or keys.get(number_in(entry, bits)) != key)
}

spec fn are_others_before(
  buckets: [Bucket],
  bits: BucketBits,
  keys: [u64],
  key: u64,
  spot: Spot,
) -> Bool {
  every bucket in 0..buckets.size {
    every slot in 0..bucket_size {
      if is_earlier(home(key, bits), bucket, slot, spot) {
        is_another(buckets[bucket][slot], bits, keys, key)
      }
    }
  }
}

proof fn key_is_absent(
  buckets: [Bucket],
  bits: BucketBits,
  keys: [u64],
  spots: [Spot],
  key: u64,
  spot: Spot,
) {
  require is_table(buckets, bits, keys, spots), is_inside(spot, buckets)
  require buckets[spot.bucket][spot.slot] == 0, are_others_before(buckets, bits, keys, key, spot)
  claim not keys.has(key), is_full_before(buckets, home(key, bits), spot)

  if keys.find(key) is some(number) {
    own = spots[number]
    prove is_entry(buckets[own.bucket][own.slot], bits, key, number)
  }
}

proof fn entry_is_right(bits: BucketBits, key: u64, number: Int) {
  require 0 <= number < max_keys_per_bucket << bits
  claim number + 1 <= u32.max_value()
    and is_entry(tag(key, bits) | u32(number + 1), bits, key, number)
}

proof fn key_is_added(
  before: [Bucket],
  after: [Bucket],
  bits: BucketBits,
  keys: [u64],
  spots: [Spot],
  key: u64,
  spot: Spot,
) {
  require is_table(before, bits, keys, spots), is_inside(spot, before), not keys.has(key)
  require before[spot.bucket][spot.slot] == 0, is_full_before(before, home(key, bits), spot)
  require after.size == before.size, is_entry(after[spot.bucket][spot.slot], bits, key, keys.size)
  require every bucket in 0..before.size {
    every slot in 0..bucket_size {
      Spot { bucket, slot } == spot or after[bucket][slot] == before[bucket][slot]
    }
  }

  claim is_table(after, bits, keys + [key], spots + [spot])
}

proof fn lowest_bit(bits: u32) {
  require bits != 0, bits >> bucket_size == 0

  spec first = bits.trailing_zeros()
  claim first < bucket_size and (bits & (bits - 1)) >> bucket_size == 0
  claim every k in 0..bucket_size {
    (k >= first or (bits >> k) & 1 == 0)
      and (k == first or ((bits & (bits - 1)) >> k) & 1 == (bits >> k) & 1)
  }
}
