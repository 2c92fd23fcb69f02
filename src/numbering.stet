// Numbers keys from 0, in the order that they're first added. It's a hash table that's smaller than
// a Set, and it can be told which keys are coming.

// A slot is 0 if it's free. Otherwise its low bits, as many as pick a slot, hold a key's number
// plus one. The rest hold more of the key's hash, so that a probe seldom reads the wrong key.
pub type Numbering { pub readonly keys: List<u64>, slots: List<u32>, bits: SlotBits }

type SlotBits = Int where 4 <= it <= 32

pub fn Numbering.new() -> Numbering { Numbering { keys: [], slots: List.filled(16, 0), bits: 4 } }

pub fn Numbering.size(self) -> Int { @keys.size }

pub fn Numbering.byte_count(self) -> Int { 8 * @keys.size + 4 * @slots.size }

// The factor is 2^64 over the golden ratio.
inline fn hash(key: u64) -> u64 { (key ^ (key >> 32)) *% u64(0x9e37_79b9_7f4a_7c15) }

inline fn Numbering.home(self, key: u64) -> Int { Int(hash(key) >> (64 - @bits)) }

inline fn Numbering.tag(self, key: u64) -> u32 { u32.wrap((hash(key) >> 16) <<% @bits) }

pub inline fn Numbering.prefetch(self, key: u64) { @slots.prefetch(@home(key)) }

// Returns the slot that has the key, or else the free one where it belongs.
inline fn Numbering.probe(self, key: u64) -> Int {
  (tag, last) = (@tag(key), @slots.size - 1)
  var at = @home(key)
  while @slots[at] != 0 {
    untagged = Int(@slots[at] ^ tag)
    if untagged <= last and @keys[untagged - 1] == key { break }
    at = (at + 1) & last
  }

  at
}

pub inline fn Numbering.find(self, key: u64) -> Int? {
  slot = @slots[@probe(key)]
  if slot == 0 { none } else { (Int(slot) & (@slots.size - 1)) - 1 }
}

// Returns the key's number, which is the old size if the key is new.
pub inline fn Numbering.add(edit self, key: u64) -> Int {
  if 2 * @keys.size >= @slots.size { @enlarge() }
  at = @probe(key)
  if @slots[at] != 0 { return (Int(@slots[at]) & (@slots.size - 1)) - 1 }
  @keys.push(key)
  @slots[at] = @tag(key) | u32(@keys.size)
  @keys.size - 1
}

const lookahead = 16

fn Numbering.enlarge(edit self) {
  @bits += 1
  @slots = []
  @slots = List.filled(1 << @bits, 0)
  for number, key in @keys {
    if @keys.get(number + lookahead) is some(coming) { @prefetch(coming) }
    var at = @home(key)
    while @slots[at] != 0 { at = (at + 1) & (@slots.size - 1) }
    @slots[at] = @tag(key) | u32(number + 1)
  }
}

test "it agrees with the built-in Set" (keys: List<u64>, small_keys: List<u8>) {
  var numbering = Numbering.new(), model = Set<u64>()
  for key in keys + small_keys.map(key => u64(key)) + keys {
    expect numbering.find(key) == model.position(key)
    model.add(key)
    expect numbering.add(key) == model.position(key)
  }

  expect numbering.keys == model.keys()
}

test "keys keep their numbers as the table grows" {
  var numbering = Numbering.new()
  shift = each(0, 20, 50)
  for _ in 0..2 {
    for number in 0..3000 { expect numbering.add(u64(number) << shift) == number }
  }
}
