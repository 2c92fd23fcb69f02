fn expect_same_as_map(batches: [List<u64>]) {
  var numbering = Numbering.new(), model = Map<u64, Int>()
  for batch in batches {
    expect batch.all(key => numbering.find(key) == model.get(key))
    expect numbering.has_any(batch) == batch.any(key => model.has(key))
    var numbers = List.filled(batch.size, u32(0))
    numbering.add_all(batch, edit numbers)
    for at, key in batch {
      expect model.get_or_insert(key, numbers[at]) == numbers[at]
      expect numbering.keys[numbers[at]] == key
    }

    expect numbering.size() == model.size
  }
}

test "it agrees with the built-in Map" (batches: List<List<u64>>, small_keys: List<u8>) {
  expect_same_as_map(batches + [small_keys.map(key => u64(key))] + batches)
}

test "keys keep their numbers as the table grows" {
  shift = each(0, 20, 50)
  batches = List.filled_by(3000, number => u64(number) << shift).chunks(100).map(keys => copy keys)
  expect_same_as_map(batches + batches)
}

// Returns the key with this hash.
fn unhashed(hashed: u64) -> u64 {
  mixed = hashed *% u64(0xf1de_83e1_9937_733d)
  mixed ^ (mixed >> 32)
}

test "keys that share a bucket and a tag are told apart, and overflow from the last to the first" {
  stride = each(u64(1), u64(1) << 20)
  keys = List.filled_by(40, i => unhashed((u64(0xffff) << 48) + u64(i) * stride))
  expect keys.all(key => hash(key) >> 48 == 0xffff)
  expect_same_as_map([keys[..5] + keys[..5], keys + keys, List.filled_by(50, i => u64(i)), keys])
}
