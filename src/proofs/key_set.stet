part of key_set

proof fn keys_of_parts(runs: [Run], index: Int) {
  require 0 <= index < runs.size
  claim keys_in(runs) == keys_in(runs[..index]) + runs[index].items + keys_in(runs[index + 1..])
}

// The keys of the run at this index, and no others, are from `lowest` up to `highest`.
proof fn run_is_the_place(runs: [Run], index: Int, lowest: u64, highest: u64) {
  require 0 <= index < runs.size, is_ascending(keys_in(runs))
  require index == 0 or lowest == runs[index].first
  require index == runs.size - 1 or highest < runs[index + 1].first
  claim every key in keys_in(runs[..index]) { key < lowest }
  claim every key in keys_in(runs[index + 1..]) { key > highest }
}

spec fn are_below(low: [u64], high: [u64]) -> Bool {
  every one in low {
    every other in high { one < other }
  }
}

spec fn is_union(all: [u64], one: [u64], other: [u64]) -> Bool {
  every key: u64 { all.has(key) == (one.has(key) or other.has(key)) }
}

proof fn merging_keeps_order(low: [u64], middle: [u64], high: [u64], added: [u64], merged: [u64]) {
  require is_ascending(low + middle + high), is_ascending(merged), is_union(merged, middle, added)
  require are_below(low, added), are_below(added, high)
  claim is_ascending(low + merged + high), is_union(low + merged + high, low + middle + high, added)
}

proof fn shares_are_even(size: Int, count: Int, i: Int) {
  require size > 0, count == size.ceil_div(max_run_size), 0 <= i < count

  spec share = size * (i + 1) / count - size * i / count
  claim 0 <= size * i / count and size * (i + 1) / count <= size and size * count / count == size
  claim 0 < share <= max_run_size and (count == 1 or share >= min_run_size)
}

proof fn bytes_are_few(runs: [Run]) {
  require is_ascending(keys_in(runs)), runs.size > 0

  spec keys = keys_in(runs)
  spec bytes = runs.sum(each => each.bytes())
  claim keys.size > 0 and bytes <= run.overhead_bytes * runs.size + 9 * keys.size
  claim bytes
    <= run.overhead_bytes * runs.size + 3 * keys.size + (keys[keys.size - 1] - keys[0]) / (1 << 21)
  claim if every each in runs { each.size >= min_run_size } {
    min_run_size * runs.size <= keys.size
  }

  (earlier, last) = (runs[..runs.size - 1], runs[runs.size - 1])
  if earlier.size > 0 { bytes_are_few(earlier) }
}
