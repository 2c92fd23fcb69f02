// A compact set of keys, which are added in batches. It's a sorted list of short runs, so a batch
// only rewrites the runs that it adds to, and the set never needs room for a second copy of itself.
part proofs/key_set

import sorted/numbers
import ./run { Run, is_ascending, keys_in }

// A longer run would be slower to add one key to, and a shorter one would waste more on its record.
const max_run_size = 512
const min_run_size = max_run_size / 2

pub type KeySet { runs: List<Run> = [] }
  claim is_ascending(keys_in(@runs)) and are_well_filled(@runs)

spec fn are_well_filled(runs: [Run]) -> Bool {
  every each in runs {
    each.size <= max_run_size and (runs.size == 1 or each.size >= min_run_size)
  }
}

pub spec fn KeySet.keys(self) -> [u64] { keys_in(@runs) }

pub fn KeySet.new() -> KeySet {
  claim result.keys().is_empty()

  KeySet {}
}

pub fn KeySet.bytes_kept(self) -> Int {
  // A key takes under ten bytes. On average it's under four, and one more for each two million in
  // the mean gap between keys.
  spec keys = @keys()
  claim result <= run.overhead_bytes + 10 * keys.size
  claim if keys.last() is some(last) {
    result <= run.overhead_bytes + 4 * keys.size + (last - keys[0]) / (1 << 21)
  }

  proof if @runs.size > 0 { bytes_are_few(@runs) }
  @runs.sum(each => each.bytes_kept())
}

// Adds the keys, and returns the ones that are new, in ascending order.
pub fn KeySet.add_all(edit self, take keys: List<u64>) -> List<u64> {
  // It never forgets or invents a key.
  claim every key: u64 {
    @keys().has(key) == ((old self).keys().has(key) or keys.has(key))
  }

  claim every key: u64 {
    result.has(key) == (keys.has(key) and not (old self).keys().has(key))
  }

  claim is_ascending(result)

  sort_and_dedup(edit keys)
  if @runs.is_empty() {
    @runs = split_into_runs(keys)
    return keys
  }

  // Going backward, a run that splits doesn't move those that are still to come.
  var is_new = List.filled(keys.size, true), end = keys.size
  while end > 0 {
    invariant is_ascending(keys_in(@runs)) and are_well_filled(@runs)
    invariant is_union(keys_in(@runs), keys_in(old @runs), keys[end..])
    invariant every i, key in keys { is_new[i] == (i < end or not keys_in(old @runs).has(key)) }

    // A key that's below every run joins the first.
    index = @runs[1..].partition_point(each => each.first <= keys[end - 1])
    lowest = if index == 0 { 0 } else { @runs[index].first }
    start = keys[..end].partition_point(key => key < lowest)
    proof run_is_the_place(@runs, index, lowest, keys[end - 1])

    add_to_run(edit @runs, index, keys[start..end], edit is_new[start..end])
    end = start
  }

  keep_new(edit keys, is_new)
  keys
}

inline fn sort_and_dedup(edit keys: List<u64>) {
  claim is_ascending(keys) and every key: u64 { keys.has(key) == (old keys).has(key) }

  numbers.sort_u64s(edit keys)
  keys.dedup()
}

// Clears `is_new` for the keys that were there already.
inline fn add_to_run(edit runs: List<Run>, index: Int, keys: [u64], edit is_new: [Bool]) {
  spec low = keys_in((old runs)[..index])
  spec high = keys_in((old runs)[index + 1..])
  proved require 0 <= index < runs.size, is_ascending(keys_in(runs)), are_well_filled(runs)
  proved require is_ascending(keys), are_below(low, keys), are_below(keys, high)
  proved require is_new.size == keys.size and every flag in is_new { flag }
  claim runs.size > 0 and is_ascending(keys_in(runs)) and are_well_filled(runs)
  claim is_union(keys_in(runs), keys_in(old runs), keys)
  claim every i, key in keys { is_new[i] == not keys_in(old runs).has(key) }

  proof keys_of_parts(runs, index)
  known = runs[index].keys()
  merged = merge(known, keys, edit is_new)
  proof merging_keeps_order(low, known, high, keys, merged)
  if merged.size == known.size { return }
  parts = split_into_runs(merged)
  runs.replace_range(index, index + 1, parts)
}

inline fn keep_new(edit keys: List<u64>, is_new: [Bool]) {
  proved require is_ascending(keys), is_new.size == keys.size
  claim is_ascending(keys)
  claim every i, key in old keys { keys.has(key) == is_new[i] }
  claim every key in keys { (old keys).has(key) }

  var kept = 0
  for i in 0..keys.size {
    keys[kept] = keys[i]
    kept += Int(is_new[i])
  }

  keys.truncate(kept)
}

// Returns the keys that are in either list, and clears `is_new` for those that are in both. Which
// list comes next can't be predicted, so the loop doesn't branch on it.
fn merge(known: [u64], keys: [u64], edit is_new: [Bool]) -> List<u64> {
  require is_new.size == keys.size
  proved require is_ascending(known), is_ascending(keys), every flag in is_new { flag }
  claim is_ascending(result) and is_union(result, known, keys)
  claim every i, key in keys { is_new[i] == not known.has(key) }
  claim result.size >= known.size and (result.size > known.size or result == known)

  var merged = List.filled(known.size + keys.size, u64(0))
  var known_at: Size = 0, key_at: Size = 0, count = 0
  while known_at < known.size and key_at < keys.size {
    invariant known_at <= known.size
      and key_at <= keys.size
      and known_at <= count <= known_at + key_at
    invariant is_union(merged[..count], known[..known_at], keys[..key_at])
    invariant are_below(merged[..count], known[known_at..])
      and are_below(merged[..count], keys[key_at..])
    invariant count > known_at or merged[..count] == known[..known_at]

    // A key that has been passed is new just if it wasn't known.
    invariant every i, each in keys { is_new[i] == (i >= key_at or not known.has(each)) }

    (old_key, key) = (known[known_at], keys[key_at])
    merged[count] = min(old_key, key)
    is_new[key_at] = key != old_key
    count += 1
    known_at += Int(old_key <= key)
    key_at += Int(key <= old_key)
  }

  merged.truncate(count)
  merged.extend(known[known_at..])
  merged.extend(keys[key_at..])
  merged
}

// Makes as few runs as it can, of about equal size.
fn split_into_runs(keys: [u64]) -> List<Run> {
  proved require is_ascending(keys)
  claim keys_in(result) == keys and result.is_empty() == keys.is_empty()
  claim every each in result { min(keys.size, min_run_size) <= each.size <= max_run_size }
  claim result.size <= 1 or keys.size >= min_run_size

  count = keys.size.ceil_div(max_run_size)
  var runs = List<Run>()
  runs.reserve(count)
  for i in 0..count {
    proof shares_are_even(keys.size, count, i)
    runs.push(Run.of(keys[keys.size * i / count..keys.size * (i + 1) / count]))
  }

  runs
}
