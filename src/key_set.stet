// A compact set of keys, which are added in batches. It's a sorted list of short runs, so a batch
// only rewrites the runs that it adds to, and the set never needs room for a second copy of itself.
import sorted/numbers
import ./run { Run }

// A longer run would be slower to add one key to, and a shorter one would waste more on its record.
const max_run_size = 512

pub type KeySet { runs: List<Run> = [] }

pub fn KeySet.new() -> KeySet { KeySet {} }

pub fn KeySet.byte_count(self) -> Int { @runs.sum(run => run.byte_count()) }

// Adds the keys, and returns the ones that are new, in ascending order.
pub fn KeySet.add_all(edit self, take keys: List<u64>) -> List<u64> {
  numbers.sort_u64s(edit keys)
  keys.dedup()
  if @runs.is_empty() {
    @runs = split_into_runs(keys)
    return keys
  }

  // Going backward, a run that splits doesn't move those that are still to come.
  var is_new = List.filled(keys.size, true), end = keys.size
  while end > 0 {
    // A key that's below every run joins the first.
    index = @runs[1..].partition_point(run => run.first <= keys[end - 1])
    lowest = if index == 0 { 0 } else { @runs[index].first }
    start = keys[..end].partition_point(key => key < lowest)
    merged = merge(@runs[index].keys(), keys[start..end], edit is_new[start..end])
    if merged.size > @runs[index].size {
      @runs.replace_range(index, index + 1, split_into_runs(merged))
    }

    end = start
  }

  var kept = 0
  for i in 0..keys.size {
    keys[kept] = keys[i]
    kept += Int(is_new[i])
  }

  keys.truncate(kept)
  keys
}

// Returns the keys that are in either list, and clears `is_new` for those that are in both. Which
// list comes next can't be predicted, so the loop doesn't branch on it.
fn merge(known: [u64], keys: [u64], edit is_new: [Bool]) -> List<u64> {
  require is_new.size == keys.size

  var merged = List.filled(known.size + keys.size, u64(0))
  var known_at: Size = 0, key_at: Size = 0, count = 0
  while known_at < known.size and key_at < keys.size {
    (old_key, key) = (known[known_at], keys[key_at])
    merged[count] = min(old_key, key)
    is_new[key_at] = key != old_key
    count += 1
    known_at += Int(old_key <= key)
    key_at += Int(key <= old_key)
  }

  merged.truncate(count)
  merged.extend(known[known_at..])
  merged.extend(keys[key_at..])
  merged
}

// Makes as few runs as it can, of about equal size.
fn split_into_runs(keys: [u64]) -> List<Run> {
  count = keys.size.ceil_div(max_run_size)
  List.filled_by(count, i => Run.of(keys[keys.size * i / count..keys.size * (i + 1) / count]))
}
