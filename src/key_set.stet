// A compact set of keys, which are added in batches. It's a sorted list of short runs, so a batch
// only rewrites the runs that it adds to, and the set never needs room for a second copy of itself.
import sorted/numbers
import ./run { Run }

// A longer run would be slower to add one key to, and a shorter one would waste more on its record.
const max_run_size = 512

pub type KeySet { runs: List<Run> = [] }

pub fn KeySet.new() -> KeySet { KeySet {} }

pub fn KeySet.byte_count(self) -> Int { @runs.sum(run => run.byte_count()) }

// Adds the keys, and returns the ones that are new, in ascending order.
pub fn KeySet.add_all(edit self, take keys: List<u64>) -> List<u64> {
  numbers.sort_u64s(edit keys)
  keys.dedup()
  if @runs.is_empty() {
    @runs = split_into_runs(keys)
    return keys
  }

  var fresh = List<u64>(), merged = List<u64>(), end = keys.size

  // Going backward, a run that splits doesn't move those that are still to come.
  while end > 0 {
    // A key that's below every run joins the first.
    index = @runs[1..].partition_point(run => run.first <= keys[end - 1])
    start = if index == 0 {
      0
    } else {
      keys[..end].partition_point(key => key < @runs[index].first)
    }

    known = fresh.size
    merge(@runs[index], keys[start..end], edit merged, edit fresh)
    if fresh.size > known {
      @runs.replace_range(index, index + 1, split_into_runs(merged))
    }

    fresh[known..].reverse()
    end = start
  }

  fresh.reverse()
  fresh
}

// Sets `merged` to the run's keys and the given ones, and appends those that are new to `fresh`.
fn merge(run: Run, keys: [u64], edit merged: List<u64>, edit fresh: List<u64>) {
  merged.clear()
  var next = 0
  run.each_key(known => {
    while next < keys.size and keys[next] <= known {
      if keys[next] < known {
        merged.push(keys[next])
        fresh.push(keys[next])
      }

      next += 1
    }

    merged.push(known)
  })

  merged.extend(keys[next..])
  fresh.extend(keys[next..])
}

// Makes as few runs as it can, of about equal size.
fn split_into_runs(keys: [u64]) -> List<Run> {
  count = keys.size.ceil_div(max_run_size)
  List.filled_by(count, i => Run.of(keys[keys.size * i / count..keys.size * (i + 1) / count]))
}
