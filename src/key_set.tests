import random

fn expect_same_as_set(batches: [List<u64>]) {
  var set = KeySet.new(), model = Set<u64>()
  for batch in batches {
    expected = Set.of(batch).difference(model).keys().sorted()
    expect set.add_all(batch) == expected
    model.extend(batch)
  }

  expect set.runs.flat_map(run => run.keys()) == model.keys().sorted()
  expect set.runs.all(run => run.size <= max_run_size)
}

test "it agrees with the built-in Set" (batches: List<List<u64>>) { expect_same_as_set(batches) }

test "it agrees with the built-in Set as its runs split" {
  var rng = random.new(each(0..4))
  sizes = [1, 700, 0, 3, 2000, 1, 40, 3000, 512, 9]
  expect_same_as_set(sizes.map(size => List.filled_by(size, _ => u64(rng.below(6000)))))
}

test "keys can come below, above and at the start of a run" {
  middle = List.filled_by(2 * max_run_size, i => u64(10 + 2 * i))
  second = middle[max_run_size]
  expect_same_as_set([middle, [second], [second - 1, second + 1], [0], [u64.max_value()], middle])
}
