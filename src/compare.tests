fn verdict_of(first: [Delay], second: [Delay], blocks: Size) -> Verdict {
  compare(
    Side { releases: first, block_size: first.size / blocks },
    Side { releases: second, block_size: second.size / blocks },
    blocks,
  ).verdict
}

test "ranges can overlap, and one offer still be shorter under each shared assumption" {
  expect verdict_of([10, 20], [11, 21], blocks: 2) == :first_is_shorter
  expect verdict_of([11, 21], [10, 20], blocks: 2) == :second_is_shorter
}

test "an offer's own assumptions are paired with all of the other's" {
  expect verdict_of([10, 20], [11, 21], blocks: 1) == :depends
  expect verdict_of([10, 20], [12, 11, 21, 19], blocks: 2) == :depends
}

test "a single tie is enough to stop an offer from being called shorter" {
  expect verdict_of([10, 20, 30], [11, 20, 31], blocks: 3) == :first_is_never_longer
  expect verdict_of([11, 20, 31], [10, 20, 30], blocks: 3) == :second_is_never_longer
  expect verdict_of([10, 20], [10, 20], blocks: 2) == :always_the_same
}
