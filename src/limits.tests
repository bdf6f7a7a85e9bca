fn measure(letters: Str, max_run: RunLength, tolerance: Tolerance) -> Imbalance {
  key = letters.bytes.map(byte => Place(Int(byte) - 65))
  imbalance(key, List.filled(key.size, OptionCount(4)), Limits { max_run, tolerance })
}

expect whole_answer % each(1..=26) == 0

test "a fair share is rounded both ways" {
  expect fair_share([4, 4, 4, 4], 3) == Share { low: 1, high: 1 }
  expect fair_share([4, 4, 4, 4, 4], 0) == Share { low: 1, high: 2 }
  expect fair_share([3, 3, 3], 2) == Share { low: 1, high: 1 }
}

test "a letter only has a share of the questions that offer it" {
  expect fair_share([2, 2, 4, 4, 4, 4], 1) == Share { low: 2, high: 2 }
  expect fair_share([2, 2, 4, 4, 4, 4], 2) == Share { low: 1, high: 1 }
  expect fair_share([2, 2, 4, 4, 4, 4], 4) == Share { low: 0, high: 0 }
}

test "the shares never ask for more answers than there are, or leave any over" (
  counts: List<OptionCount>,
) {
  shares = List.filled_by(alphabet_size, place => fair_share(counts, Place(place)))
  expect shares.sum(share => share.low) <= counts.size <= shares.sum(share => share.high)
}

test "a run may be as long as the limit, and no longer" {
  expect measure("ACCCB", 3, 9).is_zero()
  expect measure("ACCCCB", 3, 9) == Imbalance { overruns: 1, misses: 0 }
  expect measure("CCCAA", 1, 9) == Imbalance { overruns: 3, misses: 0 }
}

test "letters with too many answers and with too few both count" {
  expect measure("CCACCBCC", 3, 1) == Imbalance { overruns: 0, misses: 4 }
  expect measure("CCACBBAD", 3, 1).is_zero()
  expect measure("CCACBBAD", 3, 0) == Imbalance { overruns: 0, misses: 2 }
}

test "an empty key and the widest limits are balanced" {
  expect measure("", 1, 0).is_zero()
  expect measure("CCCCCCCC", Int.max_value(), Int.max_value()).is_zero()
}
