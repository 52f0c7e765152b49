fn days(comparison: Comparison) -> Condition {
  Condition { id: 1, fact: "Days", comparison, threshold: 30 }
}

fn met_around_threshold(comparison: Comparison) -> List<Bool> {
  [29, 30, 31].map(value => days(comparison).is_met(value))
}

test "only `at least` and `at most` are met by the threshold itself" {
  expect met_around_threshold(:at_least) == [false, true, true]
  expect met_around_threshold(:more_than) == [false, false, true]
  expect met_around_threshold(:at_most) == [true, true, false]
  expect met_around_threshold(:less_than) == [true, false, false]
}

test "the nearest number across a threshold depends on the side that it's coming from" {
  expect Comparison.all.map(comparison => days(comparison).nearest_across(0)) == [30, 31, 31, 30]
  expect Comparison.all.map(comparison => days(comparison).nearest_across(99)) == [29, 30, 30, 29]
}
