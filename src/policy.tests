// Such a review would never rebuild, so a user would only notice the pause.
test "a manual map is never reviewed" (review_every: Size?, key_count: Size, comparisons: Int) {
  expect not Options { rebuild_above: :manual, review_every }.is_review_due(key_count, comparisons)
}

test "an interval that's too large for an Int never falls due" {
  expect not Options { exact_limit: 1 << 40 }.is_review_due(1 << 40, Int.max_value())
}
