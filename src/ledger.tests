import ./samples { sample_plan }

test "a worker qualifies, saves, lapses, is reinstated, and later starts over" {
  entries = entries_for(sample_plan, [160, 160, 400, 0, 0, 0, 50, 150, 0, 0, 20])
  expect entries.map(entry => entry.account.standing) == [
    :qualifying,
    :waiting(1),
    :covered,
    :covered,
    :covered,
    :covered,
    :lapsed(2),
    :covered,
    :lapsed(2),
    :lapsed(1),
    :qualifying,
  ]
  expect (spent(entries), saved(entries), forfeited(entries)) == (650, 20, 270)
}

test "a worker with no months has nothing" {
  entries = entries_for(sample_plan, [])
  expect entries.is_empty() and saved(entries) == 0
}
