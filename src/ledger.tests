import ./samples { sample_plan, self_pay_plan }

test "a worker qualifies, saves, lapses, is reinstated, and later starts over" {
  entries = entries_for(sample_plan, [160, 160, 400, 0, 0, 0, 50, 150, 0, 0, 20], [Dollars(0); 11])
  expect entries.map(entry => entry.account.standing) == [
    :qualifying,
    :waiting(1),
    :covered,
    :covered,
    :covered,
    :covered,
    :lapsed(2),
    :covered,
    :lapsed(2),
    :lapsed(1),
    :qualifying,
  ]
  expect (spent(entries), saved(entries), forfeited(entries)) == (650, 20, 270)
}

test "a worker with no months has nothing" {
  entries = entries_for(sample_plan, [], [])
  expect entries.is_empty() and saved(entries) == 0
}

test "only so many months in a row can be bought, and a worked month starts the count again" {
  entries = entries_for(self_pay_plan, [300, 0, 0, 80, 0, 130, 0, 100, 120], [Dollars(5000); 9])
  expect entries.map(entry => entry.bought) == [0, 0, 0, 10, 130, 0, 130, 30, 0]
  expect entries[8].account.standing == :lapsed(2)
  expect (spent(entries), bought(entries), saved(entries)) == (610, 300, 120)
}
