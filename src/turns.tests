import ./samples { read_reports }

// Each row has the first and last days in January, the hours, the day received in February and the
// revision. Returns each turn's row and its day in February.
fn turns_of(rows: [(Int, Int, Int, Int, Int)]) -> List<(Int, Int)> {
  by_worker = read_reports(rows.map(((start, end, hours, received, revision)) => {
    "acme,ann,2026-01-0{start},2026-01-0{end},{hours},2026-02-0{received},{revision}"
  }))

  of(by_worker["ann"]).map(turn => (turn.at, turn.day.day))
}

test "a report is held exactly if it shares a day with one that counts" {
  start = each(1..=8)
  end = each(start..=8)
  turns = turns_of([(3, 6, 8, 1, 0), (start, end, 8, 2, 0), (3, 6, 0, 3, 1)])
  if (start, end) == (3, 6) {
    expect turns == [(0, 1), (2, 3)]
  } else if end < 3 or start > 6 {
    expect turns == [(0, 1), (1, 2), (2, 3)]
  } else {
    expect turns == [(0, 1), (2, 3), (1, 3)]
  }
}

test "of two that come together and overlap, the one that starts first counts" {
  expect turns_of([(3, 4, 8, 1, 0), (1, 7, 8, 1, 0)]) == [(1, 1)]
}
