import ./samples { date, read_reports, sample_plan }

// Each row has the employer, the first and last days in January, the hours and the revision.
fn problems_with(rows: [(Str, Int, Int, Int, Int)]) -> List<Text> {
  by_worker = read_reports(rows.map(((employer, start, end, hours, revision)) => {
    period = "2026-01-{start.zero_pad(2)},2026-01-{end.zero_pad(2)}"
    "{employer},ann,{period},{hours},2026-02-01,{revision}"
  }))

  _ = workers(sample_plan, by_worker, Map(), date("2026-02-01")) catch e { return e.problems }
  []
}

test "one employer's periods may touch, but not share a day" {
  expect problems_with([("acme", 8, 14, 40, 0), ("acme", 1, 7, 40, 0)]).is_empty()
  expect problems_with([("acme", 7, 14, 40, 0), ("acme", 1, 7, 40, 0)])
    == ["in:2: the pay period overlaps in:3"]
}

test "every period inside a long one is listed" {
  expect problems_with([("acme", 1, 31, 160, 0), ("acme", 2, 3, 8, 0), ("acme", 20, 21, 8, 0)])
    == ["in:3: the pay period overlaps in:2", "in:4: the pay period overlaps in:2"]
}

test "another employer's period may overlap, and doesn't hide one that mayn't" {
  expect problems_with([("acme", 1, 31, 80, 0), ("bolt", 2, 8, 8, 0), ("bolt", 8, 9, 8, 0)])
    == ["in:4: the pay period overlaps in:3"]
}

test "a report with the wrong dates can be withdrawn and sent again" {
  expect problems_with([("acme", 1, 7, 40, 0), ("acme", 2, 8, 40, 0), ("acme", 1, 7, 0, 1)])
    .is_empty()
}
