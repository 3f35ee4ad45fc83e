// Both statements, under a plan without self-pay.
import server/scenarios { CommandResult, run_command, write_file }
import ../main { refusal, statement_file, with_tool }
import ../samples { header }

test "the example's statement" with scenarios {
  with_tool(() => {
    expect run_command("plan reports --as-of 2026-08-15")
      == CommandResult { stdout: statement_file.utf8_lossy() }
  })
}

test "one worker's account, month by month" with scenarios {
  with_tool(() => {
    expect run_command("plan reports --as-of 2026-08-15 --worker bob").stdout == """
      Coverage on 2026-08-15, if no more hours are reported
      Worked in  Reported   Spent  Forfeited   Saved  Short by  Pays for  Standing
      2026-01      160.00    0.00       0.00  160.00    140.00  2026-03   qualifying
      2026-02      150.00    0.00       0.00  310.00      0.00  2026-04   waiting
      2026-03        0.00  130.00       0.00  180.00      0.00  2026-05   covered
      2026-04        0.00  130.00       0.00   50.00      0.00  2026-06   covered
      2026-05      140.00  130.00       0.00   60.00      0.00  2026-07   covered
      2026-06        0.00    0.00       0.00   60.00     70.00  2026-08   lapsed
      2026-07        0.00    0.00       0.00   60.00    140.00  2026-09   lapsed
      2026-08        0.00    0.00      60.00    0.00    140.00  2026-10   qualifying

      About to fall short
      None

      Changed by late reports and corrections
      Worker  Received    From  Gained   Lost
      bob     2026-08-03  bolt  2026-07  none

      """
    expect run_command("plan reports --as-of 2026-07-19 --worker dee")
      == refusal(1, "there's no report for dee by 2026-07-19")
  })
}

test "with no reports, each section says so" with scenarios {
  with_tool(() => {
    write_file("empty", header)
    expect run_command("plan empty --as-of 2026-08-15").stdout == """
      Coverage on 2026-08-15, if no more hours are reported
      None

      About to fall short
      None

      Changed by late reports and corrections
      None

      """
  })
}

test "a plan may have no wait, no lag, no time to be reinstated and a low cap" with scenarios {
  with_tool(() => {
    plan = `
      {"hours_per_month": 100, "hours_to_qualify": 200, "waiting_months": 0, "savings_cap": 150,
       "hours_to_reinstate": 100, "reinstatement_months": 0, "lag_months": 0}
      `
    reports = """
      employer,worker,start,end,hours,received,revision
      acme,ann,2026-01-01,2026-01-30,180,2026-01-31,
      acme,ann,2026-01-31,2026-02-01,8.01,2026-02-05,
      acme,ann,2026-02-02,2026-02-28,56,2026-02-28,
      acme,ann,2026-04-01,2026-04-30,30,2026-05-04,
      """
    stdout = """
      Coverage on 2026-05-20, if no more hours are reported
      Worked in  Reported   Spent  Forfeited   Saved  Short by  Pays for  Standing
      2026-01      184.01    0.00      34.01  150.00     15.99  2026-02   qualifying
      2026-02       60.00  100.00       0.00  110.00      0.00  2026-03   covered
      2026-03        0.00  100.00       0.00   10.00      0.00  2026-04   covered
      2026-04       30.00    0.00      10.00   30.00     60.00  2026-05   qualifying
      2026-05        0.00    0.00       0.00   30.00    170.00  2026-06   qualifying

      About to fall short
      None

      Changed by late reports and corrections
      None

      """
    write_file("strict", plan)
    write_file("a.csv", reports)
    expect run_command("strict a.csv --as-of 2026-05-20 --worker ann") == CommandResult { stdout }
  })
}

// On 2026-08-15, ann is told that she needs 98.00 in 2026-08. She works 90, and then 8 on the 31st.
fn statement_with_last_period_ending(end: Str) -> Text {
  write_file(
    "more",
    "{header}acme,ann,2026-08-17,2026-08-30,90,2026-09-07,\nacme,ann,2026-08-31,{end},8,2026-09-07,\n",
  )
  run_command("plan reports more --as-of 2026-09-07 --worker ann").stdout
}

test "only a pay period's share of the month counts toward the hours needed" with scenarios {
  with_tool(() => {
    expect statement_with_last_period_ending("2026-08-31")
      .contains("2026-08      110.00  130.00       0.00    0.00      0.00  2026-10   covered\n")
    expect statement_with_last_period_ending("2026-09-06")
      .contains("2026-08      103.14    0.00       0.00  123.14      6.86  2026-10   lapsed\n")
  })
}

test "a name can't add a line or move the cursor" with scenarios {
  with_tool(() => {
    write_file("odd", "{header}acme,\"e\nve\x1b[2J\",2026-01-05,2026-01-11,8,2026-01-12,\n")
    expect run_command("plan odd --as-of 2026-08-15").stdout.contains("e\u{fffd}ve\u{fffd}[2J")
  })
}
