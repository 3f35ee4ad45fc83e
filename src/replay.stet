// Replays one worker's reports in the order they took effect, to find the days on which a late
// report or a correction changed a month of coverage that had already begun.
import time
import ./intake { Arrival }
import ./ledger
import ./months { Month }
import ./payments { Payment, received_by }
import ./plan { Plan }
import ./refunds { counted_by_month }
import ./timesheet { Timesheet }
import ./turns

pub data Change {
  received: time.Date,
  employers: List<Text>,  // whose late reports came that day
  gained: List<Month>,
  lost: List<Month>,
}

pub fn changes(
  plan: Plan,
  arrivals: [Arrival],
  payments: [Payment],
  this_month: Month,
) -> List<Change> {
  proved require every arrival in arrivals { arrival.report.ends_by(this_month) }

  var sheet = Timesheet.blank(arrivals.map(arrival => arrival.report), this_month)
  var found = List<Change>()

  // A day's reports are taken together, since withdrawing one and sending it again is one change.
  in_order = turns.of(arrivals)
  for day in in_order.chunks_by(turn => turn.day) {
    received = day[0].day
    closed_count = max(months.of(received) - plan.lag_months - sheet.first_month, 0)
    hours_before = copy sheet.hours[..closed_count]

    var employers = Set<Text>()
    for turn in day {
      report = arrivals[turn.at].report
      _ = sheet.receive(report)
      is_late = plan.month_paid_by(report.first_month) <= months.of(received)
      if is_late { employers.add(report.subject.employer) }
    }

    if employers.is_empty() { continue }

    // Before and after have the same payments and refunds, so that neither is itself a change.
    // The day's refunds come after its reports, since they may be sent because of them.
    known =
      received_by(payments, received).filter(row => row.received < received or not row.is_refund())
    paid = counted_by_month(plan, known, plan.month_paid_by(sheet.first_month), closed_count)
    before = ledger.entries_for(plan, hours_before, paid)
    var change = Change { received, employers: employers.keys().sorted(), gained: [], lost: [] }
    for at, entry in ledger.entries_for(plan, sheet.hours[..closed_count], paid) {
      if entry.account.is_covered() == before[at].account.is_covered() { continue }
      month = plan.month_paid_by(sheet.first_month + at)
      if entry.account.is_covered() { change.gained.push(month) } else { change.lost.push(month) }
    }

    if not change.gained.is_empty() or not change.lost.is_empty() { found.push(change) }
  }

  found
}
