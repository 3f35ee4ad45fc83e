// Replays one worker's reports in the order that they arrived, to find the days on which a late
// report or a correction changed a month of coverage that had already begun.
import time
import ./intake { Arrival }
import ./ledger
import ./months { Month }
import ./plan { Plan }
import ./timesheet { Timesheet }

pub data Change {
  received: time.Date,
  employers: List<Text>,  // whose late reports came that day
  gained: List<Month>,
  lost: List<Month>,
}

pub fn changes(plan: Plan, arrivals: [Arrival], this_month: Month) -> List<Change> {
  proved require every arrival in arrivals { arrival.report.ends_by(this_month) }

  var sheet = Timesheet.blank(arrivals.map(arrival => arrival.report), this_month)
  var found = List<Change>()

  // A day's reports are taken together, since withdrawing one and sending it again is one change.
  in_order = arrivals.sorted_by(arrival => arrival.received)
  for day in in_order.chunks_by(arrival => arrival.received) {
    received = day[0].received
    closed_count = max(months.of(received) - plan.lag_months - sheet.first_month, 0)
    hours_before = copy sheet.hours[..closed_count]

    var employers = Set<Text>()
    for arrival in day {
      is_late = plan.month_paid_by(arrival.report.first_month) <= months.of(received)
      if sheet.receive(arrival.report) and is_late {
        employers.add(arrival.report.subject.employer)
      }
    }

    if employers.is_empty() { continue }

    before = ledger.entries_for(plan, hours_before)
    var change = Change { received, employers: employers.keys().sorted(), gained: [], lost: [] }
    for at, entry in ledger.entries_for(plan, sheet.hours[..closed_count]) {
      if entry.account.is_covered() == before[at].account.is_covered() { continue }
      month = plan.month_paid_by(sheet.first_month + at)
      if entry.account.is_covered() { change.gained.push(month) } else { change.lost.push(month) }
    }

    if not change.gained.is_empty() or not change.lost.is_empty() { found.push(change) }
  }

  found
}
