// Replays one worker's reports, payments and refunds in the order they took effect, to find the
// days on which they changed a month of coverage that had already begun.
import time
import ./books { Books, Difference }
import ./intake { Arrival }
import ./months { Month }
import ./payments { Payment }
import ./plan { Plan }
import ./timesheet { Timesheet }
import ./turns

pub data Change {
  received: time.Date,
  employers: List<Text>,  // whose late reports came that day
  gained: List<Month>,
  lost: List<Month>,
}

// A day's rows are taken in this order. Refunds are last, since a report may be the reason for one.
pub type Kind = payment | report | refund

// Months that a day's payments took away, or its refunds.
pub data Loss { day: time.Date, kind: Kind, lost: List<Month> }

pub data History { changes: List<Change> = [], losses: List<Loss> = [] }

// `at` is the row's position among the arrivals, or among the payments.
data Event { day: time.Date, kind: Kind, at: Int }

pub fn history(plan: Plan, arrivals: [Arrival], payments: [Payment], this_month: Month) -> History {
  proved require every arrival in arrivals { arrival.report.ends_by(this_month) }

  sheet = Timesheet.blank(arrivals.map(arrival => arrival.report), this_month)
  var books = Books.new(plan, sheet), found = History {}

  // A day's rows of one kind are one step, so withdrawing a report and sending it again is too.
  events = in_order(arrivals, payments)
  for step in events.chunks_by(event => (event.day, event.kind)) {
    Event { day, kind, .. } = step[0]
    books.begin(months.of(day))
    for event in step {
      match kind {
        :report => books.add_report(arrivals[event.at].report)
        :payment | :refund => books.add_payment_or_refund(payments[event.at])
      }
    }

    Difference { gained, lost } = books.revise()
    if kind is not :report {
      if not lost.is_empty() { found.losses.push(Loss { day, kind, lost }) }
    } else if not gained.is_empty() or not lost.is_empty() {
      employers = late_employers(plan, arrivals, step)
      found.changes.push(Change { received: day, employers, gained, lost })
    }
  }

  found
}

fn in_order(arrivals: [Arrival], payments: [Payment]) -> List<Event> {
  var events = turns.of(arrivals).map(turn => Event { day: turn.day, kind: :report, at: turn.at })
  for at, row in payments {
    events.push(Event {
      day: row.received,
      kind: if row.is_refund() { :refund } else { :payment },
      at,
    })
  }

  events.sort_by(event => (event.day, Int(event.kind)))
  events
}

fn late_employers(plan: Plan, arrivals: [Arrival], step: [Event]) -> List<Text> {
  var employers = Set<Text>()
  for event in step {
    report = arrivals[event.at].report
    is_late = plan.month_paid_by(report.first_month) <= months.of(event.day)
    if is_late { employers.add(report.subject.employer) }
  }

  employers.keys().sorted()
}
