// Every worker's coverage, from the reports that the fund had received by a given day.
import time
import ./coverage { Coverage }
import ./intake { Arrival, Refused }
import ./months
import ./plan { Plan }
import ./replay { Change }
import ./timesheet { Timesheet }

pub data Worker { name: Text, coverage: Coverage, changes: List<Change> }

// Returns the workers in order of name, leaving out any who had no report yet.
pub fn workers(plan: Plan, by_worker: Map<Text, List<Arrival>>, as_of: time.Date) -> List<Worker> {
  var all = List<Worker>(), problems = List<Text>()
  for name in by_worker.keys().sorted() {
    known = by_worker[name].filter(arrival => arrival.received <= as_of)
    if known.is_empty() { continue }

    coverage = Coverage.of(plan, known.map(arrival => arrival.report), months.of(as_of))
    problems.append(overlaps(known, coverage.sheet))
    all.push(Worker { name, coverage, changes: replay.changes(plan, known, months.of(as_of)) })
  }

  if not problems.is_empty() { fail Refused { problems } }
  all
}

// A report sent again with other dates would count its hours twice. So an employer's periods for a
// worker can't share a day, unless one has been withdrawn by correcting it to 0 hours.
fn overlaps(arrivals: [Arrival], sheet: Timesheet) -> List<Text> {
  var counted = arrivals.filter(
    arrival => arrival.report.hours > 0
      and sheet.in_force.get(arrival.report.subject) == arrival.report
  )
  counted.sort_by(arrival => {
    subject = arrival.report.subject
    (subject.employer[..], subject.start, subject.end)
  })

  counted.dedup_by(arrival => arrival.report.subject)

  var problems = List<Text>(), ends_last = 0
  for at in 1..counted.size {
    earlier = counted[ends_last].report.subject
    later = counted[at].report.subject
    is_same_employer = earlier.employer == later.employer
    if is_same_employer and later.start <= earlier.end {
      problems.push("{counted[at].place}: the pay period overlaps {counted[ends_last].place}")
    }

    if not is_same_employer or later.end > earlier.end { ends_last = at }
  }

  problems
}
