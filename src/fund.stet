// Every worker's coverage, from the reports that the fund had received by a given day.
import time
import ./coverage { Coverage }
import ./intake { Arrival, Refused }
import ./months
import ./plan { Plan }
import ./replay { Change }
import ./reports { Report }
import ./timesheet { Timesheet }

pub data Worker { name: Text, coverage: Coverage, changes: List<Change> }

pub spec fn reports_by(arrivals: [Arrival], as_of: time.Date) -> List<Report> {
  arrivals.filter(arrival => arrival.received <= as_of).map(arrival => arrival.report)
}

// The account runs under this plan up to this day's month, on the highest revision of each report
// that had been received by the day, and on no others.
pub spec fn is_built_from(
  coverage: Coverage,
  plan: Plan,
  arrivals: [Arrival],
  as_of: time.Date,
) -> Bool {
  known = reports_by(arrivals, as_of)
  coverage.plan == plan
    and coverage.sheet.has_latest_of(known)
    and timesheet.spans(coverage.sheet.first_month, coverage.entries.size, known, months.of(as_of))
}

// Returns the workers in order of name, leaving out any who had no report yet.
pub fn workers(plan: Plan, by_worker: Map<Text, List<Arrival>>, as_of: time.Date) -> List<Worker> {
  claim if succeeds {
    every worker in result {
      by_worker.get(worker.name) is some(arrivals)
        and is_built_from(worker.coverage, plan, arrivals, as_of)
    }
  }

  // A worker is listed once if they had a report by the day, and otherwise not at all.
  claim if succeeds {
    every name, arrivals in by_worker {
      (any worker in result { worker.name == name })
        == any arrival in arrivals { arrival.received <= as_of }
    }
  }

  claim if succeeds {
    every at in 1..result.size { result[at - 1].name < result[at].name }
  }

  var all = List<Worker>(), problems = List<Text>()
  names = by_worker.keys().sorted()
  for done, name in names {
    invariant every worker in all {
      by_worker.get(worker.name) is some(arrivals)
        and is_built_from(worker.coverage, plan, arrivals, as_of)
        and any arrival in arrivals { arrival.received <= as_of }
    }

    invariant every worker in all { names[..done].has(worker.name) }
    invariant every earlier in names[..done] {
      if any arrival in by_worker[earlier] { arrival.received <= as_of } {
        any worker in all { worker.name == earlier }
      }
    }

    invariant every at in 1..all.size { all[at - 1].name < all[at].name }

    known = by_worker[name].filter(arrival => arrival.received <= as_of)
    if known.is_empty() { continue }

    coverage = Coverage.of(plan, known.map(arrival => arrival.report), months.of(as_of))
    problems.append(overlaps(known, coverage.sheet))
    all.push(Worker { name, coverage, changes: replay.changes(plan, known, months.of(as_of)) })
  }

  if not problems.is_empty() { fail Refused { problems } }
  all
}

// A report sent again with other dates would count its hours twice. So an employer's periods for a
// worker can't share a day, unless one has been withdrawn by correcting it to 0 hours.
fn overlaps(arrivals: [Arrival], sheet: Timesheet) -> List<Text> {
  var counted = arrivals.filter(
    arrival => arrival.report.hours > 0
      and sheet.in_force.get(arrival.report.subject) == arrival.report
  )
  counted.sort_by(arrival => {
    subject = arrival.report.subject
    (subject.employer[..], subject.start, subject.end)
  })

  counted.dedup_by(arrival => arrival.report.subject)

  var problems = List<Text>(), ends_last = 0
  for at in 1..counted.size {
    earlier = counted[ends_last].report.subject
    later = counted[at].report.subject
    is_same_employer = earlier.employer == later.employer
    if is_same_employer and later.start <= earlier.end {
      problems.push("{counted[at].place}: the pay period overlaps {counted[ends_last].place}")
    }

    if not is_same_employer or later.end > earlier.end { ends_last = at }
  }

  problems
}
