// The day on which each of a worker's reports took effect. That's the day it was received, unless
// it overlapped a period that already counted. Then it's held until that one is withdrawn.
import time
import ./intake { Arrival }
import ./reports { Report, Subject }

// `at` is the report's position among the arrivals.
pub data Turn { day: time.Date, at: Int }

// Returns the turns in order. A report that's repeated, or is replaced before its turn, has none.
pub fn of(arrivals: [Arrival]) -> List<Turn> {
  var turns = List<Turn>(), held = List<Int>()
  var latest = Map<Subject, Int>(), counted = CountedPeriods {}
  by_day = List.filled_by(arrivals.size, at => at).sorted_by(at => arrivals[at].received)
  for received in by_day.chunks_by(at => arrivals[at].received) {
    for at in received {
      edit highest = latest.get_or_insert(arrivals[at].report.subject, at)
      if arrivals[at].report.revision > arrivals[highest].report.revision { highest = at }
    }

    // Only a withdrawal can make room for a report that's held, and withdrawals go first.
    var due = copy received
    if due.any(at => arrivals[at].report.hours == 0) { due.append(replace(edit held, [])) }
    due.retain(at => latest[arrivals[at].report.subject] == at)
    due.sort_by(at => {
      report = arrivals[at].report
      (report.hours > 0, report.subject.start, report.subject.end)
    })

    day = arrivals[received[0]].received
    for at in due {
      if counted.admit(arrivals[at].report) { turns.push(Turn { day, at }) } else { held.push(at) }
    }
  }

  turns
}

// The periods that have hours, by employer and then by date. No two of an employer's share a day.
type CountedPeriods { subjects: List<Subject> = [] }

// Adds the report's period, or removes it if it has no hours. Returns false if there's no room.
fn CountedPeriods.admit(edit self, report: Report) -> Bool {
  subject = report.subject

  // This is the first of the employer's periods that can share a day with it.
  at = @subjects.partition_point(
    other => (other.employer[..], other.end) < (subject.employer[..], subject.start)
  )
  if @subjects.get(at) == subject {
    if report.hours == 0 { _ = @subjects.remove(at) }
    return true
  }

  if report.hours == 0 { return true }
  if @subjects.get(at) is some(next)
      and next.employer == subject.employer
      and next.start <= subject.end {
    return false
  }

  @subjects.insert(at, subject)
  true
}
