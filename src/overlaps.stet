// A report sent again with other dates would count its hours twice. So an employer's periods for a
// worker can't share a day, unless one has been withdrawn by correcting it to 0 hours.
import ./intake { Arrival }
import ./reports { Report, Subject }
import ./timesheet { Timesheet }

pub spec fn is_overlap(one: Subject, other: Subject) -> Bool {
  one != other
    and one.employer == other.employer
    and one.start <= other.end
    and other.start <= one.end
}

pub spec fn has_overlap(sheet: Timesheet) -> Bool {
  any _, one in sheet.in_force {
    any _, other in sheet.in_force {
      one.hours > 0 and other.hours > 0 and is_overlap(one.subject, other.subject)
    }
  }
}

pub spec fn is_from(sheet: Timesheet, arrivals: [Arrival]) -> Bool {
  every _, held in sheet.in_force {
    any arrival in arrivals { arrival.report == held }
  }
}

// Returns a problem for each report in force that overlaps an earlier one.
pub fn find(arrivals: [Arrival], sheet: Timesheet) -> List<Text> {
  proved require is_from(sheet, arrivals)

  claim result.is_empty() == not has_overlap(sheet)

  sweep(counted_in_order(arrivals, sheet))
}

spec fn is_before(one: Subject, other: Subject) -> Bool {
  if one.employer != other.employer { return one.employer < other.employer }
  one.start < other.start or (one.start == other.start and one.end < other.end)
}

spec fn is_in_order(arrivals: [Arrival]) -> Bool {
  every later in 0..arrivals.size {
    every earlier in 0..later {
      is_before(arrivals[earlier].report.subject, arrivals[later].report.subject)
    }
  }
}

// Returns one arrival for each report in force that has hours, by employer and then by date.
fn counted_in_order(arrivals: [Arrival], sheet: Timesheet) -> List<Arrival> {
  proved require is_from(sheet, arrivals)

  claim is_in_order(result)
  claim every kept in result {
    kept.report.hours > 0 and sheet.in_force.get(kept.report.subject) == kept.report
  }

  claim every _, held in sheet.in_force {
    held.hours <= 0 or any kept in result { kept.report == held }
  }

  var counted = arrivals.filter(
    arrival => arrival.report.hours > 0
      and sheet.in_force.get(arrival.report.subject) == arrival.report
  )
  counted.sort_by(arrival => {
    subject = arrival.report.subject
    (subject.employer[..], subject.start, subject.end)
  })

  spec sorted = counted
  prove every i in 0..sorted.size {
    every j in i..sorted.size {
      not is_before(sorted[j].report.subject, sorted[i].report.subject)
    }
  }

  counted.dedup_by(arrival => arrival.report.subject)

  prove every arrival in counted { sorted.has(arrival) }
  prove every arrival in sorted {
    any kept in counted { kept.report.subject == arrival.report.subject }
  }

  prove every i in 1..counted.size { counted[i - 1].report.subject != counted[i].report.subject }
  prove every i in 0..counted.size {
    every j in i..counted.size {
      not is_before(counted[j].report.subject, counted[i].report.subject)
    }
  }

  counted
}

spec fn are_apart(arrivals: [Arrival], count: Int) -> Bool {
  every later in 0..min(count, arrivals.size) {
    every earlier in 0..later {
      not is_overlap(arrivals[earlier].report.subject, arrivals[later].report.subject)
    }
  }
}

// Compares each period with the one that ends last, among its employer's earlier ones.
fn sweep(counted: [Arrival]) -> List<Text> {
  proved require is_in_order(counted)

  claim result.is_empty() == are_apart(counted, counted.size)

  var problems = List<Text>(), ends_last = 0
  for at in 1..counted.size {
    invariant 0 <= ends_last < at
    invariant problems.is_empty() == are_apart(counted, at)
    invariant if problems.is_empty() { ends_last == at - 1 }

    earlier = counted[ends_last].report.subject
    later = counted[at].report.subject
    is_same_employer = earlier.employer == later.employer
    if is_same_employer and later.start <= earlier.end {
      problems.push("{counted[at].place}: the pay period overlaps {counted[ends_last].place}")
    }

    if not is_same_employer or later.end > earlier.end { ends_last = at }
  }

  problems
}
