// Every worker's coverage, from the reports and payments that the fund had received by a given day.
import time
import ./coverage { Coverage }
import ./intake { Arrival, Refused }
import ./ledger
import ./months
import ./overlaps
import ./payments { Payment, received_by }
import ./plan { Plan }
import ./replay { History }
import ./reports { Report }
import ./settlements { Settlement }
import ./timesheet { Timesheet }
import ./totals

pub data Worker { name: Text, coverage: Coverage, history: History }
pub data Payer { name: Text, settlements: List<Settlement> }

pub spec fn is_unambiguous(by_worker: Map<Text, List<Arrival>>) -> Bool {
  every _, arrivals in by_worker { intake.has_one_version(arrivals) }
}

pub spec fn reports_by(arrivals: [Arrival], as_of: time.Date) -> List<Report> {
  arrivals.filter(arrival => arrival.received <= as_of).map(arrival => arrival.report)
}

pub spec fn payments_by(
  payments: Map<Text, List<Payment>>,
  name: Text,
  as_of: time.Date,
) -> List<Payment> {
  (payments.get(name) else []).filter(payment => payment.received <= as_of)
}

// The account runs under this plan up to this day's month, on the highest revision of each report
// that had been received by the day, and on no others.
pub spec fn is_built_from(
  coverage: Coverage,
  plan: Plan,
  arrivals: [Arrival],
  as_of: time.Date,
) -> Bool {
  known = reports_by(arrivals, as_of)
  coverage.plan == plan
    and coverage.sheet.has_latest_of(known)
    and timesheet.spans(coverage.sheet.first_month, coverage.entries.size, known, months.of(as_of))
}

// Returns the workers in order of name, leaving out any who had no report yet.
pub fn workers(
  plan: Plan,
  by_worker: Map<Text, List<Arrival>>,
  payments: Map<Text, List<Payment>>,
  as_of: time.Date,
) -> List<Worker> {
  proved require is_unambiguous(by_worker)

  claim if succeeds {
    every worker in result {
      by_worker.get(worker.name) is some(arrivals)
        and is_built_from(worker.coverage, plan, arrivals, as_of)
    }
  }

  claim if succeeds {
    every worker in result { not overlaps.has_overlap(worker.coverage.sheet) }
  }

  // An account has just the worker's own payments that had been received by the day.
  claim if succeeds {
    every worker in result {
      worker.coverage.payments == payments_by(payments, worker.name, as_of)
    }
  }

  // The reports are only refused if some worker's periods overlap.
  claim if fails {
    any _, arrivals in by_worker {
      any sheet: Timesheet {
        sheet.has_latest_of(reports_by(arrivals, as_of)) and overlaps.has_overlap(sheet)
      }
    }
  }

  // A worker is listed once if they had a report by the day, and otherwise not at all.
  claim if succeeds {
    every name, arrivals in by_worker {
      (any worker in result { worker.name == name })
        == any arrival in arrivals { arrival.received <= as_of }
    }
  }

  claim if succeeds {
    every at in 1..result.size { result[at - 1].name < result[at].name }
  }

  var all = List<Worker>(), problems = List<Text>()
  names = by_worker.keys().sorted()
  for done, name in names {
    invariant every worker in all {
      by_worker.get(worker.name) is some(arrivals)
        and is_built_from(worker.coverage, plan, arrivals, as_of)
        and any arrival in arrivals { arrival.received <= as_of }
    }

    invariant every worker in all {
      worker.coverage.payments == payments_by(payments, worker.name, as_of)
    }

    invariant if problems.is_empty() {
      every worker in all { not overlaps.has_overlap(worker.coverage.sheet) }
    } else {
      any worker in all { overlaps.has_overlap(worker.coverage.sheet) }
    }

    invariant every worker in all { names[..done].has(worker.name) }
    invariant every earlier in names[..done] {
      if any arrival in by_worker[earlier] { arrival.received <= as_of } {
        any worker in all { worker.name == earlier }
      }
    }

    invariant every at in 1..all.size { all[at - 1].name < all[at].name }

    prove every earlier in names[..done] { earlier < name }
    prove if all.last() is some(last) { last.name < name }

    known = by_worker[name].filter(arrival => arrival.received <= as_of)
    if known.is_empty() { continue }

    own = received_by(payments.get(name) else [], as_of)
    coverage = Coverage.of(plan, known.map(arrival => arrival.report), own, months.of(as_of))
    problems.append(overlaps.find(known, coverage.sheet))
    all.push(Worker { name, coverage, history: replay.history(plan, known, own, months.of(as_of)) })
  }

  if not problems.is_empty() { fail Refused { problems } }
  all
}

// Returns everyone in the payments, in order of name, including those who aren't listed yet.
pub fn payers(
  plan: Plan,
  listed: [Worker],
  payments: Map<Text, List<Payment>>,
  as_of: time.Date,
) -> List<Payer> {
  proved require every at in 1..listed.size { listed[at - 1].name < listed[at].name }
  proved require every worker in listed {
    worker.coverage.plan == plan
      and worker.coverage.payments == payments_by(payments, worker.name, as_of)
  }

  proved require totals.can_be_settled(payments, as_of)

  claim result.map(payer => payer.name) == payments.keys().sorted()
  claim every payer in result {
    settlements.are_right(
      payer.settlements,
      plan,
      account_of(listed, payer.name),
      payments_by(payments, payer.name, as_of),
      as_of,
    )
  }

  payments.keys().sorted().map(name => {
    own = received_by(payments[name], as_of)
    Payer { name, settlements: settlements.of(plan, account_of(listed, name), own, as_of) }
  })
}

fn account_of(listed: [Worker], name: Text) -> Coverage? {
  proved require every at in 1..listed.size { listed[at - 1].name < listed[at].name }

  claim if result is some(coverage) {
    any worker in listed { worker.name == name and identical(worker.coverage, coverage) }
  } else {
    every worker in listed { worker.name != name }
  }

  worker = try listed.get(listed.partition_point(worker => worker.name < name))
  if worker.name == name { worker.coverage } else { none }
}

// If the same reports for a worker have come by the day, it doesn't matter when, in what order or
// how often they came, or what came later or for anyone else. With the same payments, every
// month's account is the same.
pub proof fn lateness_is_ignored(
  plan: Plan,
  late: Map<Text, List<Arrival>>,
  on_time: Map<Text, List<Arrival>>,
  payments: Map<Text, List<Payment>>,
  as_of: time.Date,
  name: Text,
) {
  require is_unambiguous(late), is_unambiguous(on_time), late.has(name), on_time.has(name)
  require every report in reports_by(late[name], as_of) {
    reports_by(on_time[name], as_of).has(report)
  }

  require every report in reports_by(on_time[name], as_of) {
    reports_by(late[name], as_of).has(report)
  }

  claim if workers(plan, late, payments, as_of) returns ones
      and workers(plan, on_time, payments, as_of) returns others {
    every one in ones {
      every other in others {
        if one.name == name and other.name == name { is_same_account(one.coverage, other.coverage) }
      }
    }
  }

  prove every one: Coverage {
    every other: Coverage {
      if is_built_from(one, plan, late[name], as_of)
          and is_built_from(other, plan, on_time[name], as_of)
          and one.payments == other.payments {
        is_same_account(one, other)
      }
    }
  } by {
    timesheet.same_hours(
      one.sheet,
      other.sheet,
      reports_by(late[name], as_of),
      reports_by(on_time[name], as_of),
    )
    ledger.hours_decide_entries(plan, one.entries, other.entries, one.entries.size)
  }
}

pub spec fn is_same_account(one: Coverage, other: Coverage) -> Bool {
  one.plan == other.plan
    and one.sheet.first_month == other.sheet.first_month
    and one.entries == other.entries
}
