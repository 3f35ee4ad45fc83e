// Every worker's coverage, from the reports that the fund had received by a given day.
import time
import ./coverage { Coverage }
import ./intake { Arrival }
import ./months
import ./plan { Plan }

pub data Worker { name: Text, coverage: Coverage }

// Returns the workers in order of name, leaving out any who had no report yet.
pub fn workers(plan: Plan, by_worker: Map<Text, List<Arrival>>, as_of: time.Date) -> List<Worker> {
  var all = List<Worker>()
  for name in by_worker.keys().sorted() {
    known = by_worker[name].filter(arrival => arrival.received <= as_of)
    if known.is_empty() { continue }

    coverage = Coverage.of(plan, known.map(arrival => arrival.report), months.of(as_of))
    all.push(Worker { name, coverage })
  }

  all
}
