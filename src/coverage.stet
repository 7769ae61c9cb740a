// Finds the cohorts that no cost row covers, for the warning about players who look free.
import ./cohort { Cohort }
import ./cohort_index { CohortIndex, span_of }
import ./history { Cost }

spec fn is_paid_for(cohort: Cohort, costs: [Cost]) -> Bool {
  costs.any(cost => cost.paid_for(cohort.origin))
}

// Returns the positions of the cohorts that no cost paid for, not even one of 0.00.
pub fn uncovered_by(costs: [Cost], sorted: [Cohort], index: CohortIndex) -> List<Size> {
  proved require index.is_of(sorted)
  claim result == range_list(0, sorted.size).filter(at => not is_paid_for(sorted[at], costs))

  var is_covered = List.filled(sorted.size, false)
  for done, cost in costs {
    invariant every at, cohort in sorted { is_covered[at] == is_paid_for(cohort, costs[..done]) }

    // A cost for all countries covers its whole span, which is much quicker to fill than to list.
    if cost.country is none {
      (start, end) = span_of(cost, sorted)
      is_covered[start..end].fill(true)
      continue
    }

    bought = index.bought_by(cost, sorted)
    spec before = is_covered
    for marked, at in bought {
      invariant every i in 0..sorted.size {
        is_covered[i] == (before[i] or bought[..marked].has(i))
      }

      is_covered[at] = true
    }
  }

  var positions = List<Size>()
  for at in 0..sorted.size {
    invariant positions == range_list(0, at).filter(i => not is_paid_for(sorted[i], costs))

    if not is_covered[at] { positions.push(at) }
  }

  positions
}
