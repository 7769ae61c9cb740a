// Finds the cohorts that a cost paid for, without looking at the others.
import ./cohort { Cohort }
import ./history { Cost }

// The cohorts' order finds a campaign's days, and this finds one country's cohorts among them.
pub type CohortIndex { by_country: Map<Text, List<Size>> }

pub spec fn is_by_campaign_and_day(cohorts: [Cohort]) -> Bool {
  cohorts.sorted(
    (a, b) => (a.origin.campaign[..], a.origin.day) < (b.origin.campaign[..], b.origin.day)
  )
}

spec fn is_rising(positions: [Size]) -> Bool {
  every i in 0..positions.size {
    every j in 0..i { positions[j] < positions[i] }
  }
}

// The cohorts are sorted, and each country has the positions of just its own, in order.
pub spec fn CohortIndex.is_of(self, cohorts: [Cohort]) -> Bool {
  is_by_campaign_and_day(cohorts) and lists_each_country(@by_country, cohorts)
}

spec fn lists_each_country(by_country: Map<Text, List<Size>>, cohorts: [Cohort]) -> Bool {
  (every at, cohort in cohorts {
    by_country.get(cohort.origin.country) is some(positions) and positions.has(at)
  })
    and every country, positions in by_country {
      is_rising(positions)
        and every at in positions { at < cohorts.size and cohorts[at].origin.country == country }
    }
}

pub fn CohortIndex.new(sorted: [Cohort]) -> CohortIndex {
  proved require is_by_campaign_and_day(sorted)
  claim result.is_of(sorted)

  var by_country = Map<Text, List<Size>>()
  for at, cohort in sorted {
    invariant lists_each_country(by_country, sorted[..at])

    by_country.get_or_insert(cohort.origin.country, []).push(at)
  }

  CohortIndex { by_country }
}

// Returns the positions of the cohorts that this cost paid for.
pub fn CohortIndex.bought_by(self, cost: Cost, sorted: [Cohort]) -> List<Size> {
  proved require @is_of(sorted)
  claim lists_paid_for(result, cost, sorted, sorted.size)

  (start, end) = span_of(cost, sorted)
  if cost.country is some(country) {
    in_country = @by_country.get(country) else return []
    return between(in_country, start, end)
  }

  positions: List<Size> = List.filled_by(end - start, offset => start + offset)
  prove every at in start..end { positions.has(at) } by { prove positions[at - start] == at }
  positions
}

// Returns where the cohorts of this cost's campaign and days start and end.
pub fn span_of(cost: Cost, sorted: [Cohort]) -> (Size, Size) {
  proved require is_by_campaign_and_day(sorted)
  claim result.0 <= result.1 <= sorted.size
  claim every at, cohort in sorted {
    (result.0 <= at < result.1)
      == (cohort.origin.campaign == cost.campaign
        and cost.first_day <= cohort.origin.day <= cost.last_day)
  }

  first = (cost.campaign[..], cost.first_day)
  last = (cost.campaign[..], cost.last_day)
  start = sorted.partition_point(cohort => (cohort.origin.campaign[..], cohort.origin.day) < first)
  end = sorted.partition_point(cohort => (cohort.origin.campaign[..], cohort.origin.day) <= last)

  // Since the cohorts are sorted, the two searches find just this campaign's on these days.
  prove sorted.is_partitioned(cohort => (cohort.origin.campaign[..], cohort.origin.day) < first)
  prove sorted.is_partitioned(cohort => (cohort.origin.campaign[..], cohort.origin.day) <= last)
  (start, end)
}

fn between(positions: [Size], start: Size, end: Size) -> List<Size> {
  proved require is_rising(positions) and start <= end
  claim is_rising(result)
  claim every at: Size { result.has(at) == (positions.has(at) and start <= at < end) }

  positions[positions.partition_point(at => at < start)..positions.partition_point(at => at < end)]
}

// A cost's cohorts are described in two ways, since two kinds of proof need them. `lists_paid_for`
// says which positions a list has, and that's what a binary search can be shown to find.
// `positions_paid_for` is a filter, so a sum over it can be compared with a sum over all the
// cohorts, as the sharing of a cost needs. `there_is_one_such_list` leads from the first to the
// second.

// These are the positions before `end` of just the cohorts that the cost paid for, in order.
pub spec fn lists_paid_for(positions: [Size], cost: Cost, cohorts: [Cohort], end: Int) -> Bool {
  require 0 <= end <= cohorts.size

  is_rising(positions)
    and (every at in positions { at < end and cost.paid_for(cohorts[at].origin) })
    and every at in 0..end { positions.has(at) or not cost.paid_for(cohorts[at].origin) }
}

pub spec fn positions_paid_for(cost: Cost, cohorts: [Cohort], end: Int) -> [Int] {
  require 0 <= end <= cohorts.size

  range_list(0, end).filter(at => cost.paid_for(cohorts[at].origin))
}

pub proof fn there_is_one_such_list(positions: [Size], cost: Cost, cohorts: [Cohort], end: Int) {
  require 0 <= end <= cohorts.size and lists_paid_for(positions, cost, cohorts, end)
  claim positions == positions_paid_for(cost, cohorts, end)

  if end > 0 {
    if cost.paid_for(cohorts[end - 1].origin) {
      prove positions.has(end - 1)
      there_is_one_such_list(positions[..positions.size - 1], cost, cohorts, end - 1)
    } else {
      there_is_one_such_list(positions, cost, cohorts, end - 1)
    }
  }
}
