// Shares each cost among the cohorts that it paid for.
import ./cohort { Cohort }
import ./history { Cost, Origin, no_country }

pub spec fn total_cost(cohorts: [Cohort]) -> Int { cohorts.sum(cohort => cohort.cost.units) }

pub spec fn total_players(cohorts: [Cohort]) -> Int { cohorts.sum(cohort => cohort.players.size) }

// Each cost is shared equally among the players that it bought. One that bought nobody was still
// spent, so it gets a cohort with no players, after the sorted ones.
pub fn share_costs(edit cohorts: List<Cohort>, costs: [Cost]) {
  claim total_players(cohorts) == total_players(old cohorts)
  claim total_cost(cohorts) == total_cost(old cohorts) + costs.sum(cost => cost.amount.units)

  sorted_count = cohorts.size
  for cost in costs {
    // Ad networks export many of these for idle campaigns, which shouldn't each get an empty row.
    if cost.amount == 0 { continue }

    bought = bought_by(cost, cohorts[..sorted_count])
    if bought.is_empty() {
      cohorts.push(empty_cohort(cost))
    } else {
      share(edit cohorts, bought, cost)
    }
  }
}

// Returns the positions of the cohorts that this cost paid for.
fn bought_by(cost: Cost, sorted: [Cohort]) -> List<Size> {
  first = (cost.campaign[..], cost.first_day)
  last = (cost.campaign[..], cost.last_day)
  start = sorted.partition_point(cohort => (cohort.origin.campaign[..], cohort.origin.day) < first)
  end = sorted.partition_point(cohort => (cohort.origin.campaign[..], cohort.origin.day) <= last)

  var positions = List<Size>()
  for at in start..end {
    if cost.country is none or cost.country == sorted[at].origin.country { positions.push(at) }
  }

  positions
}

fn share(edit cohorts: [Cohort], bought: [Size], cost: Cost) {
  claim total_players(cohorts) == total_players(old cohorts)
  claim total_cost(cohorts) == total_cost(old cohorts) + cost.amount.units

  weights: List<Int> = bought.map(at => cohorts[at].players.size)
  shares = cost.amount.split_by_weights(weights) else panic("a sorted cohort has players")
  for index, at in bought { cohorts[at].add_cost(shares[index]) }
}

fn empty_cohort(cost: Cost) -> Cohort {
  country = cost.country else no_country
  var cohort = Cohort.new(Origin { campaign: cost.campaign, country, day: cost.last_day })
  cohort.add_cost(cost.amount)
  cohort
}
