// Shares each cost among the cohorts that it paid for.
import ./cohort { Cohort }
import ./cohort_index { CohortIndex, positions_paid_for, there_is_one_such_list }
import ./days { Day }
import ./history { Cost, Origin, no_country }
import ./rounding

pub spec fn total_cost(cohorts: [Cohort]) -> Int { cohorts.sum(cohort => cohort.cost.units) }

pub spec fn total_players(cohorts: [Cohort]) -> Int { cohorts.sum(cohort => cohort.players.size) }

pub spec fn charged_to(campaign: Str, cohorts: [Cohort]) -> Int {
  cohorts.sum(cohort => if cohort.origin.campaign == campaign { cohort.cost.units } else { 0 })
}

pub spec fn charged_through(day: Day, cohorts: [Cohort]) -> Int {
  cohorts.sum(cohort => if cohort.origin.day <= day { cohort.cost.units } else { 0 })
}

pub spec fn spent_on(campaign: Str, costs: [Cost]) -> Int {
  costs.sum(cost => if cost.campaign == campaign { cost.amount.units } else { 0 })
}

pub spec fn ended_by(day: Day, costs: [Cost]) -> Int {
  costs.sum(cost => if cost.last_day <= day { cost.amount.units } else { 0 })
}

spec fn players_bought(cost: Cost, cohorts: [Cohort]) -> Int {
  cohorts.sum(cohort => if cost.paid_for(cohort.origin) { cohort.players.size } else { 0 })
}

// A cohort's part of a cost in cents, by its number of players.
spec fn rounded_share(cost: Cost, cohort: Cohort, cohorts: [Cohort], rounds_up: Bool) -> Int {
  bought = players_bought(cost, cohorts)
  if bought <= 0 or not cost.paid_for(cohort.origin) { return 0 }
  (cost.amount.units * cohort.players.size + if rounds_up { bought - 1 } else { 0 }) / bought
}

// `cents` has the cohort's part, to within a cent, of each cost that paid for it, and nothing else.
spec fn is_fair(cents: Int, cohort: Cohort, cohorts: [Cohort], costs: [Cost]) -> Bool {
  costs.sum(cost => rounded_share(cost, cohort, cohorts, rounds_up: false))
    <= cents
    <= costs.sum(cost => rounded_share(cost, cohort, cohorts, rounds_up: true))
}

pub spec fn has_fair_cost(cohort: Cohort, cohorts: [Cohort], costs: [Cost]) -> Bool {
  is_fair(cohort.cost.units, cohort, cohorts, costs)
}

// The cohort holds the whole of a cost that bought nobody, on that cost's last day.
pub spec fn has_unmatched_cost(cohort: Cohort, cohorts: [Cohort], costs: [Cost]) -> Bool {
  any cost in costs {
    players_bought(cost, cohorts) == 0 and stands_for(cohort, cost)
  }
}

spec fn stands_for(cohort: Cohort, cost: Cost) -> Bool {
  cohort.players.is_empty()
    and cohort.purchases.is_empty()
    and cohort.cost == cost.amount
    and cohort.origin.campaign == cost.campaign
    and cohort.origin.country == (cost.country else no_country)
    and cohort.origin.day == cost.last_day
}

spec fn only_costs_differ(a: [Cohort], b: [Cohort]) -> Bool {
  a.size == b.size and every at in 0..a.size { a[at].only_cost_differs(b[at]) }
}

// Each cost is shared equally among the players that it bought. One that bought nobody was still
// spent, so it gets a cohort with no players, after the sorted ones.
pub fn share_costs(edit cohorts: List<Cohort>, index: CohortIndex, costs: [Cost]) {
  proved require index.is_of(cohorts)
  proved require every cohort in cohorts { cohort.players.size > 0 and cohort.cost == 0 }

  claim total_players(cohorts) == total_players(old cohorts)
  claim total_cost(cohorts) == costs.sum(cost => cost.amount.units)
  claim every campaign: Text { charged_to(campaign, cohorts) == spent_on(campaign, costs) }
  claim every day: Day {
    costs.any(cost => cost.runs_past(day)) or charged_through(day, cohorts) == ended_by(day, costs)
  }

  claim cohorts.size >= (old cohorts).size
  claim every at, cohort in cohorts {
    if at < (old cohorts).size {
      cohort.only_cost_differs((old cohorts)[at]) and has_fair_cost(cohort, cohorts, costs)
    } else {
      has_unmatched_cost(cohort, cohorts, costs)
    }
  }

  unmatched = share_among_players(edit cohorts, index, costs)
  spec charged = cohorts
  empty = empty_cohorts(unmatched)
  cohorts.extend(empty)

  // The new cohorts have no players, so they change nobody's share.
  prove every cost in costs {
    players_bought(cost, cohorts) == players_bought(cost, old cohorts)
  } by {
    prove players_bought(cost, empty) == 0
  }

  prove every at, cohort in charged { has_fair_cost(cohort, cohorts, costs) } by {
    stays_fair(cohort, cohorts, (old cohorts)[at], old cohorts, costs)
  }
}

proof fn stays_fair(
  cohort: Cohort,
  cohorts: [Cohort],
  earlier: Cohort,
  all_earlier: [Cohort],
  costs: [Cost],
) {
  require cohort.only_cost_differs(earlier)
  require every cost in costs {
    players_bought(cost, cohorts) == players_bought(cost, all_earlier)
  }

  require is_fair(cohort.cost.units, earlier, all_earlier, costs)
  claim has_fair_cost(cohort, cohorts, costs)
}

// Returns the costs that bought nobody.
fn share_among_players(edit cohorts: [Cohort], index: CohortIndex, costs: [Cost]) -> List<Cost> {
  proved require index.is_of(cohorts)
  proved require every cohort in cohorts { cohort.players.size > 0 and cohort.cost == 0 }

  claim only_costs_differ(cohorts, old cohorts)
  claim every at, cohort in old cohorts {
    is_fair(cohorts[at].cost.units, cohort, old cohorts, costs)
  }

  claim result == costs.filter(cost => cost.amount > 0 and players_bought(cost, old cohorts) == 0)
  claim total_cost(cohorts) + result.sum(cost => cost.amount.units)
    == costs.sum(cost => cost.amount.units)
  claim every campaign: Text {
    charged_to(campaign, cohorts) + spent_on(campaign, result) == spent_on(campaign, costs)
  }

  claim every day: Day {
    costs.any(cost => cost.runs_past(day))
      or charged_through(day, cohorts) + ended_by(day, result) == ended_by(day, costs)
  }

  var unmatched = List<Cost>(), arrears = List.filled(cohorts.size, 0)
  for done, cost in costs {
    invariant only_costs_differ(cohorts, old cohorts)
    invariant every at, cohort in old cohorts {
      is_fair(cohorts[at].cost.units, cohort, old cohorts, costs[..done])
    }

    invariant unmatched
      == costs[..done].filter(each => each.amount > 0 and players_bought(each, old cohorts) == 0)
    invariant total_cost(cohorts) + unmatched.sum(each => each.amount.units)
      == costs[..done].sum(each => each.amount.units)
    invariant every campaign: Text {
      charged_to(campaign, cohorts) + spent_on(campaign, unmatched)
        == spent_on(campaign, costs[..done])
    }

    invariant every day: Day {
      costs.any(each => each.runs_past(day))
        or charged_through(day, cohorts) + ended_by(day, unmatched) == ended_by(day, costs[..done])
    }

    // Ad networks export many of these for idle campaigns, which shouldn't each get an empty row.
    if cost.amount == 0 { continue }

    proof buys_the_same(cost, cohorts, old cohorts)
    bought = index.bought_by(cost, cohorts)
    proof there_is_one_such_list(bought, cost, cohorts, cohorts.size)
    if bought.is_empty() {
      unmatched.push(cost)
    } else {
      share(edit cohorts, edit arrears, bought, cost)
    }
  }

  unmatched
}

proof fn buys_the_same(cost: Cost, a: [Cohort], b: [Cohort]) {
  require only_costs_differ(a, b)
  claim players_bought(cost, a) == players_bought(cost, b)
}

// Each cohort's arrears are carried from cost to cost, or the same ones would get every odd cent.
fn share(edit cohorts: [Cohort], edit arrears: [Int], bought: [Size], cost: Cost) {
  proved require bought == positions_paid_for(cost, cohorts, cohorts.size)

  claim only_costs_differ(cohorts, old cohorts)
  claim total_cost(cohorts) == total_cost(old cohorts) + cost.amount.units
  claim every campaign: Text {
    charged_to(campaign, cohorts)
      == charged_to(campaign, old cohorts)
        + if campaign == cost.campaign { cost.amount.units } else { 0 }
  }

  claim every day: Day {
    cost.runs_past(day)
      or charged_through(day, cohorts)
        == charged_through(day, old cohorts)
          + if cost.last_day <= day { cost.amount.units } else { 0 }
  }

  claim every at, cohort in old cohorts {
    rounded_share(cost, cohort, old cohorts, rounds_up: false)
      <= cohorts[at].cost.units - cohort.cost.units
      <= rounded_share(cost, cohort, old cohorts, rounds_up: true)
  }

  weights: List<Int> = bought.map(at => cohorts[at].players.size)
  prove weights.sum() == players_bought(cost, cohorts)
  prove every i in 0..bought.size {
    every j in 0..i { bought[j] < bought[i] }
  }

  prove every at in 0..cohorts.size { bought.has(at) == cost.paid_for(cohorts[at].origin) }
  var their_arrears = bought.map(at => arrears[at])
  shares = rounding.split(cost.amount, weights, edit their_arrears)
  prove every i, at in bought {
    rounded_share(cost, cohorts[at], cohorts, rounds_up: false)
      <= shares[i].units
      <= rounded_share(cost, cohorts[at], cohorts, rounds_up: true)
  }

  for index, at in bought {
    invariant every campaign: Text {
      charged_to(campaign, cohorts)
        == charged_to(campaign, old cohorts)
          + if campaign == cost.campaign { shares[..index].sum(each => each.units) } else { 0 }
    }

    invariant every day: Day {
      cost.runs_past(day)
        or charged_through(day, cohorts)
          == charged_through(day, old cohorts)
            + if cost.last_day <= day { shares[..index].sum(each => each.units) } else { 0 }
    }

    invariant every i, other in bought {
      cohorts[other].cost.units
        == (old cohorts)[other].cost.units + if i < index { shares[i].units } else { 0 }
    }

    invariant every other in 0..cohorts.size {
      bought.has(other) or cohorts[other].cost == (old cohorts)[other].cost
    }

    cohorts[at].add_cost(shares[index])
    arrears[at] = their_arrears[index]
  }
}

fn empty_cohorts(costs: [Cost]) -> List<Cohort> {
  claim result.size == costs.size and every at, cohort in result { stands_for(cohort, costs[at]) }
  claim total_cost(result) == costs.sum(cost => cost.amount.units)
  claim every campaign: Text { charged_to(campaign, result) == spent_on(campaign, costs) }
  claim every day: Day { charged_through(day, result) == ended_by(day, costs) }

  var cohorts = List<Cohort>()
  for cost in costs {
    country = cost.country else no_country
    var cohort = Cohort.new(Origin { campaign: cost.campaign, country, day: cost.last_day })
    cohort.add_cost(cost.amount)
    cohorts.push(cohort)
  }

  cohorts
}
