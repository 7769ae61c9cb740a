// Shares each cost among the cohorts that it paid for.
import ./cohort { Cohort }
import ./days { Day }
import ./history { Cost, Origin, no_country }
import ./rounding

pub spec fn total_cost(cohorts: [Cohort]) -> Int { cohorts.sum(cohort => cohort.cost.units) }

pub spec fn total_players(cohorts: [Cohort]) -> Int { cohorts.sum(cohort => cohort.players.size) }

pub spec fn charged_to(campaign: Str, cohorts: [Cohort]) -> Int {
  cohorts.sum(cohort => if cohort.origin.campaign == campaign { cohort.cost.units } else { 0 })
}

pub spec fn charged_through(day: Day, cohorts: [Cohort]) -> Int {
  cohorts.sum(cohort => if cohort.origin.day <= day { cohort.cost.units } else { 0 })
}

pub spec fn spent_on(campaign: Str, costs: [Cost]) -> Int {
  costs.sum(cost => if cost.campaign == campaign { cost.amount.units } else { 0 })
}

pub spec fn ended_by(day: Day, costs: [Cost]) -> Int {
  costs.sum(cost => if cost.last_day <= day { cost.amount.units } else { 0 })
}

spec fn players_bought(cost: Cost, cohorts: [Cohort]) -> Int {
  cohorts.sum(cohort => if cost.paid_for(cohort.origin) { cohort.players.size } else { 0 })
}

// A cohort's part of a cost in cents, by its number of players.
spec fn rounded_share(cost: Cost, cohort: Cohort, cohorts: [Cohort], rounds_up: Bool) -> Int {
  bought = players_bought(cost, cohorts)
  if bought <= 0 or not cost.paid_for(cohort.origin) { return 0 }
  (cost.amount.units * cohort.players.size + if rounds_up { bought - 1 } else { 0 }) / bought
}

// `cents` has the cohort's part, to within a cent, of each cost that paid for it, and nothing else.
spec fn is_fair(cents: Int, cohort: Cohort, cohorts: [Cohort], costs: [Cost]) -> Bool {
  costs.sum(cost => rounded_share(cost, cohort, cohorts, rounds_up: false))
    <= cents
    <= costs.sum(cost => rounded_share(cost, cohort, cohorts, rounds_up: true))
}

pub spec fn has_fair_cost(cohort: Cohort, cohorts: [Cohort], costs: [Cost]) -> Bool {
  is_fair(cohort.cost.units, cohort, cohorts, costs)
}

// The cohort holds the whole of a cost that bought nobody, on that cost's last day.
pub spec fn has_unmatched_cost(cohort: Cohort, cohorts: [Cohort], costs: [Cost]) -> Bool {
  any cost in costs {
    players_bought(cost, cohorts) == 0 and stands_for(cohort, cost)
  }
}

spec fn stands_for(cohort: Cohort, cost: Cost) -> Bool {
  cohort.players.is_empty()
    and cohort.purchases.is_empty()
    and cohort.cost == cost.amount
    and cohort.origin.campaign == cost.campaign
    and cohort.origin.country == (cost.country else no_country)
    and cohort.origin.day == cost.last_day
}

pub spec fn is_by_campaign_and_day(cohorts: [Cohort]) -> Bool {
  cohorts.sorted(
    (a, b) => (a.origin.campaign[..], a.origin.day) < (b.origin.campaign[..], b.origin.day)
  )
}

spec fn only_costs_differ(a: [Cohort], b: [Cohort]) -> Bool {
  a.size == b.size and every at in 0..a.size { a[at].only_cost_differs(b[at]) }
}

// Each cost is shared equally among the players that it bought. One that bought nobody was still
// spent, so it gets a cohort with no players, after the sorted ones.
pub fn share_costs(edit cohorts: List<Cohort>, costs: [Cost]) {
  proved require is_by_campaign_and_day(cohorts)
  proved require every cohort in cohorts { cohort.players.size > 0 and cohort.cost == 0 }

  claim total_players(cohorts) == total_players(old cohorts)
  claim total_cost(cohorts) == costs.sum(cost => cost.amount.units)
  claim every campaign: Text { charged_to(campaign, cohorts) == spent_on(campaign, costs) }
  claim every day: Day {
    costs.any(cost => cost.runs_past(day)) or charged_through(day, cohorts) == ended_by(day, costs)
  }

  claim cohorts.size >= (old cohorts).size
  claim every at, cohort in cohorts {
    if at < (old cohorts).size {
      cohort.only_cost_differs((old cohorts)[at]) and has_fair_cost(cohort, cohorts, costs)
    } else {
      has_unmatched_cost(cohort, cohorts, costs)
    }
  }

  unmatched = share_among_players(edit cohorts, costs)
  spec charged = cohorts
  empty = empty_cohorts(unmatched)
  cohorts.extend(empty)

  // The new cohorts have no players, so they change nobody's share.
  prove every cost in costs {
    players_bought(cost, cohorts) == players_bought(cost, old cohorts)
  } by {
    prove players_bought(cost, empty) == 0
  }

  prove every at, cohort in charged { has_fair_cost(cohort, cohorts, costs) } by {
    stays_fair(cohort, cohorts, (old cohorts)[at], old cohorts, costs)
  }
}

proof fn stays_fair(
  cohort: Cohort,
  cohorts: [Cohort],
  earlier: Cohort,
  all_earlier: [Cohort],
  costs: [Cost],
) {
  require cohort.only_cost_differs(earlier)
  require every cost in costs {
    players_bought(cost, cohorts) == players_bought(cost, all_earlier)
  }

  require is_fair(cohort.cost.units, earlier, all_earlier, costs)
  claim has_fair_cost(cohort, cohorts, costs)
}

// Returns the costs that bought nobody.
fn share_among_players(edit cohorts: [Cohort], costs: [Cost]) -> List<Cost> {
  proved require is_by_campaign_and_day(cohorts)
  proved require every cohort in cohorts { cohort.players.size > 0 and cohort.cost == 0 }

  claim only_costs_differ(cohorts, old cohorts)
  claim every at, cohort in old cohorts {
    is_fair(cohorts[at].cost.units, cohort, old cohorts, costs)
  }

  claim result == costs.filter(cost => cost.amount > 0 and players_bought(cost, old cohorts) == 0)
  claim total_cost(cohorts) + result.sum(cost => cost.amount.units)
    == costs.sum(cost => cost.amount.units)
  claim every campaign: Text {
    charged_to(campaign, cohorts) + spent_on(campaign, result) == spent_on(campaign, costs)
  }

  claim every day: Day {
    costs.any(cost => cost.runs_past(day))
      or charged_through(day, cohorts) + ended_by(day, result) == ended_by(day, costs)
  }

  by_country = positions_by_country(cohorts)
  var unmatched = List<Cost>(), arrears = List.filled(cohorts.size, 0)
  for done, cost in costs {
    invariant only_costs_differ(cohorts, old cohorts)
    invariant every at, cohort in old cohorts {
      is_fair(cohorts[at].cost.units, cohort, old cohorts, costs[..done])
    }

    invariant unmatched
      == costs[..done].filter(each => each.amount > 0 and players_bought(each, old cohorts) == 0)
    invariant total_cost(cohorts) + unmatched.sum(each => each.amount.units)
      == costs[..done].sum(each => each.amount.units)
    invariant every campaign: Text {
      charged_to(campaign, cohorts) + spent_on(campaign, unmatched)
        == spent_on(campaign, costs[..done])
    }

    invariant every day: Day {
      costs.any(each => each.runs_past(day))
        or charged_through(day, cohorts) + ended_by(day, unmatched) == ended_by(day, costs[..done])
    }

    // Ad networks export many of these for idle campaigns, which shouldn't each get an empty row.
    if cost.amount == 0 { continue }

    proof buys_the_same(cost, cohorts, old cohorts)
    bought = bought_by(cost, cohorts, by_country)
    proof there_is_one_such_list(bought, cost, cohorts, cohorts.size)
    if bought.is_empty() {
      unmatched.push(cost)
    } else {
      share(edit cohorts, edit arrears, bought, cost)
    }
  }

  unmatched
}

proof fn buys_the_same(cost: Cost, a: [Cohort], b: [Cohort]) {
  require only_costs_differ(a, b)
  claim players_bought(cost, a) == players_bought(cost, b)
}

spec fn positions_paid_for(cost: Cost, cohorts: [Cohort], end: Int) -> [Int] {
  require 0 <= end <= cohorts.size

  range_list(0, end).filter(at => cost.paid_for(cohorts[at].origin))
}

// Returns where the cohorts of this cost's campaign and days start and end.
fn span_of(cost: Cost, sorted: [Cohort]) -> (Size, Size) {
  proved require is_by_campaign_and_day(sorted)
  claim result.0 <= result.1 <= sorted.size
  claim every at, cohort in sorted {
    (result.0 <= at < result.1)
      == (cohort.origin.campaign == cost.campaign
        and cost.first_day <= cohort.origin.day <= cost.last_day)
  }

  first = (cost.campaign[..], cost.first_day)
  last = (cost.campaign[..], cost.last_day)
  start = sorted.partition_point(cohort => (cohort.origin.campaign[..], cohort.origin.day) < first)
  end = sorted.partition_point(cohort => (cohort.origin.campaign[..], cohort.origin.day) <= last)

  // Since the cohorts are sorted, the two searches find just this campaign's on these days.
  prove sorted.is_partitioned(cohort => (cohort.origin.campaign[..], cohort.origin.day) < first)
  prove sorted.is_partitioned(cohort => (cohort.origin.campaign[..], cohort.origin.day) <= last)
  (start, end)
}

spec fn is_rising(positions: [Size]) -> Bool {
  every i in 0..positions.size {
    every j in 0..i { positions[j] < positions[i] }
  }
}

// Each country has the positions of all its cohorts, in order, and no others.
spec fn is_index_of(by_country: Map<Text, List<Size>>, cohorts: [Cohort]) -> Bool {
  (every at, cohort in cohorts {
    by_country.get(cohort.origin.country) is some(positions) and positions.has(at)
  })
    and every country, positions in by_country {
      is_rising(positions)
        and every at in positions { at < cohorts.size and cohorts[at].origin.country == country }
    }
}

// This saves a cost for one country from searching every country's cohorts on each of its days.
fn positions_by_country(cohorts: [Cohort]) -> Map<Text, List<Size>> {
  claim is_index_of(result, cohorts)

  var by_country = Map<Text, List<Size>>()
  for at, cohort in cohorts {
    invariant is_index_of(by_country, cohorts[..at])

    by_country.get_or_insert(cohort.origin.country, []).push(at)
  }

  by_country
}

// These are the positions before `end` of just the cohorts that the cost paid for, in order.
spec fn lists_paid_for(positions: [Size], cost: Cost, cohorts: [Cohort], end: Int) -> Bool {
  require 0 <= end <= cohorts.size

  is_rising(positions)
    and (every at in positions { at < end and cost.paid_for(cohorts[at].origin) })
    and every at in 0..end { positions.has(at) or not cost.paid_for(cohorts[at].origin) }
}

// Returns the positions of the cohorts that this cost paid for.
fn bought_by(cost: Cost, sorted: [Cohort], by_country: Map<Text, List<Size>>) -> List<Size> {
  proved require is_by_campaign_and_day(sorted) and is_index_of(by_country, sorted)
  claim lists_paid_for(result, cost, sorted, sorted.size)

  (start, end) = span_of(cost, sorted)
  if cost.country is some(country) {
    in_country = by_country.get(country) else return []
    return between(in_country, start, end)
  }

  positions: List<Size> = List.filled_by(end - start, offset => start + offset)
  prove every at in start..end { positions.has(at) } by { prove positions[at - start] == at }
  positions
}

fn between(positions: [Size], start: Size, end: Size) -> List<Size> {
  proved require is_rising(positions) and start <= end
  claim is_rising(result)
  claim every at: Size { result.has(at) == (positions.has(at) and start <= at < end) }

  positions[positions.partition_point(at => at < start)..positions.partition_point(at => at < end)]
}

proof fn there_is_one_such_list(positions: [Size], cost: Cost, cohorts: [Cohort], end: Int) {
  require 0 <= end <= cohorts.size and lists_paid_for(positions, cost, cohorts, end)
  claim positions == positions_paid_for(cost, cohorts, end)

  if end > 0 {
    if cost.paid_for(cohorts[end - 1].origin) {
      prove positions.has(end - 1)
      there_is_one_such_list(positions[..positions.size - 1], cost, cohorts, end - 1)
    } else {
      there_is_one_such_list(positions, cost, cohorts, end - 1)
    }
  }
}

spec fn is_paid_for(cohort: Cohort, costs: [Cost]) -> Bool {
  costs.any(cost => cost.paid_for(cohort.origin))
}

// Returns the positions of the cohorts that no cost paid for, not even one of 0.00.
pub fn uncovered_by(costs: [Cost], sorted: [Cohort]) -> List<Size> {
  proved require is_by_campaign_and_day(sorted)
  claim result == range_list(0, sorted.size).filter(at => not is_paid_for(sorted[at], costs))

  by_country = positions_by_country(sorted)
  var is_covered = List.filled(sorted.size, false)
  for done, cost in costs {
    invariant every at, cohort in sorted { is_covered[at] == is_paid_for(cohort, costs[..done]) }

    // A cost for all countries covers its whole span, which is much quicker to fill than to list.
    if cost.country is none {
      (start, end) = span_of(cost, sorted)
      is_covered[start..end].fill(true)
      continue
    }

    bought = bought_by(cost, sorted, by_country)
    spec before = is_covered
    for index, at in bought {
      invariant every i in 0..sorted.size { is_covered[i] == (before[i] or bought[..index].has(i)) }

      is_covered[at] = true
    }
  }

  var positions = List<Size>()
  for at in 0..sorted.size {
    invariant positions == range_list(0, at).filter(i => not is_paid_for(sorted[i], costs))

    if not is_covered[at] { positions.push(at) }
  }

  positions
}

// Each cohort's arrears are carried from cost to cost, or the same ones would get every odd cent.
fn share(edit cohorts: [Cohort], edit arrears: [Int], bought: [Size], cost: Cost) {
  proved require bought == positions_paid_for(cost, cohorts, cohorts.size)

  claim only_costs_differ(cohorts, old cohorts)
  claim total_cost(cohorts) == total_cost(old cohorts) + cost.amount.units
  claim every campaign: Text {
    charged_to(campaign, cohorts)
      == charged_to(campaign, old cohorts)
        + if campaign == cost.campaign { cost.amount.units } else { 0 }
  }

  claim every day: Day {
    cost.runs_past(day)
      or charged_through(day, cohorts)
        == charged_through(day, old cohorts)
          + if cost.last_day <= day { cost.amount.units } else { 0 }
  }

  claim every at, cohort in old cohorts {
    rounded_share(cost, cohort, old cohorts, rounds_up: false)
      <= cohorts[at].cost.units - cohort.cost.units
      <= rounded_share(cost, cohort, old cohorts, rounds_up: true)
  }

  weights: List<Int> = bought.map(at => cohorts[at].players.size)
  prove weights.sum() == players_bought(cost, cohorts)
  prove every i in 0..bought.size {
    every j in 0..i { bought[j] < bought[i] }
  }

  prove every at in 0..cohorts.size { bought.has(at) == cost.paid_for(cohorts[at].origin) }
  var their_arrears = bought.map(at => arrears[at])
  shares = rounding.split(cost.amount, weights, edit their_arrears)
  prove every i, at in bought {
    rounded_share(cost, cohorts[at], cohorts, rounds_up: false)
      <= shares[i].units
      <= rounded_share(cost, cohorts[at], cohorts, rounds_up: true)
  }

  for index, at in bought {
    invariant every campaign: Text {
      charged_to(campaign, cohorts)
        == charged_to(campaign, old cohorts)
          + if campaign == cost.campaign { shares[..index].sum(each => each.units) } else { 0 }
    }

    invariant every day: Day {
      cost.runs_past(day)
        or charged_through(day, cohorts)
          == charged_through(day, old cohorts)
            + if cost.last_day <= day { shares[..index].sum(each => each.units) } else { 0 }
    }

    invariant every i, other in bought {
      cohorts[other].cost.units
        == (old cohorts)[other].cost.units + if i < index { shares[i].units } else { 0 }
    }

    invariant every other in 0..cohorts.size {
      bought.has(other) or cohorts[other].cost == (old cohorts)[other].cost
    }

    cohorts[at].add_cost(shares[index])
    arrears[at] = their_arrears[index]
  }
}

fn empty_cohorts(costs: [Cost]) -> List<Cohort> {
  claim result.size == costs.size and every at, cohort in result { stands_for(cohort, costs[at]) }
  claim total_cost(result) == costs.sum(cost => cost.amount.units)
  claim every campaign: Text { charged_to(campaign, result) == spent_on(campaign, costs) }
  claim every day: Day { charged_through(day, result) == ended_by(day, costs) }

  var cohorts = List<Cohort>()
  for cost in costs {
    country = cost.country else no_country
    var cohort = Cohort.new(Origin { campaign: cost.campaign, country, day: cost.last_day })
    cohort.add_cost(cost.amount)
    cohorts.push(cohort)
  }

  cohorts
}
