// A history, gathered into cohorts that each carry their share of the costs.
import ./cohort { Cohort, Dimension }
import ./cohort_index { CohortIndex, is_by_campaign_and_day }
import ./coverage { uncovered_by }
import ./days { Day }
import ./history { Cost, History, Origin, Player, has_paid_through }
import ./sharing {
  charged_through, charged_to, ended_by, has_fair_cost, has_unmatched_cost, share_costs, spent_on,
  total_cost, total_players,
}
import ./warnings

pub data Dataset { cohorts: List<Cohort>, last_day: Day, warnings: List<Text> }

pub fn Dataset.new(history: History, last_day: Day) -> Dataset {
  claim result.last_day == last_day

  // No player and no cent of cost is lost or counted twice.
  claim total_players(result.cohorts) == history.players.size
  claim total_cost(result.cohorts) == history.costs.sum(cost => cost.amount.units)

  // The cost that can count, at any age, is just the money for the days that the data covers.
  claim charged_through(last_day, result.cohorts)
    == history.costs.sum(cost => cost.cents_through(last_day))

  // No campaign is charged a cent of another's.
  claim every campaign: Text {
    charged_to(campaign, result.cohorts) == spent_on(campaign, history.costs)
  }

  claim every cohort in result.cohorts {
    costs = cut_costs(history.costs, last_day)
    if cohort.players.size > 0 {
      is_gathered_from(cohort, history.players.values())
        and has_fair_cost(cohort, result.cohorts, costs)
    } else {
      has_unmatched_cost(cohort, result.cohorts, costs)
    }
  }

  var cohorts = gather_players(history)
  index = CohortIndex.new(cohorts)
  uncovered = uncovered_by(history.costs, cohorts, index)
  share_costs(edit cohorts, index, cut_costs(history.costs, last_day))
  Dataset { warnings: warnings.find(history, cohorts, uncovered, last_day), cohorts, last_day }
}

fn cut_costs(costs: [Cost], last_day: Day) -> List<Cost> {
  claim result.sum(part => part.amount.units) == costs.sum(cost => cost.amount.units)
  claim every campaign: Text { spent_on(campaign, result) == spent_on(campaign, costs) }
  claim every part in result { not part.runs_past(last_day) }
  claim ended_by(last_day, result) == costs.sum(cost => cost.cents_through(last_day))

  costs.flat_map(cost => cost.cut_after(last_day))
}

// The cohort counts every player who has its origin, with their plays and purchases, and no others.
spec fn is_gathered_from(cohort: Cohort, players: [Player]) -> Bool {
  members = players.filter(player => player.origin == cohort.origin)
  cohort.players.size == members.size
    and cohort.purchases == members.flat_map(player => player.purchases)
    and every day: Day {
      cohort.players_on(day) == members.count(player => player.play_days.has(day))
    }
    and every day: Day {
      cohort.payers_through(day) == members.count(player => has_paid_through(player.purchases, day))
    }
}

pub fn Dataset.labels(self, dimension: Dimension) -> List<Text> {
  claim every label: Text {
    result.has(label) == @cohorts.any(cohort => cohort.label(dimension) == label)
  }

  var labels = Set<Text>()
  for cohort in @cohorts { labels.add(cohort.label(dimension)) }
  labels.keys().sorted()
}

// The cohorts are sorted, so that a cost's can be found quickly, and so that the order of the
// installs doesn't decide who gets an odd cent.
fn gather_players(history: History) -> List<Cohort> {
  claim total_players(result) == history.players.size
  claim is_by_campaign_and_day(result)
  claim result.all_distinct(cohort => cohort.origin)
  claim every cohort in result {
    cohort.cost == 0
      and cohort.players.size > 0
      and is_gathered_from(cohort, history.players.values())
  }

  by_origin = cohorts_by_origin(history.players)
  var sorted = List<read Cohort>()
  for _, cohort in by_origin { sorted.push(cohort) }
  sorted.sort_by(
    cohort => (cohort.origin.campaign[..], cohort.origin.day, cohort.origin.country[..])
  )

  // Copying them only now lays their contents out in order, which makes every key much quicker.
  sorted.map(cohort => copy cohort)
}

fn cohorts_by_origin(players: Map<Text, Player>) -> Map<Origin, Cohort> {
  claim total_players(result.values()) == players.size
  claim every origin, cohort in result {
    cohort.origin == origin
      and cohort.cost == 0
      and cohort.players.size > 0
      and is_gathered_from(cohort, players.values())
  }

  var cohorts = Map<Origin, Cohort>()
  for id, player in players {
    spec done = players.values()[..players.size - _rest.size()]

    invariant total_players(cohorts.values()) == done.size
    invariant every earlier in done { cohorts.has(earlier.origin) }
    invariant every origin, cohort in cohorts {
      cohort.origin == origin and cohort.cost == 0 and cohort.players.size > 0
    }

    invariant every _, cohort in cohorts { is_gathered_from(cohort, done) }

    edit cohort = cohorts.get_or_insert_by(player.origin, () => Cohort.new(player.origin))
    prove is_gathered_from(cohort, done)
    cohort.add_player(id, player.play_days, player.purchases)
    prove is_gathered_from(cohort, done + [player])
    prove identical(players.values()[..done.size + 1], done + [player])
  }

  cohorts
}
