// What the analyst should know about her data before she trusts the figures.
import ./cohort { Cohort }
import ./days { Day, date_text }
import ./history { Cost, History, Oddity, no_campaign }
import ./money { money_text }

// Returns the warnings in the order that they're shown. `uncovered` has the positions of the
// cohorts whose players no cost row covers.
pub fn find(history: History, cohorts: [Cohort], uncovered: [Size], last_day: Day) -> List<Text> {
  installs_start = first_install_day(cohorts)
  [
    left_out(history, :repeated_install, "Repeated installs"),
    left_out(history, :stray_play, "Plays with no install on or before their day"),
    left_out(history, :stray_purchase, "Purchases with no install on or before their day"),
    unmatched_cost(cohorts, last_day),
    cost_after_last_day(cohorts, last_day),
    missing_costs(cohorts, uncovered, last_day),
    late_installs(history.costs, installs_start, last_day),
    plays_after_last_day(history.days_with_play, last_day),
    gaps_in_plays(history.days_with_play, installs_start, last_day),
    early_end("plays", history.days_with_play, last_day),
    late_purchases(history.days_with_purchases, installs_start, last_day),
    early_end("purchases", history.days_with_purchases, last_day),
  ].filter_map(warning => warning)
}

fn first_install_day(cohorts: [Cohort]) -> Day? {
  cohorts
    .filter_map(cohort => if cohort.players.is_empty() { none } else { cohort.origin.day })
    .min()
}

fn left_out(history: History, oddity: Oddity, rows: Str) -> Text? {
  count = try history.oddities.get(oddity)
  "{rows}, left out: {count.with_commas()}"
}

fn unmatched_cost(cohorts: [Cohort], last_day: Day) -> Text? {
  unmatched = cohorts.sum(cohort => {
    if cohort.players.is_empty() and cohort.origin.day <= last_day { cohort.cost } else { 0 }
  })

  if unmatched == 0 { return none }
  "Cost that matches no install, and still counts: {money_text(unmatched)}"
}

fn cost_after_last_day(cohorts: [Cohort], last_day: Day) -> Text? {
  to_come = cohorts.sum(cohort => if cohort.origin.day > last_day { cohort.cost } else { 0 })
  if to_come == 0 { return none }
  "Cost for days after {date_text(last_day)}, which isn't counted yet: {money_text(to_come)}"
}

// A player with no cost row looks free, which flatters their campaign.
fn missing_costs(cohorts: [Cohort], uncovered: [Size], last_day: Day) -> Text? {
  var players = Map<Text, Int>()
  for at in uncovered {
    cohort = cohorts[at]
    if cohort.origin.day <= last_day and cohort.origin.campaign != no_campaign {
      players.get_or_insert(cohort.origin.campaign, 0) += cohort.players.size
    }
  }

  campaigns = players.entry_list()
  most = try campaigns.min_by(campaign => (-campaign.value, campaign.key[..]))
  "No cost row covers {players.values().sum().with_noun("player", "players")}. "
    + "The campaign with the most is {most.key}. If they were free, add a cost of 0.00."
}

// If the installs' export starts partway through a cost, the players that it has carry all of it.
fn late_installs(costs: [Cost], installs_start: Day?, last_day: Day) -> Text? {
  first_install = try installs_start
  count = costs.count(cost => cost.amount > 0 and cost.first_day < first_install <= cost.last_day)
  if count == 0 or first_install > last_day { return none }
  "The installs start on {date_text(first_install)}, "
    + "partway through {count.with_noun("cost row", "cost rows")}. Installs may be missing."
}

fn plays_after_last_day(days_with_play: Set<Day>, last_day: Day) -> Text? {
  latest = try days_with_play.keys().max()
  if latest <= last_day { return none }
  "Plays go on to {date_text(latest)}, but nothing after {date_text(last_day)} counts."
}

// Nobody can have returned on a day with no plays. One may be missing from the export, or lie
// between its real end and a misdated play, which makes players look older than the data can show.
fn gaps_in_plays(days_with_play: Set<Day>, installs_start: Day?, last_day: Day) -> Text? {
  first_install = try installs_start
  var previous = first_install, count = 0, latest_gap = ""
  for day in days_with_play.keys().filter(day => first_install < day <= last_day).sorted() {
    if day > previous + 1 {
      count += day - previous - 1
      latest_gap = "between {date_text(previous)} and {date_text(day)}"
    }

    previous = day
  }

  if count == 0 { return none }
  "Nobody played on {count.with_noun("day", "days")}, most recently {latest_gap}. "
    + "Rows may be missing. If later ones are misdated, use an earlier --through."
}

// An export that stops early makes the newest players look worse than they are.
fn early_end(rows: Str, days_with_rows: Set<Day>, last_day: Day) -> Text? {
  latest = days_with_rows.keys().filter(day => day <= last_day).max()
    else return "There are no {rows} through {date_text(last_day)}."
  if latest == last_day { return none }
  "The {rows} stop after {date_text(latest)}. If their export does, use an earlier --through."
}

// An export that starts late makes the oldest players look worse than they are.
fn late_purchases(days_with_purchases: Set<Day>, installs_start: Day?, last_day: Day) -> Text? {
  first_install = try installs_start
  first_purchase = try days_with_purchases.keys().min()
  if first_purchase <= first_install or first_purchase > last_day { return none }
  "The purchases start on {date_text(first_purchase)}, "
    + "but the installs on {date_text(first_install)}. Rows may be missing."
}
