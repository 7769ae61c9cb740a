// What the analyst should know about her data before she trusts the figures.
import ./cohort { Cohort }
import ./days { Day, date_text }
import ./history { Cost, History, Oddity, no_campaign }
import ./money { money_text }

// `uncovered` has the positions of the cohorts whose players no cost row covers.
pub fn caveats(
  history: History,
  cohorts: [Cohort],
  uncovered: [Size],
  last_day: Day,
) -> List<Text> {
  var lines = List<Text>()
  for oddity in Oddity.all {
    if history.oddities.get(oddity) is some(count) {
      lines.push("{oddity.text}: {count.with_commas()}")
    }
  }

  unmatched = cohorts.sum(cohort => {
    if cohort.players.is_empty() and cohort.origin.day <= last_day { cohort.cost } else { 0 }
  })

  if unmatched > 0 {
    lines.push("Cost that matches no install, and still counts: {money_text(unmatched)}")
  }

  to_come = cohorts.sum(cohort => if cohort.origin.day > last_day { cohort.cost } else { 0 })
  if to_come > 0 {
    lines.push(
      "Cost for days after {date_text(last_day)}, which isn't counted yet: {money_text(to_come)}"
    )
  }

  if missing_costs(cohorts, uncovered, last_day) is some(line) { lines.push(line) }
  if late_installs(history.costs, cohorts, last_day) is some(line) { lines.push(line) }
  if history.days_with_play.keys().max() is some(day) and day > last_day {
    lines.push("Plays go on to {date_text(day)}, but nothing after {date_text(last_day)} counts.")
  }

  if gaps_in_plays(history.days_with_play, cohorts, last_day) is some(line) { lines.push(line) }
  if early_end("plays", history.days_with_play, last_day) is some(line) { lines.push(line) }
  if late_purchases(history.days_with_purchases, cohorts, last_day) is some(line) {
    lines.push(line)
  }

  if early_end("purchases", history.days_with_purchases, last_day) is some(line) {
    lines.push(line)
  }

  lines
}

// A player with no cost row looks free, which flatters their campaign.
fn missing_costs(cohorts: [Cohort], uncovered: [Size], last_day: Day) -> Text? {
  var players = Map<Text, Int>()
  for at in uncovered {
    cohort = cohorts[at]
    if cohort.origin.day <= last_day and cohort.origin.campaign != no_campaign {
      players.get_or_insert(cohort.origin.campaign, 0) += cohort.players.size
    }
  }

  campaigns = players.entry_list()
  most = try campaigns.min_by(campaign => (-campaign.value, campaign.key[..]))
  "No cost row covers {players.values().sum().with_noun("player", "players")}. "
    + "The campaign with the most is {most.key}. If they were free, add a cost of 0.00."
}

// If the installs' export starts partway through a cost, the players that it has carry all of it.
fn late_installs(costs: [Cost], cohorts: [Cohort], last_day: Day) -> Text? {
  first_install = try first_install_day(cohorts)
  count = costs.count(cost => cost.amount > 0 and cost.first_day < first_install <= cost.last_day)
  if count == 0 or first_install > last_day { return none }
  "The installs start on {date_text(first_install)}, "
    + "partway through {count.with_noun("cost row", "cost rows")}. Installs may be missing."
}

// An export that starts late makes the oldest players look worse than they are.
fn late_purchases(days_with_purchases: Set<Day>, cohorts: [Cohort], last_day: Day) -> Text? {
  first_install = try first_install_day(cohorts)
  first_purchase = try days_with_purchases.keys().min()
  if first_purchase <= first_install or first_purchase > last_day { return none }
  "The purchases start on {date_text(first_purchase)}, "
    + "but the installs on {date_text(first_install)}. Rows may be missing."
}

fn first_install_day(cohorts: [Cohort]) -> Day? {
  cohorts
    .filter_map(cohort => if cohort.players.is_empty() { none } else { cohort.origin.day })
    .min()
}

// Nobody can have returned on a day with no plays. One may be missing from the export, or lie
// between its real end and a misdated play, which makes players look older than the data can show.
fn gaps_in_plays(days_with_play: Set<Day>, cohorts: [Cohort], last_day: Day) -> Text? {
  first_install = try first_install_day(cohorts)
  var previous = first_install, count = 0, latest_gap = ""
  for day in days_with_play.keys().filter(day => first_install < day <= last_day).sorted() {
    if day > previous + 1 {
      count += day - previous - 1
      latest_gap = "between {date_text(previous)} and {date_text(day)}"
    }

    previous = day
  }

  if count == 0 { return none }
  "Nobody played on {count.with_noun("day", "days")}, most recently {latest_gap}. "
    + "Rows may be missing. If later ones are misdated, use an earlier --through."
}

// An export that stops early makes the newest players look worse than they are.
fn early_end(rows: Str, days_with_rows: Set<Day>, last_day: Day) -> Text? {
  latest = days_with_rows.keys().filter(day => day <= last_day).max()
    else return "There are no {rows} through {date_text(last_day)}."
  if latest == last_day { return none }
  "The {rows} stop after {date_text(latest)}. If their export does, use an earlier --through."
}
