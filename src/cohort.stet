// The players who installed on one day, from one campaign and in one country. They are all the same
// age, so a cohort is either counted whole or too new.
import ./days { Age, Cutoff, Day }
import ./history { Origin, Purchase, has_paid_through, spent_through }
import ./money { Money }
import ./tally { Field, Tally }

pub table Dimension | title: Str | plural: Str {
  campaign          | "Campaign" | "campaigns"
  country           | "Country"  | "countries"
  week              | "Week"     | "weeks"
}

pub type Cohort {
  pub readonly origin: Origin,
  week: Text,
  pub readonly players: List<Text> = [],
  pub readonly purchases: List<Purchase> = [],
  pub readonly cost: Money = 0,
  played: Map<Day, Size> = Map(),  // how many of them played on each day
  first_paid: List<Day> = [],      // the day on which each payer became one
}
  claim every _, count in @played { count <= @players.size }
  claim @first_paid.size <= @players.size

pub spec fn Cohort.players_on(self, day: Int) -> Int {
  if Day.of(day) is some(known) { @played.get(known) else 0 } else { 0 }
}

pub spec fn Cohort.payers_through(self, day: Int) -> Int {
  @first_paid.count(first => first <= day)
}

pub spec fn Cohort.spent_by(self, age: Int) -> Int { spent_through(@purchases, @origin.day + age) }

// What the cohort adds to a row, in the words of the spec.
pub spec fn Cohort.contribution(self, cutoff: Cutoff, field: Field) -> Int {
  is_too_new = cutoff.last_day - @origin.day < cutoff.age
  match field {
    :new_players => if is_too_new { @players.size } else { 0 }
    :new_cost => if is_too_new { @cost.units } else { 0 }
    else => if is_too_new { 0 } else { @amount_at(cutoff.age, field) }
  }
}

pub spec fn Cohort.amount_at(self, age: Int, field: Field) -> Int {
  match field {
    :new_players | :new_cost => 0
    :players => @players.size
    :returned => @players_on(@origin.day + age)
    :payers => @payers_through(@origin.day + age)
    :cost => @cost.units
    :spent => @spent_by(age)
  }
}

pub spec fn Cohort.only_cost_differs(self, other: Cohort) -> Bool {
  identical(self, Cohort { ..other, cost: @cost })
}

pub fn Cohort.new(take origin: Origin) -> Cohort {
  Cohort { week: days.week_text(origin.day), origin }
}

pub fn Cohort.label(self, dimension: Dimension) -> Str {
  match dimension {
    :campaign => @origin.campaign
    :country => @origin.country
    :week => @week
  }
}

// `play_days` may be in any order, and may name a day many times.
pub fn Cohort.add_player(edit self, id: Str, play_days: [Day], purchases: [Purchase]) {
  claim @origin == old @origin and @cost == old @cost
  claim @players == old @players + [id]
  claim @purchases == old @purchases + purchases

  // A player counts once per day, however often they play.
  claim every day: Day {
    @players_on(day) == (old self).players_on(day) + if play_days.has(day) { 1 } else { 0 }
  }

  // They're one payer however often they pay, and whatever is refunded.
  claim every day: Day {
    @payers_through(day)
      == (old self).payers_through(day) + if has_paid_through(purchases, day) { 1 } else { 0 }
  }

  @players.push(id)
  @purchases.extend(purchases)
  for day in Set.of(play_days) { @played.get_or_insert(day, 0) += 1 }
  if first_day_paid(purchases) is some(day) { @first_paid.push(day) }
}

fn first_day_paid(purchases: [Purchase]) -> Day? {
  claim every day: Day {
    has_paid_through(purchases, day) == (result is some(first) and first <= day)
  }

  purchases.filter(purchase => purchase.amount > 0).map(purchase => purchase.day).min()
}

pub fn Cohort.add_cost(edit self, share: Money) { @cost += share }

pub fn Cohort.tally(self, cutoff: Cutoff) -> Tally {
  claim every field: Field { result.amount(field) == @contribution(cutoff, field) }

  // Nobody is lost, and no share of the players is above 100%.
  claim result.players + result.new_players == @players.size
  claim result.cost + result.new_cost == @cost
  claim 0 <= result.returned <= result.players
  claim 0 <= result.payers <= result.players

  if not cutoff.is_reached(@origin.day) {
    return Tally { new_players: @players.size, new_cost: @cost }
  }

  @tally_at(cutoff.age)
}

// What the cohort counts at an age, whether or not it has got there.
pub fn Cohort.tally_at(self, age: Age) -> Tally {
  claim every field: Field { result.amount(field) == @amount_at(age, field) }
  claim 0 <= result.returned <= result.players and 0 <= result.payers <= result.players

  day_reached = @origin.day + age
  Tally {
    players: @players.size,
    returned: if Day.of(day_reached) is some(day) { @played.get(day) else 0 } else { 0 },
    payers: @first_paid.count(first => first <= day_reached),
    cost: @cost,
    spent: @purchases.sum(purchase => if purchase.day <= day_reached {
      purchase.amount
    } else {
      0
    }),
  }
}
