// The players who installed on one day, from one campaign and in one country. They are all the same
// age, so a cohort is either counted whole or too new.
import ./days { Cutoff, Day }
import ./history { Origin, Purchase }
import ./money { Money }
import ./tally { Tally }

pub table Dimension | title: Str | plural: Str {
  campaign          | "Campaign" | "campaigns"
  country           | "Country"  | "countries"
  week              | "Week"     | "weeks"
}

pub type Cohort {
  pub readonly origin: Origin,
  week: Text,
  pub readonly players: List<Text> = [],
  pub readonly purchases: List<Purchase> = [],
  pub readonly cost: Money = 0,
  played: Map<Day, Size> = Map(),  // how many of them played on each day
}

pub fn Cohort.new(take origin: Origin) -> Cohort {
  Cohort { week: days.week_text(origin.day), origin }
}

pub fn Cohort.label(self, dimension: Dimension) -> Str {
  match dimension {
    :campaign => @origin.campaign
    :country => @origin.country
    :week => @week
  }
}

// `play_days` may be in any order, and may name a day many times.
pub fn Cohort.add_player(edit self, id: Str, play_days: [Day], purchases: [Purchase]) {
  @players.push(id)
  @purchases.extend(purchases)
  for day in Set.of(play_days) { @played.get_or_insert(day, 0) += 1 }
}

pub fn Cohort.add_cost(edit self, share: Money) { @cost += share }

pub fn Cohort.tally(self, cutoff: Cutoff) -> Tally {
  if not cutoff.is_reached(@origin.day) {
    return Tally { new_players: @players.size, new_cost: @cost }
  }

  day_reached = @origin.day + cutoff.age
  Tally {
    players: @players.size,
    returned: @played.get(day_reached) else 0,
    cost: @cost,
    revenue: @purchases.sum(purchase => if purchase.day <= day_reached {
      purchase.amount
    } else {
      0
    }),
  }
}
