// The counts behind a row. A tally holds no rate, so rates can't be added or averaged by mistake.
import ./money { Money }

pub data Tally {
  players: Int = 0,  // who have reached the chosen age
  returned: Int = 0,
  cost: Money = 0,
  revenue: Money = 0,
  new_players: Int = 0,  // who haven't
  new_cost: Money = 0,
}

// These let one claim speak of all of a tally's fields. Money is counted in cents.
pub type Measure = players | returned | cost | revenue | new_players | new_cost

pub spec fn Tally.amount(self, measure: Measure) -> Int {
  match measure {
    :players => @players
    :returned => @returned
    :cost => @cost.units
    :revenue => @revenue.units
    :new_players => @new_players
    :new_cost => @new_cost.units
  }
}

pub fn Tally.plus(self, other: Tally) -> Tally {
  claim every measure: Measure {
    result.amount(measure) == @amount(measure) + other.amount(measure)
  }

  Tally {
    players: @players + other.players,
    returned: @returned + other.returned,
    cost: @cost + other.cost,
    revenue: @revenue + other.revenue,
    new_players: @new_players + other.new_players,
    new_cost: @new_cost + other.new_cost,
  }
}

pub fn Tally.return_rate(self) -> Rate? { rate(@returned, @players) }

pub fn Tally.recovery_rate(self) -> Rate? { rate(@revenue.units, @cost.units) }

// A share of a whole, in tenths of a percent.
pub data Rate { tenths: i128 }

// Rounds to the nearest, except that only a true 100% shows as that. Nothing is a share of nothing.
pub fn rate(part: Int, whole: Int) -> Rate? {
  if whole <= 0 { return none }
  size = (i128(part).abs() * 2000 + whole) / (i128(whole) * 2)
  if part < 0 { return Rate { tenths: -size } }
  Rate { tenths: if part < whole { min(size, 999) } else { size } }
}

Rate is Shown {
  fn text(self) -> Text {
    sign = if @tenths < 0 { "-" } else { "" }
    "{sign}{@tenths.abs() / 10}.{@tenths.abs() % 10}%"
  }
}
