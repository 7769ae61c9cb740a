// The counts behind a row. A tally holds no rate, so rates can't be added or averaged by mistake.

pub data Tally {
  players: Int = 0,  // who have reached the chosen age
  returned: Int = 0,
  new_players: Int = 0,  // who haven't
}

pub fn Tally.plus(self, other: Tally) -> Tally {
  Tally {
    players: @players + other.players,
    returned: @returned + other.returned,
    new_players: @new_players + other.new_players,
  }
}

pub fn Tally.return_rate(self) -> Rate? { rate(@returned, @players) }

// A share of a whole, in tenths of a percent.
pub data Rate { tenths: i128 }

// Rounds to the nearest, except that only a true 100% shows as that. Nothing is a share of nothing.
pub fn rate(part: Int, whole: Int) -> Rate? {
  if whole <= 0 { return none }
  size = (i128(part).abs() * 2000 + whole) / (i128(whole) * 2)
  if part < 0 { return Rate { tenths: -size } }
  Rate { tenths: if part < whole { min(size, 999) } else { size } }
}

Rate is Shown {
  fn text(self) -> Text {
    sign = if @tenths < 0 { "-" } else { "" }
    "{sign}{@tenths.abs() / 10}.{@tenths.abs() % 10}%"
  }
}
