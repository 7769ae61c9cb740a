// The counts behind a row. A tally holds no rate, so rates can't be added or averaged by mistake.
import ./fee { Fee, Parts, Revenue, is_nearest_cent, no_fee, parts_in_a_cent }
import ./money { Money }

// A tally is for one age, which is the chosen one in the table and its column's in a grid.
pub data Tally {
  // These are of the players who are counted.
  players: Int = 0,
  returned: Int = 0,
  payers: Int = 0,
  cost: Money = 0,
  spent: Money = 0,  // less refunds, and before any fee

  // These are of the players who are too new to count at that age.
  new_players: Int = 0,
  new_cost: Money = 0,
}

// These let one claim speak of all of a tally's fields. Money is counted in cents.
pub type Field = players | returned | payers | cost | spent | new_players | new_cost

pub spec fn Tally.amount(self, field: Field) -> Int {
  match field {
    :players => @players
    :returned => @returned
    :payers => @payers
    :cost => @cost.units
    :spent => @spent.units
    :new_players => @new_players
    :new_cost => @new_cost.units
  }
}

pub fn Tally.plus(self, other: Tally) -> Tally {
  claim every field: Field { result.amount(field) == @amount(field) + other.amount(field) }

  Tally {
    players: @players + other.players,
    returned: @returned + other.returned,
    payers: @payers + other.payers,
    cost: @cost + other.cost,
    spent: @spent + other.spent,
    new_players: @new_players + other.new_players,
    new_cost: @new_cost + other.new_cost,
  }
}

pub fn Tally.counts_nothing(self) -> Bool { @players == 0 and @cost == 0 }

pub fn Tally.return_rate(self) -> Rate? {
  claim is_rate_of(result, @returned, @players)

  // It reads 100.0% only if everybody came back, and is never more.
  claim if result is some(share) and 0 <= @returned <= @players {
    0 <= share.tenths <= 1000 and (share.tenths == 1000) == (@returned == @players)
  }

  rate(@returned, @players)
}

pub fn Tally.revenue(self, fee: Fee) -> Revenue {
  claim result.parts == @spent.units * (10_000 - fee.percent.units)

  fee.taken_off(@spent)
}

// Like a rate, it isn't rounded up so far that the row would seem to have paid back.
pub fn Tally.rounded_revenue(self, fee: Fee) -> Money {
  claim is_nearest_cent(result, @revenue(fee).parts, 1)
    or (@cost > 0
      and result.units == @cost.units - 1
      and is_nearest_cent(@cost, @revenue(fee).parts, 1))
  claim if @cost > 0 { (result >= @cost) == @revenue(fee).covers(@cost) }
  claim (result.units * parts_in_a_cent - @revenue(fee).parts).abs() < parts_in_a_cent

  revenue = @revenue(fee)
  nearest = revenue.rounded()
  if @cost > 0 and nearest == @cost and not revenue.covers(@cost) {
    nearest - 0.01
  } else {
    nearest
  }
}

pub fn Tally.payback_rate(self, fee: Fee) -> Rate? {
  claim is_rate_of(result, @revenue(fee).parts, @cost.units * parts_in_a_cent)

  // A row that's short by any amount never reads as paid back, and one that has paid back always
  // does.
  claim if result is some(share) { (share.tenths >= 1000) == @revenue(fee).covers(@cost) }

  payback(@revenue(fee), @cost)
}

pub fn Tally.payer_rate(self) -> Rate? {
  claim is_rate_of(result, @payers, @players)

  rate(@payers, @players)
}

pub fn Tally.cost_per_player(self) -> Money? {
  claim is_average_of(result, @cost, @players)

  if @players <= 0 { none } else { @cost.div(@players, :half_up) }
}

pub fn Tally.revenue_per_player(self, fee: Fee) -> Money? {
  claim (result is none) == (@players <= 0)
  claim if result is some(amount) { is_nearest_cent(amount, @revenue(fee).parts, @players) }

  if @players <= 0 { none } else { @revenue(fee).per(@players) }
}

// With no fee, each figure is that of what the players spent.
pub proof fn no_fee_takes_nothing(tally: Tally) {
  claim tally.rounded_revenue(no_fee) == tally.spent
  claim is_rate_of(tally.payback_rate(no_fee), tally.spent.units, tally.cost.units)
  claim is_average_of(tally.revenue_per_player(no_fee), tally.spent, tally.players)
  claim tally.revenue(no_fee).covers(tally.cost) == (tally.spent >= tally.cost)
}

// An average is the nearest cent, and of two that are as near, the farther from zero.
spec fn is_average_of(found: Money?, total: Money, players: Int) -> Bool {
  amount = found else return players <= 0
  excess = 2 * (amount.units * players - total.units)
  if total >= 0 { -players < excess <= players } else { -players <= excess < players }
}

// A share of a whole, in tenths of a percent.
pub data Rate { tenths: i128 }

// A rate is within half a tenth of the true share, except that it stops at 99.9% until the part is
// as large as the whole. Nothing is a share of nothing.
pub spec fn is_rate_of(found: Rate?, part: Int, whole: Int) -> Bool {
  share = found else return whole <= 0
  whole > 0
    and if part < whole and part * 1000 > whole * 999 {
      share.tenths == 999
    } else {
      -whole <= 2 * (share.tenths * whole - part * 1000) <= whole
    }
}

pub fn payback(revenue: Revenue, cost: Money) -> Rate? {
  rate(revenue.parts, Revenue.equal_to(cost).parts)
}

fn rate(part: Parts, whole: Parts) -> Rate? {
  claim is_rate_of(result, part, whole)
  claim never panics

  if whole <= 0 { return none }
  size = (part.abs() * 2000 + whole) / (whole * 2)
  if part < 0 { return Rate { tenths: -size } }
  Rate { tenths: if part < whole { min(size, 999) } else { size } }
}

Rate is Shown {
  fn text(self) -> Text {
    sign = if @tenths < 0 { "-" } else { "" }
    "{sign}{@tenths.abs() / 10}.{@tenths.abs() % 10}%"
  }
}
