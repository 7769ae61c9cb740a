// What the exports say about each player, before anything is counted.
import ./days { Day }
import ./money { Money }

pub const no_campaign = "(organic)"
pub const no_country = "(unknown)"

// Where and when a player came from. The players who share one form a cohort.
pub data Origin { campaign: Text, country: Text, day: Day }

// A refund is a purchase with a negative amount.
pub data Purchase { day: Day, amount: Money }

pub spec fn spent_through(purchases: [Purchase], day: Int) -> Int {
  purchases.sum(purchase => if purchase.day <= day { purchase.amount.units } else { 0 })
}

pub spec fn has_paid_through(purchases: [Purchase], day: Int) -> Bool {
  purchases.any(purchase => purchase.day <= day and purchase.amount > 0)
}

pub data Player { origin: Origin, play_days: List<Day> = [], purchases: List<Purchase> = [] }

// What a campaign spent over some days, in one country or, if there's none, in all of them.
pub data Cost { campaign: Text, country: Text?, first_day: Day, last_day: Day, amount: Money }
  where first_day <= last_day and amount >= 0

pub spec fn Cost.paid_for(self, origin: Origin) -> Bool {
  origin.campaign == @campaign
    and (@country is none or @country == origin.country)
    and @first_day <= origin.day <= @last_day
}

pub spec fn Cost.runs_past(self, day: Day) -> Bool { @first_day <= day < @last_day }

// The whole cents that had been spent by the end of a day, at an even daily rate.
pub spec fn Cost.cents_through(self, day: Day) -> Int {
  if day < @first_day { return 0 }
  if day >= @last_day { return @amount.units }
  @amount.units * (day + 1 - @first_day) / (@last_day + 1 - @first_day)
}

// Cuts the cost in two if it has days on both sides of the end of `day`, so that the money for the
// later days can't be shared among the earlier players, nor the other way round.
pub fn Cost.cut_after(self, day: Day) -> List<Cost> {
  claim if @runs_past(day) {
    result is [so_far, to_come]
      and so_far == Cost { ..self, last_day: day, amount: so_far.amount }
      and to_come == Cost { ..self, first_day: day + 1, amount: to_come.amount }
      and so_far.amount.units == @cents_through(day)
      and so_far.amount + to_come.amount == @amount
  } else {
    result == [self]
  }

  if day < @first_day or day >= @last_day { return [self] }
  spent = @amount.mul_div(day + 1 - @first_day, @last_day + 1 - @first_day, :down) else never
  [
    Cost { ..self, last_day: day, amount: spent },
    Cost { ..self, first_day: day + 1, amount: @amount - spent },
  ]
}

pub data TooMuchMoney {}
pub data MixedCurrencies { first: Text, other: Text }

// Why a row was left out. A stray one has no install on or before its day.
pub type Oddity = repeated_install | stray_play | stray_purchase

// Every install has to be added before anything that players did.
pub type History {
  pub readonly players: Map<Text, Player> = Map(),
  pub readonly costs: List<Cost> = [],
  pub readonly days_with_play: Set<Day> = Set(),
  pub readonly days_with_purchases: Set<Day> = Set(),
  pub readonly oddities: Map<Oddity, Int> = Map(),
  currency: Text? = none,  // the first that a row named
  turnover: Int = 0,       // the cents in all the amounts, whatever their signs
}
  // Nobody does anything before they install, so no age is negative.
  claim every _, player in @players {
    player.play_days.all(day => day >= player.origin.day)
      and player.purchases.all(purchase => purchase.day >= player.origin.day)
  }

  // The warnings about plays go by no other kind of row.
  claim every method except [add_play] { identical(@days_with_play, old @days_with_play) }

spec fn History.has_same_players_but(self, id: Str, earlier: History) -> Bool {
  every other: Text {
    other == id or @players.get(other) == earlier.players.get(other)
  }
}

pub fn History.new() -> History { History {} }

// A player who installs again is still one player, who belongs to their earliest install.
pub fn History.add_install(edit self, id: Str, take origin: Origin) {
  claim @has_same_players_but(id, old self)
  claim @players.get(id) == match (old @players).get(id) {
    some(known) if known.origin.day <= origin.day => known
    some(known) => Player { ..known, origin }
    none => Player { origin }
  }

  if edit @players.get(id) is some(player) {
    if origin.day < player.origin.day { player.origin = origin }
    @oddities.increment(:repeated_install)
  } else {
    @players[id] = Player { origin }
  }
}

pub fn History.add_play(edit self, id: Str, day: Day) {
  claim every other: Day {
    @days_with_play.has(other) == (other == day or (old @days_with_play).has(other))
  }

  claim @has_same_players_but(id, old self)
  claim if (old @players).get(id) is some(known) and known.origin.day <= day {
    @players.get(id) == Player { ..known, play_days: known.play_days + [day] }
  } else {
    @players.get(id) == (old @players).get(id)
  }

  @days_with_play.add(day)
  if edit @players.get(id) is some(player) and day >= player.origin.day {
    player.play_days.push(day)
  } else {
    @oddities.increment(:stray_play)
  }
}

pub fn History.add_purchase(edit self, id: Str, purchase: Purchase) {
  claim @has_same_players_but(id, old self)
  claim if succeeds and (old @players).get(id) is some(known) and known.origin.day <= purchase.day {
    @players.get(id) == Player { ..known, purchases: known.purchases + [purchase] }
  } else {
    @players.get(id) == (old @players).get(id)
  }

  @add_turnover(purchase.amount)
  @days_with_purchases.add(purchase.day)
  if edit @players.get(id) is some(player) and purchase.day >= player.origin.day {
    player.purchases.push(purchase)
  } else {
    @oddities.increment(:stray_purchase)
  }
}

pub fn History.add_cost(edit self, take cost: Cost) {
  claim @costs == if succeeds { old @costs + [cost] } else { old @costs }

  @add_turnover(cost.amount)
  @costs.push(cost)
}

// Amounts are added up without being converted, so they all have to be in one currency.
pub fn History.use_currency(edit self, currency: Str) {
  claim fails == (old @currency is some(first) and first != currency)
  claim @currency == ((old @currency) else currency)

  match @currency {
    some(first) => if first != currency { fail MixedCurrencies { first, other: currency } }
    none => @currency = currency
  }
}

// While the turnover fits in an Int, no sum of some of the amounts can overflow.
fn History.add_turnover(edit self, amount: Money) {
  @turnover = Int.of(i128(amount.units).abs() + @turnover) else fail TooMuchMoney {}
}
