// What the table and the grids show of a tally, and how their rows are sorted.
import ./fee { Fee }
import ./money { Money, money_text }
import ./report { Row }
import ./tally { Rate, Tally }

pub table Measure    | title: Str {
  players            | "Players"
  returned           | "Returned"
  return_rate        | "Return"
  cost               | "Cost"
  revenue            | "Revenue"
  payback_rate       | "Payback"
  new_players        | "Too new"
  payer_rate         | "Payers"
  revenue_per_player | "Revenue per player"
  cost_per_player    | "CPI"
}

// The table has a column for each of these, and `s` goes through them in the same order.
pub const table_measures: [Measure] = [
  :players,
  :returned,
  :return_rate,
  :cost,
  :revenue,
  :payback_rate,
  :new_players,
]

// Each of these has a grid, which shows it at several ages.
pub const grid_measures: [Measure] = [:payback_rate, :return_rate, :payer_rate, :revenue_per_player]

// What's shown when there's nothing to divide by.
pub const no_figure = "–"

pub fn Measure.figure(self, tally: Tally, fee: Fee) -> i128? {
  match self {
    :players => tally.players
    :returned => tally.returned
    :return_rate => tally.return_rate()?.tenths
    :cost => tally.cost.units
    :revenue => tally.rounded_revenue(fee).units
    :payback_rate => tally.payback_rate(fee)?.tenths
    :new_players => tally.new_players
    :payer_rate => tally.payer_rate()?.tenths
    :revenue_per_player => tally.revenue_per_player(fee)?.units
    :cost_per_player => tally.cost_per_player()?.units
  }
}

pub fn Measure.cell(self, tally: Tally, fee: Fee) -> Text {
  // A rate comes from its own counts.
  claim if self is :return_rate { result == rate_text(tally.return_rate()) }
  claim if self is :payback_rate { result == rate_text(tally.payback_rate(fee)) }
  claim if self is :payer_rate { result == rate_text(tally.payer_rate()) }

  // Revenue is never shown before the fee.
  claim if self is :revenue { result == money_text(tally.rounded_revenue(fee)) }
  claim if self is :revenue_per_player { result == average_text(tally.revenue_per_player(fee)) }

  match self {
    :players => tally.players.with_commas()
    :returned => tally.returned.with_commas()
    :return_rate => rate_text(tally.return_rate())
    :cost => money_text(tally.cost)
    :revenue => money_text(tally.rounded_revenue(fee))
    :payback_rate => rate_text(tally.payback_rate(fee))
    :new_players => tally.new_players.with_commas()
    :payer_rate => rate_text(tally.payer_rate())
    :revenue_per_player => average_text(tally.revenue_per_player(fee))
    :cost_per_player => average_text(tally.cost_per_player())
  }
}

pub proof fn fee_changes_only_revenue(measure: Measure, tally: Tally, fee: Fee, other: Fee) {
  require measure is not (:revenue | :payback_rate | :revenue_per_player)
  claim measure.cell(tally, fee) == measure.cell(tally, other)
}

// The widest figure is the largest or the smallest, so the others needn't be written out. A tally
// with no figure counts only if none has one, since a zero is wider. This runs for every key, so it
// finds both in one pass.
pub fn Measure.widest_figure(self, tallies: [Tally], fee: Fee) -> Size {
  if tallies.is_empty() { return 0 }

  var largest = i128.min_value(), smallest = i128.max_value(), largest_at = 0, smallest_at = 0
  for at, tally in tallies {
    figure = @figure(tally, fee) else continue
    if figure > largest { (largest, largest_at) = (figure, at) }
    if figure < smallest { (smallest, smallest_at) = (figure, at) }
  }

  max(@cell(tallies[largest_at], fee).char_count(), @cell(tallies[smallest_at], fee).char_count())
}

pub fn rate_text(rate: Rate?) -> Text {
  if rate is some(known) { "{known}" } else { no_figure }
}

fn average_text(average: Money?) -> Text {
  if average is some(known) { money_text(known) } else { no_figure }
}

// Rows are sorted by this measure, if there is one, and then by name.
pub data Order { measure: Measure? }

pub const by_name = Order { measure: none }

// Names go up. Figures go down, and rows that have none come last.
pub fn Order.sort(self, edit rows: [Row], fee: Fee) {
  claim is_permutation(rows, old rows)
  claim rows.sorted((a, b) => @puts_above(a, b, fee))

  rows.sort_by(row => {
    figure = @figure(row, fee)
    (figure is none, -(figure else 0), row.label[..])
  })
}

fn Order.figure(self, row: Row, fee: Fee) -> i128? { (try @measure).figure(row.tally, fee) }

pub spec fn Order.puts_above(self, a: Row, b: Row, fee: Fee) -> Bool {
  lead = if @measure is some(measure) { measure.lead(a.tally, b.tally, fee) } else { 0 }
  lead > 0 or (lead == 0 and a.label < b.label)
}

spec fn Measure.lead(self, a: Tally, b: Tally, fee: Fee) -> Int {
  match self {
    :players => a.players - b.players
    :returned => a.returned - b.returned
    :return_rate => rate_lead(a.return_rate(), b.return_rate())
    :cost => a.cost.units - b.cost.units
    :revenue => a.rounded_revenue(fee).units - b.rounded_revenue(fee).units
    :payback_rate => rate_lead(a.payback_rate(fee), b.payback_rate(fee))
    :new_players => a.new_players - b.new_players
    :payer_rate => rate_lead(a.payer_rate(), b.payer_rate())
    :revenue_per_player => average_lead(a.revenue_per_player(fee), b.revenue_per_player(fee))
    :cost_per_player => average_lead(a.cost_per_player(), b.cost_per_player())
  }
}

// Any rate is ahead of none.
spec fn rate_lead(a: Rate?, b: Rate?) -> Int {
  match (a, b) {
    (some(first), some(second)) => first.tenths - second.tenths
    (some(_), none) => 1
    (none, some(_)) => -1
    (none, none) => 0
  }
}

spec fn average_lead(a: Money?, b: Money?) -> Int {
  match (a, b) {
    (some(first), some(second)) => first.units - second.units
    (some(_), none) => 1
    (none, some(_)) => -1
    (none, none) => 0
  }
}
