// The columns of the table and the grids, and what each shows of a row.
import ./fee { Fee }
import ./money { Money, money_text }
import ./report { Row }
import ./tally { Rate, Tally }

pub table Column     | title: Str {
  label              | "Name"
  players            | "Players"
  returned           | "Returned"
  return_rate        | "Return"
  cost               | "Cost"
  revenue            | "Revenue"
  payback_rate       | "Payback"
  new_players        | "Too new"
  payer_rate         | "Payers"
  revenue_per_player | "Revenue per player"
  cost_per_player    | "CPI"
}

// The table shows these, and `s` goes through them, in this order.
pub const table_columns: [Column] = [
  :label,
  :players,
  :returned,
  :return_rate,
  :cost,
  :revenue,
  :payback_rate,
  :new_players,
]

// Each of these has a grid, which shows it at several ages.
pub const grid_measures: [Column] = [:payback_rate, :return_rate, :payer_rate, :revenue_per_player]

// What's shown when there's nothing to divide by.
pub const no_figure = "–"

pub fn Column.cell(self, row: Row, fee: Fee) -> Text {
  // A rate comes from the counts in its own row.
  claim if self is :return_rate { result == rate_text(row.tally.return_rate()) }
  claim if self is :payback_rate { result == rate_text(row.tally.payback_rate(fee)) }
  claim if self is :payer_rate { result == rate_text(row.tally.payer_rate()) }

  // Revenue is never shown before the fee.
  claim if self is :revenue { result == money_text(row.tally.rounded_revenue(fee)) }
  claim if self is :revenue_per_player { result == average_text(row.tally.revenue_per_player(fee)) }

  tally = row.tally
  match self {
    :label => row.label
    :players => tally.players.with_commas()
    :returned => tally.returned.with_commas()
    :return_rate => rate_text(tally.return_rate())
    :cost => money_text(tally.cost)
    :revenue => money_text(tally.rounded_revenue(fee))
    :payback_rate => rate_text(tally.payback_rate(fee))
    :new_players => tally.new_players.with_commas()
    :payer_rate => rate_text(tally.payer_rate())
    :revenue_per_player => average_text(tally.revenue_per_player(fee))
    :cost_per_player => average_text(tally.cost_per_player())
  }
}

pub proof fn fee_changes_only_revenue(column: Column, row: Row, fee: Fee, other: Fee) {
  require column is not (:revenue | :payback_rate | :revenue_per_player)
  claim column.cell(row, fee) == column.cell(row, other)
}

// The widest figure is the largest or the smallest, so the others needn't be written out. A row
// with no figure is the last choice for both, since a zero is wider.
pub fn Column.widest_figure(self, rows: [Row], fee: Fee) -> Size {
  largest = rows.max_by(row => @figure(row.tally, fee) else i128.min_value()) else return 0
  smallest = rows.min_by(row => @figure(row.tally, fee) else i128.max_value()) else return 0
  max(@cell(largest, fee).char_count(), @cell(smallest, fee).char_count())
}

// Names go up. Figures go down, and rows that have none come last.
pub fn Column.sort(self, edit rows: [Row], fee: Fee) {
  claim is_permutation(rows, old rows)
  claim rows.sorted((a, b) => @puts_above(a, b, fee))

  rows.sort_by(row => {
    figure = @figure(row.tally, fee)
    (figure is none, -(figure else 0), row.label[..])
  })
}

pub spec fn Column.puts_above(self, a: Row, b: Row, fee: Fee) -> Bool {
  lead = match self {
    :label => 0
    :players => a.tally.players - b.tally.players
    :returned => a.tally.returned - b.tally.returned
    :return_rate => rate_lead(a.tally.return_rate(), b.tally.return_rate())
    :cost => a.tally.cost.units - b.tally.cost.units
    :revenue => a.tally.rounded_revenue(fee).units - b.tally.rounded_revenue(fee).units
    :payback_rate => rate_lead(a.tally.payback_rate(fee), b.tally.payback_rate(fee))
    :new_players => a.tally.new_players - b.tally.new_players
    :payer_rate => rate_lead(a.tally.payer_rate(), b.tally.payer_rate())
    :revenue_per_player =>
      average_lead(a.tally.revenue_per_player(fee), b.tally.revenue_per_player(fee))
    :cost_per_player => average_lead(a.tally.cost_per_player(), b.tally.cost_per_player())
  }

  lead > 0 or (lead == 0 and a.label < b.label)
}

// Any rate is ahead of none.
spec fn rate_lead(a: Rate?, b: Rate?) -> Int {
  match (a, b) {
    (some(first), some(second)) => first.tenths - second.tenths
    (some(_), none) => 1
    (none, some(_)) => -1
    (none, none) => 0
  }
}

spec fn average_lead(a: Money?, b: Money?) -> Int {
  match (a, b) {
    (some(first), some(second)) => first.units - second.units
    (some(_), none) => 1
    (none, some(_)) => -1
    (none, none) => 0
  }
}

pub fn Column.figure(self, tally: Tally, fee: Fee) -> i128? {
  match self {
    :label => none
    :players => tally.players
    :returned => tally.returned
    :return_rate => tally.return_rate()?.tenths
    :cost => tally.cost.units
    :revenue => tally.rounded_revenue(fee).units
    :payback_rate => tally.payback_rate(fee)?.tenths
    :new_players => tally.new_players
    :payer_rate => tally.payer_rate()?.tenths
    :revenue_per_player => tally.revenue_per_player(fee)?.units
    :cost_per_player => tally.cost_per_player()?.units
  }
}

pub fn rate_text(rate: Rate?) -> Text {
  if rate is some(known) { "{known}" } else { no_figure }
}

fn average_text(average: Money?) -> Text {
  if average is some(known) { money_text(known) } else { no_figure }
}
