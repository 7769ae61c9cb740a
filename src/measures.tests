import ./fee { no_fee }

// Here a rate ranks the rows differently from either of its halves, and one is below zero.
const sample_rows = [
  Row { label: "d", tally: Tally { new_players: 9 } },
  Row { label: "c", tally: Tally { players: 2, returned: 2, payers: 1, cost: 70, spent: 20 } },
  Row { label: "b", tally: Tally { players: 10, returned: 5, payers: 3, cost: 5, spent: 10 } },
  Row {
    label: "a",
    tally: Tally { players: 3, returned: 1, payers: 2, cost: 90, spent: -1, new_players: 1 },
  },
]

fn order_by(measure: Measure?) -> Text {
  var sorted: List<Row> = sample_rows
  Order { measure }.sort(edit sorted, no_fee)
  sorted.map(row => row.label).join("")
}

test order_by {
  none                => "abcd"
  :players            => "bacd"
  :returned           => "bcad"
  :return_rate        => "cbad"
  :cost               => "acbd"
  :revenue            => "cbda"
  :payback_rate       => "bcad"
  :new_players        => "dabc"
  :payer_rate         => "acbd"
  :revenue_per_player => "cbad"
  :cost_per_player    => "cabd"
}

test "no figure is wider than its column" (tallies: List<Tally>, fee: Fee) {
  for measure in Measure.all {
    widths = tallies.map(tally => measure.cell(tally, fee).char_count())
    expect measure.widest_figure(tallies, fee) == (widths.max() else 0)
  }
}

test "a zero has room below a row with no figure" {
  expect Measure.payback_rate.widest_figure([Tally {}, Tally { cost: 1 }], no_fee) == "0.0%".size
}

fn per_player(spent: Money, players: Int) -> Text {
  Measure.revenue_per_player.cell(Tally { players, spent }, no_fee)
}

test per_player {
  0.05, 2  => "0.03"
  -0.05, 2 => "-0.03"
  0.04, 3  => "0.01"
  -0.01, 3 => "0.00"
  5000, 2  => "2,500.00"
  5, 0     => "–"
}

// Returns Revenue, Payback and Revenue per player, for two players and a fee of 30%.
fn after_fee(spent: Money, cost: Money) -> Text {
  tally = Tally { players: 2, cost, spent }
  [Measure.revenue, :payback_rate, :revenue_per_player]
    .map(measure => measure.cell(tally, Fee { percent: 30 }))
    .join(" ")
}

test after_fee {
  0.99, 1   => "0.69 69.3% 0.35"
  0.07, 1   => "0.05 4.9% 0.02"
  14.28, 20 => "10.00 50.0% 5.00"
  14.28, 10 => "9.99 99.9% 5.00"  // 9.996 isn't rounded up to the cost.
  14.29, 10 => "10.00 100.0% 5.00"
  -10, 10   => "-7.00 -70.0% -3.50"
}

test "a fee that leaves rows with the same figure leaves them in order of name" {
  var sorted: List<Row> = sample_rows
  order = Order { measure: each(Measure.revenue, :payback_rate, :revenue_per_player) }
  order.sort(edit sorted, Fee { percent: 100 })
  expect sorted.map(row => row.label).join("") == "abcd"
}
