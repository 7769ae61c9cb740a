import ./fee { no_fee }

fn drawn(curve: Curve, chosen_age: Int, size: (Int, Int), fee: Fee = no_fee) -> List<Text> {
  var frame = Frame.new(size)
  draw(edit frame, curve, fee, chosen_age)
  frame.text().lines().map(line => Text(line.trim_end()))
}

test "a curve crosses the line of its cost, and the chosen age is marked" {
  expect drawn(Curve { cost: 10, spent: [0, 5, 10, 15, 20] }, 2, (36, 7)) == [
    "200.0% ┤             ┊        ⢀⣀⠤⠔⠒⠉",
    "       │             ┊   ⣀⡠⠤⠒⠉⠁",
    "100.0% ┤╌╌╌╌╌╌╌╌╌╌╌⣀⡠⠤⠒⠊⠉╌╌╌╌╌╌╌╌╌╌╌",
    "       │     ⢀⣀⠤⠒⠊⠉  ┊",
    "  0.0% ┤⣀⠤⠔⠒⠉⠁       ┊",
    "       └┬─────┬──────┬──────┬──────┬",
    "        0     1    day 2    3      4",
  ]
}

test "with no cost the axis is in money, and refunds can take it below zero" {
  expect drawn(Curve { cost: 0, spent: [0, -5, 10] }, 2, (36, 7)) == [
    "10.00 ┤                          ⣀⠔⠊",
    "      │                       ⣀⠔⠊  ┊",
    "      │                    ⣀⠔⠊     ┊",
    " 0.00 ┤⠒⠒⠤⠤⢄⣀⡀          ⣀⠔⠊        ┊",
    "-5.00 ┤      ⠈⠉⠉⠒⠒⠤⠤⢄⣀⠔⠊           ┊",
    "      └┬─────────────┬─────────────┬",
    "       0             1         day 2",
  ]
}

test "after a fee of half, a curve looks like one with half the spending" {
  cost = each(Money(0), 10, 30)
  expect drawn(Curve { cost, spent: [0, -10, 20, 30, 40] }, 2, (36, 7), Fee { percent: 50 })
    == drawn(Curve { cost, spent: [0, -5, 10, 15, 20] }, 2, (36, 7))
}

test "any curve can be drawn at any size" (
  cost: u32,
  first: i32,
  rest: List<i32>,
  columns: u8,
  rows: u8,
  fee: Fee,
) {
  spent = ([first] + rest).map(cents => Money.units(cents))
  curve = Curve { cost: Money.units(cost), spent }
  _ = drawn(curve, each(0, curve.last_age()), (Int(columns), Int(rows)), fee)
}
