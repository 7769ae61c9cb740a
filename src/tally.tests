type Percent = Decimal(1)

fn shown(part: Int, whole: Int) -> Text {
  if rate(part, whole) is some(r) { "{r}" } else { "none" }
}

expect shown(0, 0) == "none"
expect shown(0, 5) == "0.0%"
expect shown(1, 3) == "33.3%"
expect shown(2, 3) == "66.7%"
expect shown(-1, 200) == "-0.5%"
expect shown(99_999, 100_000) == "99.9%"
expect shown(7, 7) == "100.0%"
expect shown(Int.max_value(), 1) == "922337203685477580700.0%"

test "a sum's rate comes from its counts" {
  sum = Tally { players: 1, returned: 1 }.plus(Tally { players: 9, returned: 0 })
  expect sum.return_rate() == Rate { tenths: 100 }
}

test "half a tenth is rounded away from zero, but not to 100.0%" {
  expect [shown(1, 2000), shown(1, 2001)] == ["0.1%", "0.0%"]
  expect [shown(-1, 2000), shown(-1, 2001)] == ["-0.1%", "0.0%"]
  expect [shown(1999, 2000), shown(2001, 2000)] == ["99.9%", "100.1%"]
}

test "a rate is written with its sign and one decimal place" (tenths: Int) {
  expect "{Rate { tenths }}" == "{Percent.units(tenths)}%"
}
