fn read_back(text: Str) -> Text {
  if Fee.read(text) is some(fee) { "{fee}" } else { "refused" }
}

test read_back {
  "0"      => "0"
  "30"     => "30"
  "12.5"   => "12.5"
  "12.50"  => "12.5"
  "0.01"   => "0.01"
  "100.00" => "100"
  "100.01" => "refused"
  "-0.01"  => "refused"
  "12.345" => "refused"
  "12.500" => "refused"
  "12,5"   => "refused"
  "1e1"    => "refused"
  "30%"    => "refused"
  "."      => "refused"
  ""       => "refused"
}

test "every fee can be read as it's written" (fee: Fee) { expect Fee.read("{fee}") == fee }

fn left(percent: Percent, spent: Money) -> Money { Fee { percent }.taken_off(spent).rounded() }

test left {
  30, 990     => 693
  30, 0.99    => 0.69
  30, 0.05    => 0.04
  30, -0.05   => -0.04
  12.5, 24    => 21
  0.01, 1000  => 999.90
  100, -12.34 => 0
}

test "the largest amounts don't overflow" {
  most = Money.units(each(Int.max_value(), Int.min_value()))
  expect left(0, most) == most and left(50, most) == most.div(2, :half_up)
}

test "a fraction of a cent short doesn't cover a cost" {
  revenue = Fee { percent: 30 }.taken_off(14.28)  // 9.996
  expect revenue.covers(9.99) and not revenue.covers(10)
}
