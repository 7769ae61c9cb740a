import ./fee { no_fee }

fn drawn(curve: Curve, chosen_age: Int, size: (Int, Int), fee: Fee = no_fee) -> List<Text> {
  var frame = Frame.new(size)
  draw(edit frame, curve, fee, chosen_age)
  frame.text().lines().map(line => Text(line.trim_end()))
}

test "a curve crosses the line of its cost, and the chosen age is marked" {
  expect drawn(Curve { cost: 10, spent: [0, 5, 10, 15, 20] }, 2, (36, 7)) == [
    "200.0% ┤             ┊        ⢀⣀⠤⠔⠒⠉",
    "       │             ┊   ⣀⡠⠤⠒⠉⠁",
    "100.0% ┤╌╌╌╌╌╌╌╌╌╌╌⣀⡠⠤⠒⠊⠉╌╌╌╌╌╌╌╌╌╌╌",
    "       │     ⢀⡠⠤⠒⠊⠉  ┊",
    "  0.0% ┤⣀⠤⠔⠒⠉⠁       ┊",
    "       └┬─────┬──────┬──────┬──────┬",
    "        0     1    day 2    3      4",
  ]
}

test "with no cost the axis is in money, and refunds can take it below zero" {
  expect drawn(Curve { cost: 0, spent: [0, -5, 10] }, 2, (36, 7)) == [
    "10.00 ┤                          ⣀⠔⠊",
    "      │                       ⣀⠔⠊  ┊",
    "      │                    ⣀⠔⠊     ┊",
    " 0.00 ┤⠒⠒⠤⠤⢄⣀⡀          ⣀⠔⠊        ┊",
    "-5.00 ┤      ⠈⠉⠉⠒⠒⠤⠤⢄⣀⠔⠊           ┊",
    "      └┬─────────────┬─────────────┬",
    "       0             1         day 2",
  ]
}

test "after a fee of half, a curve looks like one with half the spending" {
  cost = each(Money(0), 10, 30)
  expect drawn(Curve { cost, spent: [0, -10, 20, 30, 40] }, 2, (36, 7), Fee { percent: 50 })
    == drawn(Curve { cost, spent: [0, -5, 10, 15, 20] }, 2, (36, 7))
}

test "any curve can be drawn at any size" (
  cost: u32,
  first: i32,
  rest: List<i32>,
  columns: u8,
  rows: u8,
  fee: Fee,
) {
  spent = ([first] + rest).map(cents => Money.units(cents))
  curve = Curve { cost: Money.units(cost), spent }
  _ = drawn(curve, each(0, curve.last_age()), (Int(columns), Int(rows)), fee)
}

// Reads the line back from one column of a picture, as how far each of its dots is from the top.
fn dots_in(picture: [List<Char>], column: Int) -> List<Int> {
  var depths = List<Int>()
  for row, line in picture {
    char = line.get(column) else continue
    if char is not '⠁'..='⣿' { continue }
    for below, pair in ['⠉', '⠒', '⠤', '⣀'] {
      if (Int(char) & Int(pair) & 0xff) != 0 { depths.push(row * 4 + below) }
    }
  }

  depths
}

type ChartDay = Int where 0 <= it <= 400
type ChartWidth = Int where 13 <= it <= 90  // The labels take 11 columns at most.
type ChartHeight = Int where 3 <= it <= 16

test "the line covers each day's value in that day's column, and goes no further than the days do" (
  last_age: ChartDay,
  usual: i8,
  spikes: List<(ChartDay, i8)>,
  cost: u8,
  width: ChartWidth,
  rows: ChartHeight,
) {
  var cents = List.filled(last_age + 1, Int(usual))
  for (age, amount) in spikes { cents[age % cents.size] = amount }
  chosen = (spikes.last()?.0 else 0) % cents.size
  curve = Curve { cost: Money.units(cost), spent: cents.map(each => Money.units(each)) }
  picture = drawn(curve, chosen, (width, rows)).map(line => line.char_list())

  axis = picture[rows - 2]
  left = (axis.find('└') else panic("there's no axis")) + 1
  day_columns =
    List.filled_by(cents.size, age => left + age * (2 * (width - left) - 1) / max(last_age, 1) / 2)
  expect axis[day_columns[chosen]] == '┬'

  // These depths are in dots times `span`, to keep them exact. A dot may be half a dot out.
  top = max(cents.max() else never, max(Int(cost), 1))
  span = top - min(cents.min() else never, 0)
  depths = cents.map(each => (top - each) * ((rows - 2) * 4 - 1))
  for column in left..=day_columns[last_age] {
    dots = dots_in(picture, column)
    expect not dots.is_empty() and dots.last() == dots[0] + dots.size - 1

    start = day_columns.count(each => each < column)
    end = day_columns.count(each => each <= column)
    for depth in depths[start..end] {
      expect dots.any(dot => (dot * span - depth).abs() * 2 <= span)
    }

    // It also has to join the day before the column to the day after.
    near = depths[max(start - 1, 0)..min(end + 1, depths.size)].sorted()
    expect dots.all(dot => near[0] * 2 - span <= dot * span * 2 <= near[near.size - 1] * 2 + span)
  }
}
