// Draws a payback curve in braille dots, with lines at its cost and at the chosen age.
import extra/tui { Frame, Style }
import ./curve { Curve }
import ./fee { Fee, Revenue, parts_in_a_cent }
import ./measures { rate_text }
import ./money { Money, money_text }
import ./styles
import ./tally

// The bit for each dot of a braille character, by its row and then its column.
const dot_bits: [[u8; 2]; 4] = [[0x01, 0x08], [0x02, 0x10], [0x04, 0x20], [0x40, 0x80]]
const blank_braille = 0x2800

// The cells inside the axes, and the ages and heights that they span.
type Plot { left: Int, columns: Int, rows: Int, last_age: Int, low: F64, high: F64 }

// Draws nothing if there's no room.
pub fn draw(edit frame: Frame, curve: Curve, fee: Fee, chosen_age: Int) {
  var least = Money(0), most = Money(0)
  for spent in curve.spent { (least, most) = (min(least, spent), max(most, spent)) }

  (low, peak) = (fee.taken_off(least), fee.taken_off(most))
  lowest_top = max(curve.cost, 0.01)
  high = if peak.covers(lowest_top) { peak } else { Revenue.equal_to(lowest_top) }

  // Where two of these share a row, the later one is shown.
  levels = [low, high, Revenue.equal_to(0), Revenue.equal_to(curve.cost)].map(
    level => (level, level_text(curve, level))
  )
  left = (levels.map(level => level.1.size).max() else 0) + 2
  plot = Plot {
    left,
    columns: frame.columns - left,
    rows: frame.rows - 2,
    last_age: max(curve.last_age(), 1),
    low: height(low),
    high: height(high),
  }

  if plot.columns < 2 or plot.rows < 1 { return }

  draw_axes(edit frame, plot, levels)
  if curve.cost > 0 {
    row = plot.dot_row(height(Revenue.equal_to(curve.cost))) / 4
    frame.put(left, row, "╌".repeat(plot.columns), styles.muted)
  }

  draw_ages(edit frame, plot, curve.last_age(), chosen_age)
  draw_line(edit frame, plot, curve, fee)
}

// Players who cost nothing have no rate, so their axis is in money.
pub fn level_text(curve: Curve, level: Revenue) -> Text {
  if curve.cost == 0 {
    money_text(level.rounded())
  } else {
    rate_text(tally.payback(level, curve.cost))
  }
}

fn height(revenue: Revenue) -> F64 { F64(revenue.parts) / F64(100 * parts_in_a_cent) }

fn Plot.last_dot_column(self) -> Int { @columns * 2 - 1 }

fn Plot.column_of(self, age: Int) -> Int { @left + age * @last_dot_column() / @last_age / 2 }

// How many ages fall to the left of this column of dots.
fn Plot.ages_before(self, x: Int) -> Int { (x * @last_age).ceil_div(@last_dot_column()) }

fn Plot.dot_row(self, dot_height: F64) -> Int {
  last = @rows * 4 - 1
  depth = (@high - dot_height) / (@high - @low)
  (depth * F64(last)).round().to_int_clamped(0, last)
}

fn draw_axes(edit frame: Frame, plot: Plot, levels: [(Revenue, Text)]) {
  for row in 0..plot.rows { frame.put(plot.left - 1, row, "│", styles.muted) }
  frame.put(plot.left - 1, plot.rows, "└" + "─".repeat(plot.columns), styles.muted)
  for (level, text) in levels {
    frame.put(0, plot.dot_row(height(level)) / 4, "{text} ┤".pad_start(plot.left), styles.muted)
  }
}

// Numbers as many ages as have room, and marks the chosen one.
fn draw_ages(edit frame: Frame, plot: Plot, last_age: Int, chosen_age: Int) {
  chosen_column = plot.column_of(chosen_age)
  for row in 0..plot.rows { frame.put(chosen_column, row, "┊", styles.muted) }

  room = "day {last_age}".size + 1
  days_needed = (room * plot.last_age).ceil_div(plot.columns - 1)
  step = if days_needed <= 2 { days_needed } else { days_needed.round_up(7) }
  for age in 0..=last_age by step {
    column = plot.column_of(age)
    if (column - chosen_column).abs() >= room {
      put_age(edit frame, plot, column, "{age}", styles.muted)
    }
  }

  put_age(edit frame, plot, chosen_column, "day {chosen_age}", styles.heading)
}

fn put_age(edit frame: Frame, plot: Plot, column: Int, text: Str, style: Style) {
  frame.put(column, plot.rows, "┬", styles.muted)
  frame.put(min(column - text.size / 2, frame.columns - text.size), plot.rows + 1, text, style)
}

fn draw_line(edit frame: Frame, plot: Plot, curve: Curve, fee: Fee) {
  var cells = Map<(Int, Int), u8>(), previous = plot.dot_row(height(curve.revenue(0, fee)))
  last = if curve.last_age() == 0 { 0 } else { plot.last_dot_column() }
  for x in 0..=last {
    for dot_height in heights_in(plot, curve, fee, x) {
      y = plot.dot_row(dot_height)
      for dot in min(y, previous + 1)..=max(y, previous - 1) {
        cells.get_or_insert((x / 2, dot / 4), 0) |= dot_bits[dot % 4][x % 2]
      }

      previous = y
    }
  }

  for (column, row), bits in cells {
    char = Char.of(blank_braille + u32(bits)) else panic("every pattern of dots is a character")
    frame.put(plot.left + column, row, "{char}", styles.curve)
  }
}

// The heights that the line goes through in one column of dots: the lowest and highest of the ages
// there, and then the last, from which it goes on.
fn heights_in(plot: Plot, curve: Curve, fee: Fee, x: Int) -> List<F64> {
  spent = curve.spent.first_items(plot.ages_before(x + 1))[plot.ages_before(x)..]
  if spent.is_empty() { return [height_at(curve, fee, x, plot.last_dot_column())] }
  [spent.min(), spent.max(), spent.last()].map(amount => height(fee.taken_off(amount else never)))
}

// The curve's height at `x / width` of the way along, on a straight line between two ages.
fn height_at(curve: Curve, fee: Fee, x: Int, width: Int) -> F64 {
  position = x * curve.last_age()
  before = height(curve.revenue(position / width, fee))
  after = height(curve.revenue(position.ceil_div(width), fee))
  before + (after - before) * F64(position % width) / F64(width)
}
