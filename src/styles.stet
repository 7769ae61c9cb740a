// The look that the screens share.
import extra/tui { Style }
import ./columns { Column }
import ./fee { Fee }
import ./report { Row }

pub const heading = Style { color: :cyan, bold: true }
pub const muted = Style { dim: true }
pub const curve = Style { color: :green, bold: true }
pub const warning = Style { color: :yellow }

pub const total_label = "Total"
pub const min_name_width = 15

pub fn cell_style(row: Row, column: Column, fee: Fee, is_total: Bool) -> Style {
  // The color agrees with the figure that it's on.
  claim (result.color is :green)
    == (column is :payback_rate
      and row.tally.payback_rate(fee) is some(rate)
      and rate.tenths >= 1000)

  // A row that's still losing money, once the store has had its share, is never green.
  claim if result.color is :green {
    (row.tally.spent.units - row.tally.cost.units) * 10_000
      >= row.tally.spent.units * fee.percent.units
  }

  is_paid_back =
    column is :payback_rate and row.tally.cost > 0 and row.tally.revenue(fee).covers(row.tally.cost)
  is_too_new = row.tally.counts_nothing()
  Style { color: if is_paid_back { :green } else { :usual }, bold: is_total, dim: is_too_new }
}
