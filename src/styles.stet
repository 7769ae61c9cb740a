// The look that the screens share.
import extra/tui { Style }
import ./fee { Fee }
import ./measures { Measure }
import ./tally { Tally }

pub const heading = Style { color: :cyan, bold: true }
pub const muted = Style { dim: true }
pub const curve = Style { color: :green, bold: true }
pub const warning = Style { color: :yellow }

pub const total_label = "Total"
pub const min_name_width = 15

// A name has this style, and a figure starts from it.
pub fn row_style(tally: Tally, is_total: Bool) -> Style {
  claim result.color is not :green

  Style { color: :usual, bold: is_total, dim: tally.counts_nothing() }
}

pub fn cell_style(tally: Tally, measure: Measure, fee: Fee, is_total: Bool) -> Style {
  // The color agrees with the figure that it's on.
  claim (result.color is :green)
    == (measure is :payback_rate and tally.payback_rate(fee) is some(rate) and rate.tenths >= 1000)

  // A row that's still losing money, once the store has had its share, is never green.
  claim if result.color is :green {
    (tally.spent.units - tally.cost.units) * 10_000 >= tally.spent.units * fee.percent.units
  }

  is_paid_back =
    measure is :payback_rate and tally.cost > 0 and tally.revenue(fee).covers(tally.cost)
  usual = row_style(tally, is_total)
  if is_paid_back { Style { ..usual, color: :green } } else { usual }
}
