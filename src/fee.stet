// The store's fee, and the revenue that it leaves.
//
// Tallies and curves add up what the players spent, as Money. The fee comes off those sums when a
// figure is needed, and leaves a Revenue. That's another type, so the fee can't come off it again.
import ./money { Money }

pub type Hundredths = Decimal(2)
pub type Percent = Hundredths where 0 <= it <= 100
pub data Fee { percent: Percent }

pub const no_fee = Fee { percent: 0 }

Fee is Shown {
  fn text(self) -> Text { @percent.text().without_trailing_zeros() }
}

pub Fee is FromText {
  misfit = "must be a number from 0 to 100, with two decimal places at most"

  fn read(text: Str) -> Fee? {
    // A Decimal can also be read from 1e1 or 12.500.
    if text.has('e') or text.has('E') or (text.cut('.').1 else "").size > 2 { return none }
    Fee { percent: try Percent.of(try Hundredths.read(text)) }
  }
}

// A fee is in hundredths of a percent, so it leaves a whole number of these parts of a cent.
pub const parts_in_a_cent = 10_000

// Any Money fits, with room to work out a rate.
pub type Parts = i128 where -(1 << 77) <= it <= 1 << 77

// An exact amount. It's only rounded to be shown.
pub type Revenue { pub readonly parts: Parts }

pub fn Fee.taken_off(self, spent: Money) -> Revenue {
  claim result.parts == spent.units * parts_in_a_cent - spent.units * @percent.units
  claim never panics

  // A fee never adds to what was paid, nor takes more than all of it. The same goes for a refund.
  claim min(spent.units, 0) * parts_in_a_cent
    <= result.parts
    <= max(spent.units, 0) * parts_in_a_cent

  Revenue { parts: i128(spent.units) * (parts_in_a_cent - @percent.units) }
}

// The revenue that just pays a cost back.
pub fn Revenue.equal_to(cost: Money) -> Revenue {
  Revenue { parts: i128(cost.units) * parts_in_a_cent }
}

pub fn Revenue.covers(self, cost: Money) -> Bool {
  claim result == (@parts >= cost.units * parts_in_a_cent)

  @parts >= Revenue.equal_to(cost).parts
}

pub fn Revenue.rounded(self) -> Money {
  claim is_nearest_cent(result, @parts, 1)

  @per(1)
}

pub fn Revenue.per(self, players: Int) -> Money {
  require players > 0
  claim is_nearest_cent(result, @parts, players)

  divisor = i128(players) * parts_in_a_cent
  size = (@parts.abs() * 2 + divisor) / (divisor * 2)
  Money.units(Int(if @parts < 0 { -size } else { size }))
}

// Of two cents that are as near to each player's share, it's the farther from zero.
pub spec fn is_nearest_cent(amount: Money, parts: Int, players: Int) -> Bool {
  whole = players * parts_in_a_cent
  excess = 2 * (amount.units * whole - parts)
  if parts >= 0 { -whole < excess <= whole } else { -whole <= excess < whole }
}
