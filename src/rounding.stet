// Splits amounts into whole cents, so that the rounding of one makes up for that of the last.
import ./money { Money }

// Arrears are fractions of a cent, with this as their denominator. Every number up to 22 divides
// it, so that small fractions that are equal do tie.
const one_cent_of_arrears = 232_792_560

// Each share is its exact part of the amount, rounded down or up. `arrears` has what rounding has
// spared each payer so far. The odd cents go to those who were spared the most, and in a tie to the
// earlier.
pub fn split(amount: Money, weights: [Int], edit arrears: [Int]) -> List<Money> {
  require amount >= 0 and weights.sum() > 0 and weights.all(weight => weight >= 0)
  require arrears.size == weights.size

  claim result.size == weights.size and result.sum(share => share.units) == amount.units
  claim every at, weight in weights {
    amount.units * weight / weights.sum()
      <= result[at].units
      <= (amount.units * weight + weights.sum() - 1) / weights.sum()
  }

  whole = weights.sum()
  var shares = List<Money>(), uneven = List<Size>()
  for at, weight in weights {
    invariant shares.size == at and uneven.all_distinct(each => each)
    invariant every i in 0..at { shares[i].units == amount.units * weights[i] / whole }
    invariant every i in uneven { i < at and amount.units * weights[i] % whole > 0 }

    scaled = i128(amount.units) * weight
    shares.push(Money.units(Int(scaled / whole)))
    if scaled % whole > 0 {
      arrears[at] += Int(scaled % whole * one_cent_of_arrears / whole)
      uneven.push(at)
    }
  }

  odd_cents = amount.units - shares.sum(share => share.units)
  uneven.sort_by_int(at => -arrears[at])
  spec rounded_down = shares
  for done in 0..odd_cents {
    invariant every i in 0..shares.size {
      shares[i].units == rounded_down[i].units + if uneven[..done].has(i) { 1 } else { 0 }
    }

    at = uneven[done]
    shares[at] += 0.01
    arrears[at] -= one_cent_of_arrears
  }

  shares
}

test "equal payers take turns at the odd cent" {
  var arrears = [0, 0, 0]
  expect split(1, [1, 1, 1], edit arrears) == [0.34, 0.33, 0.33]
  expect split(1, [1, 1, 1], edit arrears) == [0.33, 0.34, 0.33]
  expect split(1, [1, 1, 1], edit arrears) == [0.33, 0.33, 0.34]
}

test "a share that needs no rounding is exact, whatever the arrears" {
  var arrears = [one_cent_of_arrears, 0, -one_cent_of_arrears]
  expect split(0.02, [2, 1, 1], edit arrears) == [0.01, 0.01, 0]
}
