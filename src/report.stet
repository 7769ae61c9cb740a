// Adds cohorts up into the rows of a table, and the rows into their parent.
import ./cohort { Cohort, Dimension }
import ./days { Cutoff }
import ./scope { Scope }
import ./tally { Field, Tally }

pub data Row { label: Text, tally: Tally }
pub data Report { total: Tally, rows: List<Row> }

pub fn Report.new(cohorts: [Cohort], scope: Scope, dimension: Dimension, cutoff: Cutoff) -> Report {
  // The parent is the sum of its children.
  claim every field: Field {
    result.total.amount(field) == result.rows.sum(row => row.tally.amount(field))
  }

  // It has each cohort in the scope once, however they're divided.
  claim every field: Field {
    result.total.amount(field) == sum_in_scope(cohorts, scope, cutoff, field)
  }

  // Each row has just the cohorts with its label.
  claim every row in result.rows {
    every field: Field {
      row.tally.amount(field) == sum_with_label(cohorts, scope, dimension, row.label, cutoff, field)
    }
  }

  // No campaign, country or week goes missing, or has two rows.
  claim result.rows.all_distinct(row => row.label)
  claim every cohort in cohorts {
    if scope.includes(cohort) { result.rows.any(row => row.label == cohort.label(dimension)) }
  }

  // What's outside the scope has no row, not even an empty one.
  claim every row in result.rows { has_label(cohorts, scope, dimension, row.label) }

  tallies = tally_by_label(cohorts, scope, dimension, cutoff)
  rows = tallies.map((label, tally) => Row { label, tally }).sorted_by(row => row.label)
  Report { total: add_up(rows), rows }
}

pub spec fn sum_in_scope(cohorts: [Cohort], scope: Scope, cutoff: Cutoff, field: Field) -> Int {
  cohorts.sum(cohort => if scope.includes(cohort) { cohort.contribution(cutoff, field) } else { 0 })
}

spec fn has_label(cohorts: [Cohort], scope: Scope, dimension: Dimension, label: Str) -> Bool {
  any cohort in cohorts { scope.includes(cohort) and cohort.label(dimension) == label }
}

pub spec fn sum_with_label(
  cohorts: [Cohort],
  scope: Scope,
  dimension: Dimension,
  label: Str,
  cutoff: Cutoff,
  field: Field,
) -> Int {
  cohorts.sum(cohort => if scope.includes(cohort) and cohort.label(dimension) == label {
    cohort.contribution(cutoff, field)
  } else {
    0
  })
}

fn tally_by_label(
  cohorts: [Cohort],
  scope: Scope,
  dimension: Dimension,
  cutoff: Cutoff,
) -> Map<Text, Tally> {
  claim every field: Field {
    result.values().sum(tally => tally.amount(field)) == sum_in_scope(cohorts, scope, cutoff, field)
  }

  claim every label: Text, field: Field {
    (result.get(label) else Tally {}).amount(field)
      == sum_with_label(cohorts, scope, dimension, label, cutoff, field)
  }

  claim every cohort in cohorts {
    if scope.includes(cohort) { result.has(cohort.label(dimension)) }
  }

  claim every label, _ in result { has_label(cohorts, scope, dimension, label) }

  var tallies = Map<Text, Tally>()
  for at, cohort in cohorts {
    invariant every field: Field {
      tallies.values().sum(tally => tally.amount(field))
        == sum_in_scope(cohorts[..at], scope, cutoff, field)
    }

    invariant every label: Text, field: Field {
      (tallies.get(label) else Tally {}).amount(field)
        == sum_with_label(cohorts[..at], scope, dimension, label, cutoff, field)
    }

    if not scope.includes(cohort) { continue }
    edit tally = tallies.get_or_insert(cohort.label(dimension), Tally {})
    tally = tally.plus(cohort.tally(cutoff))
  }

  tallies
}

fn add_up(rows: [Row]) -> Tally {
  claim every field: Field {
    result.amount(field) == rows.sum(row => row.tally.amount(field))
  }

  var total = Tally {}
  for row in rows { total = total.plus(row.tally) }

  total
}
