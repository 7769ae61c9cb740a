// Adds cohorts up into the rows of a table, and the rows into their parent.
import ./cohort { Cohort, Dimension }
import ./days { Cutoff }
import ./scope { Scope }
import ./tally { Measure, Tally }

pub data Row { label: Text, tally: Tally }
pub data Report { total: Tally, rows: List<Row> }

pub fn Report.new(cohorts: [Cohort], scope: Scope, dimension: Dimension, cutoff: Cutoff) -> Report {
  // The parent is the sum of its children.
  claim every measure: Measure {
    result.total.amount(measure) == result.rows.sum(row => row.tally.amount(measure))
  }

  // It has each cohort in the scope once, however they're divided.
  claim every measure: Measure {
    result.total.amount(measure) == sum_in_scope(cohorts, scope, cutoff, measure)
  }

  // Each row has just the cohorts with its label.
  claim every row in result.rows {
    every measure: Measure {
      row.tally.amount(measure)
        == sum_with_label(cohorts, scope, dimension, row.label, cutoff, measure)
    }
  }

  // No campaign, country or week goes missing, or has two rows.
  claim result.rows.all_distinct(row => row.label)
  claim every cohort in cohorts {
    if scope.includes(cohort) { result.rows.any(row => row.label == cohort.label(dimension)) }
  }

  // What's outside the scope has no row, not even an empty one.
  claim every row in result.rows { has_label(cohorts, scope, dimension, row.label) }

  tallies = tally_by_label(cohorts, scope, dimension, cutoff)
  rows = tallies.map((label, tally) => Row { label, tally }).sorted_by(row => row.label)
  Report { total: add_up(rows), rows }
}

pub spec fn sum_in_scope(cohorts: [Cohort], scope: Scope, cutoff: Cutoff, measure: Measure) -> Int {
  cohorts.sum(cohort => if scope.includes(cohort) {
    cohort.contribution(cutoff, measure)
  } else {
    0
  })
}

spec fn has_label(cohorts: [Cohort], scope: Scope, dimension: Dimension, label: Str) -> Bool {
  any cohort in cohorts { scope.includes(cohort) and cohort.label(dimension) == label }
}

pub spec fn sum_with_label(
  cohorts: [Cohort],
  scope: Scope,
  dimension: Dimension,
  label: Str,
  cutoff: Cutoff,
  measure: Measure,
) -> Int {
  cohorts.sum(cohort => if scope.includes(cohort) and cohort.label(dimension) == label {
    cohort.contribution(cutoff, measure)
  } else {
    0
  })
}

fn tally_by_label(
  cohorts: [Cohort],
  scope: Scope,
  dimension: Dimension,
  cutoff: Cutoff,
) -> Map<Text, Tally> {
  claim every measure: Measure {
    result.values().sum(tally => tally.amount(measure))
      == sum_in_scope(cohorts, scope, cutoff, measure)
  }

  claim every label: Text, measure: Measure {
    (result.get(label) else Tally {}).amount(measure)
      == sum_with_label(cohorts, scope, dimension, label, cutoff, measure)
  }

  claim every cohort in cohorts {
    if scope.includes(cohort) { result.has(cohort.label(dimension)) }
  }

  claim every label, _ in result { has_label(cohorts, scope, dimension, label) }

  var tallies = Map<Text, Tally>()
  for at, cohort in cohorts {
    invariant every measure: Measure {
      tallies.values().sum(tally => tally.amount(measure))
        == sum_in_scope(cohorts[..at], scope, cutoff, measure)
    }

    invariant every label: Text, measure: Measure {
      (tallies.get(label) else Tally {}).amount(measure)
        == sum_with_label(cohorts[..at], scope, dimension, label, cutoff, measure)
    }

    if not scope.includes(cohort) { continue }
    edit tally = tallies.get_or_insert(cohort.label(dimension), Tally {})
    tally = tally.plus(cohort.tally(cutoff))
  }

  tallies
}

fn add_up(rows: [Row]) -> Tally {
  claim every measure: Measure {
    result.amount(measure) == rows.sum(row => row.tally.amount(measure))
  }

  var total = Tally {}
  for row in rows { total = total.plus(row.tally) }

  total
}
