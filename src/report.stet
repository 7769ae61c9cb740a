// Adds cohorts up into the rows of a table, and the rows into their parent.
import ./cohort { Cohort, Dimension }
import ./days { Cutoff }
import ./scope { Scope }
import ./tally { Tally }

pub data Row { label: Text, tally: Tally }
pub data Report { total: Tally, rows: List<Row> }

pub fn Report.new(cohorts: [Cohort], scope: Scope, dimension: Dimension, cutoff: Cutoff) -> Report {
  var tallies = Map<Text, Tally>()
  for cohort in cohorts {
    if not scope.includes(cohort) { continue }
    edit tally = tallies.get_or_insert(cohort.label(dimension), Tally {})
    tally = tally.plus(cohort.tally(cutoff))
  }

  rows = tallies.map((label, tally) => Row { label, tally }).sorted_by(row => row.label)
  var total = Tally {}
  for row in rows { total = total.plus(row.tally) }
  Report { total, rows }
}
