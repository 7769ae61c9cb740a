// Adds cohorts up into the rows of a table, and the rows into their parent.
import ./cohort { Cohort }
import ./days { Cutoff }
import ./tally { Tally }

pub data Row { label: Text, tally: Tally }
pub data Report { total: Tally, rows: List<Row> }

pub fn Report.new(cohorts: [Cohort], cutoff: Cutoff) -> Report {
  var tallies = Map<Text, Tally>()
  for cohort in cohorts {
    edit tally = tallies.get_or_insert(cohort.origin.campaign, Tally {})
    tally = tally.plus(cohort.tally(cutoff))
  }

  rows = tallies.map((label, tally) => Row { label, tally }).sorted_by(row => row.label)
  var total = Tally {}
  for row in rows { total = total.plus(row.tally) }
  Report { total, rows }
}
