// What opening a row shows.
import ./cohort { Cohort }
import ./curve { Curve }
import ./days { Cutoff }
import ./scope { Scope }
import ./tally { Tally }

pub data Detail { scope: Scope, tally: Tally, curve: Curve? }

pub fn Detail.new(cohorts: [Cohort], take scope: Scope, tally: Tally, cutoff: Cutoff) -> Detail {
  Detail { curve: Curve.new(cohorts, scope, cutoff), scope, tally }
}
