// What opening a row shows.
import ./cohort { Cohort }
import ./curve { Curve }
import ./days { Cutoff }
import ./scope { Scope }
import ./tally { Tally }

// There may be millions of these, so each is a cohort's position and a position in its players.
pub data PlayerRef { cohort: Size, player: Size }

pub data Detail { scope: Scope, tally: Tally, curve: Curve?, too_new: List<PlayerRef> }

pub fn Detail.new(cohorts: [Cohort], take scope: Scope, tally: Tally, cutoff: Cutoff) -> Detail {
  Detail {
    curve: Curve.new(cohorts, scope, cutoff),
    too_new: too_new(cohorts, scope, cutoff),
    scope,
    tally,
  }
}

// Those who will count soonest come first.
fn too_new(cohorts: [Cohort], scope: Scope, cutoff: Cutoff) -> List<PlayerRef> {
  var players = List<PlayerRef>()
  for at, cohort in cohorts {
    if not scope.includes(cohort) or cutoff.is_reached(cohort.origin.day) { continue }
    for player in 0..cohort.players.size { players.push(PlayerRef { cohort: at, player }) }
  }

  players.sort_by_int(player => cohorts[player.cohort].origin.day)
  players
}
