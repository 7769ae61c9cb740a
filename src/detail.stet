// What opening a row shows.
import ./cohort { Cohort }
import ./curve { Curve }
import ./days { Cutoff }
import ./report { sum_in_scope }
import ./scope { Scope }
import ./tally { Tally }

// There may be millions of these, so each is a cohort's position and a position in its players.
pub data PlayerRef { cohort: Size, player: Size }

pub data Detail { scope: Scope, tally: Tally, curve: Curve?, too_new: List<PlayerRef> }

pub fn Detail.new(cohorts: [Cohort], take scope: Scope, tally: Tally, cutoff: Cutoff) -> Detail {
  claim identical(result.scope, scope) and result.tally == tally
  claim result.curve == Curve.new(cohorts, scope, cutoff)
  claim lists_the_too_new(result.too_new, cohorts, scope, cutoff)

  Detail {
    curve: Curve.new(cohorts, scope, cutoff),
    too_new: too_new(cohorts, scope, cutoff),
    scope,
    tally,
  }
}

spec fn is_too_new(found: PlayerRef, cohorts: [Cohort], scope: Scope, cutoff: Cutoff) -> Bool {
  cohorts.get(found.cohort) is some(cohort)
    and found.player < cohort.players.size
    and scope.includes(cohort)
    and cutoff.last_day - cohort.origin.day < cutoff.age
}

// The list has just the players who are too new, and as many as their row says. Those who will
// count soonest come first.
spec fn lists_the_too_new(
  players: [PlayerRef],
  cohorts: [Cohort],
  scope: Scope,
  cutoff: Cutoff,
) -> Bool {
  players.size == sum_in_scope(cohorts, scope, cutoff, :new_players)
    and players.sorted((a, b) => install_day(a, cohorts) < install_day(b, cohorts))
    and every player: PlayerRef {
      players.has(player) == is_too_new(player, cohorts, scope, cutoff)
    }
}

spec fn install_day(player: PlayerRef, cohorts: [Cohort]) -> Int {
  cohorts.get(player.cohort)?.origin.day else 0
}

fn too_new(cohorts: [Cohort], scope: Scope, cutoff: Cutoff) -> List<PlayerRef> {
  claim lists_the_too_new(result, cohorts, scope, cutoff)

  var players = List<PlayerRef>()
  for at, cohort in cohorts {
    invariant players.size == sum_in_scope(cohorts[..at], scope, cutoff, :new_players)

    // The list is complete for the cohorts that are done.
    invariant every found: PlayerRef {
      players.has(found) == (found.cohort < at and is_too_new(found, cohorts, scope, cutoff))
    }

    if not scope.includes(cohort) or cutoff.is_reached(cohort.origin.day) { continue }
    spec earlier = players
    for player in 0..cohort.players.size {
      invariant players.size == earlier.size + player
      invariant every found: PlayerRef {
        players.has(found) == (earlier.has(found) or (found.cohort == at and found.player < player))
      }

      players.push(PlayerRef { cohort: at, player })
    }
  }

  players.sort_by_int(player => cohorts[player.cohort].origin.day)
  players
}
