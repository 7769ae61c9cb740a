// A history, gathered into cohorts.
import ./cohort { Cohort }
import ./days { Day }
import ./history { History, Origin }

pub data Dataset { cohorts: List<Cohort>, last_day: Day }

pub fn Dataset.new(history: History, last_day: Day) -> Dataset {
  var cohorts = Map<Origin, Cohort>()
  for id, player in history.players {
    edit cohort = cohorts.get_or_insert_by(player.origin, () => Cohort.new(player.origin))
    cohort.add_player(id, player.play_days)
  }

  Dataset { cohorts: cohorts.values(), last_day }
}
