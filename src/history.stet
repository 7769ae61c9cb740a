// What the exports say about each player, before anything is counted.
import ./days { Day }

// Where and when a player came from. The players who share one form a cohort.
pub data Origin { campaign: Text, country: Text, day: Day }

pub data Player { origin: Origin, play_days: List<Day> = [] }

// Every install has to be added before anything that players did.
pub type History {
  pub readonly players: Map<Text, Player> = Map(),
  days_with_play: Set<Day> = Set(),
}

pub fn History.new() -> History { History {} }

// A player who installs again is still one player, who belongs to their earliest install.
pub fn History.add_install(edit self, id: Str, take origin: Origin) {
  if edit @players.get(id) is some(player) {
    if origin.day < player.origin.day { player.origin = origin }
  } else {
    @players[id] = Player { origin }
  }
}

pub fn History.add_play(edit self, id: Str, day: Day) {
  @days_with_play.add(day)
  if edit @players.get(id) is some(player) { player.play_days.push(day) }
}

// The last day that the exports seem to cover in full. Today isn't over, and a later date is a
// mistake, such as a phone's wrong clock, that would make every player look old enough.
pub fn History.last_full_day(self, today: Day) -> Day? {
  @days_with_play.keys().filter(day => day < today).max()
}
