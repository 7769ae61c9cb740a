// What the exports say about each player, before anything is counted.
import time

// Days are counted from 1970-01-01, so that they can be subtracted.
pub type Day = time.DayNumber

// Where and when a player came from. The players who share one form a cohort.
pub data Origin { campaign: Text, country: Text, day: Day }

pub data Player { origin: Origin }

pub type History { pub readonly players: Map<Text, Player> = Map() }

pub fn History.new() -> History { History {} }

// A player who installs again is still one player, who belongs to their earliest install.
pub fn History.add_install(edit self, id: Str, take origin: Origin) {
  if edit @players.get(id) is some(player) {
    if origin.day < player.origin.day { player.origin = origin }
  } else {
    @players[id] = Player { origin }
  }
}
