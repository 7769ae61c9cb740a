// What the analyst is looking at. This module knows nothing about the screen.
import ./history { History }

pub data Row { label: Text, players: Int }

pub type App { pub readonly rows: List<Row>, pub selected: Size = 0 }

pub fn App.new(history: History) -> App {
  var counts = Map<Text, Int>()
  for _, player in history.players { counts.increment(player.origin.campaign) }
  App { rows: counts.map((label, players) => Row { label, players }).sorted_by(row => row.label) }
}
