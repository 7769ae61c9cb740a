// Twelve weeks of made-up players, which are the same on every run.
import random { Rng }
import ./days { Day }
import ./history { Cost, History, Origin, Purchase, no_campaign }
import ./money { Money }

// Thursday, 2026-12-31. Ending in midweek leaves one week partly too new at most ages.
pub const last_day: Day = 20_818
const first_day: Day = last_day - 80

// `installs` is for one day, and `price` is in cents for one install. `loyalty` is the chance of
// playing on day 1, and `spending` is the chance of buying something on a day of play.
table Campaign | title: Str | start: Day | installs: F64 | price: F64 | loyalty: F64
    | spending: F64 {
  organic   | no_campaign       | first_day      | 60.0  | 0.0   | 0.42 | 0.030
  search    | "Brand search"    | first_day      | 70.0  | 95.0  | 0.50 | 0.055
  video     | "Dragon video"    | first_day      | 190.0 | 120.0 | 0.40 | 0.040
  playable  | "Playable puzzle" | first_day + 21 | 130.0 | 85.0  | 0.46 | 0.045
  offers    | "Reward wall"     | first_day      | 160.0 | 35.0  | 0.16 | 0.010
  streamers | "Streamer week"   | last_day - 24  | 90.0  | 210.0 | 0.56 | 0.070
  holiday   | "Winter holiday"  | last_day - 4   | 240.0 | 140.0 | 0.44 | 0.050
}

// `share` is of a campaign's installs. The other two scale its price and its spending.
table Country   | code: Str | share: F64 | price: F64 | spending: F64 {
  brazil        | "BR"      | 0.28       | 0.35       | 0.30
  germany       | "DE"      | 0.14       | 0.95       | 1.00
  britain       | "GB"      | 0.14       | 1.10       | 0.95
  japan         | "JP"      | 0.10       | 1.45       | 1.90
  united_states | "US"      | 0.34       | 1.40       | 1.30
}

const shop_prices: [Money] = [0.99, 0.99, 1.99, 1.99, 4.99, 4.99, 9.99, 19.99]

pub fn history() -> History {
  var history = History.new(), rng = random.new(1)
  for campaign in Campaign.all {
    for country in Country.all {
      for day in campaign.start..=last_day {
        add_cohort(edit history, edit rng, campaign, country, day) catch _ {
          panic("the made-up amounts are small")
        }
      }
    }
  }

  history
}

fn add_cohort(
  edit history: History,
  edit rng: Rng,
  campaign: Campaign,
  country: Country,
  day: Day,
) {
  installs = roughly(edit rng, campaign.installs * country.share)
  for _ in 0..installs {
    id = "p{(history.players.size + 1).zero_pad(5)}"
    history.add_install(id, Origin { campaign: campaign.title, country: country.code, day })
    add_activity(
      edit history,
      edit rng,
      id,
      day,
      campaign.loyalty,
      campaign.spending * country.spending,
    )
  }

  if campaign is :organic { return }
  amount = Money.units(roughly(edit rng, F64(installs) * campaign.price * country.price))
  history.add_cost(Cost {
    campaign: campaign.title,
    country: country.code,
    first_day: day,
    last_day: day,
    amount,
  })
}

fn add_activity(
  edit history: History,
  edit rng: Rng,
  id: Str,
  installed: Day,
  loyalty: F64,
  spending: F64,
) {
  for day in installed..=last_day {
    if day > installed and not rng.chance(loyalty / F64(day - installed).sqrt()) { continue }
    for _ in 0..rng.between(1, 3) { history.add_play(id, day) }
    if rng.chance(spending) {
      history.add_purchase(id, Purchase { day, amount: shop_prices[rng.below(shop_prices.size)] })
    }
  }
}

// Returns a whole number within a fifth of `usual`.
fn roughly(edit rng: Rng, usual: F64) -> Int {
  (usual * (0.8 + 0.4 * rng.float())).round().to_int() else panic("the made-up numbers are small")
}
