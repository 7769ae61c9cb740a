// Compares the whole way from CSV to figures with a slow model that looks at one player at a time.
import sim
import ./curve { Curve }
import ./dataset { Dataset }
import ./detail { Detail }
import ./exports
import ./fee { Fee }
import ./grid { Counting, Grid, GridRow }
import ./history { History }
import ./money { Money }
import ./scope { Group }
import ./styles

// There are few of each, so that rows often meet. Days are of February 2027, which began on a
// Monday.
type Id = Int where 0 <= it < 6
type DayOfMonth = Int where 1 <= it <= 10
type BillDay = Int where 1 <= it <= 11  // The rest of a bill starts on the day after the last.
type FewDays = Int where 0 <= it <= 5
type Campaign = video | search
type Country = us | de

data Install { id: Id, day: DayOfMonth, campaign: Campaign, country: Country }
data Play { id: Id, day: DayOfMonth }
data Sale { id: Id, day: DayOfMonth, cents: i16 }
data Bill { campaign: Campaign, country: Country?, day: BillDay, more_days: FewDays, cents: u16 }
data World { installs: List<Install>, plays: List<Play>, sales: List<Sale>, bills: List<Bill> }

fn date(day: Int) -> Text { "2027-02-{day.zero_pad(2)}" }

fn day_number(day: DayOfMonth) -> days.Day { 20_849 + day }

fn World.history(self) -> History {
  var installs = "player,date,campaign,country\n", plays = "player,date\n"
  var purchases = "player,date,amount\n", costs = "campaign,country,date,end_date,cost\n"
  for row in @installs {
    installs.add("{row.id},{date(row.day)},{row.campaign.name},{row.country.name}\n")
  }

  for row in @plays { plays.add("{row.id},{date(row.day)}\n") }
  for row in @sales {
    purchases.add("{row.id},{date(row.day)},{Money.units(row.cents)}\n")
  }

  for row in @bills {
    dates = "{date(row.day)},{date(row.day + row.more_days)}"
    costs.add("{row.campaign.name},{row.country?.name else ""},{dates},{Money.units(row.cents)}\n")
  }

  var history = History.new()
  exports.read(edit history, :installs, installs)
  exports.read(edit history, :plays, plays)
  exports.read(edit history, :purchases, purchases)
  exports.read(edit history, :costs, costs)
  history
}

// A player, or with no id, a share of a cost.
data Entry { id: Id? = none, day: Int, campaign: Text, country: Text, cents: Int = 0 }

fn Install.place(self) -> Entry {
  Entry { day: @day, campaign: @campaign.name, country: @country.name }
}

fn Bill.bought(self, install: Install) -> Bool {
  install.campaign == @campaign
    and (@country is none or @country == install.country)
    and @day <= install.day <= @day + @more_days
}

// A bill that starts by the last day and ends after it becomes two.
fn Bill.parts(self, last_day: DayOfMonth) -> List<Bill> {
  all_days = List.filled_by(@more_days + 1, n => @day + n)
  so_far = all_days.count(day => day <= last_day)
  if so_far == 0 or so_far == all_days.size { return [self] }
  cents = u16(Int(@cents) * so_far / all_days.size)
  [
    Bill { ..self, more_days: so_far - 1, cents },
    Bill { ..self, day: all_days[so_far], more_days: @more_days - so_far, cents: @cents - cents },
  ]
}

// Amounts are worked out in sixtieths of a cent, which any number of players up to six divides.
// `spared` has what rounding has let each day and country off so far.
fn Bill.shares(self, players: [Install], edit spared: Map<Entry, Int>) -> List<Entry> {
  if @cents == 0 { return [] }
  bought = players.filter(player => @bought(player))
  if bought.is_empty() {
    country = @country?.name else "(unknown)"
    return [Entry { day: @day + @more_days, campaign: @campaign.name, country, cents: @cents }]
  }

  var owed = Map<Entry, Int>()
  for player in bought {
    owed.get_or_insert(player.place(), 0) += Int(@cents) * 60 / bought.size
  }

  for place, part in owed { spared.get_or_insert(place, 0) += part % 60 }

  places = owed.keys()
    .sorted_by(place => (owed[place] % 60 == 0, -spared[place], place.day, place.country[..]))
  var shares = places.map(place => Entry { ..place, cents: owed[place] / 60 })
  for at in 0..@cents - shares.sum(share => share.cents) {
    shares[at].cents += 1
    spared[places[at]] -= 60
  }

  shares
}

fn World.entries(self, last_day: DayOfMonth) -> List<Entry> {
  var players = List<Install>()
  for install in @installs.sorted_by(row => row.day) {
    if not players.any(player => player.id == install.id) { players.push(install) }
  }

  var entries = players.map(player => Entry { ..player.place(), id: player.id })
  var spared = Map<Entry, Int>()
  for bill in @bills.flat_map(row => row.parts(last_day)) {
    entries.extend(bill.shares(players, edit spared))
  }

  entries
}

fn Entry.is_in(self, group: Group) -> Bool {
  group.label == match group.dimension {
    :campaign => @campaign
    :country => @country
    :week => date(@day - (@day - 1) % 7)
  }
}

fn World.spent(self, entries: [Entry], age: Int) -> Money {
  Money.units(@sales.sum(sale => {
    counts = entries.any(entry => entry.id == sale.id and 0 <= sale.day - entry.day <= age)
    if counts { Int(sale.cents) } else { 0 }
  }))
}

// A fee with two decimal places leaves an amount with six.
type Exact = Decimal(6)

fn exact(amount: Money) -> Exact { Exact.units(amount.units * 10_000) }

// Takes the fee off each purchase, and gives it back with each refund.
fn World.revenue(self, entries: [Entry], age: Int, fee: Fee) -> Exact {
  @sales.sum(sale => {
    price = exact(World { ..self, sales: [sale] }.spent(entries, age))
    price - (price.mul(fee.percent, :down) else panic("prices are small")).div(100, :down)
  })
}

fn World.tally(self, entries: [Entry], age: Int, last_day: Int) -> Tally {
  counted = entries.filter(entry => last_day - entry.day >= age)
  too_new = entries.filter(entry => last_day - entry.day < age)
  Tally {
    players: counted.count(entry => entry.id is not none),
    returned: counted.count(
      entry => @plays.any(play => entry.id == play.id and play.day - entry.day == age)
    ),
    payers: counted.count(
      entry => @sales.any(
        sale => entry.id == sale.id and sale.cents > 0 and 0 <= sale.day - entry.day <= age
      )
    ),
    cost: Money.units(counted.sum(entry => entry.cents)),
    spent: @spent(counted, age),
    new_players: too_new.count(entry => entry.id is not none),
    new_cost: Money.units(too_new.sum(entry => entry.cents)),
  }
}

const some_groups = [
  Group { dimension: :campaign, label: "video" },
  Group { dimension: :country, label: "de" },
  Group { dimension: :week, label: "2027-02-08" },
]

// Returns a scope, and the entries that are in it.
fn draw_scope(take entries: List<Entry>) -> (Scope, List<Entry>) {
  var scope = Scope {}
  for group in some_groups {
    match Sim.below(4) {
      0 => {
        scope = scope.within(group)
        entries.retain(entry => entry.is_in(group))
      }
      1 => {
        scope.toggle(group.dimension, group.label)
        entries.retain(entry => not entry.is_in(group))
      }
      else => {}
    }
  }

  (scope, entries)
}

test "every row, total, curve and list of new players agrees with the model" (
  world: World,
  age: FewDays,
  last_day: DayOfMonth,
) {
  dataset = Dataset.new(world.history(), day_number(last_day))
  cutoff = Cutoff { age, last_day: dataset.last_day }
  (scope, entries) = draw_scope(world.entries(last_day))
  total = world.tally(entries, age, last_day)
  for dimension in Dimension.all {
    report = Report.new(dataset.cohorts, scope, dimension, cutoff)
    expect report.total == total
    for row in report.rows {
      inside = entries.filter(entry => entry.is_in(Group { dimension, label: row.label }))
      expect not inside.is_empty() and row.tally == world.tally(inside, age, last_day)
    }
  }

  detail = Detail.new(dataset.cohorts, scope, total, cutoff)
  too_new = entries.filter(entry => last_day - entry.day < age).filter_map(entry => entry.id)
  expect detail.too_new.map(found => dataset.cohorts[found.cohort].players[found.player]).sorted()
    == too_new.map(id => "{id}").sorted()
  expect detail.too_new.map(found => dataset.cohorts[found.cohort].origin.day).is_sorted()

  counted = entries.filter(entry => last_day - entry.day >= age)
  ages = counted.filter(entry => entry.id is not none).map(player => last_day - player.day)
  spent = List.filled_by((ages.min() else age) + 1, at => world.spent(counted, at))
  expect detail.curve == if counted.is_empty() { none } else { Curve { cost: total.cost, spent } }
}

test "whatever rests on revenue agrees with the model, at any fee" (
  world: World,
  age: FewDays,
  last_day: DayOfMonth,
  dimension: Dimension,
  fee: Fee,
) {
  dataset = Dataset.new(world.history(), day_number(last_day))
  report =
    Report.new(dataset.cohorts, Scope {}, dimension, Cutoff { age, last_day: dataset.last_day })
  counted = world.entries(last_day).filter(entry => last_day - entry.day >= age)
  for row in report.rows {
    inside = counted.filter(entry => entry.is_in(Group { dimension, label: row.label }))
    revenue = world.revenue(inside, age, fee)
    cost = exact(Money.units(inside.sum(entry => entry.cents)))
    players = inside.count(entry => entry.id is not none)

    shown = exact(row.tally.rounded_revenue(fee))
    is_just_short = 0 < revenue < cost and cost - revenue <= 0.005
    expect shown == if is_just_short { cost - 0.01 } else { revenue.round(2, :half_up) else never }
    expect row.tally.revenue_per_player(fee).map(each => exact(each))
      == if players == 0 { none } else { revenue.div_to_places(players, 2, :half_up) }

    tenths = revenue.units.mul_div(1000, cost.units, :half_up)
    expect row.tally.payback_rate(fee)?.tenths
      == tenths.map(nearest => i128(if revenue < cost { min(nearest, 999) } else { nearest }))
    expect (styles.cell_style(row.tally, :payback_rate, fee, is_total: false).color is :green)
      == (0 < cost <= revenue)
  }
}

fn World.old_enough_row(self, entries: [Entry], ages: [Int], last_day: Int) -> GridRow {
  GridRow {
    cells: ages.map(age => if entries.any(entry => last_day - entry.day >= age) {
      @tally(entries, age, last_day)
    } else {
      none
    }),
  }
}

fn World.same_players_row(
  self,
  entries: [Entry],
  ages: [Int],
  chosen: Int,
  last_day: Int,
  fee: Fee,
) -> GridRow {
  counted = entries.filter(entry => last_day - entry.day >= chosen)
  players = counted.filter(entry => entry.id is not none)
  end = players.map(player => last_day - player.day).min() else chosen
  shown = List.filled_by(if counted.is_empty() { 0 } else { end + 1 }, age => Int(age))
  cost = Money.units(counted.sum(entry => entry.cents))
  GridRow {
    // By day 99, nothing that's counted would be too new.
    cells: ages.map(age => if shown.has(age) { @tally(counted, age, last_day: 99) } else { none }),
    payback_age: shown.find_where(
      first => shown.all(age => age < first or @revenue(counted, age, fee) >= exact(cost))
    ),
  }
}

fn World.grid_row(
  self,
  entries: [Entry],
  ages: [Int],
  chosen: Int,
  last_day: Int,
  counting: Counting,
  fee: Fee,
) -> GridRow {
  match counting {
    :all_old_enough => @old_enough_row(entries, ages, last_day)
    :same_players => @same_players_row(entries, ages, chosen, last_day, fee)
  }
}

test "every grid agrees with the model" (
  world: World,
  chosen: FewDays,
  last_day: DayOfMonth,
  counting: Counting,
  fee: Fee,
) {
  dataset = Dataset.new(world.history(), day_number(last_day))
  cutoff = Cutoff { age: chosen, last_day: dataset.last_day }
  (scope, entries) = draw_scope(world.entries(last_day))
  ages = List.filled_by(10, age => Int(age)).filter(age => {
    is_reached = entries.any(entry => entry.id is not none and last_day - entry.day >= age)
    age == chosen or (age is 0 | 1 | 3 | 7 and is_reached)
  })

  for dimension in Dimension.all {
    found = Grid.new(dataset.cohorts, scope, dimension, cutoff, counting, fee)
    expect found.ages.map(age => Int(age)) == ages
    expect found.total == world.grid_row(entries, ages, chosen, last_day, counting, fee)
    expect found.rows.keys().sorted()
      == Report.new(dataset.cohorts, scope, dimension, cutoff).rows.map(row => row.label)
    for label, row in found.rows {
      inside = entries.filter(entry => entry.is_in(Group { dimension, label }))
      expect row == world.grid_row(inside, ages, chosen, last_day, counting, fee)
    }
  }
}

// The rows that count anything, without what's too new.
fn World.counted_rows(self, dimension: Dimension, cutoff: Cutoff) -> List<Row> {
  cohorts = Dataset.new(@history(), cutoff.last_day).cohorts
  Report.new(cohorts, Scope {}, dimension, cutoff).rows
    .map(row => Row { ..row, tally: Tally { ..row.tally, new_players: 0, new_cost: 0 } })
    .filter(row => row.tally != Tally {})
}

test "no install, play or purchase after the last day changes what any row counts" (
  drawn: World,
  dimension: Dimension,
) {
  // Drawn bills seldom cover two installs, so each install also starts a long one.
  long_bills = drawn.installs.map(row => Bill {
    campaign: row.campaign,
    country: none,
    day: row.day,
    more_days: 5,
    cents: 1000,
  })

  world = World { ..drawn, bills: drawn.bills + long_bills }
  for last_day in 1..=9 {
    so_far = World {
      installs: world.installs.filter(row => row.day <= last_day),
      plays: world.plays.filter(row => row.day <= last_day),
      sales: world.sales.filter(row => row.day <= last_day),
      bills: world.bills,
    }

    for age in 0..last_day {
      cutoff = Cutoff { age, last_day: day_number(last_day) }
      expect world.counted_rows(dimension, cutoff) == so_far.counted_rows(dimension, cutoff)
    }
  }
}

test "however many costs there are, rounding leaves every cohort near its exact share" (
  world: World,
) {
  if world.bills.is_empty() { return }
  bills = List.filled_by(200, at => world.bills[at % world.bills.size])
  history = World { ..world, bills }.history()
  cohorts = Dataset.new(history, day_number(10)).cohorts.filter(cohort => cohort.players.size > 0)
  parts = World { ..world, bills: bills.flat_map(bill => bill.parts(10)) }.history().costs
  for cohort in cohorts {
    var exact = 0.0
    for cost in parts {
      bought = history.players.values().filter(player => {
        player.origin.campaign == cost.campaign
          and (cost.country is none or cost.country == player.origin.country)
          and cost.first_day <= player.origin.day <= cost.last_day
      })

      for player in bought {
        if player.origin == cohort.origin { exact += F64(cost.amount.units) / F64(bought.size) }
      }
    }

    // Costs that overlap can pass an odd cent along, so the limit goes by the number of cohorts.
    expect (F64(cohort.cost.units) - exact).abs() <= F64(cohorts.size) / 2.0
  }
}
