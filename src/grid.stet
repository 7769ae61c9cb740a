// The counts behind the grids: the table's rows, at several ages side by side.
import ./cohort { Cohort, Dimension }
import ./curve { Curve }
import ./days { Age, Cutoff, Day, usual_ages }
import ./scope { Scope }
import ./tally { Tally }

// A cell counts either all who have reached its own age, or those who have reached the chosen one.
pub table Counting | title: Str {
  all_old_enough   | "All old enough"
  same_players     | "Same players"
}

pub data GridRow {
  cells: List<Tally?>,        // one for each of the grid's ages, which is none if it's blank
  payback_age: Size? = none,  // its curve's, with the same players
}

pub data Grid { ages: List<Age>, total: GridRow, rows: Map<Text, GridRow> }

pub fn Grid.new(
  cohorts: [Cohort],
  scope: Scope,
  dimension: Dimension,
  cutoff: Cutoff,
  counting: Counting,
) -> Grid {
  members = scope.members(cohorts)
  ages = ages_to_show(members, cutoff)
  sums = sums_by_label(members, dimension, ages, cutoff, counting)
  var rows = Map<Text, GridRow>()
  for label, group in members.group_by(cohort => Text(cohort.label(dimension))) {
    rows[label] = GridRow.new(sums[label], group, ages, cutoff, counting)
  }

  // This is from the sums and not the cells, since a row's cell may be blank where the total's
  // isn't.
  total = List.filled_by(ages.size, at => add_up(sums, at))
  Grid { total: GridRow.new(total, members, ages, cutoff, counting), ages, rows }
}

fn ages_to_show(members: [read Cohort], cutoff: Cutoff) -> List<Age> {
  first_install = members
      .filter(cohort => cohort.players.size > 0)
      .map(cohort => cohort.origin.day)
      .min()
    else return [cutoff.age]
  var ages = usual_ages.filter(age => first_install + age <= cutoff.last_day)
  ages.push_unique(cutoff.age)
  ages.sorted()
}

fn Counting.tally(self, cohort: Cohort, chosen: Cutoff, age: Age) -> Tally {
  match self {
    :all_old_enough => cohort.tally(Cutoff { ..chosen, age })
    :same_players => if chosen.is_reached(cohort.origin.day) {
      cohort.tally_at(age)
    } else {
      Tally {}
    }
  }
}

// Returns each label's tally at each age. Reading the cohorts from memory is the slow part, so this
// goes through them just once, in order.
fn sums_by_label(
  members: [read Cohort],
  dimension: Dimension,
  ages: [Age],
  cutoff: Cutoff,
  counting: Counting,
) -> Map<Text, List<Tally>> {
  var by_label = Map<Text, List<Tally>>()
  for cohort in members {
    edit sums =
      by_label.get_or_insert_by(cohort.label(dimension), () => List.filled(ages.size, Tally {}))
    for at, age in ages {
      sums[at] = sums[at].plus(counting.tally(cohort, cutoff, age))
    }
  }

  by_label
}

fn add_up(by_label: Map<Text, List<Tally>>, at: Size) -> Tally {
  var total = Tally {}
  for _, sums in by_label { total = total.plus(sums[at]) }

  total
}

fn GridRow.new(
  sums: [Tally],
  members: [read Cohort],
  ages: [Age],
  cutoff: Cutoff,
  counting: Counting,
) -> GridRow {
  if counting is :all_old_enough {
    return GridRow { cells: sums.map(sum => if sum.counts_nothing() { none } else { sum }) }
  }

  curve = Curve.of(members, cutoff) else return GridRow { cells: List.filled(ages.size, none) }
  last_age = curve.last_age()
  GridRow {
    cells: List.filled_by(ages.size, at => if ages[at] <= last_age { sums[at] } else { none }),
    payback_age: curve.payback_age(),
  }
}

// What the row's players and CPI come from. The first age is day 0, unless nobody has installed
// yet, and then there are no players at any age.
pub fn GridRow.start(self) -> Tally { @cells[0] else Tally {} }
