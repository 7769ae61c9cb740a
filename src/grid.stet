// The counts behind the grids: the table's rows, at several ages side by side.
import ./cohort { Cohort, Dimension }
import ./curve { Curve }
import ./days { Age, Cutoff, Day, usual_ages }
import ./scope { Scope }
import ./tally { Tally }

// A cell counts either all who have reached its own age, or those who have reached the chosen one.
pub table Counting | title: Str {
  all_old_enough   | "All old enough"
  same_players     | "Same players"
}

pub data GridRow {
  cells: List<Tally?>,        // one for each of the grid's ages, which is none if it's blank
  payback_age: Size? = none,  // its curve's, with the same players
}

pub data Grid { ages: List<Age>, total: GridRow, rows: Map<Text, GridRow> }

pub fn Grid.new(
  cohorts: [Cohort],
  scope: Scope,
  dimension: Dimension,
  cutoff: Cutoff,
  counting: Counting,
) -> Grid {
  members = scope.members(cohorts)
  ages = ages_to_show(members, cutoff)
  var rows = Map<Text, GridRow>()
  for label, group in members.group_by(cohort => Text(cohort.label(dimension))) {
    rows[label] = GridRow.new(group, ages, cutoff, counting)
  }

  Grid { total: GridRow.new(members, ages, cutoff, counting), ages, rows }
}

fn ages_to_show(members: [read Cohort], cutoff: Cutoff) -> List<Age> {
  first_install = members
      .filter(cohort => cohort.players.size > 0)
      .map(cohort => cohort.origin.day)
      .min()
    else return [cutoff.age]
  var ages = usual_ages.filter(age => first_install + age <= cutoff.last_day)
  ages.push_unique(cutoff.age)
  ages.sorted()
}

fn GridRow.new(members: [read Cohort], ages: [Age], cutoff: Cutoff, counting: Counting) -> GridRow {
  match counting {
    :all_old_enough => all_old_enough(members, ages, cutoff.last_day)
    :same_players => same_players(members, ages, cutoff)
  }
}

fn all_old_enough(members: [read Cohort], ages: [Age], last_day: Day) -> GridRow {
  var sums = List.filled(ages.size, Tally {})
  for cohort in members {
    for at, age in ages {
      sums[at] = sums[at].plus(cohort.tally(Cutoff { age, last_day }))
    }
  }

  GridRow { cells: sums.map(sum => if sum.counts_nothing() { none } else { sum }) }
}

fn same_players(members: [read Cohort], ages: [Age], cutoff: Cutoff) -> GridRow {
  curve = Curve.of(members, cutoff) else return GridRow { cells: List.filled(ages.size, none) }
  var sums = List.filled(ages.size, Tally {})
  for cohort in members {
    if not cutoff.is_reached(cohort.origin.day) { continue }
    for at, age in ages {
      if age <= curve.last_age() { sums[at] = sums[at].plus(cohort.tally_at(age)) }
    }
  }

  GridRow {
    cells: List.filled_by(ages.size, at => if ages[at] <= curve.last_age() {
      sums[at]
    } else {
      none
    }),
    payback_age: curve.payback_age(),
  }
}

// What the row's players and CPI come from. The first age is day 0, unless nobody has installed
// yet, and then there are no players at any age.
pub fn GridRow.start(self) -> Tally { @cells[0] else Tally {} }
