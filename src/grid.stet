// The counts behind the grids: the table's rows, at several ages side by side.
import ./cohort { Cohort, Dimension }
import ./curve { Curve, has_reached, limits_curve }
import ./days { Age, Cutoff, usual_ages }
import ./fee { Fee }
import ./report { sum_in_scope, sum_with_label }
import ./scope { Group, Scope }
import ./tally { Field, Tally }

// A cell counts either all who have reached its own age, or those who have reached the chosen one.
pub table Counting | title: Str {
  all_old_enough   | "All old enough"
  same_players     | "Same players"
}

pub data GridRow {
  cells: List<Tally?>,        // one for each of the grid's ages, which is none if it's blank
  payback_age: Size? = none,  // its curve's, with the same players
}

pub data Grid { ages: List<Age>, total: GridRow, rows: Map<Text, GridRow> }

pub fn Grid.new(
  cohorts: [Cohort],
  scope: Scope,
  dimension: Dimension,
  cutoff: Cutoff,
  counting: Counting,
  fee: Fee,
) -> Grid {
  claim result.ages == ages_to_show(scope.members(cohorts), cutoff)
  claim is_row_of(result.total, in_scope(cohorts, scope), result.ages, cutoff, counting)
  claim every label, row in result.rows {
    is_row_of(
      row,
      with_label(in_scope(cohorts, scope), dimension, label),
      result.ages,
      cutoff,
      counting,
    )
  }

  // With the same players, payback agrees with the curve of the row's cohorts.
  claim if counting is :same_players {
    follows(result.total, result.ages, Curve.new(cohorts, scope, cutoff), fee)
  }

  claim every label, row in result.rows {
    if counting is :same_players {
      follows(
        row,
        result.ages,
        Curve.of(with_label(in_scope(cohorts, scope), dimension, label), cutoff),
        fee,
      )
    }
  }

  // Each of the table's rows is here.
  claim every cohort in cohorts {
    if scope.includes(cohort) { result.rows.has(cohort.label(dimension)) }
  }

  members = scope.members(cohorts)
  ages = ages_to_show(members, cutoff)
  sums = sums_by_label(members, dimension, ages, cutoff, counting)
  var rows = Map<Text, GridRow>()
  groups = group_by_label(members, dimension)
  for label, group in groups {
    invariant every name, _ in groups { _rest.has(name) or rows.has(name) }

    invariant every name, row in rows {
      if counting is :same_players {
        follows(row, ages, Curve.of(with_label(members, dimension, name), cutoff), fee)
      }
    }

    prove identical(group, with_label(members, dimension, label))
    rows[label] = GridRow.new(sums[label], group, ages, cutoff, counting, fee)
  }

  // This is from the sums and not the cells, since a row's cell may be blank where the total's
  // isn't.
  total = List.filled_by(ages.size, at => add_up(sums, at))
  Grid { total: GridRow.new(total, members, ages, cutoff, counting, fee), ages, rows }
}

spec fn in_scope(cohorts: [Cohort], scope: Scope) -> [Cohort] {
  cohorts.filter(cohort => scope.includes(cohort))
}

spec fn with_label(cohorts: [Cohort], dimension: Dimension, label: Str) -> [Cohort] {
  cohorts.filter(cohort => cohort.label(dimension) == label)
}

// What a cohort adds to its row's cell at an age.
spec fn Counting.contribution(self, cohort: Cohort, chosen: Cutoff, age: Age, field: Field) -> Int {
  match self {
    :all_old_enough => cohort.contribution(Cutoff { ..chosen, age }, field)
    :same_players if chosen.last_day - cohort.origin.day < chosen.age => 0
    :same_players => cohort.amount_at(age, field)
  }
}

spec fn is_sum_of(
  tally: Tally,
  members: [Cohort],
  age: Age,
  cutoff: Cutoff,
  counting: Counting,
) -> Bool {
  every field: Field {
    tally.amount(field) == members.sum(cohort => counting.contribution(cohort, cutoff, age, field))
  }
}

spec fn is_blank(members: [Cohort], age: Age, cutoff: Cutoff, counting: Counting) -> Bool {
  if counting is :all_old_enough {
    return members.sum(cohort => counting.contribution(cohort, cutoff, age, :players)) == 0
      and members.sum(cohort => counting.contribution(cohort, cutoff, age, :cost)) == 0
  }

  // No player is shown at an age that they haven't had time to reach.
  if members.any(cohort => limits_curve(cohort, cutoff)) {
    members.any(
      cohort => limits_curve(cohort, cutoff) and cutoff.last_day - cohort.origin.day < age
    )
  } else {
    age > cutoff.age or not members.any(cohort => has_reached(cohort, cutoff))
  }
}

spec fn is_row_of(
  row: GridRow,
  members: [Cohort],
  ages: [Age],
  cutoff: Cutoff,
  counting: Counting,
) -> Bool {
  row.cells.size == ages.size and every at, age in ages {
    (row.cells[at] is none) == is_blank(members, age, cutoff, counting)
      and if row.cells[at] is some(cell) {
        is_sum_of(cell, members, age, cutoff, counting)
      } else {
        true
      }
  }
}

spec fn follows(row: GridRow, ages: [Age], found: Curve?, fee: Fee) -> Bool {
  drawn = found else return row.payback_age is none and row.cells.all(cell => cell is none)
  row.payback_age == drawn.payback_age(fee)
    and row.cells.size == ages.size
    and every at, age in ages {
      if row.cells[at] is some(cell) {
        cell.cost == drawn.cost and drawn.spent.get(age) == cell.spent
      } else {
        age > drawn.last_age()
      }
    }
}

// With all who are old enough, a cell has the sums that the table's row has at that age.
pub proof fn cells_are_the_tables(
  cohorts: [Cohort],
  scope: Scope,
  dimension: Dimension,
  label: Str,
  chosen: Cutoff,
  age: Age,
  field: Field,
) {
  claim in_scope(cohorts, scope)
      .sum(cohort => Counting.all_old_enough.contribution(cohort, chosen, age, field))
    == sum_in_scope(cohorts, scope, Cutoff { ..chosen, age }, field)
  claim with_label(in_scope(cohorts, scope), dimension, label)
      .sum(cohort => Counting.all_old_enough.contribution(cohort, chosen, age, field))
    == sum_with_label(cohorts, scope, dimension, label, Cutoff { ..chosen, age }, field)
}

// Opening a row draws its curve from the same cohorts that the grid does.
pub proof fn cohorts_are_the_opened_rows(
  cohorts: [Cohort],
  scope: Scope,
  group: Group,
  opened: Scope,
) {
  require opened.path == scope.path + [group] and identical(opened.hidden, scope.hidden)
  claim identical(
    with_label(in_scope(cohorts, scope), group.dimension, group.label),
    in_scope(cohorts, opened),
  )
}

fn group_by_label(members: [read Cohort], dimension: Dimension) -> Map<Text, List<read Cohort>> {
  claim every cohort in members { result.has(cohort.label(dimension)) }
  claim every label, group in result { identical(group, with_label(members, dimension, label)) }

  var groups = Map<Text, List<read Cohort>>()
  for at, cohort in members {
    invariant every done in members[..at] { groups.has(done.label(dimension)) }
    invariant every label, group in groups {
      identical(group, with_label(members[..at], dimension, label))
    }

    groups.get_or_insert(cohort.label(dimension), []).push(cohort)
  }

  groups
}

fn ages_to_show(members: [read Cohort], cutoff: Cutoff) -> List<Age> {
  claim result.is_sorted()
  claim every age: Age {
    result.has(age)
      == (age == cutoff.age
        or (usual_ages.has(age) and any cohort in members {
          cohort.players.size > 0 and cutoff.last_day - cohort.origin.day >= age
        }))
  }

  first_install = members
      .filter(cohort => cohort.players.size > 0)
      .map(cohort => cohort.origin.day)
      .min()
    else return [cutoff.age]
  var ages = usual_ages.filter(age => first_install + age <= cutoff.last_day)
  ages.push_unique(cutoff.age)
  ages.sorted()
}

fn Counting.tally(self, cohort: Cohort, chosen: Cutoff, age: Age) -> Tally {
  claim every field: Field {
    result.amount(field) == @contribution(cohort, chosen, age, field)
  }

  match self {
    :all_old_enough => cohort.tally(Cutoff { ..chosen, age })
    :same_players => if chosen.is_reached(cohort.origin.day) {
      cohort.tally_at(age)
    } else {
      Tally {}
    }
  }
}

// Returns each label's tally at each age. Reading the cohorts from memory is the slow part, so this
// goes through them just once, in order.
fn sums_by_label(
  members: [read Cohort],
  dimension: Dimension,
  ages: [Age],
  cutoff: Cutoff,
  counting: Counting,
) -> Map<Text, List<Tally>> {
  claim has_sums_by_label(result, members, dimension, ages, cutoff, counting)
  claim adds_up_to(result, members, ages, cutoff, counting)

  var by_label = Map<Text, List<Tally>>()
  for done, cohort in members {
    invariant has_sums_by_label(by_label, members[..done], dimension, ages, cutoff, counting)
    invariant adds_up_to(by_label, members[..done], ages, cutoff, counting)

    edit sums =
      by_label.get_or_insert_by(cohort.label(dimension), () => List.filled(ages.size, Tally {}))
    add_cohort(edit sums, cohort, ages, cutoff, counting)
  }

  by_label
}

spec fn has_sums_by_label(
  by_label: Map<Text, List<Tally>>,
  members: [Cohort],
  dimension: Dimension,
  ages: [Age],
  cutoff: Cutoff,
  counting: Counting,
) -> Bool {
  members.all(cohort => by_label.has(cohort.label(dimension))) and every label, sums in by_label {
    are_sums_of(sums, with_label(members, dimension, label), ages, cutoff, counting)
  }
}

spec fn are_sums_of(
  sums: [Tally],
  members: [Cohort],
  ages: [Age],
  cutoff: Cutoff,
  counting: Counting,
) -> Bool {
  sums.size == ages.size
    and every at, age in ages { is_sum_of(sums[at], members, age, cutoff, counting) }
}

spec fn adds_up_to(
  by_label: Map<Text, List<Tally>>,
  members: [Cohort],
  ages: [Age],
  cutoff: Cutoff,
  counting: Counting,
) -> Bool {
  every at, age in ages {
    every field: Field {
      total_at(by_label, at, field)
        == members.sum(cohort => counting.contribution(cohort, cutoff, age, field))
    }
  }
}

spec fn total_at(by_label: Map<Text, List<Tally>>, at: Int, field: Field) -> Int {
  by_label.values().sum(sums => (sums.get(at) else Tally {}).amount(field))
}

fn add_cohort(edit sums: [Tally], cohort: Cohort, ages: [Age], cutoff: Cutoff, counting: Counting) {
  require sums.size == ages.size
  claim every at, age in ages {
    every field: Field {
      sums[at].amount(field)
        == (old sums)[at].amount(field) + counting.contribution(cohort, cutoff, age, field)
    }
  }

  for at, age in ages {
    sums[at] = sums[at].plus(counting.tally(cohort, cutoff, age))
  }
}

fn add_up(by_label: Map<Text, List<Tally>>, at: Size) -> Tally {
  claim every field: Field { result.amount(field) == total_at(by_label, at, field) }

  var total = Tally {}
  for _, sums in by_label { total = total.plus(sums[at]) }

  total
}

fn GridRow.new(
  sums: [Tally],
  members: [read Cohort],
  ages: [Age],
  cutoff: Cutoff,
  counting: Counting,
  fee: Fee,
) -> GridRow {
  proved require are_sums_of(sums, members, ages, cutoff, counting)
  claim is_row_of(result, members, ages, cutoff, counting)
  claim if counting is :same_players { follows(result, ages, Curve.of(members, cutoff), fee) }

  if counting is :all_old_enough {
    return GridRow { cells: sums.map(sum => if sum.counts_nothing() { none } else { sum }) }
  }

  curve = Curve.of(members, cutoff) else return GridRow { cells: List.filled(ages.size, none) }
  last_age = curve.last_age()
  prove every at, age in ages {
    if age <= last_age { curve.spent[age].units == sums[at].amount(:spent) }
  }

  GridRow {
    cells: List.filled_by(ages.size, at => if ages[at] <= last_age { sums[at] } else { none }),
    payback_age: curve.payback_age(fee),
  }
}

// What the row's players and CPI come from. The first age is day 0, unless nobody has installed
// yet, and then there are no players at any age.
pub fn GridRow.start(self) -> Tally { @cells[0] else Tally {} }
