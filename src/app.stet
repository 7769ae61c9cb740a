// What the analyst is looking at. This module knows nothing about the screen.
import ./cohort { Dimension }
import ./curve { Curve }
import ./dataset { Dataset }
import ./days { Age, Cutoff, usual_ages }
import ./detail { Detail }
import ./fee { Fee, no_fee }
import ./grid { Counting, Grid }
import ./measures { Measure, Order, by_name, grid_measures, table_measures }
import ./report { Report }
import ./scope { Group, Scope }

// One tab of the filter.
pub data Picker { dimension: Dimension, labels: List<Text> }

pub type View = table | grid(measure: Measure, counts: Frozen<Grid>)

// Returns none for the table.
fn View.grid_measure(self) -> Measure? {
  if self is :grid(measure, _) { measure } else { none }
}

// The table has one order, and the four grids share another.
pub data Sorting {
  table_order: Order = by_name,
  sorts_grids_by_figure: Bool = false,  // or else by name
}

// However a grid counts, its cells at the chosen age are the table's, so the table's rows can be
// sorted in their place.
fn Sorting.order(self, view: View) -> Order {
  match view {
    :table => @table_order
    :grid(measure, _) => if @sorts_grids_by_figure { Order { measure } } else { by_name }
  }
}

// The state is copied for each key, so whatever is large is frozen.
pub type App {
  pub readonly dataset: Frozen<Dataset>,
  pub readonly cutoff: Cutoff,
  pub readonly fee: Fee,
  pub readonly scope: Scope = Scope {},
  pub readonly dimension: Dimension = :campaign,
  pub readonly view: View = :table,
  pub readonly counting: Counting = :all_old_enough,  // in all four grids
  pub readonly sorting: Sorting = Sorting {},
  pub readonly report: Frozen<Report>,  // in the order that's on the screen, in a grid too
  pub readonly selected: Size = 0,      // 0 is the total, and the report's rows follow it
  pub readonly opened: Frozen<Detail>? = none,
  pub selected_player: Size = 0,
  pub readonly picker: Frozen<Picker>? = none,
  pub selected_filter: Size = 0,
  pub shows_warnings: Bool = false,
  pub shows_help: Bool = false,
}
  // No key leaves the table showing the figures for another age, filter or level.
  claim every pub method {
    if old @report == sorted_report(
      old @dataset,
      old @scope,
      old @dimension,
      old @cutoff,
      (old @sorting).order(old @view),
      old @fee,
    ) {
      @report == sorted_report(@dataset, @scope, @dimension, @cutoff, @sorting.order(@view), @fee)
    }
  }

  // Nor a grid.
  claim every pub method {
    if (old @view).is_for(
      old @dataset,
      old @scope,
      old @dimension,
      old @cutoff,
      old @counting,
      old @fee,
    ) {
      @view.is_for(@dataset, @scope, @dimension, @cutoff, @counting, @fee)
    }
  }

  claim every pub method {
    @cutoff.last_day == old @cutoff.last_day and @fee == old @fee
  }

  // A filter holds at every level, age and grouping, until she changes it.
  claim every pub method except [toggle, show_only, show_all, clear_filter] {
    identical(@scope.hidden, old @scope.hidden)
  }

// If it's a grid, its counts are those for these choices.
spec fn View.is_for(
  self,
  dataset: Dataset,
  scope: Scope,
  dimension: Dimension,
  cutoff: Cutoff,
  counting: Counting,
  fee: Fee,
) -> Bool {
  :grid(_, counts) = self else return true
  identical(counts, Frozen.of(Grid.new(dataset.cohorts, scope, dimension, cutoff, counting, fee)))
}

fn sorted_report(
  dataset: Dataset,
  scope: Scope,
  dimension: Dimension,
  cutoff: Cutoff,
  order: Order,
  fee: Fee,
) -> Frozen<Report> {
  claim result.total == Report.new(dataset.cohorts, scope, dimension, cutoff).total
  claim is_permutation(result.rows, Report.new(dataset.cohorts, scope, dimension, cutoff).rows)
  claim result.rows.sorted((a, b) => order.puts_above(a, b, fee))

  var report = Report.new(dataset.cohorts, scope, dimension, cutoff)
  order.sort(edit report.rows, fee)
  Frozen.of(report)
}

pub fn App.new(take dataset: Dataset, age: Age, fee: Fee = no_fee) -> App {
  claim result.cutoff == Cutoff { age, last_day: dataset.last_day } and result.fee == fee
  claim result.report == sorted_report(
    result.dataset,
    result.scope,
    result.dimension,
    result.cutoff,
    result.sorting.order(result.view),
    result.fee,
  )
  claim result.view is :table

  cutoff = Cutoff { age, last_day: dataset.last_day }
  report = sorted_report(dataset, Scope {}, :campaign, cutoff, by_name, fee)
  App { dataset: Frozen.of(dataset), cutoff, fee, report }
}

fn App.refresh(edit self, label: Text?) { @set_view(@view.grid_measure(), label) }

// Works out the figures for this measure's grid, or with none, for the table. Selects the row that
// has this label, or else the total.
fn App.set_view(edit self, grid_measure: Measure?, label: Text?) {
  @view = if grid_measure is some(measure) {
    counts = Grid.new(@dataset.cohorts, @scope, @dimension, @cutoff, @counting, @fee)
    :grid(measure, Frozen.of(counts))
  } else {
    :table
  }

  @report = sorted_report(@dataset, @scope, @dimension, @cutoff, @sorting.order(@view), @fee)
  @selected = if @report.rows.find_where(row => label == row.label) is some(at) {
    at + 1
  } else {
    0
  }
}

// Returns none if the total is selected.
fn App.selected_label(self) -> Text? {
  if @selected == 0 { none } else { @report.rows[@selected - 1].label }
}

pub fn App.select(edit self, position: Size) {
  require position <= @report.rows.size

  @selected = position
}

pub fn App.open(edit self) {
  // It's the selected row that opens, with the table's own counts, filter and age.
  claim @opened is some(detail)
    and detail.curve == Curve.new(@dataset.cohorts, detail.scope, @cutoff)
    and identical(detail.scope.hidden, @scope.hidden)
    and if @report.rows.get(@selected - 1) is some(row) {
      detail.tally == row.tally
        and detail.scope.path == @scope.path + [Group { dimension: @dimension, label: row.label }]
    } else {
      detail.tally == @report.total and detail.scope.path == @scope.path
    }

  var scope = @scope, tally = @report.total
  if @selected > 0 {
    row = @report.rows[@selected - 1]
    (scope, tally) = (@scope.within(Group { dimension: @dimension, label: row.label }), row.tally)
  }

  @opened = Frozen.of(Detail.new(@dataset.cohorts, scope, tally, @cutoff))
  @selected_player = 0
}

pub fn App.close(edit self) { @opened = none }

// A row that has no rows below it is opened instead.
pub fn App.descend(edit self) {
  label = @selected_label() else return @open()
  inner = @scope.within(Group { dimension: @dimension, label })
  @dimension = inner.free_dimensions().first() else return @open()
  @scope = inner
  @refresh(none)
}

pub fn App.ascend(edit self) {
  group = @scope.path.pop() else return
  @dimension = group.dimension
  @refresh(group.label)
}

// Divides the same players another way, as by week when they were by campaign.
pub fn App.regroup(edit self) {
  free = @scope.free_dimensions()
  at = free.find(@dimension) else panic("the rows are divided by a free dimension")
  @dimension = free[(at + 1) % free.size]
  @refresh(none)
}

// Goes from none through each of the measures, and back to none.
fn next_after(current: Measure?, choices: [Measure]) -> Measure? {
  next = if current is some(measure) and choices.find(measure) is some(at) { at + 1 } else { 0 }
  choices.get(next)
}

// Steps from the table through each grid, and back to the table.
pub fn App.next_view(edit self) {
  @set_view(next_after(@view.grid_measure(), grid_measures), @selected_label())
}

pub fn App.switch_counting(edit self) {
  @counting = if @counting is :same_players { :all_old_enough } else { :same_players }
  @refresh(@selected_label())
}

pub fn App.switch_grid_order(edit self) {
  @sorting.sorts_grids_by_figure = not @sorting.sorts_grids_by_figure
  @refresh(@selected_label())
}

pub fn App.sort_by_next_column(edit self) {
  @sorting.table_order.measure = next_after(@sorting.table_order.measure, table_measures)
  @refresh(@selected_label())
}

pub fn App.open_filter(edit self, dimension: Dimension) {
  @picker = Frozen.of(Picker { dimension, labels: @dataset.labels(dimension) })
  @selected_filter = 0
}

pub fn App.close_filter(edit self) { @picker = none }

pub fn App.toggle(edit self, dimension: Dimension, label: Str) {
  claim every tab: Dimension, name: Text {
    (@scope.hides(tab, name) != (old @scope).hides(tab, name))
      == (tab == dimension and name == label)
  }

  @scope.toggle(dimension, label)
  @refresh(@selected_label())
}

pub fn App.show_only(edit self, dimension: Dimension, label: Str) {
  claim every name in @dataset.labels(dimension) {
    @scope.hides(dimension, name) == (name != label)
  }

  claim @scope.differs_only_in(dimension, old @scope)

  @scope.hidden[dimension] = Set.of(@dataset.labels(dimension).filter(other => other != label))
  @refresh(@selected_label())
}

pub fn App.show_all(edit self, dimension: Dimension) {
  claim every name: Text { not @scope.hides(dimension, name) }
  claim @scope.differs_only_in(dimension, old @scope)

  @scope.hidden[dimension] = Set()
  @refresh(@selected_label())
}

pub fn App.clear_filter(edit self) {
  claim every tab: Dimension, name: Text { not @scope.hides(tab, name) }
  claim @scope.path == old @scope.path

  @scope.hidden.clear()
  @refresh(@selected_label())
}

fn App.set_age(edit self, age: Age) {
  @cutoff.age = age
  @refresh(@selected_label())
  if @opened is not none { @open() }
}

pub fn App.add_to_age(edit self, change: i8) {
  if Age.of(@cutoff.age + change) is some(age) { @set_age(age) }
}

pub fn App.next_usual_age(edit self) {
  if usual_ages.first_where(age => age > @cutoff.age) is some(next) { @set_age(next) }
}

pub fn App.previous_usual_age(edit self) {
  if usual_ages.last_where(age => age < @cutoff.age) is some(previous) { @set_age(previous) }
}
