// What the analyst is looking at. This module knows nothing about the screen.
import ./dataset { Dataset }
import ./days { Age, Cutoff }
import ./report { Report }

const usual_ages: [Age] = [0, 1, 3, 7, 14, 30, 60, 90, 180, 365]

// The state is copied for each key, so whatever is large is frozen.
pub type App {
  pub readonly dataset: Frozen<Dataset>,
  pub readonly cutoff: Cutoff,
  pub readonly report: Frozen<Report>,
  pub selected: Size = 0,  // 0 is the total, and the report's rows follow it
}

pub fn App.new(take dataset: Dataset, age: Age) -> App {
  cutoff = Cutoff { age, last_day: dataset.last_day }
  report = Frozen.of(Report.new(dataset.cohorts, cutoff))
  App { dataset: Frozen.of(dataset), cutoff, report }
}

fn App.set_age(edit self, age: Age) {
  @cutoff.age = age
  @report = Frozen.of(Report.new(@dataset.cohorts, @cutoff))
}

pub fn App.add_to_age(edit self, change: i8) {
  if Age.of(@cutoff.age + change) is some(age) { @set_age(age) }
}

pub fn App.next_usual_age(edit self) {
  if usual_ages.first_where(age => age > @cutoff.age) is some(next) { @set_age(next) }
}

pub fn App.previous_usual_age(edit self) {
  if usual_ages.last_where(age => age < @cutoff.age) is some(previous) { @set_age(previous) }
}
