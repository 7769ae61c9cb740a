// Which cohorts the analyst is looking at.
import ./cohort { Cohort, Dimension }

// One campaign, country or week.
pub data Group { dimension: Dimension, label: Text }

pub data Scope {
  path: List<Group> = [],  // the rows that she has descended through
}

pub fn Scope.includes(self, cohort: Cohort) -> Bool {
  @path.all(group => cohort.label(group.dimension) == group.label)
}

pub fn Scope.within(self, take group: Group) -> Scope { Scope { ..self, path: @path + [group] } }

// The ways in which these cohorts can still be divided.
pub fn Scope.free_dimensions(self) -> List<Dimension> {
  Dimension.all.filter(dimension => not @path.any(group => group.dimension == dimension))
}

pub fn Scope.title(self) -> Text { (["All"] + @path.map(group => group.title())).join(" › ") }

fn Group.title(self) -> Text {
  if @dimension is :week { "week of {@label}" } else { @label }
}
