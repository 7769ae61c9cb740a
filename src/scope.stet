// Which cohorts the analyst is looking at.
import ./cohort { Cohort, Dimension }

// One campaign, country or week.
pub data Group { dimension: Dimension, label: Text }

pub data Scope {
  path: List<Group> = [],                     // the rows that she has descended through
  hidden: Map<Dimension, Set<Text>> = Map(),  // the labels that she has filtered out
}

pub fn Scope.includes(self, cohort: Cohort) -> Bool {
  claim result
    == (not @hides(:campaign, cohort.origin.campaign)
      and not @hides(:country, cohort.origin.country)
      and not @hides(:week, cohort.label(:week))
      and every group in @path { cohort.label(group.dimension) == group.label })

  @path.all(group => cohort.label(group.dimension) == group.label)
    and not Dimension.all.any(dimension => @hides(dimension, cohort.label(dimension)))
}

// These are borrowed, since copying a million players takes most of a second.
pub fn Scope.members(self, cohorts: [Cohort]) -> List<read Cohort> {
  from cohorts
  claim identical(result, cohorts.filter(cohort => @includes(cohort)))

  var members = List<read Cohort>()
  for cohort in cohorts {
    if @includes(cohort) { members.push(cohort) }
  }

  members
}

pub fn Scope.hides(self, dimension: Dimension, label: Str) -> Bool {
  @hidden.get(dimension) is some(labels) and labels.has(label)
}

// The two are the same, apart from one tab of the filter.
pub spec fn Scope.differs_only_in(self, dimension: Dimension, other: Scope) -> Bool {
  @path == other.path and every tab: Dimension, label: Text {
    tab == dimension or @hides(tab, label) == other.hides(tab, label)
  }
}

pub fn Scope.toggle(edit self, dimension: Dimension, label: Str) {
  edit labels = @hidden.get_or_insert(dimension, Set())
  if labels.has(label) { _ = labels.swap_remove(label) } else { labels.add(label) }
}

pub fn Scope.within(self, take group: Group) -> Scope { Scope { ..self, path: @path + [group] } }

// The ways in which these cohorts can still be divided.
pub fn Scope.free_dimensions(self) -> List<Dimension> {
  Dimension.all.filter(dimension => not @path.any(group => group.dimension == dimension))
}

pub fn Scope.title(self) -> Text { (["All"] + @path.map(group => group.title())).join(" › ") }

fn Group.title(self) -> Text {
  if @dimension is :week { "week of {@label}" } else { @label }
}

// Returns an empty text if there's no filter.
pub fn Scope.filter_summary(self) -> Text {
  counts = Dimension.all.filter_map(dimension => {
    count = (try @hidden.get(dimension)).size
    if count == 0 { none } else { count.with_noun(dimension.name, dimension.plural) }
  })

  if counts.is_empty() { "" } else { "Hiding {counts.join(", ")}" }
}
