// Days, ages, and the rule for who is old enough to count.
import time

// Days are counted from 1970-01-01, so that they can be subtracted.
pub type Day = time.DayNumber

// Whole days since installing, with the install day as 0. The limit is the calendar's own length.
pub const max_age = 3_652_424
pub type Age = Int where 0 <= it <= max_age

pub const usual_ages: [Age] = [0, 1, 3, 7, 14, 30, 60, 90, 180, 365]

// The age at which players are compared, and the last day that the data covers in full.
pub data Cutoff { age: Age, last_day: Day }

pub fn Cutoff.is_reached(self, installed: Day) -> Bool { installed + @age <= @last_day }

// The day that the data has to cover before a player counts.
pub fn Cutoff.day_reached_text(self, installed: Day) -> Text {
  if Day.of(installed + @age) is some(day) { date_text(day) } else { "after 9999" }
}

// A week is named by its Monday.
pub fn week_text(day: Day) -> Text { "{time.Date.from_day_number(day).monday()}" }

pub fn date_text(day: Day) -> Text { "{time.Date.from_day_number(day)}" }

test "a player has reached an age once the data covers that whole day" {
  cutoff = Cutoff { age: 7, last_day: 107 }
  expect cutoff.is_reached(100) and not cutoff.is_reached(101)
}

test "a week runs from Monday to Sunday, even across a new year" {
  expect [-4, -3, 3, 4].map(day => week_text(day))
    == ["1969-12-22", "1969-12-29", "1969-12-29", "1970-01-05"]
}

test "every day is in a week" (day: Day) { expect week_text(day) <= date_text(day) }

expect Cutoff { age: max_age, last_day: 0 }.day_reached_text(0) == "after 9999"
