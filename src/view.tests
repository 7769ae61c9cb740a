import ./helpers

// Returns the lines on the screen after these keys are typed, with single spaces between words.
fn screen_after(keys: Str) -> List<Text> {
  var app = App.new(helpers.example(), 7), session = ui.Session.new((80, 24))
  session.send_keys(keys, uses_alt: false)
  frame = session.render((edit provider) => with ui.View = edit provider { show(edit app) })
  frame.text().lines().map(line => line.words().list().join(" "))
}

test "each campaign has a row, below their total" {
  expect screen_after("")[..6] == [
    "Day 7 after installing Data through 2026-12-15",
    "Campaign Players Returned Return Cost Revenue Payback Too new",
    "Total 6 4 66.7% 14.50 13.95 96.2% 2",
    "(organic) 1 1 100.0% 0.00 0.99 – 0",
    "Search 1 0 0.0% 2.50 4.99 199.6% 1",
    "Video 4 3 75.0% 12.00 7.97 66.4% 1",
  ]
}

test "a younger age counts more players, and one that nobody has reached has no rate" {
  expect screen_after("[[").has("Total 8 5 62.5% 21.00 9.97 47.5% 0")
  expect screen_after("]]").has("Total 0 0 – 0.00 0.00 – 8")
}

test "the age moves by a day, or to the next usual one, and stops at the ends" {
  for (keys, age) in [("+=", 9), ("-", 6), ("+]", 14), ("+[", 7), ("[[[[-", 0), ("]]]]]]]", 365)] {
    expect screen_after(keys)[0].starts_with("Day {age} ")
  }
}
