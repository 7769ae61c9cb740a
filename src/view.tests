import ./helpers

// Returns the lines on the screen after these keys are typed, with single spaces between words.
fn screen_after(keys: Str) -> List<Text> {
  var app = App.new(helpers.example_history()), session = ui.Session.new((80, 24))
  session.send_keys(keys, uses_alt: false)
  frame = session.render((edit provider) => with ui.View = edit provider { show(edit app) })
  frame.text().lines().map(line => line.words().list().join(" "))
}

test "each campaign has a row" {
  expect screen_after("")[..4] == ["Campaign Players", "(organic) 1", "Search 2", "Video 5"]
}
