// What every test of a screen uses, to type keys and to read back what's shown.
import extra/term_ui as ui
import extra/tui { Frame, Run, Style }
import ./app { App }
import ./dataset { Dataset }
import ./days { Age }
import ./fee { Fee, no_fee }
import ./view

pub const down = "\x1b[B"
pub const right = "\x1b[C"
pub const left = "\x1b[D"
pub const page_down = "\x1b[6~"
pub const escape = "\x1b"
pub const backspace = "\x7f"

// The program once it has loaded, with no terminal. It keeps its state from one key to the next.
pub data Screen { app: App, session: ui.Session }

pub fn Screen.new(
  take dataset: Dataset,
  width: Int = 80,
  height: Int = 24,
  age: Age = 7,
  fee: Fee = no_fee,
) -> Screen {
  Screen { app: App.new(dataset, age, fee), session: ui.Session.new((width, height)) }
}

pub fn Screen.frame(edit self) -> Frame {
  @session.render((edit provider) => with ui.View = edit provider { view.show(edit @app) })
}

pub fn Screen.frame_after(edit self, keys: Str) -> Frame {
  @session.send_keys(keys, uses_alt: false)
  @frame()
}

// Types the keys, and returns the lines with single spaces between words.
pub fn Screen.after(edit self, keys: Str) -> List<Text> {
  @frame_after(keys).text().lines().map(line => single_spaced(line))
}

pub fn single_spaced(text: Str) -> Text { text.words().list().join(" ") }

// `lines` has some or all of a frame's `runs()`.
pub fn styled_words(lines: [List<Run>], is_wanted: fn(Style) -> Bool) -> Text {
  runs = lines.flat_map(line => line.filter(run => is_wanted(run.style)))
  single_spaced(runs.map(run => run.text).join(" "))
}

pub fn green_words(lines: [List<Run>]) -> Text {
  styled_words(lines, style => style.color is :green)
}
