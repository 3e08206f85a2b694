// A Session runs the view with no terminal.
import system { FakeDisk }
import ./fixtures { empty_sheet, logged_sheet }
import ./sheet { Sheet }

with Fs, Disk, FileInfo, FileControl = FakeDisk.new()

const down = "\x1b[B"
const left = "\x1b[D"

type Window { state: App, session: ui.Session }

fn Window.new(current: Sheet, size: (Int, Int) = (80, 24)) -> Window {
  Window { state: App.new(".", current), session: ui.Session.new(size) }
}

fn Window.render(edit self) -> tui.Frame {
  @session.render((edit provider) => with ui.View = edit provider { show(edit @state) })
}

// Returns the screen after these keys, with each run of spaces made one.
fn Window.press(edit self, keys: Str) -> Text {
  @session.send_keys(keys, uses_alt: false)
  @render().text().lines().map(line => line.words().list().join(" ")).join("\n")
}

test "an empty sheet says how to begin" {
  var window = Window.new(empty_sheet())
  expect window.press("").contains("Press r to log a rock")
}

test "each page lists its rows" {
  var window = Window.new(logged_sheet())
  expect window.press("").contains("5 samples · 3 checks · 0 of 8 sealed")
  expect window.press("").contains("lost core 4.20 5.00 0.80 Washed out")
  expect window.press("\t").contains("1006 open duplicate of 1003 3.20 4.20 1.00 Schist")
  expect window.press("3").contains("too short to sample 3.00 3.20 0.20 Quartz vein")
  expect window.press(left).contains("1005 open blank")
}

test "each page keeps its selection" {
  var window = Window.new(logged_sheet())
  _ = window.press("2{down}{down}1{down}2")
  expect ui.highlighted_text(window.render()).contains("1003")
}

test "a screen of any size can be drawn" (columns: u8, rows: u8) {
  var window = Window.new(logged_sheet(), (Int(columns), Int(rows)))
  for keys in ["1", "2", "3"] { _ = window.press(keys) }
}
