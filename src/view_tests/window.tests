// A window for the tests in this folder, which runs the view with no terminal, on a fake disk.
import io
import extra/term_ui as ui
import extra/tui
import ../app { App }
import ../fixtures { basalt_hole }
import ../hole_folder { Hole }
import ../sheet { Sheet }
import ../view

pub const down = "\x1b[B"
pub const up = "\x1b[A"
pub const left = "\x1b[D"
pub const right = "\x1b[C"
pub const first_row = "\x1b[H"
pub const last_row = "\x1b[F"
pub const shift_tab = "\x1b[Z"
pub const delete = "\x1b[3~"
pub const escape = "\x1b"
pub const clear_field = "\x15"
pub const ship_north = "xAssay North\r2027-01-07\r"

pub data Window { state: App, session: ui.Session }

fn Window.new(take hole: Hole, size: (Int, Int) = (80, 24)) -> Window {
  Window { state: App.new(".", hole), session: ui.Session.new(size) }
}

// Shows a hole that counts as having written a list, so any lists in the folder are its own. This
// saves and writes nothing.
pub fn Window.after_first_list(current: Sheet, size: (Int, Int) = (80, 24)) -> Window {
  Window.new(Hole { sheet: current, first_list: :recorded }, size)
}

// Shows a hole that has never written a list, so any that has rows is an earlier hole's.
pub fn Window.before_first_list(current: Sheet) -> Window {
  Window.new(Hole { sheet: current, first_list: :unwritten })
}

// Opens the hole that's saved in the folder, whose file says whether it has written a list.
pub fn Window.reopened() -> Window {
  Window.new(hole_folder.load(".") else panic("no hole is saved"))
}

// Shows page 2 of a hole with 31 bags, on a screen that's tall enough for the later ones too.
pub fn marked_after_first_list(seed: u32 = 5) -> Window {
  var window = Window.after_first_list(basalt_hole(seed), (80, 60))
  _ = window.press("z0\r25\r\r2")
  window
}

pub fn Window.render(edit self) -> tui.Frame {
  @session.render((edit provider) => with ui.View = edit provider { view.show(edit @state) })
}

// Returns the screen after these keys, with each run of spaces made one.
pub fn Window.press(edit self, keys: Str) -> Text {
  @session.send_keys(keys, uses_alt: false)
  @render().text().lines().map(line => line.words().list().join(" ")).join("\n")
}

pub fn Window.sheet(self) -> Sheet { @state.shown.sheet }

// Whether the hole would open again just as it's shown.
pub fn Window.is_saved(self) -> Bool {
  hole_folder.load(".") == Hole { sheet: @sheet(), first_list: @state.folder.first_list }
}

// Returns the table's rows after these keys. It has to be tall enough to show them all.
pub fn Window.table_rows(edit self, keys: Str) -> List<Text> {
  lines = @press(keys).lines().filter(line => line.starts_with("│"))
  rows = lines.map(line => "{line.replace("│", "").trim()}").filter(row => not row.is_empty())
  if rows[0].contains("From To Length") or rows[0].starts_with("No. Date") {
    copy rows[1..]
  } else {
    []
  }
}

pub fn folder_contents() -> List<Text> { io.list_names(".").map(name => io.read_text("./{name}")) }

// Returns a list's rows, without its headings.
pub fn rows_of(name: Str) -> List<Text> {
  io.read_text("./{name}").lines()[1..].map(row => "{row}")
}

pub fn numbers(first: Int, last: Int) -> List<Text> {
  List.filled_by(last - first + 1, at => "{first + at}")
}
