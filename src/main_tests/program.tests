// Helpers for the tests in this folder, which run the real main on a simulated machine.
import extra/tui
import server/scenarios { HostProcess, becomes_true, read_file, start_command, write_file }

pub const sheet_path = "holes/DH-7/sheet.json"
pub const cutting_path = "holes/DH-7/cutting-list.csv"
pub const dispatch_path = "holes/DH-7/dispatch-list.csv"
pub const shipment_path = "holes/DH-7/shipment-1.csv"
pub const hole_paths = [sheet_path, cutting_path, dispatch_path, shipment_path]

pub fn hole_files() -> List<Text?> { hole_paths.map(path => read_file(path)) }

pub fn read_lists() -> List<Text> { hole_files()[1..].filter_map(file => file) }

// Puts a cutting list and a dispatch list in the folder, as another program might.
pub fn plant_lists(lists: [Text]) {
  for at, list in lists { write_file(hole_paths[1 + at], list) }
}

pub fn screen(process: HostProcess) -> Text {
  var pane = tui.Pane.new(80, 24, 0)
  _ = pane.push(process.terminal_output().bytes)
  pane.frame(0).text()
}

// Types the keys, and waits for the screen to show the text.
pub fn press(process: HostProcess, keys: Str, expected: Str) {
  process.type_text(keys)
  expect becomes_true(1s, () => screen(process).contains(expected))
}

pub fn open_hole() -> HostProcess {
  process = start_command("holes/DH-7/", has_terminal: true)
  press(process, "", "Hole DH-7")
  process
}

// Leaves a new hole open, with its 24 bags sealed and its lists written.
pub fn open_sealed_hole() -> HostProcess {
  process = open_hole()
  press(process, "r0\r60\rBasalt\rz0\r18\r\r2\x1b[Fay", "24 of 24 sealed")
  press(process, "w", "lists are up to date")
  process
}

// Leaves a new hole open, with its 31 bags sent and its lists written.
pub fn open_shipped_hole() -> HostProcess {
  process = open_hole()
  press(process, "r0\r60\rBasalt\rz0\r25\r\r2\x1b[FayxAssay North\r2027-01-07\r", "shipment 1")
  press(process, "w", "lists are up to date")
  process
}

pub fn quit(process: HostProcess) {
  process.type_text("q")
  expect process.wait_for_exit(1s) == 0
}

// Expects the program to exit with 1 and leave the hole's files alone. Returns what it said.
pub fn refused_start() -> Text {
  before = hole_files()
  process = start_command("holes/DH-7", has_terminal: true)
  expect process.wait_for_exit(1s) == 1 and hole_files() == before
  process.stderr() + process.terminal_output()
}
