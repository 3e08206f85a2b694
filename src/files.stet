// A hole's folder, which holds its sheet and the two lists.
import io
import json
import ./lists
import ./sheet { Record, Sheet }

pub const sheet_name = "sheet.json"
pub const cutting_name = "cutting-list.csv"
pub const dispatch_name = "dispatch-list.csv"

// Returns none if the folder has no sheet yet.
pub fn load(folder: Path) -> Sheet? {
  saved = io.read("{folder}/{sheet_name}") catch io.Error { reason: :missing, .. } { return none }
  Sheet.new(json.decode_saved<Record>(saved))
}

pub fn save(folder: Path, current: Sheet) {
  io.save("{folder}/{sheet_name}", json.pretty(json.encode(current.record)) + "\n")
}

pub fn write_lists(folder: Path, current: Sheet) {
  io.save("{folder}/{cutting_name}", lists.cutting_list(current))
  io.save("{folder}/{dispatch_name}", lists.dispatch_list(current))
}

// A list that can't be read has to be written again, whatever the reason is.
fn holds(path: Path, expected: Str) -> Bool {
  contents = io.read(path) catch _ { return false }
  contents == expected.bytes
}

pub fn has_current_lists(folder: Path, current: Sheet) -> Bool {
  holds("{folder}/{cutting_name}", lists.cutting_list(current))
    and holds("{folder}/{dispatch_name}", lists.dispatch_list(current))
}
