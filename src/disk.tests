// Puts a hole on a test's fake disk, as one that has written a list, and looks for it there.
import ./hole_folder { Hole, HoleFolder }
import ./sheet { Sheet }
import ./sheet_file

pub fn save_sheet(current: Sheet) { sheet_file.save(".", current, has_written_list: true) }

pub fn write_lists_of(current: Sheet) {
  var folder = HoleFolder.new(".", Hole { sheet: current, first_list: :recorded })
  folder.write_lists(current)
}

pub fn is_on_disk(expected: Sheet) -> Bool {
  hole_folder.load(".") == Hole { sheet: expected, first_list: :recorded }
}
