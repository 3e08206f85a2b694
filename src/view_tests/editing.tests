// Editing the log and the preferences, and answering a question.
import system { FakeDisk }
import extra/term_ui as ui
import ../disk { is_on_disk }
import ../fixtures { empty_sheet, logged_sheet }
import ./window { Window, clear_field, delete, down, escape }

with Fs, Disk, FileInfo, FileControl = FakeDisk.new()

test "a log that's typed in is planned and saved" {
  var window = Window.after_first_list(empty_sheet())
  _ = window.press("r\r3\rBasalt\rr\r3.2\rQuartz vein\rr3.2\r9\rSchist\r")
  _ = window.press("z1\r7\rPyrite\rl4.2\r5\rWashed out\r")
  expect window.sheet() == logged_sheet() and is_on_disk(logged_sheet())
  expect ui.highlighted_text(window.render()).contains("Washed out")
}

test "a mistake keeps the form open at the field to correct" {
  var window = Window.after_first_list(empty_sheet())
  expect window.press("z5\r4\r\r").contains("To has to be deeper than From.")
  expect window.press("0\r\r").contains("zone 5.00 40.00 35.00")
}

test "an overlap is explained, and Esc leaves the sheet as it was" {
  var window = Window.after_first_list(logged_sheet())
  expect window.press("z6\r8\r\r").contains("That overlaps the zone at 1.00 to 7.00 m.")
  expect not window.press(escape).contains("New zone") and window.sheet() == logged_sheet()
}

test "an entry can be edited" {
  var window = Window.after_first_list(logged_sheet())
  expect window.press("{down}\r\r{clear_field}9\r\r").contains("zone 1.00 9.00 8.00 Pyrite")
}

test "an entry is deleted only after y" {
  var window = Window.after_first_list(logged_sheet())
  expect window.press("d").contains("Delete this rock?")
  expect window.press("n").contains("rock 0.00 3.00")
  expect not window.press("dy").contains("rock 0.00 3.00")
  expect window.press("dydydydy").contains("Nothing is logged yet")
}

test "the Delete key shows the entry that it would delete" {
  var window = Window.before_first_list(empty_sheet())
  question = window.press("l2.2\r2.4\rWashed out\r{delete}")
  expect question.contains("Delete this lost core?")
  expect question.contains("2.20 to 2.40 m Washed out")
  expect window.press("y").contains("Nothing is logged yet")
}

test "new limits cut the samples again" {
  var window = Window.after_first_list(logged_sheet())
  expect window.press("p\r{clear_field}.2\r{clear_field}.5\r\r\r\r").contains("11 samples")
}

test "n and Esc answer no to each question" {
  before = logged_sheet().after(:seal(1001, 1001))
  var window = Window.after_first_list(before)
  expect window.press(each("d", "2o", "2{down}a")).contains("y yes")
  expect not window.press(each("n", escape)).contains("y yes") and window.sheet() == before
}
