// Sealing bags, and reopening them.
import io
import system { FakeDisk }
import ../fixtures { empty_sheet, logged_sheet }
import ../hole_folder
import ../sheet { Sheet }
import ./window { Window, down, escape, first_row, last_row, up }

with Fs, Disk, FileInfo, FileControl = FakeDisk.new()

test "s seals a bag and moves to the next" {
  var window = Window.after_first_list(logged_sheet())
  screen = window.press("2ss")
  expect screen.contains("1002 sealed core") and screen.contains("1003 open core")
  expect window.press("{down}{down}{down}s").contains("Sealed 1003 and 1006.")
  expect hole_folder.load(".")?.sheet.record.sealed.size == 4
}

test "s passes over a sealed bag, stops at the last, and changes nothing" {
  var window = Window.before_first_list(empty_sheet())
  _ = window.press("z0\r17\r\r2{last_row}ayw")
  saved = io.read_text("sheet.json")
  for (move, number) in [(first_row, 1001), ("", 1002), (last_row, 1020), ("", 1020)] {
    screen = window.press("{move}s")
    expect screen.contains("Bag {number} is already sealed.")
    expect screen.contains("lists are up to date") and io.read_text("sheet.json") == saved
  }
}

test "a seals every bag down to the selected one, after y" {
  var window = Window.after_first_list(logged_sheet())
  expect window.press("2{down}{down}a").contains("Seal 3 bags?")
  expect window.press("y").contains("3 of 8 sealed")
  expect window.press("a").contains("already sealed")
}

test "a starts from the first bag, whatever its number is" {
  var record = logged_sheet().record
  record.numbering.first = 1
  var window = Window.after_first_list(Sheet.new(record))
  expect window.press("2{down.repeat(7)}a").contains("The first is 1, and the last is 8.")
  expect window.press("y").contains("8 of 8 sealed")
}

test "an edit inside a sealed sample names the bag, and is accepted once that's reopened" {
  var window = Window.after_first_list(logged_sheet())
  lose_core = "l1.5\r1.6\r\r"
  expect window.press("2s{lose_core}").contains("Sealed bag 1001, 1.00 to 2.00 m, would include")
  expect window.press("{escape}o").contains("Bag 1002 isn't sealed.")
  expect window.press("{up}o").contains("Reopen 1001?")
  expect window.press("y{lose_core}").contains("lost core 1.50 1.60")
}

test "reopening a sample asks about its duplicate too" {
  var window = Window.after_first_list(logged_sheet().after(:seal(1001, 1008)))
  expect window.press("2{down}{down}o").contains("Reopen 1003 and 1006?")
  expect window.press("y").contains("6 of 8 sealed")
}
