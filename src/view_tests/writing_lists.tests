// Writing the lists, and saying whether they're up to date.
import io
import system { FakeDisk }
import ../disk { write_lists_of }
import ../fixtures { empty_sheet, logged_sheet }
import ../list_files
import ../lists
import ./window { Window, down, folder_contents, last_row, up }

with Fs, Disk, FileInfo, FileControl = FakeDisk.new()

test "only w writes the lists" {
  var window = Window.after_first_list(logged_sheet())
  expect window.press("z8\r9\r\rdyp\r\r\r\r\r\r2ssay{up}oy").contains("2 of 8 sealed")
  expect io.list_names(".") == ["sheet.json"]
}

test "the screen says when the lists need writing" {
  var window = Window.after_first_list(logged_sheet())
  expect window.press("").contains("lists need writing")
  expect window.press("w")
    .contains("cutting-list.csv (8 bags) and dispatch-list.csv (the 0 sealed)")
  expect window.press("2").contains("lists are up to date")
  expect window.press("s").contains("lists need writing")
  Fs.free_bytes = 0
  screen = window.press("w")
  expect screen.contains("Can't write the lists") and screen.contains("lists need writing")
}

test "after any kind of change, the lists need writing" {
  var window = Window.after_first_list(logged_sheet().after(:seal(1001, 1001)))
  expect window.press("w").contains("lists are up to date")
  keys = each("z8\r9\r\r", "e\r\r, altered\r", "dy", "pa\r\r\r\r\r\r", "2{down}s", "2oy")
  expect window.press(keys).contains("lists need writing")
}

test "a form that's saved with nothing altered leaves the lists up to date" {
  var window = Window.before_first_list(empty_sheet())
  _ = window.press("z0\r17\r\r2{last_row}ayw")
  for (keys, title, field_count) in [("p", "Preferences", 6), ("1e", "Edit zone", 3)] {
    expect window.press(keys).contains(title)
    screen = window.press("\r".repeat(field_count))
    expect screen.contains("lists are up to date") and not screen.contains(title)
  }
}

test "lists that were written for a log that's since been deleted need writing" {
  var window = Window.after_first_list(empty_sheet())
  expect not window.press("").contains("lists")
  expect window.press("z0\r2\r\rw").contains("lists are up to date")
  expect window.press("dy").contains("lists need writing")
  var reopened = Window.after_first_list(window.sheet())
  expect reopened.press("").contains("lists need writing")
}

test "on opening, the lists are up to date only if both are just as they'd be written" {
  current = logged_sheet().after(:seal(1001, 1002))
  write_lists_of(current)
  var before = Window.after_first_list(current)
  expect before.press("").contains("lists are up to date")

  path: Path = "./{each(list_files.cutting_name, list_files.dispatch_name)}"
  written = io.read_text(path)
  match each("removed", "cut short", "added to", "altered") {
    "removed" => io.remove(path)
    "cut short" => io.save(path, written.first_bytes(written.size - 6))
    "added to" => io.save(path, written + "1003\r\n")
    else => io.save(path, written.replace("1002", "1003"))
  }

  var after = Window.after_first_list(current)
  expect after.press("").contains("lists need writing")
}

test "wherever the disk fails in w, the lists are written or the screen says that they aren't" {
  write_lists_of(logged_sheet())
  var window = Window.after_first_list(logged_sheet())
  _ = window.press("2s")
  Disk.failing_changes = [each(0..16)]
  screen = window.press("w")
  if screen.contains("Can't write the lists") {
    expect screen.contains("lists need writing")
  } else {
    expect screen.contains("lists are up to date")
    expect io.read_text("cutting-list.csv") == lists.cutting_list(window.sheet())
    expect io.read_text("dispatch-list.csv") == "Sample\r\n1001\r\n"
  }
}

test "if w can't save a missing sheet, it writes neither list, and says why" {
  var window = Window.after_first_list(logged_sheet())
  _ = window.press("w2s")
  io.remove("sheet.json")
  before = folder_contents()
  Disk.failing_changes = [0]
  screen = window.press("w")
  expect screen.contains(`Can't write the lists: "./sheet.json": `)
  expect screen.contains("lists need writing") and folder_contents() == before
}
