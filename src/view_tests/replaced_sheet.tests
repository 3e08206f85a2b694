// A sheet.json that another program replaces while the hole is open.
import io
import system { FakeDisk }
import ../disk { is_on_disk, save_sheet }
import ../fixtures { empty_sheet, logged_sheet }
import ../hole_folder
import ./window { Window, escape, folder_contents, up }

with Fs, Disk, FileInfo, FileControl = FakeDisk.new()

test "an edit keeps the bags that are sealed in a sheet that was copied into the folder" {
  save_sheet(logged_sheet())
  var window = Window.after_first_list(logged_sheet())
  from_the_shed = logged_sheet().after(:seal(1001, 1003))
  save_sheet(from_the_shed)
  screen = window.press("z0\r1\r\r")
  expect is_on_disk(from_the_shed)
  expect screen.contains("sheet.json has changed")
}

// These windows take no lock, like two on different machines that share a folder.
test "a window writes to the folder only while it shows the sheet that's there" (
  turns: List<(Bool, u8)>,
) {
  actions = ["2s", "2ay", "2{up}oy", "1dy", "z8\r9\r\r", "1e\r\rx\r", "px\r\r\r\r\r\r", "w"]
  save_sheet(logged_sheet())
  var windows = [Window.after_first_list(logged_sheet()), Window.after_first_list(logged_sheet())]
  for (is_first, choice) in turns.first_items(12) {
    edit window = windows[if is_first { 0 } else { 1 }]
    saved = hole_folder.load(".") else panic("it was saved")
    before = folder_contents()
    is_behind = window.sheet() != saved.sheet
    screen = window.press(actions[choice % actions.size])
    _ = window.press(escape)
    if is_behind {
      expect folder_contents() == before
      window = Window.reopened()
    } else {
      expect window.is_saved() and not screen.contains("Can't")
    }
  }
}

test "a sheet that's damaged while the hole is open is left alone until it's moved away" {
  var window = Window.after_first_list(logged_sheet())
  io.save("sheet.json", "half an edit")
  expect window.press(each("2s", "2w")).contains("sheet.json is damaged")
  expect folder_contents() == ["half an edit"]
  io.remove("sheet.json")
  expect window.press("s").contains("Sealed 1001.") and window.is_saved()
}

fn says_newer_version(screen: Str) -> Bool {
  screen.contains("a newer version may have saved")
    and screen.contains("Quit")
    and not screen.contains("damaged")
    and not screen.lower_ascii().contains("move")
}

test "a newer version's sheet that arrives while the hole is open isn't called damaged" {
  var window = Window.before_first_list(empty_sheet())
  _ = window.press("z0\r1\r\r")
  newer = io.read_text("sheet.json").replace(`"hole"`, `"extra": 1, "hole"`)
  io.save("sheet.json", newer)
  expect says_newer_version(window.press(each("w", "r0\r9\rBasalt\r")))
  expect folder_contents() == [newer] and window.sheet().record.log.rocks.entries == []
}
