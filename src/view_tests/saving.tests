// Saving each change, and what happens if the disk fails.
import system { FakeDisk }
import ../disk { is_on_disk, save_sheet }
import ../fixtures { logged_sheet }
import ./window { Window }

with Fs, Disk, FileInfo, FileControl = FakeDisk.new()

test "whatever is pressed or clicked, the screen shows the sheet that's saved" (choices: List<u8>) {
  var window = Window.after_first_list(logged_sheet().after(:seal(1001, 1002)))
  save_sheet(window.sheet())
  _ = window.render()
  for choice in choices.first_items(40) {
    events = window.session.active_events()
    window.session.send_event(events[choice % events.size])
    _ = window.render()
  }

  expect window.is_saved()
}

test "a change that can't be saved isn't made, and can be tried again" {
  var window = Window.after_first_list(logged_sheet())
  Fs.free_bytes = 0
  expect window.press("dy").contains("Can't save")
  expect window.press("z8\r9\r\r").contains("Can't save") and window.sheet() == logged_sheet()
  Fs.free_bytes = 1 << 20
  expect window.press("\r\r\r").contains("zone 8.00 9.00") and window.is_saved()
}

test "a seal that can't be saved isn't shown" {
  var window = Window.after_first_list(logged_sheet())
  Fs.free_bytes = 0
  screen = window.press("2s")
  expect screen.contains("Can't save") and screen.contains("0 of 8 sealed")
}

test "wherever the disk fails in a save, the screen and the file agree about the change" {
  before = logged_sheet().after(:seal(1001, 1001))
  save_sheet(before)
  var window = Window.after_first_list(before)
  _ = window.press("2o")
  Disk.failing_changes = [each(0..10)]
  was_refused = window.press("y").contains("Can't save")
  expect window.sheet() == if was_refused { before } else { logged_sheet() }
  expect window.is_saved()
  Disk.restart(each(0..4))
  expect window.is_saved()
}

test "if the disk keeps failing, the screen warns of a refused change that's in the file" {
  before = logged_sheet().after(:seal(1001, 1001))
  save_sheet(before)
  var window = Window.after_first_list(before)
  _ = window.press("2o")
  Disk.syncs_before_failure = each(0, 1)
  screen = window.press("y")
  expect screen.contains("Can't save") and window.sheet() == before
  expect screen.contains("The change may be") != is_on_disk(before)
}
