// A Session runs the view with no terminal.
import file_details
import io
import system { FakeDisk }
import ./files
import ./fixtures { empty_sheet, logged_sheet }
import ./lists
import ./view_tests/window { Window, down, escape, folder_contents, up }

with Fs, Disk, FileInfo, FileControl = FakeDisk.new()

test "a change that can't be saved isn't made, and can be tried again" {
  var window = Window.after_first_list(logged_sheet())
  Fs.free_bytes = 0
  expect window.press("dy").contains("Can't save")
  expect window.press("z8\r9\r\r").contains("Can't save") and window.sheet() == logged_sheet()
  Fs.free_bytes = 1 << 20
  expect window.press("\r\r\r").contains("zone 8.00 9.00") and files.load(".") == window.sheet()
}

test "a seal that can't be saved isn't shown" {
  var window = Window.after_first_list(logged_sheet())
  Fs.free_bytes = 0
  screen = window.press("2s")
  expect screen.contains("Can't save") and screen.contains("0 of 8 sealed")
}

test "whatever is pressed or clicked, the screen shows the sheet that's saved" (choices: List<u8>) {
  var window = Window.after_first_list(logged_sheet().after(:seal(1001, 1002)))
  files.save(".", window.sheet())
  _ = window.render()
  for choice in choices.first_items(40) {
    events = window.session.active_events()
    window.session.send_event(events[choice % events.size])
    _ = window.render()
  }

  expect files.load(".") == window.sheet()
}

test "the screen says when the lists need writing" {
  var window = Window.after_first_list(logged_sheet())
  expect window.press("").contains("lists need writing")
  expect window.press("w")
    .contains("cutting-list.csv (8 bags) and dispatch-list.csv (the 0 sealed)")
  expect window.press("2").contains("lists are up to date")
  expect window.press("s").contains("lists need writing")
  Fs.free_bytes = 0
  screen = window.press("w")
  expect screen.contains("Can't write the lists") and screen.contains("lists need writing")
}

test "on opening, the lists are up to date only if both are just as they'd be written" {
  current = logged_sheet().after(:seal(1001, 1002))
  files.write_lists(".", current)
  var before = Window.after_first_list(current)
  expect before.press("").contains("lists are up to date")

  path: Path = "./{each(files.cutting_name, files.dispatch_name)}"
  written = io.read_text(path)
  match each("removed", "cut short", "added to", "altered") {
    "removed" => io.remove(path)
    "cut short" => io.save(path, written.first_bytes(written.size - 6))
    "added to" => io.save(path, written + "1003\r\n")
    else => io.save(path, written.replace("1002", "1003"))
  }

  var after = Window.after_first_list(current)
  expect after.press("").contains("lists need writing")
}

test "lists that were written for a log that's since been deleted need writing" {
  var window = Window.after_first_list(empty_sheet())
  expect not window.press("").contains("lists")
  expect window.press("z0\r2\r\rw").contains("lists are up to date")
  expect window.press("dy").contains("lists need writing")
  var reopened = Window.after_first_list(window.sheet())
  expect reopened.press("").contains("lists need writing")
}

test "wherever the disk fails in w, the lists are written or the screen says that they aren't" {
  files.write_lists(".", logged_sheet())
  var window = Window.after_first_list(logged_sheet())
  _ = window.press("2s")
  Disk.failing_changes = [each(0..16)]
  screen = window.press("w")
  if screen.contains("Can't write the lists") {
    expect screen.contains("lists need writing")
  } else {
    expect screen.contains("lists are up to date")
    expect io.read_text("cutting-list.csv") == lists.cutting_list(window.sheet())
    expect io.read_text("dispatch-list.csv") == "Sample\r\n1001\r\n"
  }
}

test "if w can't save a missing sheet, it writes neither list, and says why" {
  var window = Window.after_first_list(logged_sheet())
  _ = window.press("w2s")
  io.remove("sheet.json")
  before = folder_contents()
  Disk.failing_changes = [0]
  screen = window.press("w")
  expect screen.contains(`Can't write the lists: "./sheet.json": `)
  expect screen.contains("lists need writing") and folder_contents() == before
}

test "after any kind of change, the lists need writing" {
  var window = Window.after_first_list(logged_sheet().after(:seal(1001, 1001)))
  expect window.press("w").contains("lists are up to date")
  keys = each("z8\r9\r\r", "e\r\r, altered\r", "dy", "pa\r\r\r\r\r\r", "2{down}s", "2oy")
  expect window.press(keys).contains("lists need writing")
}

test "wherever the disk fails in a save, the screen and the file agree about the change" {
  before = logged_sheet().after(:seal(1001, 1001))
  files.save(".", before)
  var window = Window.after_first_list(before)
  _ = window.press("2o")
  Disk.failing_changes = [each(0..10)]
  was_refused = window.press("y").contains("Can't save")
  expect window.sheet() == if was_refused { before } else { logged_sheet() }
  expect files.load(".") == window.sheet()
  Disk.restart(each(0..4))
  expect files.load(".") == window.sheet()
}

test "if the disk keeps failing, the screen warns of a refused change that's in the file" {
  before = logged_sheet().after(:seal(1001, 1001))
  files.save(".", before)
  var window = Window.after_first_list(before)
  _ = window.press("2o")
  Disk.syncs_before_failure = each(0, 1)
  screen = window.press("y")
  expect screen.contains("Can't save") and window.sheet() == before
  expect screen.contains("The change may be") == (files.load(".") != before)
}

test "only w writes the lists" {
  var window = Window.after_first_list(logged_sheet())
  expect window.press("z8\r9\r\rdyp\r\r\r\r\r\r2ssay{up}oy").contains("2 of 8 sealed")
  expect io.list_names(".") == ["sheet.json"]
}

test "an edit keeps the bags that are sealed in a sheet that was copied into the folder" {
  files.save(".", logged_sheet())
  var window = Window.after_first_list(logged_sheet())
  from_the_shed = logged_sheet().after(:seal(1001, 1003))
  files.save(".", from_the_shed)
  screen = window.press("z0\r1\r\r")
  expect files.load(".") == from_the_shed
  expect screen.contains("sheet.json has changed")
}

// These windows take no lock, like two on different machines that share a folder.
test "a window writes to the folder only while it shows the sheet that's there" (
  turns: List<(Bool, u8)>,
) {
  actions = ["2s", "2ay", "2{up}oy", "1dy", "z8\r9\r\r", "1e\r\rx\r", "px\r\r\r\r\r\r", "w"]
  files.save(".", logged_sheet())
  var windows = [Window.after_first_list(logged_sheet()), Window.after_first_list(logged_sheet())]
  for (is_first, choice) in turns.first_items(12) {
    edit window = windows[if is_first { 0 } else { 1 }]
    saved = files.load(".") else panic("it was saved")
    before = folder_contents()
    is_behind = window.sheet() != saved
    screen = window.press(actions[choice % actions.size])
    _ = window.press(escape)
    if is_behind {
      expect folder_contents() == before
      window = Window.reopened()
    } else {
      expect files.load(".") == window.sheet() and not screen.contains("Can't")
    }
  }
}

test "a sheet that's damaged while the hole is open is left alone until it's moved away" {
  var window = Window.after_first_list(logged_sheet())
  io.save("sheet.json", "half an edit")
  expect window.press(each("2s", "2w")).contains("sheet.json is damaged")
  expect folder_contents() == ["half an edit"]
  io.remove("sheet.json")
  expect window.press("s").contains("Sealed 1001.") and files.load(".") == window.sheet()
}

test "a new hole isn't saved beside lists that have come since it was opened" {
  var window = Window.before_first_list(empty_sheet())
  io.save("dispatch-list.csv", "Sample\r\n7001\r\n")
  expect window.press(each("z0\r2\r\r", "w")).contains("an earlier hole's lists")
  expect folder_contents() == ["Sample\r\n7001\r\n"]
}

test "a new hole's first w waits until an earlier hole's lists are moved away" {
  var window = Window.before_first_list(empty_sheet())
  _ = window.press("z0\r2\r\r")
  io.save("dispatch-list.csv", "Sample\r\n7001\r\n")
  before = folder_contents()
  expect window.press("ww").contains("an earlier hole's lists") and folder_contents() == before
  io.remove("dispatch-list.csv")
  expect window.press("w").contains("lists are up to date")
}

test "a new hole is told to open the folder again if lists have come with their sheet" {
  var window = Window.before_first_list(empty_sheet())
  files.write_lists(".", logged_sheet())
  expect window.press(each("z0\r2\r\r", "w")).contains("sheet.json has changed")
}

test "a new hole's first w can be tried again, wherever the disk failed" {
  var window = Window.before_first_list(empty_sheet())
  _ = window.press("z0\r2\r\r")
  Disk.failing_changes = [each(0..32)]
  _ = window.press("w")
  Disk.failing_changes = []
  expect window.press("2sw").contains("lists are up to date")
  expect files.load(".")?.record.has_written_list == true
}

test "wherever the power fails in a first w, the sheet claims no list that it hasn't written" {
  var window = Window.before_first_list(empty_sheet())
  _ = window.press("z0\r2\r\r2s")
  Disk.power_loss_after = each(0..32)
  _ = window.press("w")
  Disk.restart(each(0..4))
  saved = files.load(".") else panic("it was saved")
  if saved.record.has_written_list {
    expect io.read_text("cutting-list.csv") == lists.cutting_list(saved)
  } else {
    expect not io.exists("dispatch-list.csv")
  }
}

test "a first w that wrote only the cutting list counts, even after the hole is opened again" {
  var window = Window.before_first_list(empty_sheet())
  _ = window.press("z0\r2\r\r")
  io.save("theirs.csv", "Sample\r\n")
  file_details.make_symlink("theirs.csv", "dispatch-list.csv")
  expect window.press("w").contains("Can't write the lists") and io.exists("cutting-list.csv")
  io.remove("dispatch-list.csv")
  var again = Window.reopened()
  expect again.press("2sw").contains("lists are up to date")
}

type Mishap = nothing | damaged_sheet | other_sheet | full_disk | failing_call(Int)

// Presses w while something goes wrong, and then puts that right.
fn Window.write_despite(edit self, mishap: Mishap) {
  own_sheet = Fs.files.get("sheet.json").map(saved => copy saved)
  match mishap {
    :nothing => return
    :damaged_sheet => io.save("sheet.json", "half an edit")
    :other_sheet => files.save(".", logged_sheet())
    :full_disk => Fs.free_bytes = 0
    :failing_call(after) => Disk.failing_calls = [after]
  }

  _ = @press("w")
  (Fs.free_bytes, Disk.failing_calls) = (1 << 20, [])
  if mishap is :damaged_sheet | :other_sheet {
    if own_sheet is some(saved) { io.save("sheet.json", saved) } else { io.remove("sheet.json") }
  }
}

test "whatever stopped its w, a hole that has written no list replaces none that has rows" {
  var window = Window.before_first_list(empty_sheet())
  _ = window.press(each("", "z0\r2\r\r"))
  window.write_despite(
    each(
      [:nothing, :damaged_sheet, :other_sheet, :full_disk]
        + List.filled_by(60, at => Mishap.failing_call(at))
    )
  )
  if io.list_names(".").any(name => name.ends_with(".csv")) { return }

  if each(true, false) and files.load(".") is not none { window = Window.reopened() }
  path: Path = "./{each(files.cutting_name, files.dispatch_name, "shipment-1.csv")}"
  io.save(path, "Sample\r\n7001\r\n")
  _ = window.press("z5\r6\r\r")
  _ = window.press(escape)
  before = folder_contents()
  expect window.press("w").contains("an earlier hole's lists") and folder_contents() == before
}

fn says_newer_version(screen: Str) -> Bool {
  screen.contains("a newer version may have saved")
    and screen.contains("Quit")
    and not screen.contains("damaged")
    and not screen.lower_ascii().contains("move")
}

test "a newer version's sheet that arrives while the hole is open isn't called damaged" {
  var window = Window.before_first_list(empty_sheet())
  _ = window.press("z0\r1\r\r")
  newer = io.read_text("sheet.json").replace(`"hole"`, `"extra": 1, "hole"`)
  io.save("sheet.json", newer)
  expect says_newer_version(window.press(each("w", "r0\r9\rBasalt\r")))
  expect folder_contents() == [newer] and window.sheet().record.log.rocks.entries == []
}
