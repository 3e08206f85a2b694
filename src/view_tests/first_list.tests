// A hole's first list, and the earlier hole's lists that it has to leave alone until then.
import file_details
import io
import system { FakeDisk }
import ../disk { save_sheet, write_lists_of }
import ../fixtures { empty_sheet, logged_sheet }
import ../hole_folder
import ../list_files
import ../lists
import ./window { Window, escape, folder_contents }

with Fs, Disk, FileInfo, FileControl = FakeDisk.new()

fn is_first_list_recorded() -> Bool {
  io.read_text("sheet.json").contains(`"has_written_list": true`)
}

// Shows a hole whose first w wrote the cutting list, and then couldn't save that it had.
fn window_with_unrecorded_list() -> Window {
  for failing in 0..32 {
    for name in io.list_names(".") { io.remove("./{name}") }

    var window = Window.before_first_list(empty_sheet())
    _ = window.press("z0\r2\r\r")
    Disk.failing_changes = [failing]
    screen = window.press("w")
    Disk.failing_changes = []
    if screen.contains(`Can't write the lists: Can't save: "./sheet.json": `) { return window }
  }

  panic("that save never failed")
}

test "a new hole isn't saved beside lists that have come since it was opened" {
  var window = Window.before_first_list(empty_sheet())
  io.save("dispatch-list.csv", "Sample\r\n7001\r\n")
  expect window.press(each("z0\r2\r\r", "w")).contains("an earlier hole's lists")
  expect folder_contents() == ["Sample\r\n7001\r\n"]
}

test "a new hole's first w waits until an earlier hole's lists are moved away" {
  var window = Window.before_first_list(empty_sheet())
  _ = window.press("z0\r2\r\r")
  io.save("dispatch-list.csv", "Sample\r\n7001\r\n")
  before = folder_contents()
  expect window.press("ww").contains("an earlier hole's lists") and folder_contents() == before
  io.remove("dispatch-list.csv")
  expect window.press("w").contains("lists are up to date")
}

test "a new hole is told to open the folder again if lists have come with their sheet" {
  var window = Window.before_first_list(empty_sheet())
  write_lists_of(logged_sheet())
  expect window.press(each("z0\r2\r\r", "w")).contains("sheet.json has changed")
}

test "a new hole's first w can be tried again, wherever the disk failed" {
  var window = Window.before_first_list(empty_sheet())
  _ = window.press("z0\r2\r\r")
  Disk.failing_changes = [each(0..32)]
  _ = window.press("w")
  Disk.failing_changes = []
  expect window.press("2sw").contains("lists are up to date")
  expect hole_folder.load(".")?.first_list == :recorded
}

test "wherever the power fails in a first w, the sheet claims no list that it hasn't written" {
  var window = Window.before_first_list(empty_sheet())
  _ = window.press("z0\r2\r\r2s")
  Disk.power_loss_after = each(0..32)
  _ = window.press("w")
  Disk.restart(each(0..4))
  saved = hole_folder.load(".") else panic("it was saved")
  if saved.first_list is :recorded {
    expect io.read_text("cutting-list.csv") == lists.cutting_list(saved.sheet)
  } else {
    expect not io.exists("dispatch-list.csv")
  }
}

test "a first w that wrote only the cutting list counts, even after the hole is opened again" {
  var window = Window.before_first_list(empty_sheet())
  _ = window.press("z0\r2\r\r")
  io.save("theirs.csv", "Sample\r\n")
  file_details.make_symlink("theirs.csv", "dispatch-list.csv")
  expect window.press("w").contains("Can't write the lists") and io.exists("cutting-list.csv")
  io.remove("dispatch-list.csv")
  var again = Window.reopened()
  expect again.press("2sw").contains("lists are up to date")
}

test "wherever the disk failed, a first w that succeeds has lists that outlast a power cut" {
  var window = Window.before_first_list(empty_sheet())
  _ = window.press("z0\r2\r\r")
  Disk.failing_changes = [each(0..32)]
  if window.press("w").contains("Can't write the lists") { return }

  Disk.restart(each(0..4))
  var again = Window.reopened()
  expect again.press("").contains("lists are up to date") and is_first_list_recorded()
}

test "if a first w can't save that it wrote a list, the next w does, and a change doesn't" {
  var window = window_with_unrecorded_list()
  expect io.list_names(".") == ["cutting-list.csv", "sheet.json"]
  if each(true, false) { io.remove("sheet.json") }
  expect window.press("2s").contains("Sealed") and not is_first_list_recorded()
  expect window.press("w").contains("lists are up to date") and is_first_list_recorded()
  expect io.read_text("cutting-list.csv") == lists.cutting_list(window.sheet())
}

test "a first list that wasn't recorded is an earlier hole's to the next window" {
  _ = window_with_unrecorded_list()
  var again = Window.reopened()
  expect again.press("w").contains("an earlier hole's lists")
}

test "a first list isn't recorded over a sheet that has been copied into the folder" {
  var window = window_with_unrecorded_list()
  io.save("sheet.json", io.read_text("sheet.json").replace("DH-7", "DH-8"))
  before = folder_contents()
  expect window.press("w").contains("Can't write the lists: Can't save: sheet.json has changed.")
  expect folder_contents() == before
}

test "a sheet that's restored from before the first w has changed, even if nothing else has" {
  var window = Window.before_first_list(empty_sheet())
  _ = window.press("z0\r2\r\r")
  older = io.read_text("sheet.json")
  _ = window.press("w")
  io.save("sheet.json", older)
  expect window.press(each("w", "2s")).contains("sheet.json has changed")
}

type Mishap = nothing | damaged_sheet | other_sheet | full_disk | failing_call(Int)

// Presses w while something goes wrong, and then puts that right.
fn Window.write_despite(edit self, mishap: Mishap) {
  own_sheet = Fs.files.get("sheet.json").map(saved => copy saved)
  match mishap {
    :nothing => return
    :damaged_sheet => io.save("sheet.json", "half an edit")
    :other_sheet => save_sheet(logged_sheet())
    :full_disk => Fs.free_bytes = 0
    :failing_call(after) => Disk.failing_calls = [after]
  }

  _ = @press("w")
  (Fs.free_bytes, Disk.failing_calls) = (1 << 20, [])
  if mishap is :damaged_sheet | :other_sheet {
    if own_sheet is some(saved) { io.save("sheet.json", saved) } else { io.remove("sheet.json") }
  }
}

test "whatever stopped its w, a hole that has written no list replaces none that has rows" {
  var window = Window.before_first_list(empty_sheet())
  _ = window.press(each("", "z0\r2\r\r"))
  window.write_despite(
    each(
      [:nothing, :damaged_sheet, :other_sheet, :full_disk]
        + List.filled_by(60, at => Mishap.failing_call(at))
    )
  )
  if io.list_names(".").any(name => name.ends_with(".csv")) { return }

  if each(true, false) and hole_folder.load(".") is not none { window = Window.reopened() }
  path: Path = "./{each(list_files.cutting_name, list_files.dispatch_name, "shipment-1.csv")}"
  io.save(path, "Sample\r\n7001\r\n")
  _ = window.press("z5\r6\r\r")
  _ = window.press(escape)
  before = folder_contents()
  expect window.press("w").contains("an earlier hole's lists") and folder_contents() == before
}
