// A Session runs the view with no terminal.
import file_details
import io
import random
import system { FakeDisk }
import ./depth { Span }
import ./files
import ./fixtures { basalt_hole, empty_sheet, logged_sheet }
import ./lists
import ./log { Log }
import ./sheet { Record, Sheet }
import ./view_tests/window {
  Window, clear_field, down, escape, folder_contents, last_row, marked_after_first_list, numbers,
  ship_north, up,
}

with Fs, Disk, FileInfo, FileControl = FakeDisk.new()

test "a change that can't be saved isn't made, and can be tried again" {
  var window = Window.after_first_list(logged_sheet())
  Fs.free_bytes = 0
  expect window.press("dy").contains("Can't save")
  expect window.press("z8\r9\r\r").contains("Can't save") and window.sheet() == logged_sheet()
  Fs.free_bytes = 1 << 20
  expect window.press("\r\r\r").contains("zone 8.00 9.00") and files.load(".") == window.sheet()
}

test "a seal that can't be saved isn't shown" {
  var window = Window.after_first_list(logged_sheet())
  Fs.free_bytes = 0
  screen = window.press("2s")
  expect screen.contains("Can't save") and screen.contains("0 of 8 sealed")
}

test "whatever is pressed or clicked, the screen shows the sheet that's saved" (choices: List<u8>) {
  var window = Window.after_first_list(logged_sheet().after(:seal(1001, 1002)))
  files.save(".", window.sheet())
  _ = window.render()
  for choice in choices.first_items(40) {
    events = window.session.active_events()
    window.session.send_event(events[choice % events.size])
    _ = window.render()
  }

  expect files.load(".") == window.sheet()
}

test "the screen says when the lists need writing" {
  var window = Window.after_first_list(logged_sheet())
  expect window.press("").contains("lists need writing")
  expect window.press("w")
    .contains("cutting-list.csv (8 bags) and dispatch-list.csv (the 0 sealed)")
  expect window.press("2").contains("lists are up to date")
  expect window.press("s").contains("lists need writing")
  Fs.free_bytes = 0
  screen = window.press("w")
  expect screen.contains("Can't write the lists") and screen.contains("lists need writing")
}

test "on opening, the lists are up to date only if both are just as they'd be written" {
  current = logged_sheet().after(:seal(1001, 1002))
  files.write_lists(".", current)
  var before = Window.after_first_list(current)
  expect before.press("").contains("lists are up to date")

  path: Path = "./{each(files.cutting_name, files.dispatch_name)}"
  written = io.read_text(path)
  match each("removed", "cut short", "added to", "altered") {
    "removed" => io.remove(path)
    "cut short" => io.save(path, written.first_bytes(written.size - 6))
    "added to" => io.save(path, written + "1003\r\n")
    else => io.save(path, written.replace("1002", "1003"))
  }

  var after = Window.after_first_list(current)
  expect after.press("").contains("lists need writing")
}

test "lists that were written for a log that's since been deleted need writing" {
  var window = Window.after_first_list(empty_sheet())
  expect not window.press("").contains("lists")
  expect window.press("z0\r2\r\rw").contains("lists are up to date")
  expect window.press("dy").contains("lists need writing")
  var reopened = Window.after_first_list(window.sheet())
  expect reopened.press("").contains("lists need writing")
}

test "wherever the disk fails in w, the lists are written or the screen says that they aren't" {
  files.write_lists(".", logged_sheet())
  var window = Window.after_first_list(logged_sheet())
  _ = window.press("2s")
  Disk.failing_changes = [each(0..16)]
  screen = window.press("w")
  if screen.contains("Can't write the lists") {
    expect screen.contains("lists need writing")
  } else {
    expect screen.contains("lists are up to date")
    expect io.read_text("cutting-list.csv") == lists.cutting_list(window.sheet())
    expect io.read_text("dispatch-list.csv") == "Sample\r\n1001\r\n"
  }
}

test "if w can't save a missing sheet, it writes neither list, and says why" {
  var window = Window.after_first_list(logged_sheet())
  _ = window.press("w2s")
  io.remove("sheet.json")
  before = folder_contents()
  Disk.failing_changes = [0]
  screen = window.press("w")
  expect screen.contains(`Can't write the lists: "./sheet.json": `)
  expect screen.contains("lists need writing") and folder_contents() == before
}

test "after any kind of change, the lists need writing" {
  var window = Window.after_first_list(logged_sheet().after(:seal(1001, 1001)))
  expect window.press("w").contains("lists are up to date")
  keys = each("z8\r9\r\r", "e\r\r, altered\r", "dy", "pa\r\r\r\r\r\r", "2{down}s", "2oy")
  expect window.press(keys).contains("lists need writing")
}

test "wherever the disk fails in a save, the screen and the file agree about the change" {
  before = logged_sheet().after(:seal(1001, 1001))
  files.save(".", before)
  var window = Window.after_first_list(before)
  _ = window.press("2o")
  Disk.failing_changes = [each(0..10)]
  was_refused = window.press("y").contains("Can't save")
  expect window.sheet() == if was_refused { before } else { logged_sheet() }
  expect files.load(".") == window.sheet()
  Disk.restart(each(0..4))
  expect files.load(".") == window.sheet()
}

test "if the disk keeps failing, the screen warns of a refused change that's in the file" {
  before = logged_sheet().after(:seal(1001, 1001))
  files.save(".", before)
  var window = Window.after_first_list(before)
  _ = window.press("2o")
  Disk.syncs_before_failure = each(0, 1)
  screen = window.press("y")
  expect screen.contains("Can't save") and window.sheet() == before
  expect screen.contains("The change may be") == (files.load(".") != before)
}

test "only w writes the lists" {
  var window = Window.after_first_list(logged_sheet())
  expect window.press("z8\r9\r\rdyp\r\r\r\r\r\r2ssay{up}oy").contains("2 of 8 sealed")
  expect io.list_names(".") == ["sheet.json"]
}

test "an edit keeps the bags that are sealed in a sheet that was copied into the folder" {
  files.save(".", logged_sheet())
  var window = Window.after_first_list(logged_sheet())
  from_the_shed = logged_sheet().after(:seal(1001, 1003))
  files.save(".", from_the_shed)
  screen = window.press("z0\r1\r\r")
  expect files.load(".") == from_the_shed
  expect screen.contains("sheet.json has changed")
}

// These windows take no lock, like two on different machines that share a folder.
test "a window writes to the folder only while it shows the sheet that's there" (
  turns: List<(Bool, u8)>,
) {
  actions = ["2s", "2ay", "2{up}oy", "1dy", "z8\r9\r\r", "1e\r\rx\r", "px\r\r\r\r\r\r", "w"]
  files.save(".", logged_sheet())
  var windows = [Window.after_first_list(logged_sheet()), Window.after_first_list(logged_sheet())]
  for (is_first, choice) in turns.first_items(12) {
    edit window = windows[if is_first { 0 } else { 1 }]
    saved = files.load(".") else panic("it was saved")
    before = folder_contents()
    is_behind = window.sheet() != saved
    screen = window.press(actions[choice % actions.size])
    _ = window.press(escape)
    if is_behind {
      expect folder_contents() == before
      window = Window.reopened()
    } else {
      expect files.load(".") == window.sheet() and not screen.contains("Can't")
    }
  }
}

test "a sheet that's damaged while the hole is open is left alone until it's moved away" {
  var window = Window.after_first_list(logged_sheet())
  io.save("sheet.json", "half an edit")
  expect window.press(each("2s", "2w")).contains("sheet.json is damaged")
  expect folder_contents() == ["half an edit"]
  io.remove("sheet.json")
  expect window.press("s").contains("Sealed 1001.") and files.load(".") == window.sheet()
}

test "a new hole isn't saved beside lists that have come since it was opened" {
  var window = Window.before_first_list(empty_sheet())
  io.save("dispatch-list.csv", "Sample\r\n7001\r\n")
  expect window.press(each("z0\r2\r\r", "w")).contains("an earlier hole's lists")
  expect folder_contents() == ["Sample\r\n7001\r\n"]
}

test "a new hole's first w waits until an earlier hole's lists are moved away" {
  var window = Window.before_first_list(empty_sheet())
  _ = window.press("z0\r2\r\r")
  io.save("dispatch-list.csv", "Sample\r\n7001\r\n")
  before = folder_contents()
  expect window.press("ww").contains("an earlier hole's lists") and folder_contents() == before
  io.remove("dispatch-list.csv")
  expect window.press("w").contains("lists are up to date")
}

test "a new hole is told to open the folder again if lists have come with their sheet" {
  var window = Window.before_first_list(empty_sheet())
  files.write_lists(".", logged_sheet())
  expect window.press(each("z0\r2\r\r", "w")).contains("sheet.json has changed")
}

test "a new hole's first w can be tried again, wherever the disk failed" {
  var window = Window.before_first_list(empty_sheet())
  _ = window.press("z0\r2\r\r")
  Disk.failing_changes = [each(0..32)]
  _ = window.press("w")
  Disk.failing_changes = []
  expect window.press("2sw").contains("lists are up to date")
  expect files.load(".")?.record.has_written_list == true
}

test "wherever the power fails in a first w, the sheet claims no list that it hasn't written" {
  var window = Window.before_first_list(empty_sheet())
  _ = window.press("z0\r2\r\r2s")
  Disk.power_loss_after = each(0..32)
  _ = window.press("w")
  Disk.restart(each(0..4))
  saved = files.load(".") else panic("it was saved")
  if saved.record.has_written_list {
    expect io.read_text("cutting-list.csv") == lists.cutting_list(saved)
  } else {
    expect not io.exists("dispatch-list.csv")
  }
}

test "a first w that wrote only the cutting list counts, even after the hole is opened again" {
  var window = Window.before_first_list(empty_sheet())
  _ = window.press("z0\r2\r\r")
  io.save("theirs.csv", "Sample\r\n")
  file_details.make_symlink("theirs.csv", "dispatch-list.csv")
  expect window.press("w").contains("Can't write the lists") and io.exists("cutting-list.csv")
  io.remove("dispatch-list.csv")
  var again = Window.reopened()
  expect again.press("2sw").contains("lists are up to date")
}

const nothing_to_take_back = "There's nothing to take back."

// A new hole, in which one rock has just been logged.
fn basalt_before_first_list() -> Window {
  var window = Window.before_first_list(empty_sheet())
  _ = window.press("r0\r60\rBasalt\r")
  window
}

const basalt_row = "rock 0.00 60.00 60.00 Basalt"

fn Window.samples(self) -> List<(Int, Int)> {
  @state.contents.samples.map(sample => (Int(sample.span.from), Int(sample.span.to)))
}

test "u takes back an added zone after y, and the bags get their numbers back" {
  var window = basalt_before_first_list()
  expect window.press("z10\r35\r\rw").contains("Bags (31)")
  first_list = io.read("cutting-list.csv")
  expect window.press("z2\r5\r\r{each("", "w")}").contains("Bags (34)")
  expect window.press("u").contains("Take back the added zone at 2.00 to 5.00 m?")
  screen = window.press(each("n", escape))
  expect screen.contains("Bags (34)") and not screen.contains("y yes")

  expect window.press("uy").contains("lists need writing") and files.load(".") == window.sheet()
  expect window.sheet().bags.map(bag => "{bag.number}") == numbers(1001, 1031)
  expect window.press("w").contains("lists are up to date")
  expect io.read("cutting-list.csv") == first_list
}

test "a deleted entry comes back with its note, and is selected" {
  var window = basalt_before_first_list()
  expect window.press("z0\r5\r\rl2.2\r2.4\rWashed out\rdy{up}u")
    .contains("Take back the deleted lost core at 2.20 to 2.40 m?")
  expect window.press("y").contains("lost core 2.20 2.40 0.20 Washed out")
  expect ui.highlighted_text(window.render()).contains("Washed out")
  expect window.samples() == [(0, 110), (110, 220), (240, 327), (327, 414), (414, 500)]
}

test "an edited entry goes back to its place, and is selected" {
  var window = Window.after_first_list(logged_sheet())
  screen = window.press("{down}e{clear_field}8\r{clear_field}9\r, moved\ru")
  expect screen.contains("Take back the edited zone at 8.00 to 9.00 m?")
  expect screen.contains("It will go back to 1.00 to 7.00 m Pyrite")
  _ = window.press("y")
  expect window.sheet() == logged_sheet()
    and ui.highlighted_text(window.render()).contains("Pyrite")
}

test "each u goes back one more change, until there's none" {
  var window = basalt_before_first_list()
  _ = window.press("e\r{clear_field}40\r{clear_field}Gabbro\rz0\r5\r\r")
  expect window.table_rows("uy") == ["rock 0.00 40.00 40.00 Gabbro"]
  expect window.table_rows("uy") == [basalt_row]
  expect window.press("uy").contains("Nothing is logged yet")
  screen = window.press("u")
  expect screen.contains(nothing_to_take_back) and not screen.contains("y yes")
}

test "u passes over a refused edit, an edit that changed nothing, and w" {
  var window = basalt_before_first_list()
  expect window.press("z0\r6\r\rz5\r8\r\r").contains("That overlaps")
  _ = window.press(escape)
  expect window.press("{up}e").contains("Edit rock")
  expect window.press("\r\r\rw").contains("lists are up to date")
  expect window.table_rows("uy") == [basalt_row]
  expect window.press("z20\r22\r\ruyuy").contains("Nothing is logged yet")
}

test "the preferences stay when a change is taken back, and still apply" {
  var window = basalt_before_first_list()
  _ = window.press("z0\r6\r\rz10\r12\r\rp\r\r{clear_field}1.5\r\r\r\r")
  expect window.table_rows("uy") == [basalt_row, "zone 0.00 6.00 6.00"]
  expect window.sheet().record.limits.preferred == 150
  expect window.samples() == [(0, 150), (150, 300), (300, 450), (450, 600)]
}

test "if taking back can't be saved, that change is still the next" {
  var window = basalt_before_first_list()
  _ = window.press("z0\r5\r\r")
  Fs.free_bytes = 0
  screen = window.press("uy")
  expect screen.contains("Can't save") and screen.contains("zone 0.00 5.00")
  Fs.free_bytes = 1 << 20
  expect window.table_rows("uy") == [basalt_row] and files.load(".") == window.sheet()
}

test "only page 1 has u, even with an empty log, and its keys and question fit 80 columns" {
  var window = Window.after_first_list(empty_sheet())
  expect window.press("").lines().has("r rock z zone l lost p pref u undo x ship w write q quit")
  expect window.press("l19999.99\r20000\r{"A long note. ".repeat(20)}\r")
    .lines()
    .has("r rock z zone l lost p pref u undo e edit d del x ship w write q quit")

  screen = window.press("dy{each("2", "3", "4")}u")
  expect not screen.contains("u undo") and not screen.contains("y yes")
  expect window.press("1u").contains("Take back the deleted lost core at 19999.99 to 20000.00 m?")
}

test "taking back a zone leaves the bags that have been sealed or sent since" {
  var window = marked_after_first_list()
  _ = window.press("{last_row}ay{each("", ship_north)}")
  before = window.sheet()
  expect window.table_rows("1uy") == [basalt_row]
  expect window.sheet().bags == before.bags and window.sheet().sent == before.sent
}

test "taking back is refused while it would spoil a sent or sealed bag, and stays the next" {
  (slip, harm) = each(
    ("l2.2\r2.4\r\rdy", "2.00 to 3.00 m, would include lost core."),
    (
      "e\r{clear_field}2.5\r\re\r{clear_field}60\r\r",
      "2.00 to 3.00 m, would cross a rock boundary.",
    ),
  )
  var window = basalt_before_first_list()
  _ = window.press("z0\r5\r\r{up}{slip}2{last_row}ay{ship_north}w")
  shipped = window.sheet()
  screen = window.press("1uy")
  expect screen.contains("of shipment 1, {harm}") and screen.contains("lists are up to date")
  expect window.sheet() == shipped and files.load(".") == shipped

  screen_after_cancel = window.press("4dy1uy")
  expect screen_after_cancel.contains("Sealed bag") and screen_after_cancel.contains(harm)
  row = shipped.bags.find_where(bag => bag.sample()?.from == 200) else panic("no bag has that core")
  _ = window.press("2{up.repeat(7 - row)}oy1uy")
  expect window.sheet().record.log.obstacle_in(Span { from: 200, to: 300 }) is not none
}

test "wherever the disk fails in taking back, the screen, the file and the next u agree" {
  var window = basalt_before_first_list()
  _ = window.press("z0\r5\r\ru")
  Disk.failing_changes = [each(0..10)]
  was_refused = window.press("y").contains("Can't save")
  expect files.load(".") == window.sheet()
  expect window.sheet().record.log.zones.entries.size == if was_refused { 1 } else { 0 }
  expect window.press("u").contains(if was_refused { "added zone" } else { "added rock" })
}

test "taking back doesn't write over a sheet that was copied into the folder" {
  var window = marked_after_first_list()
  from_the_shed = window.sheet().after(:seal(1001, 1003))
  files.save(".", from_the_shed)
  expect window.press("1uy").contains("sheet.json has changed") and files.load(".") == from_the_shed
}

table Move      | keys: Str {
  add_zone      | "z0\r5\rPyrite\r"
  add_lost_core | "l2.2\r2.4\rWashed out\r"
  edit_note     | "1{down}e\r\r!\r"
  edit_depth    | "1{up}e\r{clear_field}3.5\r\r"
  edit_nothing  | "1e\r\r\r"
  delete        | "1dy"
  set_length    | "p\r\r{clear_field}1.5\r\r\r\r"
  seal          | "2{last_row}ay"
  reopen        | "2{up}oy"
  ship          | "x9\r2027-01-07\r"
  cancel        | "4{last_row}dy"
  write         | "w"
  take_back     | "1u"
}

// The plain model keeps a whole copy of each earlier log.
test "whatever else is done, u goes back through the earlier logs, or says why not" (seed: u32) {
  var rng = random.new(seed)
  var window = Window.after_first_list(basalt_hole(seed))
  var logs = List<Log>()
  for _ in 0..24 {
    move: Move = if rng.below(4) == 0 { :take_back } else { Move.all[rng.below(Move.all.size)] }
    is_full = rng.below(8) == 0
    Fs.free_bytes = if is_full { 0 } else { 1 << 20 }
    before = window.sheet()
    screen = window.press(move.keys)
    if move is not :take_back {
      _ = window.press(escape)
      if window.sheet().record.log != before.record.log { logs.push(before.record.log) }
      continue
    }

    log = logs.last() else {
      expect screen.contains(nothing_to_take_back) and window.sheet() == before
      continue
    }

    answer = window.press("y")
    expected = Sheet.new(Record { ..before.record, log }) catch refusal {
      expect answer.contains(refusal.message()) and window.sheet() == before
      continue
    }

    expect answer.contains("Can't save") == is_full
    expect window.sheet() == if is_full { before } else { expected }
    if not is_full { _ = logs.pop() }
  }
}

type Mishap = nothing | damaged_sheet | other_sheet | full_disk | failing_call(Int)

// Presses w while something goes wrong, and then puts that right.
fn Window.write_despite(edit self, mishap: Mishap) {
  own_sheet = Fs.files.get("sheet.json").map(saved => copy saved)
  match mishap {
    :nothing => return
    :damaged_sheet => io.save("sheet.json", "half an edit")
    :other_sheet => files.save(".", logged_sheet())
    :full_disk => Fs.free_bytes = 0
    :failing_call(after) => Disk.failing_calls = [after]
  }

  _ = @press("w")
  (Fs.free_bytes, Disk.failing_calls) = (1 << 20, [])
  if mishap is :damaged_sheet | :other_sheet {
    if own_sheet is some(saved) { io.save("sheet.json", saved) } else { io.remove("sheet.json") }
  }
}

test "whatever stopped its w, a hole that has written no list replaces none that has rows" {
  var window = Window.before_first_list(empty_sheet())
  _ = window.press(each("", "z0\r2\r\r"))
  window.write_despite(
    each(
      [:nothing, :damaged_sheet, :other_sheet, :full_disk]
        + List.filled_by(60, at => Mishap.failing_call(at))
    )
  )
  if io.list_names(".").any(name => name.ends_with(".csv")) { return }

  if each(true, false) and files.load(".") is not none { window = Window.reopened() }
  path: Path = "./{each(files.cutting_name, files.dispatch_name, "shipment-1.csv")}"
  io.save(path, "Sample\r\n7001\r\n")
  _ = window.press("z5\r6\r\r")
  _ = window.press(escape)
  before = folder_contents()
  expect window.press("w").contains("an earlier hole's lists") and folder_contents() == before
}

fn says_newer_version(screen: Str) -> Bool {
  screen.contains("a newer version may have saved")
    and screen.contains("Quit")
    and not screen.contains("damaged")
    and not screen.lower_ascii().contains("move")
}

test "a newer version's sheet that arrives while the hole is open isn't called damaged" {
  var window = Window.before_first_list(empty_sheet())
  _ = window.press("z0\r1\r\r")
  newer = io.read_text("sheet.json").replace(`"hole"`, `"extra": 1, "hole"`)
  io.save("sheet.json", newer)
  expect says_newer_version(window.press(each("w", "r0\r9\rBasalt\r")))
  expect folder_contents() == [newer] and window.sheet().record.log.rocks.entries == []
}
