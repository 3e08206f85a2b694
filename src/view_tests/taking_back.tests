// Taking back a change to the log.
import io
import random
import system { FakeDisk }
import extra/term_ui as ui
import ../depth { Span }
import ../disk { is_on_disk, save_sheet }
import ../fixtures { basalt_hole, empty_sheet, logged_sheet }
import ../log { Log }
import ../sheet { Record, Sheet }
import ./window {
  Window, clear_field, down, escape, last_row, marked_after_first_list, numbers, ship_north, up,
}

with Fs, Disk, FileInfo, FileControl = FakeDisk.new()

const nothing_to_take_back = "There's nothing to take back."
const basalt_row = "rock 0.00 60.00 60.00 Basalt"

// A new hole, in which one rock has just been logged.
fn basalt_before_first_list() -> Window {
  var window = Window.before_first_list(empty_sheet())
  _ = window.press("r0\r60\rBasalt\r")
  window
}

fn Window.samples(self) -> List<(Int, Int)> {
  @state.shown.samples.map(sample => (Int(sample.span.from), Int(sample.span.to)))
}

test "u takes back an added zone after y, and the bags get their numbers back" {
  var window = basalt_before_first_list()
  expect window.press("z10\r35\r\rw").contains("Bags (31)")
  first_list = io.read("cutting-list.csv")
  expect window.press("z2\r5\r\r{each("", "w")}").contains("Bags (34)")
  expect window.press("u").contains("Take back the added zone at 2.00 to 5.00 m?")
  screen = window.press(each("n", escape))
  expect screen.contains("Bags (34)") and not screen.contains("y yes")

  expect window.press("uy").contains("lists need writing") and window.is_saved()
  expect window.sheet().bags.map(bag => "{bag.number}") == numbers(1001, 1031)
  expect window.press("w").contains("lists are up to date")
  expect io.read("cutting-list.csv") == first_list
}

test "a deleted entry comes back with its note, and is selected" {
  var window = basalt_before_first_list()
  expect window.press("z0\r5\r\rl2.2\r2.4\rWashed out\rdy{up}u")
    .contains("Take back the deleted lost core at 2.20 to 2.40 m?")
  expect window.press("y").contains("lost core 2.20 2.40 0.20 Washed out")
  expect ui.highlighted_text(window.render()).contains("Washed out")
  expect window.samples() == [(0, 110), (110, 220), (240, 327), (327, 414), (414, 500)]
}

test "an edited entry goes back to its place, and is selected" {
  var window = Window.after_first_list(logged_sheet())
  screen = window.press("{down}e{clear_field}8\r{clear_field}9\r, moved\ru")
  expect screen.contains("Take back the edited zone at 8.00 to 9.00 m?")
  expect screen.contains("It will go back to 1.00 to 7.00 m Pyrite")
  _ = window.press("y")
  expect window.sheet() == logged_sheet()
    and ui.highlighted_text(window.render()).contains("Pyrite")
}

test "each u goes back one more change, until there's none" {
  var window = basalt_before_first_list()
  _ = window.press("e\r{clear_field}40\r{clear_field}Gabbro\rz0\r5\r\r")
  expect window.table_rows("uy") == ["rock 0.00 40.00 40.00 Gabbro"]
  expect window.table_rows("uy") == [basalt_row]
  expect window.press("uy").contains("Nothing is logged yet")
  screen = window.press("u")
  expect screen.contains(nothing_to_take_back) and not screen.contains("y yes")
}

test "u passes over a refused edit, an edit that changed nothing, and w" {
  var window = basalt_before_first_list()
  expect window.press("z0\r6\r\rz5\r8\r\r").contains("That overlaps")
  _ = window.press(escape)
  expect window.press("{up}e").contains("Edit rock")
  expect window.press("\r\r\rw").contains("lists are up to date")
  expect window.table_rows("uy") == [basalt_row]
  expect window.press("z20\r22\r\ruyuy").contains("Nothing is logged yet")
}

test "only page 1 has u, even with an empty log, and its keys and question fit 80 columns" {
  var window = Window.after_first_list(empty_sheet())
  expect window.press("").lines().has("r rock z zone l lost p pref u undo x ship w write q quit")
  expect window.press("l19999.99\r20000\r{"A long note. ".repeat(20)}\r")
    .lines()
    .has("r rock z zone l lost p pref u undo e edit d del x ship w write q quit")

  screen = window.press("dy{each("2", "3", "4")}u")
  expect not screen.contains("u undo") and not screen.contains("y yes")
  expect window.press("1u").contains("Take back the deleted lost core at 19999.99 to 20000.00 m?")
}

test "the preferences stay when a change is taken back, and still apply" {
  var window = basalt_before_first_list()
  _ = window.press("z0\r6\r\rz10\r12\r\rp\r\r{clear_field}1.5\r\r\r\r")
  expect window.table_rows("uy") == [basalt_row, "zone 0.00 6.00 6.00"]
  expect window.sheet().record.limits.preferred == 150
  expect window.samples() == [(0, 150), (150, 300), (300, 450), (450, 600)]
}

test "taking back a zone leaves the bags that have been sealed or sent since" {
  var window = marked_after_first_list()
  _ = window.press("{last_row}ay{each("", ship_north)}")
  before = window.sheet()
  expect window.table_rows("1uy") == [basalt_row]
  expect window.sheet().bags == before.bags and window.sheet().sent == before.sent
}

test "taking back is refused while it would spoil a sent or sealed bag, and stays the next" {
  (slip, harm) = each(
    ("l2.2\r2.4\r\rdy", "2.00 to 3.00 m, would include lost core."),
    (
      "e\r{clear_field}2.5\r\re\r{clear_field}60\r\r",
      "2.00 to 3.00 m, would cross a rock boundary.",
    ),
  )
  var window = basalt_before_first_list()
  _ = window.press("z0\r5\r\r{up}{slip}2{last_row}ay{ship_north}w")
  shipped = window.sheet()
  screen = window.press("1uy")
  expect screen.contains("of shipment 1, {harm}") and screen.contains("lists are up to date")
  expect window.sheet() == shipped and window.is_saved()

  screen_after_cancel = window.press("4dy1uy")
  expect screen_after_cancel.contains("Sealed bag") and screen_after_cancel.contains(harm)
  row = shipped.bags.find_where(bag => bag.sample()?.from == 200) else panic("no bag has that core")
  _ = window.press("2{up.repeat(7 - row)}oy1uy")
  expect window.sheet().record.log.obstacle_in(Span { from: 200, to: 300 }) is not none
}

test "if taking back can't be saved, that change is still the next" {
  var window = basalt_before_first_list()
  _ = window.press("z0\r5\r\r")
  Fs.free_bytes = 0
  screen = window.press("uy")
  expect screen.contains("Can't save") and screen.contains("zone 0.00 5.00")
  Fs.free_bytes = 1 << 20
  expect window.table_rows("uy") == [basalt_row] and window.is_saved()
}

test "wherever the disk fails in taking back, the screen, the file and the next u agree" {
  var window = basalt_before_first_list()
  _ = window.press("z0\r5\r\ru")
  Disk.failing_changes = [each(0..10)]
  was_refused = window.press("y").contains("Can't save")
  expect window.is_saved()
  expect window.sheet().record.log.zones.entries.size == if was_refused { 1 } else { 0 }
  expect window.press("u").contains(if was_refused { "added zone" } else { "added rock" })
}

test "taking back doesn't write over a sheet that was copied into the folder" {
  var window = marked_after_first_list()
  from_the_shed = window.sheet().after(:seal(1001, 1003))
  save_sheet(from_the_shed)
  expect window.press("1uy").contains("sheet.json has changed") and is_on_disk(from_the_shed)
}

table Move      | keys: Str {
  add_zone      | "z0\r5\rPyrite\r"
  add_lost_core | "l2.2\r2.4\rWashed out\r"
  edit_note     | "1{down}e\r\r!\r"
  edit_depth    | "1{up}e\r{clear_field}3.5\r\r"
  edit_nothing  | "1e\r\r\r"
  delete        | "1dy"
  set_length    | "p\r\r{clear_field}1.5\r\r\r\r"
  seal          | "2{last_row}ay"
  reopen        | "2{up}oy"
  ship          | "x9\r2027-01-07\r"
  cancel        | "4{last_row}dy"
  write         | "w"
  take_back     | "1u"
}

// The plain model keeps a whole copy of each earlier log.
test "whatever else is done, u goes back through the earlier logs, or says why not" (seed: u32) {
  var rng = random.new(seed)
  var window = Window.after_first_list(basalt_hole(seed))
  var logs = List<Log>()
  for _ in 0..24 {
    move: Move = if rng.below(4) == 0 { :take_back } else { Move.all[rng.below(Move.all.size)] }
    is_full = rng.below(8) == 0
    Fs.free_bytes = if is_full { 0 } else { 1 << 20 }
    before = window.sheet()
    screen = window.press(move.keys)
    if move is not :take_back {
      _ = window.press(escape)
      if window.sheet().record.log != before.record.log { logs.push(before.record.log) }
      continue
    }

    log = logs.last() else {
      expect screen.contains(nothing_to_take_back) and window.sheet() == before
      continue
    }

    answer = window.press("y")
    expected = Sheet.new(Record { ..before.record, log }) catch refusal {
      expect answer.contains(refusal.message()) and window.sheet() == before
      continue
    }

    expect answer.contains("Can't save") == is_full
    expect window.sheet() == if is_full { before } else { expected }
    if not is_full { _ = logs.pop() }
  }
}
