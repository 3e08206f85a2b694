// Shipping bags, and canceling a shipment.
import io
import system { FakeDisk }
import ../fixtures { basalt_hole, empty_sheet, logged_sheet, new_entry }
import ./window {
  Window, delete, down, escape, last_row, marked_after_first_list, numbers, rows_of, ship_north,
}

with Fs, Disk, FileInfo, FileControl = FakeDisk.new()

const shipment_headings = "\u{feff}Hole,Shipment,Laboratory,Date,Sample\r\n"

// Has sent its 31 bags, and written its lists.
fn shipped_window() -> Window {
  var window = marked_after_first_list()
  expect window.press("{last_row}ay{ship_north}w").contains("lists are up to date")
  window
}

fn Window.states(edit self) -> List<Text> {
  @table_rows("2").map(row => "{row.words().get(1) else ""}")
}

fn samples_of(name: Str) -> List<Text> {
  rows_of(name).map(row => "{row.split(',').last() else ""}")
}

test "x ships every sealed block, and w writes its list" {
  var window = marked_after_first_list()
  expect window.press("{last_row}aywx")
    .contains("31 bags will go, 1001 to 1031, and none will wait.")
  screen = window.press("Assay North\r2027-01-07\r")
  expect screen.contains("lists need writing") and screen.contains("send shipment-1.csv with")
  expect window.states() == List.filled(31, "sent") and window.is_saved()
  expect not io.exists("shipment-1.csv")

  expect window.press("w").replace("\n", " ").contains("(the 0 sealed and not sent) and shipment-1")
  expect io.read_text("shipment-1.csv").starts_with(shipment_headings)
  expect rows_of("shipment-1.csv")
    == numbers(1001, 1031).map(number => "DH-7,1,Assay North,2027-01-07,{number}")
  expect io.read_text("dispatch-list.csv") == "Sample\r\n"
  expect rows_of("cutting-list.csv").map(row => row.ends_with(",yes,1")) == List.filled(31, true)
  expect window.press("x").lines().has("No block is ready to ship.")
}

test "a first w writes the list of a shipment that was made before it" {
  var window = Window.before_first_list(empty_sheet())
  _ = window.press("z0\r5\r\r2{last_row}ay{ship_north}")
  expect io.list_names(".") == ["sheet.json"]

  _ = window.press("w")
  expect rows_of("cutting-list.csv").size == 8 and rows_of("dispatch-list.csv") == []
  expect samples_of("shipment-1.csv") == numbers(1001, 1008)
  var again = Window.reopened()
  expect again.press("").contains("lists are up to date")
}

test "a block waits for its last check, and shipping it changes no bag" (seed: u32) {
  var window = marked_after_first_list(seed)
  before = window.sheet().bags
  blank = before.find_where(bag => bag.kind() is :blank) else panic("there's no blank")
  later = before.find_where(bag => bag.sample()?.from == 1700) else panic("there's no such sample")
  for row in List.filled_by(20, at => at) + [later] {
    window.state.selection.select(row)
    if row != blank { _ = window.press("s") }
  }

  expect window.press("x")
    .contains("No block is ready to ship. The lowest open bag is {before[blank].number}.")
  window.state.selection.select(blank)
  expect window.press("sx").contains("20 bags will go, 1001 to 1020, and 1 sealed bag will wait.")
  _ = window.press("Assay North\r2027-01-07\rw")
  expect window.sheet().bags == before
  expect samples_of("shipment-1.csv") == numbers(1001, 1020)
  expect rows_of("dispatch-list.csv") == ["{before[later].number}"]
}

test "a check isn't shipped by itself" {
  var current = basalt_hole(5).after(new_entry(:zone, 0, 500)).after(:seal(1001, 1008))
  for bag in copy current.bags {
    if bag.kind() is not :blank { current = current.after(:reopen(bag.number)) }
  }

  var window = Window.after_first_list(current)
  expect window.press("{last_row}dyx").lines().has("No block is ready to ship.")
  expect window.sheet().bags.map(bag => bag.kind()) == [:blank]
}

test "a shipment needs a laboratory and a real day" {
  var window =
    Window.after_first_list(basalt_hole(5).after(new_entry(:zone, 0, 500)).after(:seal(1001, 1008)))
  before = window.sheet()
  (keys, reason) = each(
    ("\r2027-01-07\r", "Name the laboratory."),
    ("Assay North\r2027-02-30\r", "Give a real day"),
    ("Assay North\r7/1/2027\r", "Give a real day"),
    ("Assay North\r2027-1-7\r", "Give a real day"),
  )
  screen = window.press("x{keys}")
  expect screen.contains(reason) and screen.contains("8 bags will go")
  expect not window.press(escape).contains("will go") and window.sheet() == before
}

test "a sent bag can't be reopened or spoiled, and outlasts its zone" {
  var window = shipped_window()
  (list, before) = (io.read_text("shipment-1.csv"), window.sheet().bags)
  window.state.selection.select(4)
  screen = window.press("o")
  expect screen.contains("Bag 1005 was sent in shipment 1") and not screen.contains("y yes")

  holder = before.first_where(bag => bag.source()?.from == 200) else panic("no bag has that core")
  expect window.press("l2.2\r2.4\r\r").contains("Bag {holder.number} of shipment 1, 2.00 to 3.00 m")
  expect window.press("{escape}1{last_row}dyw").contains("Log (1)")
  expect window.sheet().record.log.zones.entries == [] and window.sheet().bags == before
  expect window.states() == List.filled(31, "sent") and io.read_text("shipment-1.csv") == list
}

test "canceling a shipment opens its blocks, and keeps its row and its number" {
  var window = shipped_window()
  cancel = each("d", delete)
  screen = window.press("z30\r39\r\rw4{cancel}")
  expect screen.contains("Cancel shipment 1?") and screen.contains("Open bags may be renumbered.")
  expect window.press("y").contains("lists need writing") and window.is_saved()
  expect window.states() == List<Text>.filled(31, "sealed") + List<Text>.filled(9, "open")
  expect window.sheet().bags.map(bag => "{bag.number}") == numbers(1001, 1040)
  expect window.sheet().bags[31..].all(bag => bag.kind() is :core)

  _ = window.press("w")
  expect io.read_text("shipment-1.csv") == shipment_headings
  expect rows_of("dispatch-list.csv") == numbers(1001, 1031)
  expect window.press("4{cancel}").contains("Shipment 1 is already canceled.")

  expect window.press("x").contains("20 bags will go, 1001 to 1020, and 11 sealed bags will wait.")
  expect window.press("\r2027-01-14\rw").contains("shipment-1.csv to shipment-2.csv.")
  expect window.table_rows("4") == [
    "1 2027-01-07 Assay North 31 1001 1031 canceled",
    "2 2027-01-14 Assay North 20 1001 1020 sent",
  ]
}

test "only the selected shipment is canceled, and only after y" {
  var window = shipped_window()
  _ = window.press("z30\r39\r\r2{last_row}ayxAssay South\r2027-01-14\r")
  before = window.sheet()
  expect window.press("4{down}d").contains("Cancel shipment 2?")
  expect not window.press(each("n", escape)).contains("y yes") and window.sheet() == before
  _ = window.press("dy")
  expect window.sheet().record.shipments.map(shipment => shipment.is_canceled) == [false, true]

  // It's the last laboratory that's suggested, and not the last one that got its bags.
  _ = window.press("x\r2027-01-15\r")
  expect window.table_rows("4")[2] == "3 2027-01-15 Assay South 12 1041 1052 sent"
}

test "a shipment that can't be saved isn't made, and can be tried again" {
  var window = Window.after_first_list(logged_sheet().after(:seal(1001, 1008)))
  Fs.free_bytes = 0
  expect window.press(ship_north).contains("Can't save") and window.sheet().sent.is_empty()
  Fs.free_bytes = 1 << 20
  expect window.press("\r\r").contains("Saved shipment 1.") and window.is_saved()
}
