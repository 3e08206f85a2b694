import file_details
import json
import system { FakeDisk }
import ./fixtures { day, logged_sheet, new_entry }
import ./sheet { Change }

with Fs, Disk, FileInfo, FileControl = FakeDisk.new()

fn sealed_sheet() -> Sheet { logged_sheet().after(:seal(1001, 1006)) }

test "a saved sheet comes back with the same plan" {
  expect load(".") is none
  sheet_file.save(".", sealed_sheet())
  expect load(".") == sealed_sheet()
}

test "a file that breaks the rules isn't loaded" {
  sheet_file.save(".", sealed_sheet())
  saved = io.read_text("sheet.json")
  (good, bad) = each(
    (`"to_cm": 300`, `"to_cm": 310`),    // Two rocks overlap.
    (`"from_cm": 0`, `"from_cm": 150`),  // A sealed sample crosses a boundary.
    (`"from_cm": 0`, `"from_cm": 300`),
    (`"number": 1002`, `"number": 1001`),
    (`"shortest": 30`, `"shortest": 300`),
    (`"block_size": 20`, `"block_size": 3`),
    (`"sealed"`, `"seeled"`),
  )
  io.save("sheet.json", saved.replace(good, bad))
  expect load(".") fails _
}

test "a power cut while saving leaves the old sheet or the new one" {
  sheet_file.save(".", logged_sheet())
  Disk.power_loss_after = each(0..10)
  was_saved = {
    sheet_file.save(".", sealed_sheet())
    true
  } catch _ {
    false
  }

  Disk.restart(each(0..10))
  loaded = load(".")
  expect loaded == sealed_sheet() or (not was_saved and loaded == logged_sheet())
}

test "the lists are current until the plan changes" {
  expect list_files.list_state(".", sealed_sheet()) is :unwritten
  write_lists(".", sealed_sheet())
  expect list_files.list_state(".", sealed_sheet()) is :up_to_date
  expect list_files.list_state(".", sealed_sheet().after(new_entry(:zone, 700, 800)))
    is :out_of_date
}

test "wherever the disk or the power fails, no list is left without a sheet" {
  changes_before = each(0..20)
  if each(true, false) {
    Disk.power_loss_after = changes_before
  } else {
    Disk.failing_changes = [changes_before]
  }

  write_lists(".", sealed_sheet()) catch io.Error(_) {}
  Disk.restart(each(0..4))
  if io.exists("cutting-list.csv") or io.exists("dispatch-list.csv") {
    expect load(".") == sealed_sheet()
  }
}

// Shipment 1 was canceled, and shipment 2 has its eight bags.
fn shipped_sheet() -> Sheet {
  ship = Change.ship("Assay North", day(7))
  logged_sheet().after(:seal(1001, 1008)).after(ship).after(:cancel(1)).after(ship)
}

test "saved shipments come back the same" {
  sheet_file.save(".", shipped_sheet())
  expect load(".") == shipped_sheet()
}

test "a file whose shipments break the rules isn't loaded" {
  sheet_file.save(".", shipped_sheet())
  saved = json.encode(shipped_sheet().record)
  (good, bad) = each(
    (`"is_canceled":true`, `"is_canceled":false`),
    (`"number":2,`, `"number":3,`),
    (`"number":1,`, `"number":0,`),
    (`[1001,1002,`, `[1002,1001,`),
    (`[1001,1002,`, `[1001,1001,1002,`),
    (`[1001,1002,`, `[1002,`),
    (`[1001,1002,1003,1004,1005,1006,1007,1008]`, `[]`),
    (`2027-01-07`, `2027-02-30`),
  )
  io.save("sheet.json", saved.replace(good, bad))
  expect load(".") fails _
}

test "the lists are out of date if a shipment's is missing or altered" {
  write_lists(".", shipped_sheet())
  expect list_files.list_state(".", shipped_sheet()) is :up_to_date
  path: Path = "./{each("shipment-1.csv", "shipment-2.csv")}"
  if each(true, false) { io.remove(path) } else { io.save(path, io.read_text(path) + "1009\r\n") }
  expect list_files.list_state(".", shipped_sheet()) is :out_of_date
}

test "wherever the disk or the power fails, no bag is left on two shipments' lists" {
  write_lists(".", logged_sheet().after(:seal(1001, 1008)).after(:ship("Assay South", day(1))))
  sheet_file.save(".", shipped_sheet())
  if each(true, false) {
    Disk.power_loss_after = each(0..30)
  } else {
    Disk.failing_changes = [each(0..30)]
  }

  write_lists(".", shipped_sheet()) catch io.Error(_) {}
  Disk.restart(each(0..4))
  expect not (io.read_text("shipment-1.csv").contains("1001") and io.exists("shipment-2.csv"))
}

// The first is from before there were shipments.
const lists_and_headings = [
  (list_files.cutting_name, "Hole,Bag,Contents,From (m),To (m),Length (m),Rock,Zone,Sealed"),
  (
    list_files.cutting_name,
    "Hole,Bag,Contents,From (m),To (m),Length (m),Rock,Zone,Sealed,Shipment",
  ),
  (list_files.dispatch_name, "Sample"),
  ("shipment-1.csv", "Hole,Shipment,Laboratory,Date,Sample"),
  ("shipment-307.csv", "Hole,Shipment,Laboratory,Date,Sample"),
]

test "a list that's empty, or has only its headings, doesn't stop a new hole" {
  (name, headings) = each(lists_and_headings)
  quoted = `"` + headings.replace(",", `","`) + `"`
  start = each("", "\u{feff}")
  ending = each("", "\n", "\r\n", "\r\n\r\n")
  for row in ["", headings, quoted] {
    io.save("./{name}", "{start}{row}{ending}")
    expect load(".") is none
  }
}

test "a list with anything else in it stops a new hole" {
  (name, headings) = each(lists_and_headings)
  for list in [
    "{headings}\r\n1001\r\n",
    "{headings}\n\n1001",
    "{headings}\r1001",
    "{headings},1001",
    "{headings}\n\"1001",
    "1001\r\n",
  ] {
    io.save("./{name}", list)
    expect load(".") fails EarlierLists {}
  }
}

test "a list that can't be read stops a new hole" {
  name = each(list_files.cutting_name, list_files.dispatch_name, "shipment-2.csv")
  match each("denied", "not text", "a folder", "a broken link") {
    "denied" => {
      io.save("./{name}", "")
      Fs.denied = [name]
    }
    "not text" => io.save("./{name}", [0xff, 0xfe])
    "a folder" => io.make_folders("./{name}")
    else => file_details.make_symlink("gone.csv", "./{name}")
  }

  expect load(".") fails EarlierLists {}
}

test "a file that no hole would write doesn't stop a new hole" {
  name = each("shipment-notes.csv", "shipment-0.csv", "shipment-01.csv", "shipment-1.csv.bak")
  io.save("./{name}", "1001\r\n")
  expect load(".") is none
}

test "wherever the disk fails, a shipment's list isn't overlooked" {
  io.save("shipment-2.csv", "1001\r\n")
  Disk.failing_calls = [each(0..20)]
  expect load(".") fails _
}

test "a sheet that can't be read isn't taken for a new hole" {
  sheet_file.save(".", sealed_sheet())
  Disk.failing_calls = [each(0..6)]
  loaded = load(".") catch io.Error(_) { return }
  expect loaded == sealed_sheet()
}

// Returns what the user is told of this sheet.json, if it arrives while a hole is open.
fn conflict_with(saved: Str) -> Text {
  io.save("sheet.json", saved)
  _ = sheet_file.check_unchanged(".", shipped_sheet()) catch e { return "{e}" }
  "nothing"
}

test "a name that isn't known, anywhere in a sheet, is put down to a newer version" {
  saved = json.encode(shipped_sheet().record)
  var newer = List<Text>()
  for at, byte in saved.bytes {
    if byte == '{' and not saved[..at].ends_with(`"contents":`) {
      newer.push(saved[..at + 1] + `"extra":1,` + saved[at + 1..])
    }

    // This renames a field, or a kind of bag.
    if saved[at..].starts_with(`":`) { newer.push(saved[..at] + "_2" + saved[at..]) }
  }

  start = each("", "\u{feff}")
  for text in newer + [saved.replace(`"blank"`, `"coarse_blank"`)] {
    expect conflict_with(start + text).contains("a newer version may have saved")
  }
}

test "a sheet that's cut short, or has a wrong value, is called damaged" {
  saved = json.encode(shipped_sheet().record)
  newer = saved.replace(`"hole"`, `"extra":1,"hole"`)
  for size in 0..newer.size by 7 { expect conflict_with(newer[..size]).contains("is damaged") }

  for (good, bad) in [
    (`"shortest":30`, `"shortest":300`),
    (`"number":1001`, `"number":"1001"`),
    (`,"seed":5`, ""),
    (`,"contents":"blank"`, ""),
    (`"core":{"from_cm":100`, `"core":{"from_cm":"100"`),
    (`"duplicate":[1003`, `"duplicate":[true`),
  ] {
    expect conflict_with(saved.replace(good, bad)).contains("is damaged")
  }
}
