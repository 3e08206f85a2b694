import system { FakeDisk }
import ./disk { is_on_disk, save_sheet }
import ./fixtures { logged_sheet, sealed_sheet, shipped_sheet }
import ./hole_folder { Hole, load }

with Fs, Disk, FileInfo, FileControl = FakeDisk.new()

// What's saved of `shipped_sheet`, less its spaces.
fn shipped_json() -> Text {
  json.encode(json.decode_saved<SavedSheet>(saved_text(shipped_sheet(), has_written_list: true)))
}

test "a sheet is saved with just the fields of SavedSheet, in their order" {
  expect saved_text(shipped_sheet(), has_written_list: true) == json.pretty(shipped_json()) + "\n"
}

test "a saved sheet comes back with the same plan" {
  expect load(".") is none
  save_sheet(sealed_sheet())
  expect is_on_disk(sealed_sheet())
}

test "saved shipments come back the same" {
  save_sheet(shipped_sheet())
  expect is_on_disk(shipped_sheet())
}

test "a file that breaks the rules isn't loaded" {
  save_sheet(sealed_sheet())
  saved = io.read_text("sheet.json")
  (good, bad) = each(
    (`"to_cm": 300`, `"to_cm": 310`),    // Two rocks overlap.
    (`"from_cm": 0`, `"from_cm": 150`),  // A sealed sample crosses a boundary.
    (`"from_cm": 0`, `"from_cm": 300`),
    (`"number": 1002`, `"number": 1001`),
    (`"shortest": 30`, `"shortest": 300`),
    (`"block_size": 20`, `"block_size": 3`),
    (`"sealed"`, `"seeled"`),
  )
  io.save("sheet.json", saved.replace(good, bad))
  expect load(".") fails _
}

test "a file whose shipments break the rules isn't loaded" {
  save_sheet(shipped_sheet())
  saved = shipped_json()
  (good, bad) = each(
    (`"is_canceled":true`, `"is_canceled":false`),
    (`"number":2,`, `"number":3,`),
    (`"number":1,`, `"number":0,`),
    (`[1001,1002,`, `[1002,1001,`),
    (`[1001,1002,`, `[1001,1001,1002,`),
    (`[1001,1002,`, `[1002,`),
    (`[1001,1002,1003,1004,1005,1006,1007,1008]`, `[]`),
    (`2027-01-07`, `2027-02-30`),
  )
  io.save("sheet.json", saved.replace(good, bad))
  expect load(".") fails _
}

test "a power cut while saving leaves the old sheet or the new one" {
  save_sheet(logged_sheet())
  Disk.power_loss_after = each(0..10)
  has_returned = {
    save_sheet(sealed_sheet())
    true
  } catch _ {
    false
  }

  Disk.restart(each(0..10))
  expect is_on_disk(sealed_sheet()) or (not has_returned and is_on_disk(logged_sheet()))
}

test "a sheet that can't be read isn't taken for a new hole" {
  save_sheet(sealed_sheet())
  Disk.failing_calls = [each(0..6)]
  loaded = load(".") catch io.Error(_) { return }
  expect loaded == Hole { sheet: sealed_sheet(), first_list: :recorded }
}

// Returns what the user is told of this sheet.json, if it arrives while a hole is open.
fn conflict_with(saved: Str) -> Text {
  io.save("sheet.json", saved)
  _ = check_unchanged(".", shipped_sheet(), has_written_list: true) catch e { return "{e}" }
  "nothing"
}

test "a name that isn't known, anywhere in a sheet, is put down to a newer version" {
  saved = shipped_json()
  var newer = List<Text>()
  for at, byte in saved.bytes {
    if byte == '{' and not saved[..at].ends_with(`"contents":`) {
      newer.push(saved[..at + 1] + `"extra":1,` + saved[at + 1..])
    }

    // This renames a field, or a kind of bag.
    if saved[at..].starts_with(`":`) { newer.push(saved[..at] + "_2" + saved[at..]) }
  }

  start = each("", "\u{feff}")
  for text in newer + [saved.replace(`"blank"`, `"coarse_blank"`)] {
    expect conflict_with(start + text).contains("a newer version may have saved")
  }
}

test "a sheet that's cut short, or has a wrong value, is called damaged" {
  saved = shipped_json()
  newer = saved.replace(`"hole"`, `"extra":1,"hole"`)
  for size in 0..newer.size by 7 { expect conflict_with(newer[..size]).contains("is damaged") }

  for (good, bad) in [
    (`"shortest":30`, `"shortest":300`),
    (`"number":1001`, `"number":"1001"`),
    (`,"seed":5`, ""),
    (`,"contents":"blank"`, ""),
    (`"core":{"from_cm":100`, `"core":{"from_cm":"100"`),
    (`"duplicate":[1003`, `"duplicate":[true`),
  ] {
    expect conflict_with(saved.replace(good, bad)).contains("is damaged")
  }
}
