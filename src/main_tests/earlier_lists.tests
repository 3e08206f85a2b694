// A folder whose sheet is missing, or whose lists are an earlier hole's.
import tasks
import server/scenarios { HostProcess, read_file, remove_file, write_file }
import ../main
import ./program {
  cutting_path, dispatch_path, hole_files, hole_paths, open_hole, open_sealed_hole,
  open_shipped_hole, plant_lists, press, quit, read_lists, refused_start, sheet_path, shipment_path,
}

const basalt_keys = "r0\r9\rBasalt\r"
const refused_w = "Can't write the lists: the folder has an earlier hole's lists"

fn expect_refusal_for_missing_sheet() {
  message = refused_start()
  for words in ["sheet.json is missing", "Put it back", "move the lists away to start a new hole"] {
    expect message.contains(words)
  }
}

// Returns the sheet and the two lists of a hole with 8 sealed bags, and leaves its folder empty.
fn earlier_hole() -> (Text, List<Text>) {
  process = open_hole()
  press(process, "z0\r5\r\r2\x1b[Fayw", "lists are up to date")
  quit(process)
  saved = hole_files().filter_map(file => file)
  for path in hole_paths { remove_file(path) }

  (saved[0], copy saved[1..])
}

test "a hole whose sheet is missing is refused until that's put back" with scenarios {
  scenarios.run(main.main, autostart: false, () => {
    quit(open_sealed_hole())
    saved = read_file(sheet_path) else panic("there's no sheet")
    remove_file(sheet_path)
    expect_refusal_for_missing_sheet()

    write_file(sheet_path, saved)
    restored = open_hole()
    press(restored, "", "24 of 24 sealed")
    press(restored, "", "lists are up to date")
  })
}

test "w puts back a sheet that was deleted while the hole was open" with scenarios {
  scenarios.run(main.main, autostart: false, () => {
    process = open_sealed_hole()
    remove_file(sheet_path)
    process.type_text("w")
    quit(process)
    press(open_hole(), "", "24 of 24 sealed")
  })
}

test "either list keeps a new hole out, until both are moved away" with scenarios {
  (first, second) = each((cutting_path, dispatch_path), (dispatch_path, cutting_path))
  scenarios.run(main.main, autostart: false, () => {
    quit(open_sealed_hole())
    remove_file(sheet_path)
    remove_file(first)
    expect_refusal_for_missing_sheet()
    remove_file(second)
    press(open_hole(), "", "0 of 0 sealed")
  })
}

test "a shipment's list is written again as it was, and keeps a new hole out" with scenarios {
  scenarios.run(main.main, autostart: false, () => {
    quit(open_shipped_hole())
    before = hole_files()
    remove_file(shipment_path)
    process = open_hole()
    press(process, "", "lists need writing")
    press(process, "w", "lists are up to date")
    quit(process)
    expect hole_files() == before

    for path in [sheet_path, cutting_path, dispatch_path] { remove_file(path) }

    expect_refusal_for_missing_sheet()
  })
}

test "w saves an empty sheet too, and its lists don't keep a new hole out" with scenarios {
  scenarios.run(main.main, autostart: false, () => {
    process = open_hole()
    press(process, "w", "lists are up to date")
    quit(process)
    expect hole_files()[..3].all(file => file is not none)
    remove_file(sheet_path)
    press(open_hole(), "", "0 of 0 sealed")
  })
}

test "the empty lists of a hole from before shipments don't keep a new hole out" with scenarios {
  scenarios.run(main.main, autostart: false, () => {
    write_file(
      cutting_path,
      "\u{feff}Hole,Bag,Contents,From (m),To (m),Length (m),Rock,Zone,Sealed\r\n",
    )
    write_file(dispatch_path, "Sample\r\n")
    press(open_hole(), "z0\r2\r\rw", "lists are up to date")
  })
}

test "after a refused w, a new hole still leaves an earlier hole's lists alone" with scenarios {
  scenarios.run(main.main, autostart: false, () => {
    (earlier_sheet, lists) = earlier_hole()
    process = open_hole()
    write_file(sheet_path, earlier_sheet.first_bytes(200))
    press(process, "w", "sheet.json is damaged")

    plant_lists(lists)
    remove_file(sheet_path)
    press(process, basalt_keys, "Can't save: the folder has an earlier hole's lists")
    process.type_text("\x1b")
    _ = tasks.sleep(1s)
    press(process, "w", refused_w)
    expect read_lists() == lists and read_file(sheet_path) is none
  })
}

test "an earlier hole's lists are left alone however often a new hole is opened" with scenarios {
  scenarios.run(main.main, autostart: false, () => {
    (_, lists) = earlier_hole()
    first = open_hole()
    press(first, basalt_keys, "Log (1)")
    plant_lists(lists)
    press(first, "w", refused_w)
    quit(first)

    second = open_hole()
    press(second, "w", refused_w)
    expect read_lists() == lists
    for path in [cutting_path, dispatch_path] { remove_file(path) }
    press(second, "w", "Wrote cutting-list.csv (0 bags)")
    press(second, "z0\r5\r\rw", "Wrote cutting-list.csv (8 bags)")
    quit(second)

    press(open_hole(), "z5\r6\r\rw", "Wrote cutting-list.csv (9 bags)")
    expect read_lists()[0].lines().size == 1 + 9
  })
}

type HoleFile = sheet | cutting | dispatch | shipment

type Event =
  | mark_zone
  | seal_bag
  | write
  | open_again
  | lose(HoleFile)
  | restore_list(is_cutting: Bool)
  | restore_shipment_list

fn lists_have_rows() -> Bool {
  hole_files()[1..].any(list => list is some(text) and text.lines().size > 1)
}

// Returns none if the folder has to be refused, after checking that it is.
fn try_to_open() -> HostProcess? {
  if read_file(sheet_path) is not none or not lists_have_rows() { return open_hole() }
  expect_refusal_for_missing_sheet()
  none
}

test "whatever files come and go, a new hole leaves an earlier one's lists alone" (
  events: List<Event>,
) with scenarios {
  scenarios.run(main.main, autostart: false, () => {
    // A hole that was started with no sheet is new until it has written lists of its own.
    var window = try_to_open(), is_new = true
    for event in events.first_items(16) {
      var keys = ""
      match event {
        :mark_zone => keys = "z0\r2\r\r\x1b"
        :seal_bag => keys = "2s"
        :write => keys = "w"
        :lose(file) => remove_file(hole_paths[Int(file)])
        :restore_list(true) => write_file(cutting_path, "Hole,Bag\r\nDH-6,7001\r\n")
        :restore_list(false) => write_file(dispatch_path, "Sample\r\n7001\r\n")
        :restore_shipment_list => write_file(shipment_path, "Hole,Sample\r\nDH-6,7001\r\n")
        :open_again => {
          if window is some(process) { quit(process) }
          (window, is_new) = (try_to_open(), is_new or read_file(sheet_path) is none)
        }
      }

      process = window else continue
      (before, has_earlier_lists) = (hole_files(), is_new and lists_have_rows())
      process.type_text(keys)
      _ = tasks.sleep(1s)
      if has_earlier_lists {
        // Its sheet mustn't take the place of theirs either.
        expect hole_files()[1..] == before[1..]
        expect (read_file(sheet_path) is none) == (before[0] is none)
      } else if event is :write {
        press(process, "", "lists are up to date")
        expect hole_files()[..3].all(file => file is some(text) and not text.contains("7001\r"))
        is_new = false
      }
    }
  })
}
