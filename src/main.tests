// These tests run the real main on a simulated machine.
import tasks
import time
import extra/tui
import server/scenarios {
  HostProcess, becomes_true, move_clock, read_file, read_file_bytes, remove_file, start_command,
  write_file,
}

fn screen(process: HostProcess) -> Text {
  var pane = tui.Pane.new(80, 24, 0)
  _ = pane.push(process.terminal_output().bytes)
  pane.frame(0).text()
}

// Types the keys, and waits for the screen to show the text.
fn press(process: HostProcess, keys: Str, expected: Str) {
  process.type_text(keys)
  expect becomes_true(1s, () => screen(process).contains(expected))
}

fn open_hole() -> HostProcess {
  process = start_command("holes/DH-7/", has_terminal: true)
  press(process, "", "Hole DH-7")
  process
}

test "q quits, and Ctrl-C isn't a success" with scenarios {
  scenarios.run(main, autostart: false, () => {
    for (key, code) in [("q", 0), ("\x03", 130)] {
      process = open_hole()
      process.type_text(key)
      expect process.wait_for_exit(1s) == code
    }
  })
}

test "a hole can't be open in two windows" with scenarios {
  scenarios.run(main, autostart: false, () => {
    first = open_hole()
    expect refused_start().contains("open in another window")
    press(first, "2", "no bags yet")
  })
}

test "a damaged sheet is reported and left alone" with scenarios {
  scenarios.run(main, autostart: false, () => {
    write_file(sheet_path, "shopping list")
    expect refused_start().contains("can't use sheet.json")
  })
}

test "it says so if there's no terminal" with scenarios {
  scenarios.run(main, autostart: false, () => {
    process = start_command("hole")
    expect process.wait_for_exit(1s) == 1 and process.stderr().contains("can't use the terminal")
  })
}

test "sealed numbers outlast a kill and a later edit, and reach the dispatch list" with scenarios {
  scenarios.run(main, autostart: false, () => {
    first = open_hole()
    press(first, "r\r9\rBasalt\rz5\r6\r\r2ssss", "4 of 4 sealed")
    press(first, "w", "lists are up to date")
    cutting = read_file("holes/DH-7/cutting-list.csv") else panic("there's no cutting list")
    first.signal(:kill)
    _ = first.wait_for_exit(1s)

    second = open_hole()
    press(second, "", "lists are up to date")
    press(second, "z0\r2\r\r", "4 of 6 sealed")
    press(second, "w", "lists are up to date")
    expect read_file("holes/DH-7/cutting-list.csv") is some(later) and later.starts_with(cutting)
    expect read_file("holes/DH-7/dispatch-list.csv") == "Sample\r\n1001\r\n1002\r\n1003\r\n1004\r\n"
  })
}

test "after SIGTERM the terminal is put back, and the hole can be opened again" with scenarios {
  scenarios.run(main, autostart: false, () => {
    first = open_hole()
    press(first, "z0\r2\r\r", "2 samples")
    first.signal(:term)
    expect becomes_true(1s, () => first.terminal_output().contains("\x1b[?1049l"))
    _ = first.wait_for_exit(1s)
    press(open_hole(), "", "2 samples")
  })
}

// Logs 60 m in a new hole, and returns its cutting list.
fn cutting_list_of_new_hole(folder: Str) -> Text {
  process = start_command(folder, has_terminal: true)
  press(process, "", "Hole DH-7")
  press(process, "z0\r60\r\rw", "lists are up to date")
  quit(process)
  read_file("{folder}/cutting-list.csv") else panic("there's no cutting list")
}

test "holes with the same name and log have their checks at other numbers" with scenarios {
  scenarios.run(main, autostart: false, () => {
    lists = ["north", "south", "east", "west"].map(site => cutting_list_of_new_hole("{site}/DH-7"))
    expect Set.of(lists).size == lists.size
  })
}

// Written out, so that a change to the format can't strand the holes that are already saved.
const saved_hole = """
  \{
    "hole": "DH-7",
    "limits": \{"shortest": 30, "preferred": 100, "longest": 150},
    "numbering": \{"first": 1001, "block_size": 20, "seed": 5},
    "log": \{
      "rocks": \{"entries": [\{"span": \{"from_cm": 0, "to_cm": 300}, "note": "Basalt"}]},
      "zones": \{"entries": [\{"span": \{"from_cm": 100, "to_cm": 200}, "note": "Pyrite"}]},
      "lost": \{"entries": []}
    },
    "sealed": [
      \{"number": 1001, "contents": "blank"},
      \{"number": 1002, "contents": \{"core": \{"from_cm": 100, "to_cm": 200}}},
      \{"number": 1003, "contents": "reference"},
      \{"number": 1004, "contents": \{"duplicate": [1002, \{"from_cm": 100, "to_cm": 200}]}}
    ]
  }
  """

test "a saved hole opens with its bags as they were sealed" with scenarios {
  scenarios.run(main, autostart: false, () => {
    write_file("holes/DH-7/sheet.json", saved_hole)
    press(open_hole(), "w", "lists are up to date")
    cutting = read_file("holes/DH-7/cutting-list.csv") else panic("there's no cutting list")
    expect cutting.lines()[1..] == [
      "DH-7,1001,blank,,,,,,yes,",
      "DH-7,1002,core,1.00,2.00,1.00,Basalt,Pyrite,yes,",
      "DH-7,1003,reference,,,,,,yes,",
      "DH-7,1004,duplicate of 1002,1.00,2.00,1.00,Basalt,Pyrite,yes,",
    ]
  })
}

test "a sheet that breaks a rule is reported and left alone" with scenarios {
  scenarios.run(main, autostart: false, () => {
    broken = saved_hole.replace(`"to_cm": 300`, `"to_cm": 150`)
    write_file(sheet_path, broken)
    expect refused_start().contains("Sealed bag 1002, 1.00 to 2.00")
  })
}

test "a new hole is named after its folder, however the path is spelled" with scenarios {
  scenarios.run(main, autostart: false, () => {
    write_file("holes/DH-7/photos/tray-1.jpg", "")
    for path in ["holes/DH-7", "./holes/DH-7//", "holes/DH-7/.", "holes/DH-7/photos/../"] {
      process = start_command(path, has_terminal: true)
      press(process, "", "Hole DH-7")
      quit(process)
    }
  })
}

const sheet_path = "holes/DH-7/sheet.json"
const cutting_path = "holes/DH-7/cutting-list.csv"
const dispatch_path = "holes/DH-7/dispatch-list.csv"
const shipment_path = "holes/DH-7/shipment-1.csv"
const hole_paths = [sheet_path, cutting_path, dispatch_path, shipment_path]

fn hole_files() -> List<Text?> { hole_paths.map(path => read_file(path)) }

fn quit(process: HostProcess) {
  process.type_text("q")
  expect process.wait_for_exit(1s) == 0
}

// Leaves a new hole open, with its 24 bags sealed and its lists written.
fn open_sealed_hole() -> HostProcess {
  process = open_hole()
  press(process, "r0\r60\rBasalt\rz0\r18\r\r2\x1b[Fay", "24 of 24 sealed")
  press(process, "w", "lists are up to date")
  process
}

// Expects the program to exit with 1 and leave the hole's files alone. Returns what it said.
fn refused_start() -> Text {
  before = hole_files()
  process = start_command("holes/DH-7", has_terminal: true)
  expect process.wait_for_exit(1s) == 1 and hole_files() == before
  process.stderr() + process.terminal_output()
}

fn expect_refusal_for_missing_sheet() {
  message = refused_start()
  for words in ["sheet.json is missing", "Put it back", "move the lists away to start a new hole"] {
    expect message.contains(words)
  }
}

test "a hole whose sheet is missing is refused until that's put back" with scenarios {
  scenarios.run(main, autostart: false, () => {
    quit(open_sealed_hole())
    saved = read_file(sheet_path) else panic("there's no sheet")
    remove_file(sheet_path)
    expect_refusal_for_missing_sheet()

    write_file(sheet_path, saved)
    restored = open_hole()
    press(restored, "", "24 of 24 sealed")
    press(restored, "", "lists are up to date")
  })
}

test "either list keeps a new hole out, until both are moved away" with scenarios {
  (first, second) = each((cutting_path, dispatch_path), (dispatch_path, cutting_path))
  scenarios.run(main, autostart: false, () => {
    quit(open_sealed_hole())
    remove_file(sheet_path)
    remove_file(first)
    expect_refusal_for_missing_sheet()
    remove_file(second)
    press(open_hole(), "", "0 of 0 sealed")
  })
}

test "w saves an empty sheet too, and its lists don't keep a new hole out" with scenarios {
  scenarios.run(main, autostart: false, () => {
    process = open_hole()
    press(process, "w", "lists are up to date")
    quit(process)
    expect hole_files()[..3].all(file => file is not none)
    remove_file(sheet_path)
    press(open_hole(), "", "0 of 0 sealed")
  })
}

test "w puts back a sheet that was deleted while the hole was open" with scenarios {
  scenarios.run(main, autostart: false, () => {
    process = open_sealed_hole()
    remove_file(sheet_path)
    process.type_text("w")
    quit(process)
    press(open_hole(), "", "24 of 24 sealed")
  })
}

type HoleFile = sheet | cutting | dispatch | shipment

type Event =
  | mark_zone
  | seal_bag
  | write
  | open_again
  | lose(HoleFile)
  | restore_list(is_cutting: Bool)
  | restore_shipment_list

fn lists_have_rows() -> Bool {
  hole_files()[1..].any(list => list is some(text) and text.lines().size > 1)
}

// Returns none if the folder has to be refused, after checking that it is.
fn try_to_open() -> HostProcess? {
  if read_file(sheet_path) is not none or not lists_have_rows() { return open_hole() }
  expect_refusal_for_missing_sheet()
  none
}

test "whatever files come and go, a new hole leaves an earlier one's lists alone" (
  events: List<Event>,
) with scenarios {
  scenarios.run(main, autostart: false, () => {
    // A hole that was started with no sheet is new until it has written lists of its own.
    var window = try_to_open(), is_new = true
    for event in events.first_items(16) {
      var keys = ""
      match event {
        :mark_zone => keys = "z0\r2\r\r\x1b"
        :seal_bag => keys = "2s"
        :write => keys = "w"
        :lose(file) => remove_file(hole_paths[Int(file)])
        :restore_list(true) => write_file(cutting_path, "Hole,Bag\r\nDH-6,7001\r\n")
        :restore_list(false) => write_file(dispatch_path, "Sample\r\n7001\r\n")
        :restore_shipment_list => write_file(shipment_path, "Hole,Sample\r\nDH-6,7001\r\n")
        :open_again => {
          if window is some(process) { quit(process) }
          (window, is_new) = (try_to_open(), is_new or read_file(sheet_path) is none)
        }
      }

      process = window else continue
      (before, has_earlier_lists) = (hole_files(), is_new and lists_have_rows())
      process.type_text(keys)
      _ = tasks.sleep(1s)
      if has_earlier_lists {
        // Its sheet mustn't take the place of theirs either.
        expect hole_files()[1..] == before[1..]
        expect (read_file(sheet_path) is none) == (before[0] is none)
      } else if event is :write {
        press(process, "", "lists are up to date")
        expect hole_files()[..3].all(file => file is some(text) and not text.contains("7001\r"))
        is_new = false
      }
    }
  })
}

test "a saved hole's lone checks move when it's opened, so its lists need writing" with scenarios {
  scenarios.run(main, autostart: false, () => {
    sealed = `"sealed": [{"number": 1018, "contents": {"core": {"from_cm": 100, "to_cm": 200}}}]}`
    write_file(sheet_path, saved_hole.cut_text(`"sealed"`).0 + sealed)
    write_file(dispatch_path, "Sample\r\n1018\r\n")
    earlier = "\u{feff}Hole,Bag,Contents,From (m),To (m),Length (m),Rock,Zone,Sealed,Shipment\r\n"
      + "DH-7,1001,blank,,,,,,no,\r\n"
      + "DH-7,1002,duplicate of 1018,1.00,2.00,1.00,Basalt,Pyrite,no,\r\n"
      + "DH-7,1003,reference,,,,,,no,\r\n"
      + "DH-7,1018,core,1.00,2.00,1.00,Basalt,Pyrite,yes,\r\n"
    write_file(cutting_path, earlier)

    process = open_hole()
    press(process, "", "lists need writing")
    press(process, "w", "lists are up to date")
    cutting = read_file(cutting_path) else panic("there's no cutting list")
    expect cutting.lines()[1..].map(row => row[5..9]) == ["1015", "1016", "1017", "1018"]
  })
}

// Moves the clock on to the next time that it's this hour in UTC, and returns the date there.
fn move_to_hour(hour: Int) -> time.Date {
  tomorrow = time.date(Clock.now() + 24h)
  move_clock(tomorrow.start_of_day() + 1h * hour - Clock.now())
  tomorrow
}

test "an empty Date is the local day on which the form is saved" with scenarios {
  (zone, days_ahead) = each(("TZ=AAA-13", 1), ("TZ=UTC", 0), ("TZ=BBB+12", -1))
  scenarios.run(main, autostart: false, settings: [zone], () => {
    process = open_sealed_hole()
    press(process, "xAssay North\r", "24 bags will go")
    _ = move_to_hour(11)
    today = move_to_hour(11).plus_days(days_ahead) else panic("that's a date")
    press(process, "\r", "Saved shipment 1")
    press(process, "w", "lists are up to date")
    expect read_file(shipment_path) is some(list) and list.contains("Assay North,{today},1001")
  })
}

test "the Date has to be typed if the time zone isn't known" with scenarios {
  scenarios.run(main, autostart: false, settings: ["TZ=Nowhere/Special"], () => {
    process = open_sealed_hole()
    press(process, "xAssay North\r\r", "Give a real day")
    press(process, "2027-01-07\r", "Saved shipment 1")
  })
}

// Leaves a new hole open, with its 31 bags sent and its lists written.
fn open_shipped_hole() -> HostProcess {
  process = open_hole()
  press(process, "r0\r60\rBasalt\rz0\r25\r\r2\x1b[FayxAssay North\r2027-01-07\r", "shipment 1")
  press(process, "w", "lists are up to date")
  process
}

test "a second shipment has its own block and name, and leaves the first alone" with scenarios {
  scenarios.run(main, autostart: false, () => {
    process = open_shipped_hole()
    first_list = read_file_bytes(shipment_path)
    press(process, "z30\r39\r\r", "34 samples · 9 checks")
    press(process, "2\x1b[FaypA\r\r\r\r\r\rx", "12 bags will go, 1041 to 1052, and none will wait")
    press(process, "\r2027-01-14\r", "Saved shipment 2")
    press(process, "w", "lists are up to date")
    second_list = read_file("holes/DH-7/shipment-2.csv") else panic("there's no second list")
    expect second_list.lines()[1..].map(row => "{row}")
      == List.filled_by(12, at => "DH-7A,2,Assay North,2027-01-14,{1041 + at}")
    expect read_file_bytes(shipment_path) == first_list
    quit(process)

    again = open_hole()
    press(again, "", "43 of 43 sealed")
    press(again, "4", "2027-01-14")
    expect screen(again).contains("2027-01-07") and screen(again).contains("lists are up to date")
  })
}

test "a shipment's list is written again as it was, and keeps a new hole out" with scenarios {
  scenarios.run(main, autostart: false, () => {
    quit(open_shipped_hole())
    before = hole_files()
    remove_file(shipment_path)
    process = open_hole()
    press(process, "", "lists need writing")
    press(process, "w", "lists are up to date")
    quit(process)
    expect hole_files() == before

    for path in [sheet_path, cutting_path, dispatch_path] { remove_file(path) }

    expect_refusal_for_missing_sheet()
  })
}

test "an older sheet opens beside a later list, which stays until its number is taken"
    with scenarios {
  scenarios.run(main, autostart: false, () => {
    process = open_sealed_hole()
    older = read_file(sheet_path) else panic("there's no sheet")
    press(process, "xAssay North\r2027-01-07\r", "Saved shipment 1")
    press(process, "w", "lists are up to date")
    quit(process)
    list = read_file(shipment_path) else panic("there's no list")
    write_file(sheet_path, older)

    restored = open_hole()
    press(restored, "w", "Wrote")
    expect screen(restored).contains("Shipments (0)") and read_file(shipment_path) == list
    press(restored, "xAssay South\r2027-01-07\r", "Saved shipment 1")
    expect read_file(shipment_path) == list
    press(restored, "w", "lists are up to date")
    expect read_file(shipment_path) == list.replace("North", "South")
  })
}

test "a sheet whose shipment contradicts its bags is reported and left alone" with scenarios {
  scenarios.run(main, autostart: false, () => {
    quit(open_shipped_hole())
    saved = read_file(sheet_path) else panic("there's no sheet")
    write_file(sheet_path, saved.replace(`"block_size": 20`, `"block_size": 30`))
    expect refused_start().contains("The block of bag 1031 was sent")
  })
}

// What the program saved before there were shipments, less its spaces.
const hole_before_shipments = """
  \{
  "hole":"DH-7",
  "limits":\{"shortest":30,"preferred":100,"longest":150},
  "numbering":\{"first":1001,"block_size":20,"seed":190106211},
  "log":\{
    "rocks":\{"entries":[\{"span":\{"from_cm":0,"to_cm":6000},"note":"Basalt"}]},
    "zones":\{"entries":[\{"span":\{"from_cm":0,"to_cm":1800},"note":""}]},
    "lost":\{"entries":[]}
  },
  "sealed":[
    \{"number":1001,"contents":\{"duplicate":[1002,\{"from_cm":0,"to_cm":100}]}},
    \{"number":1002,"contents":\{"core":\{"from_cm":0,"to_cm":100}}},
    \{"number":1003,"contents":\{"core":\{"from_cm":100,"to_cm":200}}},
    \{"number":1004,"contents":"blank"},
    \{"number":1005,"contents":\{"core":\{"from_cm":200,"to_cm":300}}},
    \{"number":1006,"contents":\{"core":\{"from_cm":300,"to_cm":400}}},
    \{"number":1007,"contents":\{"core":\{"from_cm":400,"to_cm":500}}},
    \{"number":1008,"contents":\{"core":\{"from_cm":500,"to_cm":600}}},
    \{"number":1009,"contents":\{"core":\{"from_cm":600,"to_cm":700}}},
    \{"number":1010,"contents":\{"core":\{"from_cm":700,"to_cm":800}}},
    \{"number":1011,"contents":\{"core":\{"from_cm":800,"to_cm":900}}},
    \{"number":1012,"contents":"reference"},
    \{"number":1013,"contents":\{"core":\{"from_cm":900,"to_cm":1000}}},
    \{"number":1014,"contents":\{"core":\{"from_cm":1000,"to_cm":1100}}},
    \{"number":1015,"contents":\{"core":\{"from_cm":1100,"to_cm":1200}}},
    \{"number":1016,"contents":\{"core":\{"from_cm":1200,"to_cm":1300}}},
    \{"number":1017,"contents":\{"core":\{"from_cm":1300,"to_cm":1400}}},
    \{"number":1018,"contents":\{"core":\{"from_cm":1400,"to_cm":1500}}},
    \{"number":1019,"contents":\{"core":\{"from_cm":1500,"to_cm":1600}}},
    \{"number":1020,"contents":\{"core":\{"from_cm":1600,"to_cm":1700}}},
    \{"number":1021,"contents":\{"duplicate":[1024,\{"from_cm":1700,"to_cm":1800}]}},
    \{"number":1022,"contents":"blank"},
    \{"number":1023,"contents":"reference"},
    \{"number":1024,"contents":\{"core":\{"from_cm":1700,"to_cm":1800}}}
  ]}
  """

test "a hole from before shipments has the same bags, and x offers them all" with scenarios {
  scenarios.run(main, autostart: false, () => {
    write_file(sheet_path, hole_before_shipments)
    process = open_hole()
    press(process, "", "24 of 24 sealed")
    press(process, "4", "Shipments (0)")
    press(process, "x", "24 bags will go, 1001 to 1024, and none will wait.")
    press(process, "Assay North\r2027-01-07\r", "Shipments (1)")
    saved = read_file(sheet_path) else panic("there's no sheet")
    expect saved.words()
      .list()
      .join("")
      .starts_with(hole_before_shipments.words().list().join("").trim_suffix("}"))
  })
}

test "the empty lists of a hole from before shipments don't keep a new hole out" with scenarios {
  scenarios.run(main, autostart: false, () => {
    write_file(
      cutting_path,
      "\u{feff}Hole,Bag,Contents,From (m),To (m),Length (m),Rock,Zone,Sealed\r\n",
    )
    write_file(dispatch_path, "Sample\r\n")
    press(open_hole(), "z0\r2\r\rw", "lists are up to date")
  })
}

test "what's taken back is saved, and u goes no further than the opening" with scenarios {
  scenarios.run(main, autostart: false, () => {
    process = open_hole()
    press(process, "r0\r60\rBasalt\r", "Log (1)")
    press(process, "dy", "Nothing is logged yet")
    press(process, "uy", "Log (1)")
    quit(process)

    again = open_hole()
    press(again, "u", "There's nothing to take back.")
    expect screen(again).words().list().join(" ").contains("rock 0.00 60.00 60.00 Basalt")
  })
}

// Returns the sheet and the two lists of a hole with 8 sealed bags, and leaves its folder empty.
fn earlier_hole() -> (Text, List<Text>) {
  process = open_hole()
  press(process, "z0\r5\r\r2\x1b[Fayw", "lists are up to date")
  quit(process)
  saved = hole_files().filter_map(file => file)
  for path in hole_paths { remove_file(path) }

  (saved[0], copy saved[1..])
}

// Puts a cutting list and a dispatch list in the folder, as another program might.
fn plant_lists(lists: [Text]) {
  for at, list in lists { write_file(hole_paths[1 + at], list) }
}

fn read_lists() -> List<Text> { hole_files()[1..].filter_map(file => file) }

const basalt_keys = "r0\r9\rBasalt\r"
const refused_w = "Can't write the lists: the folder has an earlier hole's lists"

test "after a refused w, a new hole still leaves an earlier hole's lists alone" with scenarios {
  scenarios.run(main, autostart: false, () => {
    (earlier_sheet, lists) = earlier_hole()
    process = open_hole()
    write_file(sheet_path, earlier_sheet.first_bytes(200))
    press(process, "w", "sheet.json is damaged")

    plant_lists(lists)
    remove_file(sheet_path)
    press(process, basalt_keys, "Can't save: the folder has an earlier hole's lists")
    process.type_text("\x1b")
    _ = tasks.sleep(1s)
    press(process, "w", refused_w)
    expect read_lists() == lists and read_file(sheet_path) is none
  })
}

test "an earlier hole's lists are left alone however often a new hole is opened" with scenarios {
  scenarios.run(main, autostart: false, () => {
    (_, lists) = earlier_hole()
    first = open_hole()
    press(first, basalt_keys, "Log (1)")
    plant_lists(lists)
    press(first, "w", refused_w)
    quit(first)

    second = open_hole()
    press(second, "w", refused_w)
    expect read_lists() == lists
    for path in [cutting_path, dispatch_path] { remove_file(path) }
    press(second, "w", "Wrote cutting-list.csv (0 bags)")
    press(second, "z0\r5\r\rw", "Wrote cutting-list.csv (8 bags)")
    quit(second)

    press(open_hole(), "z5\r6\r\rw", "Wrote cutting-list.csv (9 bags)")
    expect read_lists()[0].lines().size == 1 + 9
  })
}

// What the program saved before a sheet said whether it had written a list.
const hole_before_list_record = """
  \{
  "hole":"DH-7",
  "limits":\{"shortest":30,"preferred":100,"longest":150},
  "numbering":\{"first":1001,"block_size":20,"seed":940934744},
  "log":\{
    "rocks":\{"entries":[]},
    "zones":\{"entries":[\{"span":\{"from_cm":0,"to_cm":500},"note":""}]},
    "lost":\{"entries":[]}
  },
  "sealed":[
    \{"number":1001,"contents":"reference"},
    \{"number":1002,"contents":\{"core":\{"from_cm":0,"to_cm":100}}},
    \{"number":1003,"contents":\{"core":\{"from_cm":100,"to_cm":200}}},
    \{"number":1004,"contents":\{"core":\{"from_cm":200,"to_cm":300}}},
    \{"number":1005,"contents":\{"core":\{"from_cm":300,"to_cm":400}}},
    \{"number":1006,"contents":\{"core":\{"from_cm":400,"to_cm":500}}},
    \{"number":1007,"contents":\{"duplicate":[1006,\{"from_cm":400,"to_cm":500}]}},
    \{"number":1008,"contents":"blank"}
  ],
  "shipments":[]}
  """

test "a hole that an earlier version saved counts as having written its lists" with scenarios {
  scenarios.run(main, autostart: false, () => {
    write_file(sheet_path, hole_before_list_record)
    plant_lists([
      "\u{feff}Hole,Bag,Contents,From (m),To (m),Length (m),Rock,Zone,Sealed,Shipment\r\n"
        + "DH-7,1001,reference,,,,,,yes,\r\n"
        + "DH-7,1002,core,0.00,1.00,1.00,rock not logged,,yes,\r\n"
        + "DH-7,1003,core,1.00,2.00,1.00,rock not logged,,yes,\r\n"
        + "DH-7,1004,core,2.00,3.00,1.00,rock not logged,,yes,\r\n"
        + "DH-7,1005,core,3.00,4.00,1.00,rock not logged,,yes,\r\n"
        + "DH-7,1006,core,4.00,5.00,1.00,rock not logged,,yes,\r\n"
        + "DH-7,1007,duplicate of 1006,4.00,5.00,1.00,rock not logged,,yes,\r\n"
        + "DH-7,1008,blank,,,,,,yes,\r\n",
      "Sample\r\n1001\r\n1002\r\n1003\r\n1004\r\n1005\r\n1006\r\n1007\r\n1008\r\n",
    ])
    process = open_hole()
    press(process, "", "lists are up to date")
    press(process, "z5\r6\r\rw", "Wrote cutting-list.csv (9 bags)")
    expect read_lists()[0].lines().size == 1 + 9
  })
}

test "a newer version's sheet is reported as that, and left alone" with scenarios {
  scenarios.run(main, autostart: false, () => {
    newer = saved_hole.replace(`"hole"`, `"extra": 1, "hole"`)
    write_file(sheet_path, newer)
    expect refused_start().contains("a newer version may have saved")
  })
}
