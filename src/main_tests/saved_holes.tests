// Opening the sheets that other versions saved, and refusing those that can't be used.
import server/scenarios { read_file, write_file }
import ../main
import ./program {
  cutting_path, dispatch_path, open_hole, open_shipped_hole, plant_lists, press, quit, read_lists,
  refused_start, sheet_path,
}

// Written out, so that a change to the format can't strand the holes that are already saved.
const saved_hole = """
  \{
    "hole": "DH-7",
    "limits": \{"shortest": 30, "preferred": 100, "longest": 150},
    "numbering": \{"first": 1001, "block_size": 20, "seed": 5},
    "log": \{
      "rocks": \{"entries": [\{"span": \{"from_cm": 0, "to_cm": 300}, "note": "Basalt"}]},
      "zones": \{"entries": [\{"span": \{"from_cm": 100, "to_cm": 200}, "note": "Pyrite"}]},
      "lost": \{"entries": []}
    },
    "sealed": [
      \{"number": 1001, "contents": "blank"},
      \{"number": 1002, "contents": \{"core": \{"from_cm": 100, "to_cm": 200}}},
      \{"number": 1003, "contents": "reference"},
      \{"number": 1004, "contents": \{"duplicate": [1002, \{"from_cm": 100, "to_cm": 200}]}}
    ]
  }
  """

// What the program saved before there were shipments, less its spaces.
const hole_before_shipments = """
  \{
  "hole":"DH-7",
  "limits":\{"shortest":30,"preferred":100,"longest":150},
  "numbering":\{"first":1001,"block_size":20,"seed":190106211},
  "log":\{
    "rocks":\{"entries":[\{"span":\{"from_cm":0,"to_cm":6000},"note":"Basalt"}]},
    "zones":\{"entries":[\{"span":\{"from_cm":0,"to_cm":1800},"note":""}]},
    "lost":\{"entries":[]}
  },
  "sealed":[
    \{"number":1001,"contents":\{"duplicate":[1002,\{"from_cm":0,"to_cm":100}]}},
    \{"number":1002,"contents":\{"core":\{"from_cm":0,"to_cm":100}}},
    \{"number":1003,"contents":\{"core":\{"from_cm":100,"to_cm":200}}},
    \{"number":1004,"contents":"blank"},
    \{"number":1005,"contents":\{"core":\{"from_cm":200,"to_cm":300}}},
    \{"number":1006,"contents":\{"core":\{"from_cm":300,"to_cm":400}}},
    \{"number":1007,"contents":\{"core":\{"from_cm":400,"to_cm":500}}},
    \{"number":1008,"contents":\{"core":\{"from_cm":500,"to_cm":600}}},
    \{"number":1009,"contents":\{"core":\{"from_cm":600,"to_cm":700}}},
    \{"number":1010,"contents":\{"core":\{"from_cm":700,"to_cm":800}}},
    \{"number":1011,"contents":\{"core":\{"from_cm":800,"to_cm":900}}},
    \{"number":1012,"contents":"reference"},
    \{"number":1013,"contents":\{"core":\{"from_cm":900,"to_cm":1000}}},
    \{"number":1014,"contents":\{"core":\{"from_cm":1000,"to_cm":1100}}},
    \{"number":1015,"contents":\{"core":\{"from_cm":1100,"to_cm":1200}}},
    \{"number":1016,"contents":\{"core":\{"from_cm":1200,"to_cm":1300}}},
    \{"number":1017,"contents":\{"core":\{"from_cm":1300,"to_cm":1400}}},
    \{"number":1018,"contents":\{"core":\{"from_cm":1400,"to_cm":1500}}},
    \{"number":1019,"contents":\{"core":\{"from_cm":1500,"to_cm":1600}}},
    \{"number":1020,"contents":\{"core":\{"from_cm":1600,"to_cm":1700}}},
    \{"number":1021,"contents":\{"duplicate":[1024,\{"from_cm":1700,"to_cm":1800}]}},
    \{"number":1022,"contents":"blank"},
    \{"number":1023,"contents":"reference"},
    \{"number":1024,"contents":\{"core":\{"from_cm":1700,"to_cm":1800}}}
  ]}
  """

// What the program saved before a sheet said whether it had written a list.
const hole_before_list_record = """
  \{
  "hole":"DH-7",
  "limits":\{"shortest":30,"preferred":100,"longest":150},
  "numbering":\{"first":1001,"block_size":20,"seed":940934744},
  "log":\{
    "rocks":\{"entries":[]},
    "zones":\{"entries":[\{"span":\{"from_cm":0,"to_cm":500},"note":""}]},
    "lost":\{"entries":[]}
  },
  "sealed":[
    \{"number":1001,"contents":"reference"},
    \{"number":1002,"contents":\{"core":\{"from_cm":0,"to_cm":100}}},
    \{"number":1003,"contents":\{"core":\{"from_cm":100,"to_cm":200}}},
    \{"number":1004,"contents":\{"core":\{"from_cm":200,"to_cm":300}}},
    \{"number":1005,"contents":\{"core":\{"from_cm":300,"to_cm":400}}},
    \{"number":1006,"contents":\{"core":\{"from_cm":400,"to_cm":500}}},
    \{"number":1007,"contents":\{"duplicate":[1006,\{"from_cm":400,"to_cm":500}]}},
    \{"number":1008,"contents":"blank"}
  ],
  "shipments":[]}
  """

test "a saved hole opens with its bags as they were sealed" with scenarios {
  scenarios.run(main.main, autostart: false, () => {
    write_file("holes/DH-7/sheet.json", saved_hole)
    press(open_hole(), "w", "lists are up to date")
    cutting = read_file("holes/DH-7/cutting-list.csv") else panic("there's no cutting list")
    expect cutting.lines()[1..] == [
      "DH-7,1001,blank,,,,,,yes,",
      "DH-7,1002,core,1.00,2.00,1.00,Basalt,Pyrite,yes,",
      "DH-7,1003,reference,,,,,,yes,",
      "DH-7,1004,duplicate of 1002,1.00,2.00,1.00,Basalt,Pyrite,yes,",
    ]
  })
}

test "a saved hole's lone checks move when it's opened, so its lists need writing" with scenarios {
  scenarios.run(main.main, autostart: false, () => {
    sealed = `"sealed": [{"number": 1018, "contents": {"core": {"from_cm": 100, "to_cm": 200}}}]}`
    write_file(sheet_path, saved_hole.cut_text(`"sealed"`).0 + sealed)
    write_file(dispatch_path, "Sample\r\n1018\r\n")
    earlier = "\u{feff}Hole,Bag,Contents,From (m),To (m),Length (m),Rock,Zone,Sealed,Shipment\r\n"
      + "DH-7,1001,blank,,,,,,no,\r\n"
      + "DH-7,1002,duplicate of 1018,1.00,2.00,1.00,Basalt,Pyrite,no,\r\n"
      + "DH-7,1003,reference,,,,,,no,\r\n"
      + "DH-7,1018,core,1.00,2.00,1.00,Basalt,Pyrite,yes,\r\n"
    write_file(cutting_path, earlier)

    process = open_hole()
    press(process, "", "lists need writing")
    press(process, "w", "lists are up to date")
    cutting = read_file(cutting_path) else panic("there's no cutting list")
    expect cutting.lines()[1..].map(row => row[5..9]) == ["1015", "1016", "1017", "1018"]
  })
}

test "a hole from before shipments has the same bags, and x offers them all" with scenarios {
  scenarios.run(main.main, autostart: false, () => {
    write_file(sheet_path, hole_before_shipments)
    process = open_hole()
    press(process, "", "24 of 24 sealed")
    press(process, "4", "Shipments (0)")
    press(process, "x", "24 bags will go, 1001 to 1024, and none will wait.")
    press(process, "Assay North\r2027-01-07\r", "Shipments (1)")
    saved = read_file(sheet_path) else panic("there's no sheet")
    expect saved.words()
      .list()
      .join("")
      .starts_with(hole_before_shipments.words().list().join("").trim_suffix("}"))
  })
}

test "a hole that an earlier version saved counts as having written its lists" with scenarios {
  scenarios.run(main.main, autostart: false, () => {
    write_file(sheet_path, hole_before_list_record)
    plant_lists([
      "\u{feff}Hole,Bag,Contents,From (m),To (m),Length (m),Rock,Zone,Sealed,Shipment\r\n"
        + "DH-7,1001,reference,,,,,,yes,\r\n"
        + "DH-7,1002,core,0.00,1.00,1.00,rock not logged,,yes,\r\n"
        + "DH-7,1003,core,1.00,2.00,1.00,rock not logged,,yes,\r\n"
        + "DH-7,1004,core,2.00,3.00,1.00,rock not logged,,yes,\r\n"
        + "DH-7,1005,core,3.00,4.00,1.00,rock not logged,,yes,\r\n"
        + "DH-7,1006,core,4.00,5.00,1.00,rock not logged,,yes,\r\n"
        + "DH-7,1007,duplicate of 1006,4.00,5.00,1.00,rock not logged,,yes,\r\n"
        + "DH-7,1008,blank,,,,,,yes,\r\n",
      "Sample\r\n1001\r\n1002\r\n1003\r\n1004\r\n1005\r\n1006\r\n1007\r\n1008\r\n",
    ])
    process = open_hole()
    press(process, "", "lists are up to date")
    press(process, "z5\r6\r\rw", "Wrote cutting-list.csv (9 bags)")
    expect read_lists()[0].lines().size == 1 + 9
  })
}

test "a damaged sheet is reported and left alone" with scenarios {
  scenarios.run(main.main, autostart: false, () => {
    write_file(sheet_path, "shopping list")
    expect refused_start().contains("can't use sheet.json")
  })
}

test "a sheet that breaks a rule is reported and left alone" with scenarios {
  scenarios.run(main.main, autostart: false, () => {
    broken = saved_hole.replace(`"to_cm": 300`, `"to_cm": 150`)
    write_file(sheet_path, broken)
    expect refused_start().contains("Sealed bag 1002, 1.00 to 2.00")
  })
}

test "a sheet whose shipment contradicts its bags is reported and left alone" with scenarios {
  scenarios.run(main.main, autostart: false, () => {
    quit(open_shipped_hole())
    saved = read_file(sheet_path) else panic("there's no sheet")
    write_file(sheet_path, saved.replace(`"block_size": 20`, `"block_size": 30`))
    expect refused_start().contains("The block of bag 1031 was sent")
  })
}

test "a newer version's sheet is reported as that, and left alone" with scenarios {
  scenarios.run(main.main, autostart: false, () => {
    newer = saved_hole.replace(`"hole"`, `"extra": 1, "hole"`)
    write_file(sheet_path, newer)
    expect refused_start().contains("a newer version may have saved")
  })
}
