// A shipment's date and its list.
import time
import server/scenarios { move_clock, read_file, read_file_bytes, write_file }
import ../main
import ./program {
  open_hole, open_sealed_hole, open_shipped_hole, press, quit, screen, sheet_path, shipment_path,
}

// Moves the clock on to the next time that it's this hour in UTC, and returns the date there.
fn move_to_hour(hour: Int) -> time.Date {
  tomorrow = time.date(Clock.now() + 24h)
  move_clock(tomorrow.start_of_day() + 1h * hour - Clock.now())
  tomorrow
}

test "an empty Date is the local day on which the form is saved" with scenarios {
  (zone, days_ahead) = each(("TZ=AAA-13", 1), ("TZ=UTC", 0), ("TZ=BBB+12", -1))
  scenarios.run(main.main, autostart: false, settings: [zone], () => {
    process = open_sealed_hole()
    press(process, "xAssay North\r", "24 bags will go")
    _ = move_to_hour(11)
    today = move_to_hour(11).plus_days(days_ahead) else panic("that's a date")
    press(process, "\r", "Saved shipment 1")
    press(process, "w", "lists are up to date")
    expect read_file(shipment_path) is some(list) and list.contains("Assay North,{today},1001")
  })
}

test "the Date has to be typed if the time zone isn't known" with scenarios {
  scenarios.run(main.main, autostart: false, settings: ["TZ=Nowhere/Special"], () => {
    process = open_sealed_hole()
    press(process, "xAssay North\r\r", "Give a real day")
    press(process, "2027-01-07\r", "Saved shipment 1")
  })
}

test "a second shipment has its own block and name, and leaves the first alone" with scenarios {
  scenarios.run(main.main, autostart: false, () => {
    process = open_shipped_hole()
    first_list = read_file_bytes(shipment_path)
    press(process, "z30\r39\r\r", "34 samples · 9 checks")
    press(process, "2\x1b[FaypA\r\r\r\r\r\rx", "12 bags will go, 1041 to 1052, and none will wait")
    press(process, "\r2027-01-14\r", "Saved shipment 2")
    press(process, "w", "lists are up to date")
    second_list = read_file("holes/DH-7/shipment-2.csv") else panic("there's no second list")
    expect second_list.lines()[1..].map(row => "{row}")
      == List.filled_by(12, at => "DH-7A,2,Assay North,2027-01-14,{1041 + at}")
    expect read_file_bytes(shipment_path) == first_list
    quit(process)

    again = open_hole()
    press(again, "", "43 of 43 sealed")
    press(again, "4", "2027-01-14")
    expect screen(again).contains("2027-01-07") and screen(again).contains("lists are up to date")
  })
}

test "an older sheet opens beside a later list, which stays until its number is taken"
    with scenarios {
  scenarios.run(main.main, autostart: false, () => {
    process = open_sealed_hole()
    older = read_file(sheet_path) else panic("there's no sheet")
    press(process, "xAssay North\r2027-01-07\r", "Saved shipment 1")
    press(process, "w", "lists are up to date")
    quit(process)
    list = read_file(shipment_path) else panic("there's no list")
    write_file(sheet_path, older)

    restored = open_hole()
    press(restored, "w", "Wrote")
    expect screen(restored).contains("Shipments (0)") and read_file(shipment_path) == list
    press(restored, "xAssay South\r2027-01-07\r", "Saved shipment 1")
    expect read_file(shipment_path) == list
    press(restored, "w", "lists are up to date")
    expect read_file(shipment_path) == list.replace("North", "South")
  })
}
