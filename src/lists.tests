import ./fixtures { day, empty_sheet, logged_sheet, new_entry }
import ./inspect { position_at, shipment_with }
import ./list_writer { byte_order_mark }
import ./log { Track }
import ./sheet { Record }
import ./random_holes { random_steps }

test "the cutting list has every bag, and what's left out" {
  text = cutting_list(logged_sheet().after(:seal(1001, 1001)))
  expect text.trim_prefix(byte_order_mark).lines() == [
    "Hole,Bag,Contents,From (m),To (m),Length (m),Rock,Zone,Sealed,Shipment",
    "DH-7,1001,core,1.00,2.00,1.00,Basalt,Pyrite,yes,",
    "DH-7,1002,core,2.00,3.00,1.00,Basalt,Pyrite,no,",
    "DH-7,1003,core,3.20,4.20,1.00,Schist,Pyrite,no,",
    "DH-7,1004,reference,,,,,,no,",
    "DH-7,1005,blank,,,,,,no,",
    "DH-7,1006,duplicate of 1003,3.20,4.20,1.00,Schist,Pyrite,no,",
    "DH-7,1007,core,5.00,6.00,1.00,Schist,Pyrite,no,",
    "DH-7,1008,core,6.00,7.00,1.00,Schist,Pyrite,no,",
    "DH-7,,too short to sample,3.00,3.20,0.20,Quartz vein,Pyrite,,",
    "DH-7,,lost core,4.20,5.00,0.80,Schist,Pyrite,,",
  ]
}

test "the dispatch list has the sealed bags in order of number, with no hint of what they hold" {
  sealed = logged_sheet().after(:seal(1005, 1008)).after(:seal(1001, 1004))
  expect dispatch_list(sealed)
    == "Sample\r\n1001\r\n1002\r\n1003\r\n1004\r\n1005\r\n1006\r\n1007\r\n1008\r\n"
  expect dispatch_list(logged_sheet()) == "Sample\r\n"
}

test "a sample with no logged rock says so" {
  expect cutting_list(empty_sheet().after(new_entry(:zone, 0, 100)))
    .contains("core,0.00,1.00,1.00,rock not logged")
}

test "a note can't break a row or run as a formula" {
  noted = empty_sheet()
    .after(new_entry(:rock, 0, 100, `Tuff, "welded"`))
    .after(new_entry(:zone, 0, 100, "=1+1"))
  row = csv.rows(cutting_list(noted), ',').first_where(cells => cells[2] == "core")
    else panic("there's no sample")
  expect row[6] == `Tuff, "welded"` and row[7] == "'=1+1"
}

fn cutting_rows(current: Sheet) -> List<List<Text>> {
  csv.rows(cutting_list(current).trim_prefix(byte_order_mark), ',')
}

test "a sealed bag whose zone was deleted is still listed, and each row has its own zone" {
  edited = logged_sheet()
    .after(:seal(1001, 1001))
    .after(:remove_entry(:zone, Span { from: 100, to: 700 }))
    .after(new_entry(:zone, 200, 300, "Pyrite"))
    .after(new_entry(:zone, 600, 700, "Galena"))
  samples = cutting_rows(edited).filter(row => row[2] == "core")
  expect samples.map(row => row[3..].join(",")) == [
    "1.00,2.00,1.00,Basalt,,yes,",
    "2.00,3.00,1.00,Basalt,Pyrite,no,",
    "6.00,7.00,1.00,Schist,Galena,no,",
  ]
}

// What follows is a plain model of the lists, which shares none of their helpers.
fn in_meters(centimeters: Int) -> Text { "{centimeters / 100}.{(centimeters % 100).zero_pad(2)}" }

fn note_at(track: Track, depth: Int) -> Text? { track.entries[try position_at(track, depth)].note }

fn expected_place(current: Sheet, span: Span) -> Text {
  rock = note_at(current.record.log.rocks, span.from) else "rock not logged"
  zone = note_at(current.record.log.zones, span.from) else ""
  "{in_meters(span.from)}|{in_meters(span.to)}|{in_meters(span.to - span.from)}|{rock}|{zone}"
}

fn expected_rows(current: Sheet) -> List<Text> {
  var rows: List<Text> = ["Hole|Bag|Contents|From (m)|To (m)|Length (m)|Rock|Zone|Sealed|Shipment"]
  hole = current.record.hole
  for bag in current.bags {
    contents = match bag.contents {
      :core(span) => "core|{expected_place(current, span)}"
      :duplicate(original, span) => "duplicate of {original}|{expected_place(current, span)}"
      :blank => "blank|||||"
      :reference => "reference|||||"
    }

    sealed = if current.record.sealed.has(bag) { "yes" } else { "no" }
    shipment = shipment_with(current.record, bag.number).map(number => "{number}") else ""
    rows.push("{hole}|{bag.number}|{contents}|{sealed}|{shipment}")
  }

  for piece in current.pieces {
    place = expected_place(current, piece.span)
    if piece.fate is :too_short { rows.push("{hole}||too short to sample|{place}||") }
    if piece.fate is :lost { rows.push("{hole}||lost core|{place}||") }
  }

  rows
}

test "after any changes, the lists have just the rows that they should" (seed: u32) {
  for (current, _) in random_steps(seed) {
    expect cutting_rows(current).map(row => row.join("|")) == expected_rows(current)

    unsent = current.bags.filter(bag => {
      current.record.sealed.has(bag) and shipment_with(current.record, bag.number) is none
    })

    expect dispatch_list(current) == "Sample\r\n" + unsent.map(bag => "{bag.number}\r\n").join("")

    for at, shipment in current.record.shipments {
      date = "2027-01-{shipment.date.day.zero_pad(2)}"
      rows = current.bags
        .filter(bag => shipment_with(current.record, bag.number) == at + 1)
        .map(bag => "{shipment.hole},{at + 1},{shipment.laboratory},{date},{bag.number}\r\n")
      expect shipment_list(shipment)
        == "\u{feff}Hole,Shipment,Laboratory,Date,Sample\r\n" + rows.join("")
    }
  }
}

test "a hole's name is written as typed, even if it looks like a date or a number" {
  var record = logged_sheet().record
  record.hole = each("24-01", "007")
  expect cutting_rows(Sheet.new(record))[1..].all(row => row[0] == record.hole)
}

test "a shipment's list writes names as the cutting list does" {
  (name, written) =
    each(("24-01", "24-01"), ("007", "007"), ("=1+1", "'=1+1"), (`Ñu, "Sur"`, `Ñu, "Sur"`))
  shipped = Sheet.new(Record { ..logged_sheet().record, hole: name })
    .after(:seal(1001, 1008))
    .after(:ship(name, day(7)))
  rows = csv.rows(shipment_list(shipped.record.shipments[0]).trim_prefix(byte_order_mark), ',')
  expect rows[1] == [written, "1", written, "2027-01-07", "1001"]
  expect cutting_rows(shipped)[1][0] == written
}

test "a comma brings no apostrophe, though a semicolon or the start of a cell does" {
  shipped = empty_sheet()
    .after(new_entry(:rock, 0, 900, "Basalt,+/-olivine"))
    .after(new_entry(:zone, 0, 100, "py,+/-cpy"))
    .after(new_entry(:zone, 100, 200, "qtz;-carb"))
    .after(new_entry(:zone, 200, 300, "=1+1"))
    .after(:seal(1001, 1006))
    .after(:ship("ALS,@Perth", day(7)))
  samples = cutting_rows(shipped).filter(row => row[2] == "core")
  expect samples.all(row => row[6] == "Basalt,+/-olivine")
  expect samples.map(row => row[7]) == ["py,+/-cpy", "qtz;'-carb", "'=1+1"]

  rows = csv.rows(shipment_list(shipped.record.shipments[0]), ',')
  expect rows[1..].map(row => row[2]) == List<Text>.filled(6, "ALS,@Perth")
}

// Returns these rows as the library writes them for a spreadsheet.
fn for_spreadsheet(rows: [List<Text>]) -> Text {
  var writer = csv.Writer.for_people(',')
  for row in rows { writer.write_row(row) }

  byte_order_mark + writer.take_text()
}

// Returns the text with each apostrophe that the library adds, unless the nearest character before
// it, apart from quotes and apostrophes, is a comma.
fn expected_cell(typed: Str) -> Text {
  wanted = typed.char_list()
  var cell = "", done = 0, is_after_comma = false
  for char in csv.rows(for_spreadsheet([["a", typed]]), ',')[0][1].chars {
    is_typed = wanted.get(done) == char
    if is_typed { done += 1 }
    if is_typed or not is_after_comma { cell.push_char(char) }
    if char is not '"' | '\'' { is_after_comma = char == ',' }
  }

  cell
}

const awkward_pieces = [
  ",",
  ";",
  "=",
  "-",
  "'",
  `"`,
  "1",
  "a",
  " ",
  "\t",
  "+",
  "@",
  "＝",
  "\n",
  "ID",
]

fn check_shipment_name(name: Str) {
  shipment = Shipment { number: 1, hole: name, laboratory: name, date: day(7), bags: [1, 2] }
  cell = expected_cell(name)
  list = shipment_list(shipment)
  rows = csv.rows(list, ',')
  expect rows[1..] == [[cell, "1", cell, "2027-01-07", "1"], [cell, "1", cell, "2027-01-07", "2"]]

  // The quotes guard against formulas too, so they have to be just where the library puts them.
  guarded = for_spreadsheet([
    rows[0],
    [name, "1", name, "2027-01-07", "1"],
    [name, "1", name, "2027-01-07", "2"],
  ])
  expect list.replace("'", "") == guarded.replace("'", "")
}

test "every short name gets the library's apostrophes, except those after a comma" {
  pieces = awkward_pieces[..10]
  start = each(pieces) + each(pieces)
  for third in pieces {
    check_shipment_name(start + third)
    for fourth in pieces { check_shipment_name(start + third + fourth) }
  }
}

test "any text gets those apostrophes and no others, in every cell of every list" (
  choices: List<u8>,
) {
  text = choices.map(choice => awkward_pieces[choice % awkward_pieces.size]).join("")
  check_shipment_name(text)

  // This has a sample, and a sliver that's left out.
  noted = Sheet.new(Record { ..empty_sheet().record, hole: text })
    .after(new_entry(:rock, 0, 900, text))
    .after(new_entry(:zone, 0, 100, text))
    .after(new_entry(:zone, 100, 110, text))
  cell = expected_cell(text)
  for row in cutting_rows(noted)[1..] {
    expect row[0] == cell and (row[3].is_empty() or row[6..8] == [cell, cell])
  }
}
