import ./fixtures { empty_sheet, logged_sheet, new_entry }

test "the cutting list has every bag, and what's left out" {
  text = cutting_list(logged_sheet().after(:seal(1001, 1001)))
  expect text.trim_prefix(byte_order_mark).lines() == [
    "Hole,Bag,Contents,From (m),To (m),Length (m),Rock,Zone,Sealed",
    "DH-7,1001,core,1.00,2.00,1.00,Basalt,Pyrite,yes",
    "DH-7,1002,core,2.00,3.00,1.00,Basalt,Pyrite,no",
    "DH-7,1003,core,3.20,4.20,1.00,Schist,Pyrite,no",
    "DH-7,1004,reference,,,,,,no",
    "DH-7,1005,blank,,,,,,no",
    "DH-7,1006,duplicate of 1003,3.20,4.20,1.00,Schist,Pyrite,no",
    "DH-7,1007,core,5.00,6.00,1.00,Schist,Pyrite,no",
    "DH-7,1008,core,6.00,7.00,1.00,Schist,Pyrite,no",
    "DH-7,,too short to sample,3.00,3.20,0.20,Quartz vein,Pyrite,",
    "DH-7,,lost core,4.20,5.00,0.80,Schist,Pyrite,",
  ]
}

test "the dispatch list has the sealed bags in order of number, with no hint of what they hold" {
  sealed = logged_sheet().after(:seal(1005, 1008)).after(:seal(1001, 1004))
  expect dispatch_list(sealed)
    == "Sample\r\n1001\r\n1002\r\n1003\r\n1004\r\n1005\r\n1006\r\n1007\r\n1008\r\n"
  expect dispatch_list(logged_sheet()) == "Sample\r\n"
}

test "a sample with no logged rock says so" {
  expect cutting_list(empty_sheet().after(new_entry(:zone, 0, 100)))
    .contains("core,0.00,1.00,1.00,rock not logged")
}

test "a note can't break a row or run as a formula" {
  noted = empty_sheet()
    .after(new_entry(:rock, 0, 100, `Tuff, "welded"`))
    .after(new_entry(:zone, 0, 100, "=1+1"))
  row = csv.rows(cutting_list(noted), ',').first_where(cells => cells[2] == "core")
    else panic("there's no sample")
  expect row[6] == `Tuff, "welded"` and row[7] == "'=1+1"
}
