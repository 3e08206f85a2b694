import file_details
import system { FakeDisk }
import ./hole_folder { load }
import ./list_files { cutting_name, dispatch_name }

with Fs, Disk, FileInfo, FileControl = FakeDisk.new()

// The first is from before there were shipments.
const lists_and_headings = [
  (cutting_name, "Hole,Bag,Contents,From (m),To (m),Length (m),Rock,Zone,Sealed"),
  (cutting_name, "Hole,Bag,Contents,From (m),To (m),Length (m),Rock,Zone,Sealed,Shipment"),
  (dispatch_name, "Sample"),
  ("shipment-1.csv", "Hole,Shipment,Laboratory,Date,Sample"),
  ("shipment-307.csv", "Hole,Shipment,Laboratory,Date,Sample"),
]

test "a list that's empty, or has only its headings, doesn't stop a new hole" {
  (name, headings) = each(lists_and_headings)
  quoted = `"` + headings.replace(",", `","`) + `"`
  start = each("", "\u{feff}")
  ending = each("", "\n", "\r\n", "\r\n\r\n")
  for row in ["", headings, quoted] {
    io.save("./{name}", "{start}{row}{ending}")
    expect load(".") is none
  }
}

test "a list with anything else in it stops a new hole" {
  (name, headings) = each(lists_and_headings)
  for list in [
    "{headings}\r\n1001\r\n",
    "{headings}\n\n1001",
    "{headings}\r1001",
    "{headings},1001",
    "{headings}\n\"1001",
    "1001\r\n",
  ] {
    io.save("./{name}", list)
    expect load(".") fails EarlierLists {}
  }
}

test "a list that can't be read stops a new hole" {
  name = each(cutting_name, dispatch_name, "shipment-2.csv")
  match each("denied", "not text", "a folder", "a broken link") {
    "denied" => {
      io.save("./{name}", "")
      Fs.denied = [name]
    }
    "not text" => io.save("./{name}", [0xff, 0xfe])
    "a folder" => io.make_folders("./{name}")
    else => file_details.make_symlink("gone.csv", "./{name}")
  }

  expect load(".") fails EarlierLists {}
}

test "a file that no hole would write doesn't stop a new hole" {
  name = each("shipment-notes.csv", "shipment-0.csv", "shipment-01.csv", "shipment-1.csv.bak")
  io.save("./{name}", "1001\r\n")
  expect load(".") is none
}

test "wherever the disk fails, a shipment's list isn't overlooked" {
  io.save("shipment-2.csv", "1001\r\n")
  Disk.failing_calls = [each(0..20)]
  expect load(".") fails _
}
