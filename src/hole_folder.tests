import system { FakeDisk }
import ./disk { is_on_disk, save_sheet, write_lists_of }
import ./fixtures { day, logged_sheet, new_entry, sealed_sheet, shipped_sheet }
import ./list_files

with Fs, Disk, FileInfo, FileControl = FakeDisk.new()

test "the lists are current until the plan changes" {
  expect list_files.list_state(".", sealed_sheet()) is :unwritten
  write_lists_of(sealed_sheet())
  expect list_files.list_state(".", sealed_sheet()) is :up_to_date
  expect list_files.list_state(".", sealed_sheet().after(new_entry(:zone, 700, 800)))
    is :out_of_date
}

test "wherever the disk or the power fails, no list is left without a sheet" {
  changes_before = each(0..20)
  if each(true, false) {
    Disk.power_loss_after = changes_before
  } else {
    Disk.failing_changes = [changes_before]
  }

  write_lists_of(sealed_sheet()) catch io.Error(_) {}
  Disk.restart(each(0..4))
  if io.exists("cutting-list.csv") or io.exists("dispatch-list.csv") {
    expect is_on_disk(sealed_sheet())
  }
}

test "the lists are out of date if a shipment's is missing or altered" {
  write_lists_of(shipped_sheet())
  expect list_files.list_state(".", shipped_sheet()) is :up_to_date
  path: Path = "./{each("shipment-1.csv", "shipment-2.csv")}"
  if each(true, false) { io.remove(path) } else { io.save(path, io.read_text(path) + "1009\r\n") }
  expect list_files.list_state(".", shipped_sheet()) is :out_of_date
}

test "wherever the disk or the power fails, no bag is left on two shipments' lists" {
  write_lists_of(logged_sheet().after(:seal(1001, 1008)).after(:ship("Assay South", day(1))))
  save_sheet(shipped_sheet())
  if each(true, false) {
    Disk.power_loss_after = each(0..30)
  } else {
    Disk.failing_changes = [each(0..30)]
  }

  write_lists_of(shipped_sheet()) catch io.Error(_) {}
  Disk.restart(each(0..4))
  expect not (io.read_text("shipment-1.csv").contains("1001") and io.exists("shipment-2.csv"))
}
