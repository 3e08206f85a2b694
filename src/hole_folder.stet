// A hole's folder, which holds its sheet and its lists.
import io
import ./earlier_lists { EarlierLists }
import ./list_files
import ./lists
import ./sheet { Sheet }
import ./sheet_file { path_of, was_saved }

// Returns none if a new hole can start in the folder.
pub fn load(folder: Path) -> Sheet? {
  claim never uses files except [files.read]
  claim if succeeds and result is none { earlier_lists.was_folder_clear(folder) }

  if sheet_file.read_record(folder) is some(record) { return Sheet.new(record) }
  if earlier_lists.has_used_lists(folder) { fail EarlierLists {} }
  none
}

spec fn is_known_to_have(folder: Path, current: Sheet) -> Bool {
  was_saved(folder, "sheet.json")
    or (last sheet_file.read_record(from) returned found
      and identical(from, folder)
      and found == current.record)
}

// Writes the first of the lists. `write_lists` explains its claims.
pub fn write_cutting_list(folder: Path, current: Sheet) {
  claim never uses files except [files.read, io.save]
  claim before io.save(path, text, _) {
    (identical(path, path_of(folder, "cutting-list.csv"))
        and text == lists.cutting_list(current).bytes
        and is_known_to_have(folder, current))
      or (identical(path, path_of(folder, "sheet.json"))
        and text == sheet_file.saved_text(current).bytes
        and last sheet_file.read_record(_) returned none)
  }

  claim if succeeds { was_saved(folder, "cutting-list.csv") }

  if sheet_file.check_unchanged(folder, current) is :missing { sheet_file.save(folder, current) }
  list_files.write(folder, :cutting, current)
}

pub fn write_lists(folder: Path, current: Sheet) {
  // Each list goes only to its own file, so the laboratory's never gets the shed's. The names are
  // written out, so that a slip in the constants can't change the claim too.
  claim never uses files except [files.read, io.save]
  claim before io.save(path, text, _) {
    (identical(path, path_of(folder, "cutting-list.csv"))
        and text == lists.cutting_list(current).bytes)
      or (identical(path, path_of(folder, "dispatch-list.csv"))
        and text == lists.dispatch_list(current).bytes)
      or (any shipment in current.record.shipments {
        identical(path, path_of(folder, "shipment-{shipment.number}.csv"))
          and text == lists.shipment_list(shipment).bytes
      })
      or (identical(path, path_of(folder, "sheet.json"))
        and text == sheet_file.saved_text(current).bytes
        and last sheet_file.read_record(_) returned none)
  }

  claim if succeeds {
    was_saved(folder, "cutting-list.csv") and was_saved(folder, "dispatch-list.csv")
  }

  claim if succeeds {
    every shipment in current.record.shipments {
      was_saved(folder, "shipment-{shipment.number}.csv")
    }
  }

  // No list is written until the folder is known to have its sheet.
  claim before io.save(path, _, _) {
    identical(path, path_of(folder, "sheet.json")) or is_known_to_have(folder, current)
  }

  write_cutting_list(folder, current)

  // In this order, a canceled shipment's list is emptied before its bags are put on another.
  all = lists.all_of(current)
  for at, list in all {
    invariant every earlier in all[..at] { was_saved(folder, list_files.name_of(earlier)) }

    if list is not :cutting { list_files.write(folder, list, current) }
  }
}
