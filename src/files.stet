// A hole's folder, which holds its sheet and its lists.
import io
import json
import ./bags { Kind }
import ./lists { ListId }
import ./sheet { Record, Sheet }
import ./shipments { ShipmentNumber }

pub const sheet_name = "sheet.json"
pub const cutting_name = "cutting-list.csv"
pub const dispatch_name = "dispatch-list.csv"

pub fn shipment_name(number: ShipmentNumber) -> Text { "shipment-{number}.csv" }

fn name_of(list: ListId) -> Text {
  match list {
    :cutting => cutting_name
    :dispatch => dispatch_name
    :shipment(number) => shipment_name(number)
  }
}

// Returns the shipment whose list this name could be, on a disk that ignores case.
fn shipment_named(name: Str) -> ShipmentNumber? {
  lower = name.lower_ascii()
  digits = try (try lower.strip_prefix("shipment-")).strip_suffix(".csv")
  ShipmentNumber.of(try digits.to_int())
}

fn path_of(folder: Path, name: Str) -> Path { "{folder}/{name}" }

// The saved sheet has a name that this version doesn't know. `path` says where.
pub data NewerSheet { path: Text }

pub NewerSheet is Shown {
  fn text(self) -> Text {
    "a newer version may have saved {sheet_name}. Quit, and open the hole in that version."
  }
}

// `decode_saved` doesn't say whether this is why it failed, so the text is read again.
fn has_unknown_field(saved: [u8]) -> Bool {
  text = saved.utf8() else return false
  _ = json.decode_known<Record>(text.trim_prefix("\u{feff}"), :known, false, false) catch stop {
    return stop.unknown
  }

  false
}

// Whether the error is about what kind of thing a bag holds, and not about its depths or original.
fn is_unknown_kind(problem: json.Error) -> Bool {
  inside = problem.path.cut_text(".contents").1 else return false
  name = inside.trim_prefix(".").cut('.').0.cut('[').0
  problem.cause is :invalid and problem.has_wrong_form() and Kind.from_name(name) is none
}

fn read_record(folder: Path) -> Record? {
  saved = io.read(path_of(folder, sheet_name)) catch io.Error { reason: :missing, .. } {
    return none
  }

  json.decode_saved<Record>(saved) catch e {
    if is_unknown_kind(e) or has_unknown_field(saved) { fail NewerSheet { path: e.path } }
    fail e
  }
}

// A new hole mustn't replace the lists, since they may be the last record of an earlier one's bags.
pub data EarlierLists {}

pub EarlierLists is Shown {
  fn text(self) -> Text {
    "the folder has an earlier hole's lists. Move them away, or quit and put its {sheet_name} back."
  }
}

// Whether this one file was found to be missing, or to have nothing but its headings.
spec fn had_no_rows(folder: Path, name: Str, list: ListId) -> Bool {
  (any io.exists(path) returned false { identical(path, path_of(folder, name)) })
    or any io.read_text(path, _) returned text {
      identical(path, path_of(folder, name)) and lists.has_no_entries(text, list)
    }
}

// Whether that was found of every list that a hole could have left in the folder.
spec fn was_folder_clear(folder: Path) -> Bool {
  had_no_rows(folder, "cutting-list.csv", :cutting)
    and had_no_rows(folder, "dispatch-list.csv", :dispatch)
    and any io.list_names(listed) returned names {
      identical(listed, folder) and every name in names {
        if shipment_named(name) is some(number) {
          had_no_rows(folder, "shipment-{number}.csv", :shipment(number))
        }
      }
    }
}

// A list that can't be read may hold anything, so it counts as used.
fn is_used(folder: Path, list: ListId) -> Bool {
  claim result or had_no_rows(folder, name_of(list), list)

  path = path_of(folder, name_of(list))
  (io.exists(path) and not lists.has_no_entries(io.read_text(path), list)) catch _ { true }
}

pub fn has_used_lists(folder: Path) -> Bool {
  claim result or was_folder_clear(folder)

  // With no sheet, only the folder can say which shipments there were.
  names = io.list_names(folder) catch _ { return true }
  possible = lists.with_shipments(names.filter_map(name => shipment_named(name)))
  for at, list in possible {
    invariant every earlier in possible[..at] { had_no_rows(folder, name_of(earlier), earlier) }

    if is_used(folder, list) { return true }
  }

  false
}

// Returns none if a new hole can start in the folder.
pub fn load(folder: Path) -> Sheet? {
  claim never uses files except [files.read]
  claim if succeeds and result is none { was_folder_clear(folder) }

  if read_record(folder) is some(record) { return Sheet.new(record) }
  if has_used_lists(folder) { fail EarlierLists {} }
  none
}

pub table Conflict | advice: Str {
  changed          | "has changed. Quit, and open the hole again."
  damaged          | "is damaged. Move it away, and then make a change here to save this copy."
}

pub Conflict is Shown {
  fn text(self) -> Text { "{sheet_name} {@advice}" }
}

pub type SheetFile = present | missing

// Fails if the folder has any sheet but this one. The lock doesn't keep out a program that syncs or
// restores the folder, and the sheet that it brings may have more bags sealed.
pub fn check_unchanged(folder: Path, shown: Sheet) -> SheetFile {
  saved = read_record(folder) catch json.Error(_) { fail Conflict.damaged }
  record = saved else return :missing
  if record != shown.record { fail Conflict.changed }
  :present
}

fn saved_text(current: Sheet) -> Text { json.pretty(json.encode(current.record)) + "\n" }

spec fn was_saved(folder: Path, name: Str) -> Bool {
  any io.save(path, _, is_durable) returned _ {
    identical(path, path_of(folder, name)) and is_durable
  }
}

pub fn save(folder: Path, current: Sheet) {
  claim never uses files except [io.save]
  claim before io.save(path, saved, _) {
    identical(path, path_of(folder, "sheet.json")) and saved == saved_text(current).bytes
  }

  claim if succeeds { was_saved(folder, "sheet.json") }

  io.save(path_of(folder, sheet_name), saved_text(current))
}

// A save can fail at its last step, when the new file has already taken the old one's place. This
// puts `kept` back if so, and returns false if the file may still hold `refused`.
pub fn undo_failed_save(folder: Path, refused: Sheet, kept: Sheet) -> Bool {
  may_hold_refused = (io.read(path_of(folder, sheet_name)) == saved_text(refused).bytes) catch e {
    e.reason is not :missing
  }

  if may_hold_refused {
    save(folder, kept) catch _ { return false }
  }

  true
}

spec fn is_known_to_have(folder: Path, current: Sheet) -> Bool {
  was_saved(folder, "sheet.json")
    or (last read_record(from) returned found
      and identical(from, folder)
      and found == current.record)
}

fn write(folder: Path, list: ListId, current: Sheet) {
  io.save(path_of(folder, name_of(list)), lists.text_of(list, current))
}

// Writes the first of the lists. `write_lists` explains its claims.
pub fn write_cutting_list(folder: Path, current: Sheet) {
  claim never uses files except [files.read, io.save]
  claim before io.save(path, text, _) {
    (identical(path, path_of(folder, "cutting-list.csv"))
        and text == lists.cutting_list(current).bytes
        and is_known_to_have(folder, current))
      or (identical(path, path_of(folder, "sheet.json"))
        and text == saved_text(current).bytes
        and last read_record(_) returned none)
  }

  claim if succeeds { was_saved(folder, "cutting-list.csv") }

  if check_unchanged(folder, current) is :missing { save(folder, current) }
  write(folder, :cutting, current)
}

// Whether the folder has this sheet's cutting list, with rows in it. An empty one could be
// anyone's.
pub fn has_cutting_list_of(folder: Path, current: Sheet) -> Bool {
  text = lists.cutting_list(current)
  not lists.has_no_entries(text, :cutting) and state_of(folder, :cutting, text) is :up_to_date
}

pub fn write_lists(folder: Path, current: Sheet) {
  // Each list goes only to its own file, so the laboratory's never gets the shed's. The names are
  // written out, so that a slip in the constants can't change the claim too.
  claim never uses files except [files.read, io.save]
  claim before io.save(path, text, _) {
    (identical(path, path_of(folder, "cutting-list.csv"))
        and text == lists.cutting_list(current).bytes)
      or (identical(path, path_of(folder, "dispatch-list.csv"))
        and text == lists.dispatch_list(current).bytes)
      or (any shipment in current.record.shipments {
        identical(path, path_of(folder, "shipment-{shipment.number}.csv"))
          and text == lists.shipment_list(shipment).bytes
      })
      or (identical(path, path_of(folder, "sheet.json"))
        and text == saved_text(current).bytes
        and last read_record(_) returned none)
  }

  claim if succeeds {
    was_saved(folder, "cutting-list.csv") and was_saved(folder, "dispatch-list.csv")
  }

  claim if succeeds {
    every shipment in current.record.shipments {
      was_saved(folder, "shipment-{shipment.number}.csv")
    }
  }

  // No list is written until the folder is known to have its sheet.
  claim before io.save(path, _, _) {
    identical(path, path_of(folder, "sheet.json")) or is_known_to_have(folder, current)
  }

  write_cutting_list(folder, current)

  // In this order, a canceled shipment's list is emptied before its bags are put on another.
  all = lists.all_of(current)
  for at, list in all {
    invariant every earlier in all[..at] { was_saved(folder, name_of(earlier)) }

    if list is not :cutting { write(folder, list, current) }
  }
}

// `unwritten` means that the folder has none of the sheet's lists.
pub type ListState = unwritten | out_of_date | up_to_date

// A list that can't be read has to be written again, whatever the reason is.
fn state_of(folder: Path, list: ListId, expected: Str) -> ListState {
  contents = io.read(path_of(folder, name_of(list))) catch e {
    return if e.reason is :missing { :unwritten } else { :out_of_date }
  }

  if contents == expected.bytes { :up_to_date } else { :out_of_date }
}

pub fn list_state(folder: Path, current: Sheet) -> ListState {
  states = lists.all_of(current).map(list => state_of(folder, list, lists.text_of(list, current)))
  if states.all(state => state == states[0]) { states[0] } else { :out_of_date }
}
