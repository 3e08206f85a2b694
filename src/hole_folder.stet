// A hole's folder, as the open window knows it. This decides when the sheet and the lists may be
// written there.
import io
import ./earlier_lists { EarlierLists }
import ./list_files { ListState }
import ./lists
import ./sheet { Sheet }
import ./sheet_file { path_of, was_saved }

// The lists in a folder become a hole's own when it writes its first, which is its cutting list.
// That's written before sheet.json says so. In the other order, a failure in between would leave
// the hole free to replace an earlier one's lists.
pub type FirstList =
  // Any list that has rows is an earlier hole's.
  | unwritten
  // Only this window knows. A hole stays here only if the save fails, and then until the next `w`.
  | written
  // sheet.json says so too.
  | recorded

// A hole as it's opened.
pub data Hole { sheet: Sheet, first_list: FirstList }

// Returns none if a new hole can start in the folder.
pub fn load(path: Path) -> Hole? {
  claim never uses files except [files.read]
  claim if succeeds and result is none { earlier_lists.was_folder_clear(path) }
  claim if succeeds and result is some(hole) {
    last sheet_file.read_saved(_) returned some((_, has_written_list))
      and hole.first_list == if has_written_list { :recorded } else { :unwritten }
  }

  if sheet_file.read_saved(path) is some((record, has_written_list)) {
    first_list: FirstList = if has_written_list { :recorded } else { :unwritten }
    return Hole { sheet: Sheet.new(record), first_list }
  }

  if earlier_lists.has_used_lists(path) { fail EarlierLists {} }
  none
}

pub type HoleFolder {
  pub readonly path: Path,
  pub readonly first_list: FirstList,
  pub readonly list_state: ListState,
}
  claim every method { is_earned(old @first_list, @first_list) }

// Whether the calls so far justify this step. Only writing a list counts as having written one, and
// only saving that counts as having recorded it.
pub spec fn is_earned(from: FirstList, to: FirstList) -> Bool {
  from == to
    or (is_first_list_written(from)
      and (to is :written
        or (to is :recorded and sheet_file.save(has_written_list: true) returned _)))
}

spec fn is_first_list_written(at_start: FirstList) -> Bool {
  at_start is not :unwritten
    or (list_files.write(list: :cutting) returned _)
    or list_files.has_cutting_list_of returned true
}

pub fn HoleFolder.new(take path: Path, hole: Hole) -> HoleFolder {
  list_state = list_files.list_state(path, hole.sheet)
  HoleFolder { path, first_list: hole.first_list, list_state }
}

fn HoleFolder.has_earlier_lists(self) -> Bool {
  @first_list is :unwritten and earlier_lists.has_used_lists(@path)
}

// Why sheet.json wasn't replaced, in words for the user.
pub data NotSaved { reason: Text }

pub NotSaved is Shown {
  fn text(self) -> Text { "Can't save: {@reason}" }
}

// Saves `changed` in place of `shown`, or else fails and tries to leave the file as it was.
fn HoleFolder.replace_sheet(self, shown: Sheet, changed: Sheet, has_written_list: Bool) {
  is_recorded = @first_list is :recorded
  presence = sheet_file.check_unchanged(@path, shown, is_recorded) catch e {
    fail NotSaved { reason: "{e}" }
  }

  // This sheet would take the place of the one that those lists were written from.
  if presence is :missing and @has_earlier_lists() { fail NotSaved { reason: "{EarlierLists {}}" } }

  sheet_file.save(@path, changed, has_written_list) catch e {
    // A save can fail at its last step, when the new file has already taken the old one's place.
    if sheet_file.may_hold(@path, changed, has_written_list) {
      sheet_file.save(@path, shown, is_recorded) catch _ {
        fail NotSaved { reason: "{e}. The change may be there when the hole is next opened." }
      }
    }

    fail NotSaved { reason: "{e}" }
  }
}

pub fn HoleFolder.save_change(edit self, shown: Sheet, changed: Sheet) {
  // A change doesn't alter what the file says of the first list.
  claim before sheet_file.save(_, _, has_written_list) {
    has_written_list == (old @first_list is :recorded)
  }

  @replace_sheet(shown, changed, has_written_list: @first_list is :recorded)
  if @list_state is :up_to_date and changed.record != shown.record { @list_state = :out_of_date }
}

// Fails unless lists may be written from this sheet, and saves it if it's missing.
fn HoleFolder.prepare_for_lists(self, current: Sheet) {
  is_recorded = @first_list is :recorded
  is_blocked = @has_earlier_lists()

  // If an earlier hole's sheet has come with its lists, this says that instead.
  presence = sheet_file.check_unchanged(@path, current, is_recorded)
  if is_blocked { fail EarlierLists {} }
  if presence is :missing { sheet_file.save(@path, current, is_recorded) }
}

// Returns false if the save failed at its last step. The list is then in place, and counts as
// written, but may not outlast a power cut.
fn write_first_list(path: Path, current: Sheet) -> Bool {
  list_files.write(path, :cutting, current) catch e {
    if list_files.has_cutting_list_of(path, current) { return false }
    fail e
  }

  true
}

spec fn is_known_to_have(folder: Path, current: Sheet) -> Bool {
  was_saved(folder, "sheet.json")
    or (last sheet_file.read_saved(from) returned some((found, _))
      and identical(from, folder)
      and found == current.record)
}

pub fn HoleFolder.write_lists(edit self, current: Sheet) {
  spec folder = old @path

  // Each list goes only to its own file, so the laboratory's never gets the shed's. The names are
  // written out, so that a slip in the constants can't change the claim too.
  claim never uses files except [files.read, io.save]
  claim before io.save(path, text, _) {
    (identical(path, path_of(folder, "cutting-list.csv"))
        and text == lists.cutting_list(current).bytes)
      or (identical(path, path_of(folder, "dispatch-list.csv"))
        and text == lists.dispatch_list(current).bytes)
      or (any shipment in current.record.shipments {
        identical(path, path_of(folder, "shipment-{shipment.number}.csv"))
          and text == lists.shipment_list(shipment).bytes
      })
      // No other sheet is saved, and this one only if it's missing, or to record the first list.
      or (identical(path, path_of(folder, "sheet.json"))
        and text == sheet_file.saved_text(current, old @first_list is :recorded).bytes
        and last sheet_file.read_saved(_) returned none)
      or (identical(path, path_of(folder, "sheet.json"))
        and old @first_list is not :recorded
        and is_first_list_written(old @first_list)
        and (text == sheet_file.saved_text(current, true).bytes
          or (text == sheet_file.saved_text(current, false).bytes and sheet_file.save failed)))
  }

  claim if succeeds {
    was_saved(folder, "cutting-list.csv") and was_saved(folder, "dispatch-list.csv")
  }

  claim if succeeds {
    every shipment in current.record.shipments {
      was_saved(folder, "shipment-{shipment.number}.csv")
    }
  }

  // No list is written until the folder is known to have its sheet.
  claim before io.save(path, _, _) {
    identical(path, path_of(folder, "sheet.json")) or is_known_to_have(folder, current)
  }

  // A hole that has never written a list replaces none that has rows.
  claim before list_files.write(to, _, _) {
    old @first_list is not :unwritten
      or (last earlier_lists.has_used_lists(checked) returned false and identical(checked, to))
  }

  // The other lists wait until the sheet says that they're its own.
  claim before list_files.write(_, list, _) {
    list is :cutting
      or old @first_list is :recorded
      or (last sheet_file.save(_, _, has_written_list) returned _ and has_written_list)
  }

  @list_state = :out_of_date
  var is_cutting_list_done = false
  if @first_list is :unwritten {
    @prepare_for_lists(current)
    is_cutting_list_done = write_first_list(@path, current)
    @first_list = :written
  }

  if @first_list is :written {
    @replace_sheet(current, current, has_written_list: true)
    @first_list = :recorded
  } else {
    @prepare_for_lists(current)
  }

  // In this order, a canceled shipment's list is emptied before its bags are put on another.
  all = lists.all_of(current)
  for at, list in all {
    invariant every earlier in all[..at] { was_saved(folder, list_files.name_of(earlier)) }

    if not (list is :cutting and is_cutting_list_done) { list_files.write(@path, list, current) }
  }

  @list_state = :up_to_date
}
