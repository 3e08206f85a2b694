// The lists' files in a hole's folder: their names, writing one, and whether they're up to date.
import io
import ./lists { ListId }
import ./sheet { Sheet }
import ./sheet_file { path_of, was_saved }
import ./shipments { ShipmentNumber }

pub const cutting_name = "cutting-list.csv"
pub const dispatch_name = "dispatch-list.csv"

pub fn shipment_name(number: ShipmentNumber) -> Text { "shipment-{number}.csv" }

pub fn name_of(list: ListId) -> Text {
  match list {
    :cutting => cutting_name
    :dispatch => dispatch_name
    :shipment(number) => shipment_name(number)
  }
}

// Returns the shipment whose list this name could be, on a disk that ignores case.
pub fn shipment_named(name: Str) -> ShipmentNumber? {
  lower = name.lower_ascii()
  digits = try (try lower.strip_prefix("shipment-")).strip_suffix(".csv")
  ShipmentNumber.of(try digits.to_int())
}

pub fn write(folder: Path, list: ListId, current: Sheet) {
  claim if succeeds { was_saved(folder, name_of(list)) }

  io.save(path_of(folder, name_of(list)), lists.text_of(list, current))
}

// `unwritten` means that the folder has none of the sheet's lists.
pub type ListState = unwritten | out_of_date | up_to_date

// A list that can't be read has to be written again, whatever the reason is.
fn state_of(folder: Path, list: ListId, expected: Str) -> ListState {
  contents = io.read(path_of(folder, name_of(list))) catch e {
    return if e.reason is :missing { :unwritten } else { :out_of_date }
  }

  if contents == expected.bytes { :up_to_date } else { :out_of_date }
}

pub fn list_state(folder: Path, current: Sheet) -> ListState {
  states = lists.all_of(current).map(list => state_of(folder, list, lists.text_of(list, current)))
  if states.all(state => state == states[0]) { states[0] } else { :out_of_date }
}

// Whether the folder has this sheet's cutting list, with rows in it. An empty one could be
// anyone's.
pub fn has_cutting_list_of(folder: Path, current: Sheet) -> Bool {
  text = lists.cutting_list(current)
  not lists.has_no_entries(text, :cutting) and state_of(folder, :cutting, text) is :up_to_date
}
