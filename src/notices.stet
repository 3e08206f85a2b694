// What the line under the picture says once something has been done.
import ./bags { Bag, Number }
import ./list_files { cutting_name, dispatch_name, shipment_name }
import ./sheet { Refusal, Sheet }
import ./shipments { ShipmentNumber }

pub data Notice { text: Text, is_problem: Bool = false }

pub fn problem(take text: Text) -> Notice { Notice { text, is_problem: true } }

// Gives "1", "1 and 2" or "1, 2 and 3".
fn in_words(numbers: [Number]) -> Text {
  require not numbers.is_empty()

  earlier = numbers[..numbers.size - 1].map(number => "{number}").join(", ")
  last = numbers[numbers.size - 1]
  if earlier.is_empty() { "{last}" } else { "{earlier} and {last}" }
}

pub const bunch_warning = "The checks will bunch if the block fills later."

pub fn already_sealed(bag: Bag) -> Notice { Notice { text: "Bag {bag.number} is already sealed." } }

pub fn sealed(numbers: [Number], has_early_check: Bool) -> Notice {
  text = "Sealed {in_words(numbers)}."
  if has_early_check { problem("{text} {bunch_warning}") } else { Notice { text } }
}

pub fn held(checks: [Number]) -> Notice {
  Notice { text: "Held {in_words(checks)} open. Leave a held bag unfilled." }
}

pub fn nothing_to_ship(current: Sheet) -> Notice {
  open = current.bags.first_where(bag => not current.is_sealed(bag.number))
  hint = if open is some(bag) { " The lowest open bag is {bag.number}." } else { "" }
  problem(Refusal.nothing_ready.message() + hint)
}

pub fn shipped(number: ShipmentNumber) -> Notice {
  Notice {
    text: "Saved shipment {number}. Press w, and send {shipment_name(number)} with the bags.",
  }
}

pub fn lists_written(current: Sheet) -> Notice {
  cutting = "{cutting_name} ({current.bags.size.with_noun("bag", "bags")})"
  dispatch = "{dispatch_name} (the {current.unsent_count()} sealed"
  last = current.record.shipments.last()
    else return Notice { text: "Wrote {cutting} and {dispatch})." }
  earlier = if last.number > 1 { "{shipment_name(1)} to " } else { "" }
  Notice {
    text: "Wrote {cutting}, {dispatch} and not sent) and {earlier}{shipment_name(last.number)}.",
  }
}

pub fn lists_not_written(reason: Str) -> Notice { problem("Can't write the lists: {reason}") }
