// Sheets for the other tests to start from.
import time
import ./depth { Depth, Span }
import ./log { Entry, Layer }
import ./numbering { Numbering }
import ./sheet { Change, Record, Sheet }

pub fn new_entry(layer: Layer, from: Depth, to: Depth, note: Str = "") -> Change {
  :put_entry(layer, none, Entry { span: Span { from, to }, note })
}

pub fn empty_sheet() -> Sheet {
  Sheet.new(Record { hole: "DH-7", numbering: Numbering { seed: 5 } })
}

// Has five samples, a vein that's too thin to sample, and some lost core.
pub fn logged_sheet() -> Sheet {
  var logged = empty_sheet()
  for change in [
    new_entry(:rock, 0, 300, "Basalt"),
    new_entry(:rock, 300, 320, "Quartz vein"),
    new_entry(:rock, 320, 900, "Schist"),
    new_entry(:zone, 100, 700, "Pyrite"),
    new_entry(:lost, 420, 500, "Washed out"),
  ] {
    logged = logged.after(change)
  }

  logged
}

// The same, with six of its eight bags sealed.
pub fn sealed_sheet() -> Sheet { logged_sheet().after(:seal(1001, 1006)) }

// Shipment 1 was canceled, and shipment 2 has its eight bags.
pub fn shipped_sheet() -> Sheet {
  ship = Change.ship("Assay North", day(7))
  logged_sheet().after(:seal(1001, 1008)).after(ship).after(:cancel(1)).after(ship)
}

pub fn basalt_hole(seed: u32) -> Sheet {
  Sheet.new(Record { hole: "DH-7", numbering: Numbering { seed } })
    .after(new_entry(:rock, 0, 6000, "Basalt"))
}

// A day in January 2027.
pub fn day(of_month: Int) -> time.Date {
  time.Date.of(2027, 1, of_month) else panic("January has no such day")
}
