// The two lists that leave the geologist's desk, as CSV.
import csv
import ./bags { Number }
import ./depth { Span, meters }
import ./sheet { Sheet }

// Without this, Excel garbles letters that aren't ASCII.
const byte_order_mark = "\u{feff}"

pub const cutting_columns: List<Text> = [
  "Hole", "Bag", "Contents", "From (m)", "To (m)", "Length (m)", "Rock", "Zone", "Sealed",
]

pub const dispatch_column = "Sample"

// Whether a list has nothing but these headings, or nothing at all. A spreadsheet may have saved it
// again, with other line endings or quotes.
pub fn has_no_entries(list: Str, headings: [Text]) -> Bool {
  var reader = csv.reader(list, ',')
  while (reader.next() catch _ { return false }) {
    if reader.row != headings { return false }
  }

  true
}

fn place_cells(current: Sheet, source: Span?) -> List<Text> {
  span = source else return ["", "", "", "", ""]
  log = current.record.log
  zone: Text = log.zones.entry_at(span.from)?.note else ""
  [meters(span.from), meters(span.to), meters(span.length()), log.rock_name(span), zone]
}

// For the shed: every bag with what goes in it, and then the parts of the zones that aren't cut.
pub fn cutting_list(current: Sheet) -> Text {
  var writer = csv.Writer.for_people(',')
  writer.write_row(cutting_columns)
  hole = current.record.hole
  for bag in current.bags {
    label: List<Text> = [hole, "{bag.number}", bag.description()]
    sealed: List<Text> = [if current.is_sealed(bag.number) { "yes" } else { "no" }]
    writer.write_row(label + place_cells(current, bag.source()) + sealed)
  }

  for piece in current.pieces {
    label: List<Text> = [hole, "", piece.reason_left_out() else continue]
    writer.write_row(label + place_cells(current, piece.span) + [""])
  }

  byte_order_mark + writer.take_text()
}

// For the laboratory: the numbers of the sealed bags, and nothing else. A depth, a rock or even the
// order of sealing could give a check away.
pub fn dispatch_list(current: Sheet) -> Text {
  number_column(current.record.sealed.map(bag => bag.number))
}

fn number_column(numbers: [Number]) -> Text {
  var text = "{dispatch_column}\r\n"
  for number in numbers { text.add("{number}\r\n") }
  text
}

// Two sheets that have sealed the same numbers give the laboratory the same list, whatever is in
// the bags.
pub proof fn dispatch_hides_contents(one: Sheet, other: Sheet) {
  require one.record.sealed.map(bag => bag.number) == other.record.sealed.map(bag => bag.number)
  claim dispatch_list(one) == dispatch_list(other)
}
