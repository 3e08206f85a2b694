// The lists that leave the geologist's desk, as CSV.
import csv
import ./bags { Number }
import ./depth { Span, meters }
import ./list_writer { ListWriter }
import ./sheet { Sheet }
import ./shipments { Sent, Shipment, ShipmentNumber }

const columns_before_shipments: List<Text> = [
  "Hole", "Bag", "Contents", "From (m)", "To (m)", "Length (m)", "Rock", "Zone", "Sealed",
]

const cutting_columns: List<Text> = columns_before_shipments + ["Shipment"]
const dispatch_column = "Sample"
const shipment_columns: List<Text> = ["Hole", "Shipment", "Laboratory", "Date", "Sample"]

pub type ListId = cutting | dispatch | shipment(ShipmentNumber)

// Returns the lists of a hole that has these shipments.
pub fn with_shipments(numbers: [ShipmentNumber]) -> List<ListId> {
  claim every list: ListId {
    result.has(list) == if list is :shipment(number) { numbers.has(number) } else { true }
  }

  always: List<ListId> = [:cutting, :dispatch]
  always + numbers.map(number => ListId.shipment(number))
}

pub fn all_of(current: Sheet) -> List<ListId> {
  with_shipments(current.record.shipments.map(shipment => shipment.number))
}

pub fn text_of(list: ListId, current: Sheet) -> Text {
  match list {
    :cutting => cutting_list(current)
    :dispatch => dispatch_list(current)
    :shipment(number) => shipment_list(current.record.shipments[number - 1])
  }
}

fn is_headings(row: [Text], list: ListId) -> Bool {
  match list {
    :cutting => row == cutting_columns or row == columns_before_shipments
    :dispatch => row == [dispatch_column]
    :shipment(_) => row == shipment_columns
  }
}

// Whether a list has nothing but its headings, or nothing at all. A spreadsheet may have saved it
// again, with other line endings or quotes.
pub fn has_no_entries(text: Str, list: ListId) -> Bool {
  var reader = csv.reader(text, ',')
  while (reader.next() catch _ { return false }) {
    if not is_headings(reader.row, list) { return false }
  }

  true
}

fn place_cells(current: Sheet, source: Span?) -> List<Text> {
  span = source else return ["", "", "", "", ""]
  log = current.record.log
  zone: Text = log.zones.entry_at(span.from)?.note else ""
  [meters(span.from), meters(span.to), meters(span.length()), log.rock_name(span), zone]
}

// For the shed: every bag with what goes in it, and then the parts of the zones that aren't cut.
pub fn cutting_list(current: Sheet) -> Text {
  var writer = ListWriter.new(cutting_columns)
  hole = current.record.hole
  for bag in current.bags {
    label: List<Text> = [hole, "{bag.number}", bag.description()]
    state: List<Text> = [
      if current.is_sealed(bag.number) { "yes" } else { "no" },
      if current.sent.get(bag.number) is some(shipment) { "{shipment}" } else { "" },
    ]

    writer.write_row(label + place_cells(current, bag.source()) + state)
  }

  for piece in current.pieces {
    label: List<Text> = [hole, "", piece.reason_left_out() else continue]
    writer.write_row(label + place_cells(current, piece.span) + ["", ""])
  }

  writer.finish()
}

// For the laboratory, with the bags. It's given only the shipment, which doesn't say what they
// hold.
pub fn shipment_list(shipment: Shipment) -> Text {
  var writer = ListWriter.new(shipment_columns)
  if not shipment.is_canceled {
    var row: List<Text> = [
      shipment.hole,
      "{shipment.number}",
      shipment.laboratory,
      "{shipment.date}",
      "",
    ]
    for number in shipment.bags {
      row[row.size - 1] = "{number}"
      writer.write_row(row)
    }
  }

  writer.finish()
}

// The numbers of the sealed bags that aren't sent, and nothing else. A depth, a rock or even the
// order of sealing could give a check away.
pub fn dispatch_list(current: Sheet) -> Text {
  unsent_column(current.record.sealed.map(bag => bag.number), current.sent)
}

// This doesn't use a ListWriter, since it has no typed text: digits can't run as a formula, and
// need no byte order mark. Adding a mark now would put every saved hole's lists out of date.
fn unsent_column(numbers: [Number], sent: Sent) -> Text {
  var text = "{dispatch_column}\r\n"
  for number in numbers {
    if not sent.has(number) { text.add("{number}\r\n") }
  }

  text
}

// Two sheets that have sealed and sent the same numbers have the same dispatch list, whatever is in
// the bags.
pub proof fn dispatch_hides_contents(one: Sheet, other: Sheet) {
  require one.record.sealed.map(bag => bag.number) == other.record.sealed.map(bag => bag.number)
  require identical(one.sent, other.sent)
  claim dispatch_list(one) == dispatch_list(other)
}
