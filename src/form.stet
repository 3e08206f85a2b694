// The forms that the geologist fills in, and how their text becomes a change to the sheet.
import time
import unicode
import ./bags { Number }
import ./depth { Depth, Length, Span, max_depth, meters, parse_depth }
import ./log { Entry, Layer }
import ./numbering { max_typed_number, min_block_size }
import ./sheet { Change, Preferences, Record }
import ./stretch { Limits }

pub type Purpose = entry(layer: Layer, replaced: Span?) | preferences | shipment

// `suggestion` is used if nothing is typed.
pub data Field { label: Text, value: Text = "", suggestion: Text = "" }

// `summary` says what saving the form will do, and `problem` says why it was last refused.
pub data Form {
  title: Text,
  purpose: Purpose,
  summary: Text = "",
  fields: List<Field>,
  problem: Text = "",
}

// `field` is the position of the field to correct.
pub data Mistake { field: Size, message: Text }

fn entry_fields(layer: Layer, from: Str, to: Str, note: Str) -> List<Field> {
  [
    Field { label: "From (m)", value: from },
    Field { label: "To (m)", value: to },
    Field { label: if layer is :rock { "Rock type" } else { "Note" }, value: note },
  ]
}

// Rocks are logged one below another, so a new one starts where the deepest ends.
pub fn Form.new_entry(layer: Layer, record: Record) -> Form {
  var fields = entry_fields(layer, "", "", "")
  if layer is :rock {
    fields[0].suggestion = meters(record.log.rocks.entries.last()?.span.to else 0)
  }

  Form { title: "New {layer.title}", purpose: :entry(layer, none), fields }
}

pub fn Form.edit_entry(layer: Layer, entry: Entry) -> Form {
  Form {
    title: "Edit {layer.title}",
    purpose: :entry(layer, entry.span),
    fields: entry_fields(layer, meters(entry.span.from), meters(entry.span.to), entry.note),
  }
}

pub fn Form.preferences(record: Record) -> Form {
  fields: List<Field> = [
    Field { label: "Hole", value: record.hole },
    Field { label: "Shortest sample (m)", value: meters(record.limits.shortest) },
    Field { label: "Preferred sample (m)", value: meters(record.limits.preferred) },
    Field { label: "Longest sample (m)", value: meters(record.limits.longest) },
    Field { label: "First bag number", value: "{record.numbering.first}" },
    Field { label: "Bags per 3 checks", value: "{record.numbering.block_size}" },
  ]

  Form { title: "Preferences", purpose: :preferences, fields }
}

// `going` has the bags that will go, in order. `waiting` counts the sealed ones that won't.
pub fn Form.shipment(record: Record, going: [Number], waiting: Int) -> Form {
  require not going.is_empty()

  staying = if waiting == 0 { "none" } else { waiting.with_noun("sealed bag", "sealed bags") }
  Form {
    title: "Shipment {record.shipments.size + 1}",
    purpose: :shipment,
    summary: "{going.size} bags will go, {going[0]} to {going[going.size - 1]}, "
      + "and {staying} will wait.",
    fields: [
      Field { label: "Laboratory", suggestion: record.shipments.last()?.laboratory else "" },
      Field { label: "Date" },
    ],
  }
}

// Sets the day that a shipment's empty Date stands for.
pub fn Form.suggest_date(edit self, today: time.Date?) {
  require @purpose is :shipment

  @fields[1].suggestion = if today is some(date) { "{date}" } else { "" }
}

fn Form.text(self, field: Size) -> Str {
  typed = unicode.trim(@fields[field].value)
  if typed.is_empty() { @fields[field].suggestion } else { typed }
}

fn Form.depth(self, field: Size) -> Depth {
  parse_depth(@text(field)) else fail Mistake {
    field,
    message: "Give meters from 0 to {max_depth / 100}, with at most two decimals, such as 12.45.",
  }
}

fn Form.length(self, field: Size) -> Length {
  Length.of(@depth(field)) else fail Mistake { field, message: "A sample is at least 0.01 m long." }
}

fn Form.number(self, field: Size, least: Int) -> Int {
  if @text(field).to_int() is some(number) and least <= number <= max_typed_number { return number }
  fail Mistake { field, message: "Give a whole number from {least} to {max_typed_number}." }
}

fn Form.read_entry(self, layer: Layer) -> Entry {
  (from, to, note) = (@depth(0), @depth(1), @text(2))
  if to <= from {
    fail Mistake { field: 1, message: "To has to be deeper than From." }
  }

  if layer is :rock and note.is_empty() { fail Mistake { field: 2, message: "Name the rock." } }
  Entry { span: Span { from, to }, note }
}

fn Form.read_preferences(self) -> Preferences {
  if @text(0).is_empty() { fail Mistake { field: 0, message: "Name the hole." } }

  (shortest, preferred, longest) = (@length(1), @length(2), @length(3))
  if not (shortest <= preferred <= longest) {
    fail Mistake { field: 2, message: "The preferred length has to be within the two limits." }
  }

  (first, block_size) = (@number(4, 1), @number(5, min_block_size))
  Preferences { hole: @text(0), limits: Limits { shortest, preferred, longest }, first, block_size }
}

fn Form.read_shipment(self) -> Change {
  if @text(0).is_empty() { fail Mistake { field: 0, message: "Name the laboratory." } }
  date = time.Date.parse(@text(1))
    else fail Mistake { field: 1, message: "Give a real day, written as 2027-01-07." }
  :ship(@text(0), date)
}

// Returns the change that the form asks for, or fails with a Mistake.
pub fn Form.change(self) -> Change {
  match @purpose {
    :entry(layer, replaced) => :put_entry(layer, replaced, @read_entry(layer))
    :preferences => :set_preferences(@read_preferences())
    :shipment => @read_shipment()
  }
}
