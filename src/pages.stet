// The four tables: the log, the bags, what's left out and the shipments.
import extra/term_ui as ui
import extra/tui { Style }
import ./app { App }
import ./depth { Span, meters }
import ./log { Layer }
import ./shown_sheet { Page, ShownSheet }

const from_column = ui.TableColumn { title: "From", width: :fixed(8), align: :right }
const to_column = ui.TableColumn { title: "To", width: :fixed(8), align: :right }
const length_column = ui.TableColumn { title: "Length", width: :fixed(8), align: :right }

const log_columns = [
  ui.TableColumn { title: "Entry", width: :fixed(9) },
  from_column,
  to_column,
  length_column,
  ui.TableColumn { title: "Rock or note" },
]

const bag_columns = [
  ui.TableColumn { title: "Bag", width: :fit },
  ui.TableColumn { title: "State", width: :fixed(6) },
  ui.TableColumn { title: "Contents", width: :fit },
  from_column,
  to_column,
  length_column,
  ui.TableColumn { title: "Rock" },
]

const left_out_columns = [
  ui.TableColumn { title: "Reason", width: :fixed(19) },
  from_column,
  to_column,
  length_column,
  ui.TableColumn { title: "Rock" },
]

const shipment_columns = [
  ui.TableColumn { title: "No.", width: :fit },
  ui.TableColumn { title: "Date", width: :fixed(10) },
  ui.TableColumn { title: "Laboratory" },
  ui.TableColumn { title: "Bags", width: :fit, align: :right },
  ui.TableColumn { title: "First", width: :fit, align: :right },
  ui.TableColumn { title: "Last", width: :fit, align: :right },
  ui.TableColumn { title: "State", width: :fixed(8) },
]

table empty_message(page: Page) -> Str {
  :log       => "Nothing is logged yet. Press r to log a rock, and z to mark a zone for sampling."
  :bags      => "There are no bags yet. Press z to mark a zone, and it will be cut into samples."
  :left_out  => "Nothing is left out. Parts of a zone that are lost or too short will be listed here."
  :shipments => "Nothing has been shipped. Press x once all of a block's bags are sealed."
}

table layer_color(layer: Layer) -> tui.Color {
  :rock => :usual
  :zone => :yellow
  :lost => :red
}

data Row { cells: List<Text>, color: tui.Color }

fn span_cells(span: Span) -> List<Text> {
  [meters(span.from), meters(span.to), meters(span.length())]
}

fn log_row(shown: ShownSheet, at: Size) -> Row {
  row = shown.log_rows[at]
  label: List<Text> = [row.layer.title]
  Row {
    cells: label + span_cells(row.entry.span) + [row.entry.note],
    color: layer_color(row.layer),
  }
}

fn bag_row(shown: ShownSheet, at: Size) -> Row {
  current = shown.sheet
  bag = current.bags[at]
  is_sealed = current.is_sealed(bag.number)
  state = if current.sent.has(bag.number) { "sent" } else if is_sealed { "sealed" } else { "open" }
  label: List<Text> = ["{bag.number}", state, bag.description()]
  place: List<Text> = if bag.source() is some(span) {
    span_cells(span) + [current.record.log.rock_name(span)]
  } else {
    ["", "", "", ""]
  }

  color: tui.Color = if is_sealed {
    :green
  } else if bag.kind() is :core {
    :usual
  } else {
    :magenta
  }

  Row { cells: label + place, color }
}

fn left_out_row(shown: ShownSheet, at: Size) -> Row {
  piece = shown.left_out[at]
  label: List<Text> = [piece.reason_left_out() else panic("only pieces with a reason are listed")]
  Row {
    cells: label + span_cells(piece.span) + [shown.sheet.record.log.rock_name(piece.span)],
    color: if piece.fate is :lost { :red } else { :yellow },
  }
}

fn shipment_row(shown: ShownSheet, at: Size) -> Row {
  shipment = shown.sheet.record.shipments[at]
  count = shipment.bags.size
  Row {
    cells: [
      "{shipment.number}",
      "{shipment.date}",
      shipment.laboratory,
      "{count}",
      "{shipment.bags[0]}",
      "{shipment.bags[count - 1]}",
      if shipment.is_canceled { "canceled" } else { "sent" },
    ],
    color: if shipment.is_canceled { :red } else { :green },
  }
}

fn draw_table(state: App, columns: [ui.TableColumn], row_at: fn(ShownSheet, Size) -> Row) -> Size {
  ui.table_list(
    state.selection.page.name,
    columns,
    state.shown.row_count(state.selection.page),
    state.selection.row(),
    (at, column) => {
      row = row_at(state.shown.value, at)
      ui.label(row.cells[column], style: Style { color: row.color }, align: columns[column].align)
    },
  )
}

pub fn show(edit state: App) {
  page = state.selection.page
  if state.shown.row_count(page) == 0 {
    return ui.column(height: :fill, padding: (1, 1), () => ui.text(empty_message(page)))
  }

  selected = match page {
    :log => draw_table(state, log_columns, log_row)
    :bags => draw_table(state, bag_columns, bag_row)
    :left_out => draw_table(state, left_out_columns, left_out_row)
    :shipments => draw_table(state, shipment_columns, shipment_row)
  }

  state.selection.select(selected)
}
