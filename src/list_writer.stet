// Writes CSV that's safe to open in a spreadsheet, and is also read into databases.
import csv

// Without this, Excel garbles letters that aren't ASCII.
pub const byte_order_mark = "\u{feff}"

// The library puts an apostrophe before what could be run as a formula, even after a comma inside a
// cell. That comma is in quotes and starts no cell, so this takes those apostrophes out again.
pub type ListWriter { guarding: csv.Writer, text: Text }

pub fn ListWriter.new(headings: [Text]) -> ListWriter {
  var writer = ListWriter { guarding: csv.Writer.for_people(','), text: byte_order_mark }
  writer.write_row(headings)
  writer
}

pub fn ListWriter.write_row(edit self, cells: [Text]) {
  @guarding.write_row(cells)
  row = @guarding.take_text()
  if not row.has('\'') { return @text.add(row) }

  guarded = csv.rows(row, ',')[0] catch _ { panic("the library reads what it writes") }
  wanted = List.filled_by(cells.size, at => as_typed_after_commas(guarded[at], cells[at]))
  if wanted == guarded { return @text.add(row) }

  // The library quotes every cell of a row that it guards, and relies on that.
  @text.add(wanted.map(cell => `"` + cell.replace(`"`, `""`) + `"`).join(",") + "\r\n")
}

pub fn ListWriter.finish(take self) -> Text { @text }

// An added apostrophe is somewhere among any quotes and apostrophes that were typed before the
// sign.
const quotes = ascii_set(`"'`)

fn as_typed_after_commas(guarded: Str, typed: Str) -> Text {
  typed_parts = typed.split(',').list()
  var cell = ""
  for at, part in guarded.split(',').list() {
    if at == 0 {
      cell.add(part)
    } else {
      as_typed = typed_parts[at]
      cell.add(",{as_typed[..as_typed.skip(0, quotes)]}{part[part.skip(0, quotes)..]}")
    }
  }

  cell
}
