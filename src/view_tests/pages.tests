// The four pages, and how the screen is laid out around them.
import system { FakeDisk }
import extra/term_ui as ui
import ../depth { Span, meters }
import ../fixtures { basalt_hole, day, empty_sheet, logged_sheet, new_entry }
import ../inspect { shipment_with }
import ../random_holes { random_steps }
import ../sheet { Sheet }
import ./window { Window, down, left, right, shift_tab }

with Fs, Disk, FileInfo, FileControl = FakeDisk.new()

test "an empty sheet says how to begin" {
  var window = Window.after_first_list(empty_sheet())
  expect window.press("").contains("Press r to log a rock")
}

test "each page lists its rows" {
  var window = Window.after_first_list(logged_sheet())
  expect window.press("").contains("5 samples · 3 checks · 0 of 8 sealed")
  expect window.press("").contains("lost core 4.20 5.00 0.80 Washed out")
  expect window.press("\t").contains("1006 open duplicate of 1003 3.20 4.20 1.00 Schist")
  expect window.press("3").contains("too short to sample 3.00 3.20 0.20 Quartz vein")
  expect window.press(left).contains("1005 open blank")
}

test "Tab, Shift-Tab and the arrows turn the pages, and go round at either end" {
  var window = Window.before_first_list(empty_sheet())
  (first_page, last_page) = ("Nothing is logged yet", "Nothing has been shipped")
  expect window.press(shift_tab).contains(last_page)
  expect window.press(right).contains(first_page)
  expect window.press(left).contains(last_page)
  expect window.press("\t").contains(first_page)
}

test "each page keeps its selection" {
  var window = Window.after_first_list(logged_sheet())
  _ = window.press("2{down}{down}1{down}2")
  expect ui.highlighted_text(window.render()).contains("1003")
}

fn Window.place(self, span: Span) -> Text {
  rock = @sheet().record.log.rocks.entries.first_where(entry => entry.span.has(span.from))?.note
  "{meters(span.from)} {meters(span.to)} {meters(span.length())} {rock else "rock not logged"}"
}

test "after any changes, the pages list every bag and all that's left out" (seed: u32) {
  (current, _) = random_steps(seed).last() else panic("there are no steps")
  var window = Window.after_first_list(
    current,
    (80, 24 + current.bags.size + current.pieces.size + current.record.shipments.size),
  )
  bag_rows = current.bags.map(bag => {
    unsent_state = if current.record.sealed.has(bag) { "sealed" } else { "open" }
    state = if shipment_with(current.record, bag.number) is none { unsent_state } else { "sent" }
    place = if bag.source() is some(span) { " {window.place(span)}" } else { "" }
    "{bag.number} {state} {bag.description()}{place}"
  })

  var left_out_rows = List<Text>()
  for piece in current.pieces {
    place = window.place(piece.span)
    if piece.fate is :too_short { left_out_rows.push("too short to sample {place}") }
    if piece.fate is :lost { left_out_rows.push("lost core {place}") }
  }

  expect window.table_rows("2") == bag_rows
  expect window.table_rows("3") == left_out_rows
  expect window.table_rows("4") == current.record.shipments.map(each => {
    "{each.number} {each.date} {each.laboratory} {each.bags.size} {each.bags.min() else 0} "
      + "{each.bags.max() else 0} {if each.is_canceled { "canceled" } else { "sent" }}"
  })
}

test "a screen of any size can be drawn" (columns: u8, rows: u8) {
  var window = Window.after_first_list(logged_sheet(), (Int(columns), Int(rows)))
  for keys in ["1", "2", "3", "4"] { _ = window.press(keys) }
}

test "the tabs, the state of the lists, the keys and a shipment's row fit 80 columns" {
  var record = basalt_hole(5).record
  record.numbering.first = 999_999_999
  (meters_sampled, bag_count) = each((25, 31), (850, 1000), (8500, 10_000))
  current = Sheet.new(record)
    .after(new_entry(:zone, 0, meters_sampled * 100))
    .after(:seal(1, 2_000_000_000))
    .after(:ship("A laboratory with a very long name indeed", day(7)))
  var window = Window.after_first_list(current)
  for (keys, state) in [("", "lists need writing"), ("w", "lists are up to date")] {
    _ = window.press(keys)
    for page in ["1", "2", "3", "4"] {
      lines = window.press(page).lines().map(line => "{line}")
      expect lines[1].starts_with("1 Log (2) 2 Bags ({bag_count}) 3 Left out (0) 4 Shipments (1)")
      expect lines[if bag_count < 10_000 { 1 } else { 2 }].ends_with(state)
      expect lines[23].starts_with("r rock") and lines[23].ends_with("x ship w write q quit")
    }
  }

  row = window.table_rows("4")[0]
  expect row.starts_with("1 2027-01-07 A laboratory")
  expect row.ends_with("{bag_count} 999999999 {999_999_998 + bag_count} sent")
}
