// Which page is showing, and which row of each is selected.
import ./bags { Bag }
import ./shipments { Shipment }
import ./shown_sheet { LogRow, Page, ShownSheet }

pub type Selection { pub page: Page = :log, rows: [Size; 4] = [0; 4] }

pub fn Selection.new() -> Selection { Selection {} }

pub fn Selection.row(self) -> Size { @rows[Int(@page)] }

pub fn Selection.entry(self, shown: ShownSheet) -> LogRow? {
  if @page is :log { shown.log_rows.get(@row()) } else { none }
}

pub fn Selection.bag(self, shown: ShownSheet) -> Bag? {
  if @page is :bags { shown.sheet.bags.get(@row()) } else { none }
}

pub fn Selection.shipment(self, shown: ShownSheet) -> read Shipment? {
  if @page is :shipments { shown.sheet.record.shipments.get(@row()) } else { none }
}

pub fn Selection.turn_page(edit self, step: Int) {
  @page = Page.all[(Int(@page) + step).floor_mod(Page.all.size)]
}

pub fn Selection.select(edit self, row: Size) { @rows[Int(@page)] = row }

pub fn Selection.move_down(edit self, shown: ShownSheet) {
  if @row() + 1 < shown.row_count(@page) { @select(@row() + 1) }
}

pub fn Selection.go_to_entry(edit self, row: LogRow, shown: ShownSheet) {
  @page = :log
  @select(shown.log_rows.find(row) else panic("the entry is in the log"))
}
