// The state of the interface, and what the user can do to it.
import ./cuts { Piece }
import ./log { Entry, Layer }
import ./sheet { Sheet }

pub table Page | title: Str {
  log          | "Log"
  bags         | "Bags"
  left_out     | "Left out"
}

pub data LogRow { layer: Layer, entry: Entry }

// A sheet, with what the screen needs of it worked out once and not at every key.
pub data Contents {
  sheet: Sheet,
  log_rows: List<LogRow>,
  left_out: List<Piece>,
  sample_count: Size,
}

fn Contents.new(take current: Sheet) -> Contents {
  log_rows = Layer.all
    .flat_map(layer => current.record.log.track(layer).entries
      .map(entry => LogRow { layer, entry }))
    .sorted_by(row => row.entry.span.from)
  left_out = current.pieces.filter(piece => piece.reason_left_out() is not none)
  sample_count = current.bags.count(bag => bag.kind() is :core)
  Contents { sheet: current, log_rows, left_out, sample_count }
}

pub type App {
  folder: Path,
  // The whole App is copied at every key, so this is shared.
  pub readonly contents: Frozen<Contents>,
  pub page: Page = :log,
  // The selected row of each page.
  selections: [Size; 3] = [0; 3],
}

pub fn App.new(take folder: Path, take current: Sheet) -> App {
  App { folder, contents: Frozen.of(Contents.new(current)) }
}

pub fn App.row_count(self, page: Page) -> Size {
  match page {
    :log => @contents.log_rows.size
    :bags => @contents.sheet.bags.size
    :left_out => @contents.left_out.size
  }
}

pub fn App.selected(self) -> Size { @selections[Int(@page)] }

pub fn App.select(edit self, row: Size) { @selections[Int(@page)] = row }

pub fn App.turn_page(edit self, step: Int) {
  @page = Page.all[(Int(@page) + step).floor_mod(Page.all.size)]
}
