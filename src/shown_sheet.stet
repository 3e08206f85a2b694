// The sheet that's on the screen, and the rows of its pages.
import ./cuts { Piece }
import ./depth { Span }
import ./log { Entry, Layer }
import ./sheet { Sheet }

pub table Page | title: Str {
  log          | "Log"
  bags         | "Bags"
  left_out     | "Left out"
  shipments    | "Shipments"
}

pub data LogRow { layer: Layer, entry: Entry }

pub data Sample { span: Span, is_sealed: Bool }

// A sheet, with what the screen needs of it worked out once and not at every key. Each list is in
// order of depth.
pub data ShownSheet {
  sheet: Sheet,
  log_rows: List<LogRow>,
  left_out: List<Piece>,
  samples: List<Sample>,
}

pub fn ShownSheet.new(take current: Sheet) -> ShownSheet {
  log_rows = Layer.all
    .flat_map(layer => current.record.log.track(layer).entries
      .map(entry => LogRow { layer, entry }))
    .sorted_by(row => row.entry.span.from)
  left_out = current.pieces.filter(piece => piece.reason_left_out() is not none)
  samples = current.bags
    .filter_map(bag => Sample { span: try bag.sample(), is_sealed: current.is_sealed(bag.number) })
    .sorted_by(sample => sample.span.from)
  ShownSheet { sheet: current, log_rows, left_out, samples }
}

pub fn ShownSheet.row_count(self, page: Page) -> Size {
  match page {
    :log => @log_rows.size
    :bags => @sheet.bags.size
    :left_out => @left_out.size
    :shipments => @sheet.record.shipments.size
  }
}
