// A picture of the core around the selected row, laid on its side as it is in the tray.
import extra/term_ui as ui
import extra/tui { Frame, Style }
import ./app { App }
import ./cuts { Piece }
import ./depth { Span, meters }
import ./log { Log }
import ./shown_sheet { Sample }

const centimeters_per_column = 10
const centimeters_per_tick = 100
const label_width = 6
const labels = ["", " Rock", " Zone", " Cuts"]
const rock_colors: [tui.Color; 2] = [:blue, :cyan]

// The depths that are in the picture.
data Window { top: Int, bottom: Int }

fn Window.column(self, depth: Int) -> Int { label_width + (depth - @top) / centimeters_per_column }

// Even a sliver gets a column.
fn Window.width(self, span: Span) -> Int {
  max(@column(min(span.to, @bottom)) - @column(max(span.from, @top)), 1)
}

// Part of a number would read as another number. `width` has to hold the mark before it too.
fn whole_or_blank(number: Str, width: Int) -> Text {
  if number.size < width { number } else { " " }
}

// Draws a bar that begins with a mark, so that neighbors can be told apart without color.
fn Window.bar(self, edit frame: Frame, row: Int, span: Span, text: Str, fill: Str, style: Style) {
  if span.to <= @top or span.from >= @bottom { return }
  start = @column(max(span.from, @top))
  width = @width(span)
  var cell = Frame.new((width, 1))
  cell.put(0, 0, fill.repeat(width), style)
  if not text.is_empty() {
    cell.put(0, 0, if span.from < @top { " {text}" } else { "▏{text}" }, style)
  }

  frame.put_frame(start, row, cell)
}

fn Window.draw_scale(self, edit frame: Frame) {
  for depth in @top.round_up(centimeters_per_tick)..@bottom by centimeters_per_tick {
    label = whole_or_blank("{depth / 100} m", frame.columns - @column(depth))
    frame.put(@column(depth), 0, "▏{label}", Style { dim: true })
  }
}

fn Window.draw_log(self, edit frame: Frame, log: Log) {
  for at, rock in log.rocks.entries {
    style = Style { color: rock_colors[at % rock_colors.size], reverse: true }
    @bar(edit frame, 1, rock.span, rock.note, " ", style)
  }

  for zone in log.zones.entries {
    @bar(edit frame, 2, zone.span, "{zone.note} ", "░", Style { color: :yellow })
  }

  for lost in log.lost.entries {
    @bar(edit frame, 1, lost.span, "", "x", Style { color: :red })
  }
}

fn Window.draw_samples(self, edit frame: Frame, samples: [Sample], selected: Span?) {
  first = samples.partition_point(sample => sample.span.to <= @top)
  end = samples.partition_point(sample => sample.span.from < @bottom)
  for sample in samples[first..end] {
    color: tui.Color = if sample.is_sealed { :green } else { :usual }
    style = Style { color, reverse: sample.span == selected }
    label = whole_or_blank(meters(sample.span.length()), @width(sample.span))
    @bar(edit frame, 3, sample.span, label, " ", style)
  }
}

fn Window.draw_left_out(self, edit frame: Frame, left_out: [Piece]) {
  first = left_out.partition_point(piece => piece.span.to <= @top)
  end = left_out.partition_point(piece => piece.span.from < @bottom)
  for piece in left_out[first..end] {
    if piece.fate is :lost {
      @bar(edit frame, 3, piece.span, "", "x", Style { color: :red })
    }

    if piece.fate is :too_short {
      @bar(edit frame, 3, piece.span, "", "!", Style { color: :yellow })
    }
  }
}

fn selected_span(state: App) -> Span? {
  match state.selection.page {
    :log => state.selection.entry(state.shown)?.entry.span
    :bags => (try state.selection.bag(state.shown)).source()
    :left_out => state.shown.left_out.get(state.selection.row())?.span
    :shipments => none
  }
}

// A blank or a reference has no depth, so the picture stays at a sample that's next to it.
fn depth_in_view(state: App) -> Int {
  if selected_span(state) is some(span) { return span.from }
  if state.selection.page is not :bags { return 0 }
  all = state.shown.sheet.bags
  nearby = all.first_items(state.selection.row()).last_where(bag => bag.sample() is not none)
    else all.first_where(bag => bag.sample() is not none)
    else return 0
  nearby.sample()?.from else panic("it was chosen for its sample")
}

pub fn show(state: App) {
  ui.canvas(height: :fixed(labels.size), (edit frame) => {
    length = max(frame.columns - label_width, 1) * centimeters_per_column
    top = max(depth_in_view(state) - length / 3, 0) / centimeters_per_tick * centimeters_per_tick
    window = Window { top, bottom: top + length }
    for row, label in labels { frame.put(0, row, label, Style { dim: true }) }
    window.draw_scale(edit frame)
    window.draw_log(edit frame, state.shown.sheet.record.log)
    window.draw_samples(edit frame, state.shown.samples, selected_span(state))

    // These come last, so that a wider neighbor can't hide one.
    window.draw_left_out(edit frame, state.shown.left_out)
  })
}
