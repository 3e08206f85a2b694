// The picture of the core under the table.
import system { FakeDisk }
import ../depth { Span, meters }
import ../fixtures { empty_sheet, logged_sheet }
import ../log { Entry }
import ../sheet { Record, Sheet }
import ../stretch { Limits }
import ./window { Window, clear_field, down }

with Fs, Disk, FileInfo, FileControl = FakeDisk.new()

test "the picture shows the rocks, the zone and the cuts to scale" {
  var window = Window.after_first_list(logged_sheet())
  lines = window.render().text().lines().map(line => "{line.trim_end()}")
  expect lines[18..22] == [
    "      ▏0 m      ▏1 m      ▏2 m      ▏3 m      ▏4 m      ▏5 m      ▏6 m      ▏7 m",
    " Rock ▏Basalt                       ▏Q▏Schist   xxxxxxxx",
    " Zone           ▏Pyrite ░░░░░░░░░░░░░░░░░░░░░░░░░░░░░░░░░░░░░░░░░░░░░░░░░░░░",
    " Cuts           ▏1.00     ▏1.00     !!▏1.00     xxxxxxxx▏1.00     ▏1.00",
  ]
}

test "the picture follows the selection, and the keys fit on one line" {
  var window = Window.after_first_list(logged_sheet())
  screen = window.press("2{down.repeat(7)}")
  expect screen.contains("▏9 m") and not screen.contains("▏0 m")
  expect screen.contains("r rock z zone l lost p pref s seal a above o open x ship w write q quit")
}

test "the picture shows a sealed sample whole, whatever has become of its zone" {
  var window = Window.after_first_list(empty_sheet())
  screen = window.press("z0\r3\r\r2{down.repeat(5)}ay1e\r{clear_field}1.5\r\r")
  expect screen.lines().has("Cuts ▏1.00 ▏1.00 ▏1.00")
}

test "the picture doesn't cut a number down to a different one" {
  var window = Window.after_first_list(empty_sheet())
  words = window.press("z1200\r1200.45\r\r").words().map(word => "{word}")
  expect not words.has(each("▏0.4", "▏120"))
}

// Returns the column of each mark in a row of the picture, and the label that follows it.
fn marks_in(row: Str) -> List<(Int, Text)> {
  var marks = List<(Int, Text)>(), column = -1
  for part in row.split_text("▏") {
    if column >= 0 { marks.push((column, part.trim())) }
    column += part.char_count() + 1
  }

  marks
}

// The picture starts at column 6 of 80, with 10 cm to a column.
fn check_picture(current: Sheet) {
  var window = Window.after_first_list(current)
  _ = window.press("2")
  rows = window.render().text().lines().map(line => marks_in(line))
  (scale, cuts) = (rows[18], rows[21])
  top = scale[0].1.trim_suffix(" m").to_int() else panic("the scale starts with a depth")
  expect scale == List.filled_by(8, at => {
    (6 + at * 10, if at < 7 or top + at < 10 { "{top + at} m" } else { "" })
  })

  var expected = List<(Int, Text)>()
  for sample in current.bags.filter_map(bag => bag.sample()) {
    (start, end) = (6 + sample.from / 10 - top * 10, min(6 + sample.to / 10 - top * 10, 80))
    if start < 80 {
      expected.push((start, if end - start >= 5 { meters(sample.length()) } else { "" }))
    }
  }

  expect cuts == expected
}

type ZoneTop = Int where 0 <= it <= 1_999_000
type DrawnLength = Int where 10 <= it <= 150

test "the picture has each meter and each sample in its place, with its whole number or none" (
  from: ZoneTop,
  length: DrawnLength,
  later_zone: (u8, u8),
) {
  limits = Limits { shortest: length, preferred: length, longest: length }
  zone = Span { from, to: from + 6 * length }
  moved = Span { from: from + later_zone.0, to: from + later_zone.0 + later_zone.1 + 1 }
  open = Sheet.new(Record { ..empty_sheet().record, limits })
    .after(:put_entry(:zone, none, Entry { span: zone }))
  sealed = open.after(:seal(1001, 1009))
  if moved.to > zone.to {
    check_picture(sealed.after(:remove_entry(:zone, zone)))
  } else {
    check_picture(sealed.after(:put_entry(:zone, zone, Entry { span: moved })))
  }

  check_picture(open)
}
