// Depths and lengths along the core. They're kept in whole centimeters, and shown in meters.
import json { Json }

// 20 km, which is deeper than any hole ever drilled.
pub const max_depth = 2_000_000

pub type Depth = Int where 0 <= it <= max_depth
pub type Length = Int where 1 <= it <= max_depth

type Meters = Decimal(2)

// The core from one depth down to another. The centimeter that starts at `to` isn't part of it.
pub data Span { from: Depth, to: Depth } where from < to

pub Span is Json {
  from as "from_cm"
  to as "to_cm"
}

pub fn Span.length(self) -> Length { @to - @from }

pub fn Span.has(self, depth: Int) -> Bool { @from <= depth < @to }

pub fn Span.overlaps(self, other: Span) -> Bool { @from < other.to and other.from < @to }

pub fn Span.text(self) -> Text { "{meters(@from)} to {meters(@to)} m" }

pub fn meters(centimeters: Int) -> Text { Meters.units(centimeters).text() }

// Reads meters, such as "12.4". Anything finer than a centimeter is refused, and not rounded.
pub fn parse_depth(text: Str) -> Depth? { Depth.of((try Meters.read(text.trim())).units) }

expect meters(1205) == "12.05" and meters(0) == "0.00"
expect parse_depth(" 12.4 ") == 1240 and parse_depth("7") == 700 and parse_depth(".5") == 50
expect parse_depth("20000") == max_depth
expect parse_depth(each("", "-1", "1.234", "1,5", "ten", "20000.01", "9".repeat(30))) is none

test "a depth reads back as it's shown" (depth: Depth) {
  expect parse_depth(meters(depth)) == depth
}
