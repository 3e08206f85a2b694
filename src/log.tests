fn entry(from: Depth, to: Depth, note: Str = "") -> Entry {
  Entry { span: Span { from, to }, note }
}

fn two_rocks() -> Track {
  var track = Track.new()
  track.add(entry(300, 500, "Quartz"))
  track.add(entry(100, 200, "Basalt"))
  track
}

test "entries are kept in order of depth, and may touch" {
  var track = two_rocks()
  track.add(entry(200, 300, "Schist"))
  expect track.entries.map(each => each.note) == ["Basalt", "Schist", "Quartz"]
}

test "an entry that overlaps another is refused, and the other is named" {
  var track = two_rocks()
  (from, to) = each((199, 250), (0, 101), (120, 130), (0, 900))
  expect track.add(entry(from, to)) fails Overlap { existing: Entry { note: "Basalt", .. } }
  expect track == two_rocks()
}

test "an entry has its first centimeter, and not the one after its last" {
  track = two_rocks()
  expect track.entry_at(each(100, 199))?.note == "Basalt"
  expect track.entry_at(each(99, 200, 500)) is none
}

test "edges are found in order" {
  track = two_rocks()
  depths: List<Depth> = [0, 100, 150, 200, 300, 500]
  expect depths.map(depth => track.edge_below(depth)) == [100, 200, 200, 300, 500, max_depth]
}

test "removing an entry leaves the others" {
  var log = Log { rocks: two_rocks() }
  log.track(:rock).remove(Span { from: 100, to: 200 })
  expect log.rocks.entries == [entry(300, 500, "Quartz")]
}
