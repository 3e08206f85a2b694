import ./log { Entry }

fn track(spans: [(Depth, Depth)]) -> Track {
  var built = Track.new()
  for (from, to) in spans { built.add(Entry { span: Span { from, to } }) }
  built
}

fn planned(log: Log, sealed: Track = Track.new()) -> List<(Int, Int, Fate)> {
  plan(log, sealed, Limits {}).map(piece => (piece.span.from, piece.span.to, piece.fate))
}

test "only zones are sampled" {
  rocks = track([(0, 1000)])
  expect planned(Log { rocks }) == []
  expect planned(Log { rocks, zones: track([(200, 400)]) })
    == [(200, 300, :sample), (300, 400, :sample)]
}

test "cuts follow rock boundaries and lost core, and a sliver is reported" {
  log = Log {
    rocks: track([(0, 120), (120, 135), (135, 900)]),
    zones: track([(0, 400)]),
    lost: track([(250, 300), (390, 450)]),
  }

  expect planned(log) == [
    (0, 120, :sample),
    (120, 135, :too_short),
    (135, 250, :sample),
    (250, 300, :lost),
    (300, 390, :sample),
    (390, 400, :lost),
  ]
}

test "there's a cut where two zones meet, and where the logged rock ends" {
  log = Log { rocks: track([(0, 160)]), zones: track([(0, 40), (40, 200)]) }
  expect planned(log) == [(0, 40, :sample), (40, 160, :sample), (160, 200, :sample)]
}

test "new samples are fitted around a sealed one" {
  expect planned(Log { zones: track([(0, 300)]) }, track([(10, 110)]))
    == [(0, 10, :too_short), (10, 110, :sealed), (110, 205, :sample), (205, 300, :sample)]
}

test "the deepest centimeter can be sampled" {
  expect planned(Log { zones: track([(max_depth - 50, max_depth)]) })
    == [(max_depth - 50, max_depth, :sample)]
}
