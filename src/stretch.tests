import ./depth { max_depth }

type Small = Int where 1 <= it <= 12
type Medium = Int where 1 <= it <= 60

fn lengths(length: Length, limits: Limits = Limits {}) -> List<Int> {
  divide(Span { from: 0, to: length }, limits).map(sample => sample.length())
}

test "a stretch is cut evenly, close to the preferred length" {
  expect lengths(300) == [100, 100, 100]
  expect lengths(320) == [107, 107, 106]
  expect lengths(380) == [95, 95, 95, 95]
  expect lengths(130) == [130]
  expect lengths(150) == [75, 75]
}

test "a stretch under the shortest length gives no sample" {
  expect lengths(29) == [] and lengths(30) == [30]
}

test "narrow limits leave as little as they can" {
  limits = Limits { shortest: 80, preferred: 100, longest: 120 }
  expect lengths(130, limits) == [120]
  expect lengths(160, limits) == [80, 80]
  expect lengths(250, Limits { shortest: 100, preferred: 100, longest: 100 }) == [100, 100]
}

test "the largest numbers don't overflow" {
  limits = Limits { shortest: 1, preferred: max_depth, longest: max_depth }
  expect lengths(max_depth, limits) == [max_depth] and lengths(2, limits) == [2]
}

// Tries every way to cut. Returns the least that's left over, and then the least misfit.
fn best_possible(length: Int, limits: Limits) -> (Int, Int) {
  var best: List<(Int, Int)> = []
  for total in 0..=length {
    var least = (total, 0)
    for last in limits.shortest..=min(limits.longest, total) {
      (left_over, squares) = best[total - last]
      candidate = (left_over, squares + (last - limits.preferred).pow(2))
      if candidate < least { least = candidate }
    }

    best.push(least)
  }

  best[length]
}

test "no other cuts sample more, or are closer to the preferred length" (
  length: Medium,
  choices: [Small; 3],
) {
  sorted = choices.sorted()
  limits = Limits { shortest: sorted[0], preferred: sorted[1], longest: sorted[2] }
  cut = lengths(length, limits)
  squares = cut.sum(each => (each - limits.preferred).pow(2))
  expect cut.all(each => limits.shortest <= each <= limits.longest)
  expect (length - cut.sum(), squares) == best_possible(length, limits)
}
