// Makes random changes to a short hole, and checks the rules in NOTES.md after each of them, one
// centimeter at a time.
import random { Rng }
import ./bags { Kind, Numbering }
import ./depth { Span }
import ./log { Entry, Layer, Track }
import ./sheet { Change, Record, Setup, Sheet }
import ./stretch { Limits }

const hole_depth = 80

fn random_span(edit rng: Rng, longest: Int) -> Span {
  from = rng.below(hole_depth)
  Span { from, to: min(from + 1 + rng.below(longest), hole_depth) }
}

fn random_setup(edit rng: Rng) -> Setup {
  shortest = 1 + rng.below(4)
  preferred = shortest + rng.below(4)
  limits = Limits { shortest, preferred, longest: preferred + rng.below(4) }
  Setup { hole: "DH-7", limits, first: 1, block_size: 6 + rng.below(2) }
}

fn random_change(edit rng: Rng, current: Sheet) -> Change {
  layer = Layer.all[rng.below(3)]
  existing = rng.choice(current.record.log.track(layer).entries)?.span
  entry = Entry { span: random_span(edit rng, if layer is :lost { 5 } else { 40 }) }
  number = rng.choice(current.bags)?.number else 1
  match rng.below(10) {
    0..=2 => :put_entry(layer, none, entry)
    3 => :put_entry(layer, existing, entry)
    4 => :remove_entry(layer, existing else entry.span)
    5 => :set_up(random_setup(edit rng))
    6 | 7 => :seal(number, number + rng.below(3))
    else => :reopen(rng.choice(current.record.sealed)?.number else number)
  }
}

// Returns the position of the entry that has this centimeter.
fn position_at(track: Track, depth: Int) -> Int? {
  track.entries.find_where(entry => entry.span.from <= depth and depth < entry.span.to)
}

fn check_samples(current: Sheet) {
  record = current.record
  for bag in current.bags {
    span = bag.source() else continue
    for depth in span.from..span.to {
      expect position_at(record.log.rocks, depth) == position_at(record.log.rocks, span.from)
      expect position_at(record.log.lost, depth) is none
    }

    if bag.kind() is :core and not record.sealed.has(bag) {
      expect record.limits.shortest <= span.to - span.from <= record.limits.longest
    }
  }
}

fn check_coverage(current: Sheet) {
  record = current.record
  slivers = current.pieces.filter(piece => piece.fate is :too_short)
  expect slivers.all(piece => piece.span.length() < record.limits.shortest)
  for depth in 0..hole_depth {
    holders = current.bags.filter(bag => bag.sample() is some(span) and span.has(depth))
    reports = slivers.count(piece => piece.span.has(depth))
    is_selected = position_at(record.log.zones, depth) is not none
    if is_selected and position_at(record.log.lost, depth) is none {
      expect holders.size + reports == 1
    } else {
      expect reports == 0 and holders.size <= 1 and holders.all(bag => record.sealed.has(bag))
    }
  }
}

fn check_numbers(current: Sheet) {
  expect Set.of(current.bags.map(bag => bag.number)).size == current.bags.size
  block_size = current.record.numbering.block_size
  for block in current.bags.chunks_by(bag => (bag.number - 1) / block_size) {
    if block.all(bag => bag.kind() is not :core) { continue }
    for kind in Kind.all {
      expect kind is :core or block.count(bag => bag.kind() == kind) == 1
    }
  }

  for bag in current.bags {
    if bag.contents is :duplicate(original, span) {
      expect current.bags.any(other => other.number == original and other.sample() == span)
    }
  }
}

test "the rules hold after any changes" (seed: u32) {
  var rng = random.new(seed)
  numbering = Numbering { first: 1, block_size: 6, seed }
  limits = random_setup(edit rng).limits
  var current = Sheet.new(Record { hole: "DH-7", limits, numbering })
  for _ in 0..40 {
    change = random_change(edit rng, current)
    next = current.after(change) catch refusal {
      expect refusal is :overlap(_, _) | :spoils_sealed(_, _, _) | :numbering_is_fixed
      expect change is :put_entry(_, _, _) | :set_up(_)
      continue
    }

    check_samples(next)
    check_coverage(next)
    check_numbers(next)
    if change is not :reopen(_) { expect current.record.sealed.all(bag => next.bags.has(bag)) }

    // The shed works from a printed list, which sealing mustn't make wrong.
    if change is :seal(_, _) { expect next.bags == current.bags }
    current = next
  }
}
