// Random changes to a short hole, for the tests that check a rule after each of them.
import random { Rng }
import ./depth { Span }
import ./fixtures { day }
import ./log { Entry, Layer }
import ./numbering { Numbering }
import ./sheet { Change, Preferences, Record, Sheet }
import ./stretch { Limits }

pub const hole_depth = 80

const change_count = 55

fn random_span(edit rng: Rng, longest: Int) -> Span {
  from = rng.below(hole_depth)
  Span { from, to: min(from + 1 + rng.below(longest), hole_depth) }
}

fn random_limits(edit rng: Rng) -> Limits {
  shortest = 1 + rng.below(4)
  preferred = shortest + rng.below(4)
  Limits { shortest, preferred, longest: preferred + rng.below(4) }
}

// Most keep the numbering, since they'd be refused if a bag is sealed.
fn random_preferences(edit rng: Rng, numbering: Numbering) -> Preferences {
  Preferences {
    hole: "DH-{rng.below(9)}",
    limits: random_limits(edit rng),
    first: if rng.below(4) == 0 { 1 + rng.below(3) } else { numbering.first },
    block_size: if rng.below(4) == 0 { 4 + rng.below(5) } else { numbering.block_size },
  }
}

fn random_change(edit rng: Rng, current: Sheet) -> Change {
  layer = Layer.all[rng.below(3)]
  existing = rng.choice(current.record.log.track(layer).entries)?.span
  span = random_span(edit rng, if layer is :lost { 5 } else { 40 })
  note = "{layer.title} {rng.below(9)}"
  number = rng.choice(current.bags)?.number else 1
  match rng.below(16) {
    0..=2 => :put_entry(layer, none, Entry { span, note })
    3 => :put_entry(layer, existing, Entry { span, note })
    4 => :put_entry(layer, existing, Entry { span: existing else span, note })
    5 => :remove_entry(layer, existing else span)
    6 => :set_preferences(random_preferences(edit rng, current.record.numbering))
    7 | 8 => :seal(number, number + rng.below(3))
    9 => :seal(1, number)
    10 | 11 => :ship("Laboratory {rng.below(9)}", day(1 + rng.below(31)))
    12 => :cancel(1 + rng.below(current.record.shipments.size + 1))
    13 => :seal_and_hold(1, number)
    else => :reopen(rng.choice(current.record.sealed)?.number else number)
  }
}

// Returns each change with the sheet that it's tried on. Some of them will be refused.
pub fn random_steps(seed: u32) -> List<(Sheet, Change)> {
  var rng = random.new(seed), steps = List<(Sheet, Change)>()
  numbering = Numbering { first: 1, block_size: 4 + rng.below(5), seed }
  var current = Sheet.new(Record { hole: "DH-7", limits: random_limits(edit rng), numbering })
  for _ in 0..change_count {
    change = random_change(edit rng, current)
    steps.push((current, change))
    current = current.after(change) catch _ { continue }
  }

  steps
}
