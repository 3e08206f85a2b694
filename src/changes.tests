// A plain model of what each change does, and of why one may be refused. It's written from
// NOTES.md, and shares no logic with the code.
import ./bags { Bag, Numbering }
import ./depth { Span }
import ./log { Entry, Layer }
import ./random_holes { random_steps }
import ./sheet { Change, Record, Refusal, Sheet }
import ./stretch { Limits }

data Logged { layer: Layer, entry: Entry }

data Model {
  hole: Text,
  limits: Limits,
  numbering: Numbering,
  log: List<Logged>,
  sealed: List<Bag>,
}

fn Model.of(record: Record) -> Model {
  var log = List<Logged>()
  for entry in record.log.rocks.entries { log.push(Logged { layer: :rock, entry }) }
  for entry in record.log.zones.entries { log.push(Logged { layer: :zone, entry }) }
  for entry in record.log.lost.entries { log.push(Logged { layer: :lost, entry }) }

  Record { hole, limits, numbering, sealed, .. } = record
  Model { hole, limits, numbering, log, sealed }
}

fn repeats(bag: Bag, number: Int) -> Bool {
  bag.contents is :duplicate(original, _) and original == number
}

// Makes the change, whether or not it's allowed.
fn wanted(current: Sheet, change: Change) -> Model {
  var model = Model.of(current.record)
  match change {
    :put_entry(layer, replaced, entry) => {
      model.log.retain(old_one => old_one.layer != layer or old_one.entry.span != replaced)
      model.log.push(Logged { layer, entry })
      model.log.sort_by(logged => (Int(logged.layer), logged.entry.span.from))
    }
    :remove_entry(layer, span) =>
      model.log.retain(logged => logged.layer != layer or logged.entry.span != span)
    :set_up(setup) => {
      (model.hole, model.limits) = (setup.hole, setup.limits)
      (model.numbering.first, model.numbering.block_size) = (setup.first, setup.block_size)
    }
    :seal(first, last) => {
      chosen = current.bags.filter(bag => first <= bag.number <= last)
      model.sealed = current.bags.filter(bag => {
        current.record.sealed.has(bag)
          or chosen.has(bag)
          or chosen.any(other => repeats(other, bag.number))
      })
    }
    :reopen(number) => model.sealed.retain(bag => bag.number != number and not repeats(bag, number))
  }

  model
}

fn shared_centimeters(one: Span, other: Span) -> Int {
  max(min(one.to, other.to) - max(one.from, other.from), 0)
}

// Returns every true reason to refuse this change.
fn fair_refusals(current: Sheet, change: Change) -> List<Refusal> {
  var reasons = List<Refusal>()
  (before, after) = (Model.of(current.record), wanted(current, change))
  if change is :put_entry(layer, replaced, entry) {
    for logged in before.log {
      existing = logged.entry.span
      if logged.layer != layer or existing == replaced { continue }
      if shared_centimeters(existing, entry.span) > 0 { reasons.push(:overlap(layer, existing)) }
    }
  }

  for bag in before.sealed {
    :core(span) | :duplicate(_, span) = bag.contents else continue
    for logged in after.log {
      inside = shared_centimeters(logged.entry.span, span)
      if logged.layer is :rock and 0 < inside < span.to - span.from {
        reasons.push(:spoils_sealed(bag.number, span, :rock_boundary))
      }

      if logged.layer is :lost and inside > 0 {
        reasons.push(:spoils_sealed(bag.number, span, :lost_core))
      }
    }
  }

  if after.numbering != before.numbering and before.sealed != [] {
    reasons.push(:numbering_is_fixed)
  }

  reasons
}

test "a change does just what was asked, or is refused for a true reason" (seed: u32) {
  for (current, change) in random_steps(seed) {
    reasons = fair_refusals(current, change)
    next = current.after(change) catch refusal {
      expect reasons.has(refusal)
      continue
    }

    expect reasons == []
    expect Model.of(next.record) == wanted(current, change)
  }
}
