// A plain model of what each change does, and of why one may be refused. It's written from
// README.md and NOTES.md, and shares no logic with the code.
import ./bags { Bag, Number }
import ./depth { Span }
import ./inspect { block_with, shipment_with }
import ./log { Entry, Layer, Obstacle }
import ./numbering { Numbering }
import ./random_holes { random_steps }
import ./sheet { Change, Record, Refusal, Sheet }
import ./shipments { Shipment }
import ./stretch { Limits }

data Logged { layer: Layer, entry: Entry }

data Model {
  hole: Text,
  limits: Limits,
  numbering: Numbering,
  log: List<Logged>,
  sealed: List<Bag>,
  shipments: List<Shipment>,
}

fn Model.of(record: Record) -> Model {
  var log = List<Logged>()
  for entry in record.log.rocks.entries { log.push(Logged { layer: :rock, entry }) }
  for entry in record.log.zones.entries { log.push(Logged { layer: :zone, entry }) }
  for entry in record.log.lost.entries { log.push(Logged { layer: :lost, entry }) }

  Record { hole, limits, numbering, sealed, shipments, .. } = record
  Model { hole, limits, numbering, log, sealed, shipments }
}

fn repeats(bag: Bag, number: Int) -> Bool {
  bag.contents is :duplicate(original, _) and original == number
}

fn ready_numbers(current: Sheet) -> List<Number> {
  ready = current.bags.filter(bag => {
    block = block_with(current, bag)
    block.all(other => shipment_with(current.record, other.number) is none)
      and block.all(other => current.record.sealed.has(other))
      and block.any(other => other.contents is :core(_))
      and block.any(other => other.contents is :duplicate(_, _))
      and block.any(other => other.contents is :blank)
      and block.any(other => other.contents is :reference)
  })

  ready.map(bag => bag.number)
}

// Makes the change, whether or not it's allowed.
fn wanted(current: Sheet, change: Change) -> Model {
  var model = Model.of(current.record)
  match change {
    :put_entry(layer, replaced, entry) => {
      model.log.retain(old_one => old_one.layer != layer or old_one.entry.span != replaced)
      model.log.push(Logged { layer, entry })
      model.log.sort_by(logged => (Int(logged.layer), logged.entry.span.from))
    }
    :remove_entry(layer, span) =>
      model.log.retain(logged => logged.layer != layer or logged.entry.span != span)
    :set_preferences(preferences) => {
      (model.hole, model.limits) = (preferences.hole, preferences.limits)
      (model.numbering.first, model.numbering.block_size) =
        (preferences.first, preferences.block_size)
    }
    :seal(first, last) | :seal_and_hold(first, last) => {
      chosen = current.bags.filter(bag => first <= bag.number <= last)
      model.sealed = current.bags.filter(bag => {
        is_held = change is :seal_and_hold(_, _)
          and bag.contents is not :core(_)
          and block_with(current, bag).size < model.numbering.block_size
        is_chosen = chosen.has(bag) or chosen.any(other => repeats(other, bag.number))
        current.record.sealed.has(bag) or (is_chosen and not is_held)
      })
    }
    :reopen(number) => model.sealed.retain(bag => bag.number != number and not repeats(bag, number))
    :ship(laboratory, date) => {
      (number, bags) = ((model.shipments.last()?.number else 0) + 1, ready_numbers(current))
      if bags != [] {
        model.shipments.push(Shipment { number, hole: model.hole, laboratory, date, bags })
      }
    }
    :cancel(number) => for edit shipment in model.shipments {
      if shipment.number == number { shipment.is_canceled = true }
    }
  }

  model
}

fn shared_centimeters(one: Span, other: Span) -> Int {
  max(min(one.to, other.to) - max(one.from, other.from), 0)
}

fn spoiling(record: Record, bag: Bag, span: Span, obstacle: Obstacle) -> Refusal {
  shipment =
    shipment_with(record, bag.number) else return :spoils_sealed(bag.number, span, obstacle)
  :spoils_sent(bag.number, span, obstacle, shipment)
}

// Returns every true reason to refuse this change.
fn fair_refusals(current: Sheet, change: Change) -> List<Refusal> {
  var reasons = List<Refusal>()
  (before, after) = (Model.of(current.record), wanted(current, change))
  if change is :put_entry(layer, replaced, entry) {
    for logged in before.log {
      existing = logged.entry.span
      if logged.layer != layer or existing == replaced { continue }
      if shared_centimeters(existing, entry.span) > 0 { reasons.push(:overlap(layer, existing)) }
    }
  }

  for bag in before.sealed {
    :core(span) | :duplicate(_, span) = bag.contents else continue
    for logged in after.log {
      inside = shared_centimeters(logged.entry.span, span)
      if logged.layer is :rock and 0 < inside < span.to - span.from {
        reasons.push(spoiling(current.record, bag, span, :rock_boundary))
      }

      if logged.layer is :lost and inside > 0 {
        reasons.push(spoiling(current.record, bag, span, :lost_core))
      }
    }
  }

  // Reopening a sealed bag is no help with an edit that would spoil a sent one too.
  if reasons.any(reason => reason is :spoils_sent(_, _, _, _)) {
    reasons.retain(reason => reason is not :spoils_sealed(_, _, _))
  }

  for bag in before.sealed {
    shipment = shipment_with(current.record, bag.number) else continue
    if not after.sealed.has(bag) { reasons.push(:reopens_sent(bag.number, shipment)) }
  }

  if change is :ship(_, _) and ready_numbers(current) == [] { reasons.push(:nothing_ready) }
  if after.numbering != before.numbering and before.sealed != [] {
    reasons.push(:numbering_is_fixed)
  }

  reasons
}

test "a change does just what was asked, or is refused for a true reason" (seed: u32) {
  for (current, change) in random_steps(seed) {
    reasons = fair_refusals(current, change)
    next = current.after(change) catch refusal {
      expect reasons.has(refusal)
      continue
    }

    expect reasons == []
    expect Model.of(next.record) == wanted(current, change)
  }
}
