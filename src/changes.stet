// What each change has to do, and why one may be refused. `Sheet.after` is proved against these
// terms, so they mustn't call the helpers that it uses.
import ./bags { Bag, Number }
import ./blocks { is_in_complete_block, share_block }
import ./depth { Span }
import ./log { Entry, Layer, Log, Obstacle, entries_decide_track }
import ./sheet { Change, Record, Refusal }
import ./shipments { Shipment, is_sent, is_sent_in }

spec fn is_logged(entry: Entry, layer: Layer, log: Log) -> Bool {
  match layer {
    :rock => log.rocks.entries.has(entry)
    :zone => log.zones.entries.has(entry)
    :lost => log.lost.entries.has(entry)
  }
}

// Whether this entry should be in this layer once the change has been made to `before`.
spec fn should_be_logged(entry: Entry, layer: Layer, before: Log, change: Change) -> Bool {
  was_logged = is_logged(entry, layer, before)
  match change {
    :put_entry(edited, replaced, added) if edited == layer =>
      entry == added or (was_logged and entry.span != replaced)
    :remove_entry(edited, removed) if edited == layer => was_logged and entry.span != removed
    else => was_logged
  }
}

pub spec fn is_log_as_asked(before: Log, change: Change, after: Log) -> Bool {
  every layer: Layer {
    every entry: Entry {
      is_logged(entry, layer, after) == should_be_logged(entry, layer, before, change)
    }
  }
}

// Whether the change would add an entry that's already there, and that it doesn't replace.
pub spec fn would_log_twice(before: Log, change: Change) -> Bool {
  change is :put_entry(layer, replaced, added)
    and is_logged(added, layer, before)
    and added.span != replaced
}

spec fn repeats(bag: Bag, number: Int) -> Bool {
  bag.contents is :duplicate(original, _) and original == number
}

// Whether this bag has one of these numbers, or its duplicate does.
spec fn is_chosen(bag: Bag, first: Number, last: Number, all: [Bag]) -> Bool {
  (all.has(bag) and first <= bag.number <= last)
    or (all.has(bag)
      and any other in all { first <= other.number <= last and repeats(other, bag.number) })
}

// Whether this bag should be sealed after the change. `all` has the bags from before it.
pub spec fn should_be_sealed(bag: Bag, before: Record, all: [Bag], change: Change) -> Bool {
  sealed = before.sealed
  match change {
    :seal(first, last) => sealed.has(bag) or is_chosen(bag, first, last, all)
    :seal_and_hold(first, last) => sealed.has(bag)
      or (is_chosen(bag, first, last, all)
        and (bag.contents is :core(_) or blocks.is_every_number_used(bag, all, before.numbering)))
    :reopen(number) => sealed.has(bag) and bag.number != number and not repeats(bag, number)
    else => sealed.has(bag)
  }
}

pub spec fn are_preferences_as_asked(before: Record, change: Change, after: Record) -> Bool {
  :set_preferences(preferences) = change
    else return after.hole == before.hole
      and after.limits == before.limits
      and after.numbering == before.numbering

  after.hole == preferences.hole
    and after.limits == preferences.limits
    and after.numbering.first == preferences.first
    and after.numbering.block_size == preferences.block_size
    and after.numbering.seed == before.numbering.seed
}

// Whether this bag's block isn't already sent, has no open bag, and has a sample and all three
// checks.
pub spec fn is_ready(bag: Bag, record: Record, all: [Bag]) -> Bool {
  is_in_complete_block(bag, all, record.numbering) and every other in all {
    if share_block(bag, other, record.numbering) {
      record.sealed.has(other) and not is_sent(other.number, record.shipments)
    }
  }
}

pub spec fn are_ready_numbers(numbers: [Number], record: Record, all: [Bag]) -> Bool {
  every number: Number {
    numbers.has(number) == any bag in all { bag.number == number and is_ready(bag, record, all) }
  }
}

// `all` has the bags from before the change.
pub spec fn are_shipments_as_asked(
  before: Record,
  all: [Bag],
  change: Change,
  after: [Shipment],
) -> Bool {
  earlier = before.shipments
  match change {
    :ship(laboratory, date) => after.size == earlier.size + 1
      and after[..earlier.size] == earlier
      and after.last() is some(added)
      and added.number == after.size
      and (added.hole, added.laboratory, added.date) == (before.hole, laboratory, date)
      and not added.is_canceled
      and are_ready_numbers(added.bags, before, all)
    :cancel(number) => after.size == earlier.size and every i in 0..earlier.size {
      is_canceled = earlier[i].is_canceled or earlier[i].number == number
      after[i] == Shipment { ..earlier[i], is_canceled }
    }
    else => after == earlier
  }
}

spec fn share_core(one: Span, other: Span) -> Bool { one.from < other.to and other.from < one.to }

// Whether the log would have this obstacle inside the sample once the change had been made.
spec fn would_spoil(sample: Span, obstacle: Obstacle, before: Log, change: Change) -> Bool {
  any entry: Entry {
    match obstacle {
      :rock_boundary => should_be_logged(entry, :rock, before, change)
        and (sample.from < entry.span.from < sample.to or sample.from < entry.span.to < sample.to)
      :lost_core =>
        should_be_logged(entry, :lost, before, change) and share_core(entry.span, sample)
    }
  }
}

// Whether what this refusal tells the user is true.
pub spec fn is_fair(refusal: Refusal, before: Record, all: [Bag], change: Change) -> Bool {
  match refusal {
    :overlap(layer, existing) => change is :put_entry(edited, replaced, added)
      and edited == layer
      and existing != replaced
      and share_core(existing, added.span)
      and any entry: Entry {
        is_logged(entry, layer, before.log) and entry.span == existing
      }
    :spoils_sealed(number, sample, obstacle) => would_spoil(sample, obstacle, before.log, change)
      and (change is :put_entry(_, _, _))
      and any bag in before.sealed { bag.number == number and bag.source() == sample }
    :spoils_sent(number, sample, obstacle, shipment) => would_spoil(
      sample, obstacle, before.log, change,
    )
      and (change is :put_entry(_, _, _))
      and is_sent_in(shipment, number, before.shipments)
      and any bag in before.sealed { bag.number == number and bag.source() == sample }
    :reopens_sent(number, shipment) => change is :reopen(asked)
      and is_sent_in(shipment, number, before.shipments)
      and any bag in before.sealed {
        bag.number == number and (number == asked or repeats(bag, asked))
      }
    :numbering_is_fixed => change is :set_preferences(preferences)
      and before.sealed.size > 0
      and (preferences.first != before.numbering.first
        or preferences.block_size != before.numbering.block_size)
    :nothing_ready => change is :ship(_, _) and every bag in all { not is_ready(bag, before, all) }
    :out_of_order(_) | :sampled_twice(_) | :no_original(_) | :contradiction(_) => false
  }
}

pub proof fn obstacles_were_asked_for(before: Log, change: Change, after: Log) {
  require is_log_as_asked(before, change, after)
  claim every sample: Span {
    every obstacle: Obstacle {
      if after.has_obstacle(sample, obstacle) { would_spoil(sample, obstacle, before, change) }
    }
  }

  claim if change is not :put_entry(_, _, _) {
    every sample: Span {
      if before.is_sound(sample) { after.is_sound(sample) }
    }
  }
}

// Only one log is as a change asks.
pub proof fn change_decides_log(before: Log, change: Change, one: Log, other: Log) {
  require is_log_as_asked(before, change, one) and is_log_as_asked(before, change, other)
  claim one == other

  entries_decide_track(one.rocks, other.rocks)
  entries_decide_track(one.zones, other.zones)
  entries_decide_track(one.lost, other.lost)
}
