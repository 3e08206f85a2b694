// What each change has to do. `Sheet.after` is proved against these terms, so they mustn't call the
// helpers that it uses.
import ./bags { Bag }
import ./log { Entry, Layer, Log }
import ./sheet { Change, Record }

spec fn is_logged(entry: Entry, layer: Layer, log: Log) -> Bool {
  match layer {
    :rock => log.rocks.entries.has(entry)
    :zone => log.zones.entries.has(entry)
    :lost => log.lost.entries.has(entry)
  }
}

// Whether this entry should be in this layer once the change has been made to `before`.
spec fn should_be_logged(entry: Entry, layer: Layer, before: Log, change: Change) -> Bool {
  was_logged = is_logged(entry, layer, before)
  match change {
    :put_entry(edited, replaced, added) if edited == layer =>
      entry == added or (was_logged and entry.span != replaced)
    :remove_entry(edited, removed) if edited == layer => was_logged and entry.span != removed
    else => was_logged
  }
}

pub spec fn is_log_as_asked(before: Log, change: Change, after: Log) -> Bool {
  every layer: Layer {
    every entry: Entry {
      is_logged(entry, layer, after) == should_be_logged(entry, layer, before, change)
    }
  }
}

spec fn repeats(bag: Bag, number: Int) -> Bool {
  bag.contents is :duplicate(original, _) and original == number
}

// Whether this bag should be sealed after the change. `sealed` and `all` are from before it.
pub spec fn should_be_sealed(bag: Bag, sealed: [Bag], all: [Bag], change: Change) -> Bool {
  match change {
    :seal(first, last) => sealed.has(bag)
      or (all.has(bag) and first <= bag.number <= last)
      or (all.has(bag)
        and any other in all { first <= other.number <= last and repeats(other, bag.number) })
    :reopen(number) => sealed.has(bag) and bag.number != number and not repeats(bag, number)
    else => sealed.has(bag)
  }
}

pub spec fn are_preferences_as_asked(before: Record, change: Change, after: Record) -> Bool {
  :set_up(setup) = change
    else return after.hole == before.hole
      and after.limits == before.limits
      and after.numbering == before.numbering

  after.hole == setup.hole
    and after.limits == setup.limits
    and after.numbering.first == setup.first
    and after.numbering.block_size == setup.block_size
    and after.numbering.seed == before.numbering.seed
}
