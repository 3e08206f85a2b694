import ./fixtures { logged_sheet }
import ./lists
import ./random_holes { random_steps }
import ./sheet { Record, Refusal, Sheet }

test "an edit counts if it changes only the note, and not if it changes nothing" {
  log = logged_sheet().record.log
  zone = log.zones.entries[0]
  renamed = Entry { ..zone, note: "pyrite" }
  expect step_of(log, :put_entry(:zone, zone.span, renamed)) == :edited(:zone, zone, renamed)
  expect step_of(log, :put_entry(:zone, zone.span, zone)) is none
}

fn all_lists(current: Sheet) -> List<Text> {
  current.record.shipments.map(shipment => lists.shipment_list(shipment))
    + [lists.cutting_list(current), lists.dispatch_list(current)]
}

test "a change that's taken straight back leaves the same sheet and lists" (seed: u32) {
  for (current, change) in random_steps(seed) {
    changed = current.after(change) catch _ { continue }
    step = step_of(current.record.log, change)
    expect (step is none) == (changed.record.log == current.record.log)
    restored = changed.after((step else continue).reversal())
    expect restored == current and all_lists(restored) == all_lists(current)
  }
}

// The plain model keeps a whole copy of each earlier log.
test "taking back passes through every earlier log, and changes nothing else" (seed: u32) {
  steps = random_steps(seed)
  var current = steps[0].0, history = History.new(current.record.log), logs = List<Log>()
  for (before, change) in steps {
    current = before.after(change) catch _ { continue }
    history.remember(before.record.log, change, current.record.log)
    if current.record.log != before.record.log { logs.push(before.record.log) }
  }

  for log in reverse logs {
    reversal = (history.latest() else panic("a change was forgotten")).reversal()

    // If a sealed bag rules the earlier log out, it's named, and can be reopened.
    while refusal_of(Record { ..current.record, log }) is some(refusal) {
      expect current.after(reversal) fails given and given == refusal
      current = current.after(match refusal {
        :spoils_sent(_, _, _, shipment) => :cancel(shipment)
        :spoils_sealed(bag, _, _) => :reopen(bag)
        else => panic("only a sealed bag can rule a log out")
      })
    }

    expected = Sheet.new(Record { ..current.record, log })
    current = current.after(reversal)
    history.forget_latest(current.record.log)
    expect current == expected
  }

  expect history.latest() is none
}

fn refusal_of(record: Record) -> Refusal? {
  _ = Sheet.new(record) catch refusal { return refusal }
  none
}
