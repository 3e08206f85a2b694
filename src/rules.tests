// Makes random changes to a short hole, and checks the rules in NOTES.md after each of them, one
// centimeter at a time.
import ./bags { Kind }
import ./inspect { block_with, has_lone_checks, position_at }
import ./random_holes { hole_depth, random_steps }
import ./sheet { Record, Sheet }

fn check_samples(current: Sheet) {
  record = current.record
  for bag in current.bags {
    span = bag.source() else continue
    for depth in span.from..span.to {
      expect position_at(record.log.rocks, depth) == position_at(record.log.rocks, span.from)
      expect position_at(record.log.lost, depth) is none
    }

    if bag.kind() is :core and not record.sealed.has(bag) {
      expect record.limits.shortest <= span.to - span.from <= record.limits.longest
    }
  }
}

fn check_coverage(current: Sheet) {
  record = current.record
  slivers = current.pieces.filter(piece => piece.fate is :too_short)
  expect slivers.all(piece => piece.span.length() < record.limits.shortest)
  for depth in 0..hole_depth {
    holders = current.bags.filter(bag => bag.sample() is some(span) and span.has(depth))
    reports = slivers.count(piece => piece.span.has(depth))
    is_selected = position_at(record.log.zones, depth) is not none
    is_lost = position_at(record.log.lost, depth) is not none
    expect current.pieces.count(piece => piece.fate is :lost and piece.span.has(depth))
      == if is_selected and is_lost { 1 } else { 0 }
    if is_selected and not is_lost {
      expect holders.size + reports == 1
    } else {
      expect reports == 0 and holders.size <= 1 and holders.all(bag => record.sealed.has(bag))
    }
  }
}

fn check_numbers(current: Sheet) {
  expect Set.of(current.bags.map(bag => bag.number)).size == current.bags.size
  expect current.bags.map(bag => bag.number).is_sorted()
  numbering = current.record.numbering
  for block in current.bags.chunks_by(
    bag => (bag.number - numbering.first) / numbering.block_size
  ) {
    expect not has_lone_checks(block, current.record.sealed)
    if block.all(bag => bag.kind() is not :core) { continue }
    for kind in Kind.all {
      expect kind is :core or block.count(bag => bag.kind() == kind) == 1
    }
  }

  for bag in current.bags {
    if bag.contents is :duplicate(original, span) {
      expect current.bags.any(other => other.number == original and other.sample() == span)
    }
  }
}

fn check_shipments(before: Sheet, current: Sheet) {
  gone = current.record.shipments.filter(shipment => not shipment.is_canceled)
  numbers = gone.flat_map(shipment => shipment.bags)
  expect Set.of(numbers).size == numbers.size
  for shipment in gone {
    carried = current.bags.filter(bag => shipment.bags.has(bag.number))
    expect carried.map(bag => bag.number) == shipment.bags
    expect carried.all(bag => before.bags.has(bag) and current.record.sealed.has(bag))
    expect before.record.shipments.get(shipment.number - 1) is none
      or before.record.shipments.has(shipment)

    for bag in carried {
      block = block_with(current, bag)
      expect block.all(other => carried.has(other))
      expect Set.of(block.map(other => other.kind())).size == 4
    }
  }
}

test "the rules hold after any changes" (seed: u32) {
  for (current, change) in random_steps(seed) {
    // changes.tests checks that a refusal is fair.
    next = current.after(change) catch _ { continue }
    check_samples(next)
    check_coverage(next)
    check_numbers(next)
    check_shipments(current, next)
    if change is not :reopen(_) { expect current.record.sealed.all(bag => next.bags.has(bag)) }

    // The shed works from a printed list, which sealing and shipping mustn't make wrong.
    if change is :seal(_, _) | :seal_and_hold(_, _) | :ship(_, _) {
      expect next.bags == current.bags
    }
  }
}

test "random changes often ship, cancel, and put later bags past a sent block's unused numbers" {
  var shipped = 0, canceled = 0, passed_over = 0
  for seed in 0..100 {
    sheets = random_steps(u32(seed)).map(step => step.0)
    shipped += sheets[sheets.size - 1].record.shipments.size
    canceled += sheets[sheets.size - 1].record.shipments.count(shipment => shipment.is_canceled)
    passed_over += sheets.count(current => {
      Sheet.new(Record { ..current.record, shipments: [] }).bags != current.bags
    })
  }

  expect shipped > 50 and canceled > 20 and passed_over > 20
}
