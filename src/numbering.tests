import ./inspect { has_lone_checks }

type SampleCount = Int where 1 <= it <= 60
type SmallBlock = Int where 4 <= it <= 25

fn meter_samples(count: Int) -> List<Span> {
  List.filled_by(count, at => Span { from: at * 100, to: at * 100 + 100 })
}

// Numbers a hole that hasn't shipped anything.
fn unsent_bags(samples: [Span], sealed: [Bag], numbering: Numbering) -> List<Bag> {
  number_bags(samples, sealed, numbering, Sent())
}

test "no samples need no bags" { expect unsent_bags([], [], Numbering { seed: 1 }) == [] }

test "samples are numbered in order, and every block has one check of each kind" (
  count: SampleCount,
  block_size: SmallBlock,
  first: FirstNumber,
  seed: u32,
) {
  bags = unsent_bags(meter_samples(count), [], Numbering { first, block_size, seed })
  expect bags.filter_map(bag => bag.sample()) == meter_samples(count)
  for at, bag in bags { expect bag.number == first + at }
  for block in bags.chunks(block_size) {
    for kind in check_kinds { expect block.count(bag => bag.kind() == kind) == 1 }
  }
}

test "a duplicate repeats the sample before it in its block, or else the one after" (seed: u32) {
  bags = unsent_bags(meter_samples(12), [], Numbering { block_size: 6, seed })
  for block in bags.chunks(6) {
    at = block.find_where(bag => bag.kind() is :duplicate) else panic("there's no duplicate")
    original = block[..at].last_where(bag => bag.kind() is :core)
      else block[at..].first_where(bag => bag.kind() is :core)
      else panic("there's no sample")
    expect block[at].contents is :duplicate(number, span)
      and number == original.number
      and original.sample() == span
  }
}

test "a check is about as likely at one place in a block as at any other" {
  bags = unsent_bags(meter_samples(7 * 2000), [], Numbering { block_size: 10, seed: each(0, 77) })
  for kind in check_kinds {
    for place in 0..10 {
      expect 140 < bags.count(bag => bag.kind() == kind and bag.number % 10 == place) < 260
    }
  }
}

test "another sheet has its checks in other places" {
  samples = meter_samples(40)
  expect unsent_bags(samples, [], Numbering { seed: 1 })
    != unsent_bags(samples, [], Numbering { seed: 2 })
}

test "new samples take the numbers that sealed bags leave free" {
  sealed = [
    Bag { number: 1002, contents: :core(Span { from: 900, to: 1000 }) },
    Bag { number: 1003, contents: :blank },
  ]

  bags = unsent_bags(meter_samples(2), sealed, Numbering { seed: 1 })
  expect bags.map(bag => bag.number) == [1001, 1002, 1003, 1004, 1005, 1006]
  expect bags[1..3] == sealed and bags.count(bag => bag.kind() is :blank) == 1
}

test "a sealed sample far ahead keeps its number, and its block still gets checks" {
  sealed = [Bag { number: 900_000_000_001, contents: :core(Span { from: 0, to: 100 }) }]
  bags = unsent_bags([], sealed, Numbering { seed: 1 })
  expect bags.size == 4 and bags[0] == sealed[0]
}

test "a block with no room for a sample gets no more checks" {
  sealed = [Bag { number: 1001, contents: :blank }, Bag { number: 1002, contents: :blank }]
  bags = unsent_bags(meter_samples(1), sealed, Numbering { block_size: 4, seed: 1 })
  expect bags.filter_map(bag => bag.sample()) == meter_samples(1)
  expect bags.filter(bag => bag.number <= 1004) == sealed
}

// A plain model of one block, in which every open bag takes one of the lowest free numbers.
fn on_lowest_numbers(samples: [Span], sealed: [Bag], numbering: Numbering) -> List<Bag> {
  lacking = check_kinds.filter(kind => sealed.all(bag => bag.kind() != kind))
  var free = List
    .filled_by(numbering.block_size, at => numbering.first + at)
    .filter(number => sealed.all(bag => bag.number != number))
  free.truncate(samples.size + lacking.size)

  var places = Map<Kind, Int>(), bags = copy sealed
  for kind in lacking {
    places[kind] = free.sorted_by(number => numbering.lot(number, kind))[0]
    free.retain(number => number != places.get(kind))
  }

  for at, number in free { bags.push(Bag { number, contents: :core(samples[at]) }) }

  for kind, number in places {
    contents: Contents = match kind {
      :duplicate => duplicate_at(number, bags) else continue
      :blank => :blank
      else => :reference
    }

    bags.push(Bag { number, contents })
  }

  bags.sorted_by(bag => bag.number)
}

test "open bags leave the lowest numbers only if checks would be alone, and sealing moves none" (
  block_size: SmallBlock,
  seed: u32,
) {
  numbering = Numbering { block_size, seed }
  var rng = random.new(seed)
  one_in = 2 + rng.below(6)
  sealed =
    unsent_bags(meter_samples(block_size - 3), [], numbering).filter(_ => rng.below(one_in) == 0)
  room = block_size - 3 - sealed.count(bag => bag.kind() is :core)
  for count in [0, min(1, room), rng.below(room + 1)] {
    samples = copy meter_samples(block_size + count)[block_size..]
    bags = unsent_bags(samples, sealed, numbering)
    lowest = on_lowest_numbers(samples, sealed, numbering)
    expect not has_lone_checks(bags, sealed)
    expect bags == lowest or has_lone_checks(lowest, sealed)
    expect bags.filter(bag => bag.kind() is :core) == lowest.filter(bag => bag.kind() is :core)

    for bag in bags {
      still_open = samples.filter(span => span != bag.sample())
      now_sealed = bags.filter(other => other == bag or sealed.has(other))
      expect unsent_bags(still_open, now_sealed, numbering) == bags
    }
  }
}
