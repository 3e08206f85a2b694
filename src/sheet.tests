import random
import ./fixtures { basalt_hole, logged_sheet, new_entry }
import ./inspect { expect_scattered_checks, runs_of }
import ./lists

fn Sheet.bag_from(self, depth: Int) -> Bag {
  @bags.first_where(bag => bag.sample()?.from == depth) else panic("no sample starts there")
}

fn Sheet.with_sealed(self, bag: Bag) -> Sheet { @after(:seal(bag.number, bag.number)) }

test "a log gives samples and checks" {
  logged = logged_sheet()
  expect logged.bags.filter_map(bag => bag.sample()?.from) == [100, 200, 320, 500, 600]
  expect logged.bags.size == 8
}

test "a zone added higher up renumbers open bags, and not a sealed one" {
  logged = logged_sheet()
  bag = logged.bag_from(200)
  edited = logged.with_sealed(bag).after(new_entry(:zone, 0, 100))
  expect edited.bag_from(200) == bag
  expect edited.bag_from(100).number != logged.bag_from(100).number
}

test "a sealed bag outlasts its zone and the limits that it was cut to" {
  bag = logged_sheet().bag_from(200)
  sealed = logged_sheet().with_sealed(bag)
  limits = Limits { shortest: 10, preferred: 20, longest: 30 }
  expect sealed.after(:remove_entry(:zone, Span { from: 100, to: 700 })).bags.has(bag)
  preferences = Preferences { hole: "", limits, first: 1001, block_size: 20 }
  expect sealed.after(:set_preferences(preferences)).bags.has(bag)
}

test "an edit that would spoil a sealed sample is refused until the bag is reopened" {
  bag = logged_sheet().bag_from(200)
  sealed = logged_sheet().with_sealed(bag)
  shorter = Entry { span: Span { from: 0, to: 250 } }
  contact = Change.put_entry(:rock, Span { from: 0, to: 300 }, shorter)
  expect sealed.after(contact) fails :spoils_sealed(_, _, :rock_boundary)
  expect sealed.after(new_entry(:lost, 299, 310)) fails :spoils_sealed(_, _, :lost_core)
  expect sealed.after(new_entry(:lost, 300, 310)).bags.has(bag)
  expect sealed.after(:reopen(bag.number)).after(contact).record.log.rocks.entries[0] == shorter
}

test "an overlap is refused" {
  expect logged_sheet().after(new_entry(:rock, 850, 950)) fails :overlap(:rock, Span {
    from: 320,
    to: 900,
  })
}

test "the numbering is fixed once a bag is sealed" {
  (first, block_size) = each((2001, 20), (1001, 10))
  change =
    Change.set_preferences(Preferences { hole: "DH-7", limits: Limits {}, first, block_size })
  expect logged_sheet().after(change).bags[0].number == first
  expect logged_sheet().after(:seal(1001, 1001)).after(change) fails :numbering_is_fixed
}

test "a duplicate is sealed with its original, and reopened with it" {
  logged = logged_sheet()
  duplicate = logged.bags.first_where(bag => bag.kind() is :duplicate) else panic("there's none")
  :duplicate(original, _) = duplicate.contents else panic("it's a duplicate")
  sealed = logged.with_sealed(duplicate)
  expect sealed.record.sealed.size == 2 and sealed.is_sealed(original)
  expect sealed.after(:reopen(original)).record.sealed == []
  expect sealed.after(:reopen(duplicate.number)).record.sealed.map(bag => bag.number) == [original]
}

test "a record whose sealed bags contradict each other is refused" {
  record = logged_sheet().record
  span = Span { from: 100, to: 200 }
  core = Bag { number: 1001, contents: :core(span) }
  again = Bag { ..core, number: 1002 }
  orphan = Bag { number: 1002, contents: :duplicate(1001, span) }
  expect Sheet.new(Record { ..record, sealed: [core, core] }) fails :out_of_order(1001)
  expect Sheet.new(Record { ..record, sealed: [Bag { ..core, number: 7 }] }) fails :out_of_order(7)
  expect Sheet.new(Record { ..record, sealed: [core, again] }) fails :sampled_twice(_)
  expect Sheet.new(Record { ..record, sealed: [orphan] }) fails :no_original(1002)

  other_core = Bag { ..core, contents: :core(Span { from: 200, to: 300 }) }
  expect Sheet.new(Record { ..record, sealed: [other_core, orphan] }) fails :no_original(1002)
}

test "a zone may start or end inside a sealed sample, and the rest is cut around it" {
  bag = logged_sheet().bag_from(200)
  (from, to, starts) = each((100, 250, [100, 200]), (250, 420, [200, 320]))
  shorter = Change.put_entry(:zone, Span { from: 100, to: 700 }, Entry { span: Span { from, to } })
  edited = logged_sheet().with_sealed(bag).after(shorter)
  expect edited.bag_from(200) == bag
  expect edited.bags.filter_map(each => each.sample()?.from).sorted() == starts
}

test "each refusal says what's wrong" {
  span = Span { from: 100, to: 205 }
  refusals: List<Refusal> = [
    :overlap(:lost, span),
    :spoils_sealed(1001, span, :rock_boundary),
    :spoils_sealed(1001, span, :lost_core),
    :spoils_sent(1001, span, :rock_boundary, 2),
    :reopens_sent(1001, 2),
    :numbering_is_fixed,
    :out_of_order(1001),
    :sampled_twice(span),
    :no_original(1001),
  ]

  expect refusals.map(refusal => refusal.message()) == [
    "That overlaps the lost core at 1.00 to 2.05 m.",
    "Sealed bag 1001, 1.00 to 2.05 m, would cross a rock boundary.",
    "Sealed bag 1001, 1.00 to 2.05 m, would include lost core.",
    "Bag 1001 of shipment 2, 1.00 to 2.05 m, would cross a rock boundary.",
    "Bag 1001 was sent in shipment 2, so it can't be reopened.",
    "The numbering can't change while a bag is sealed.",
    "Sealed bag 1001 is out of order.",
    "The core at 1.00 to 2.05 m overlaps another sealed sample.",
    "Sealed bag 1001 isn't a duplicate of a sealed sample.",
  ]
}

test "a file with a sealed sample at the highest number there is can be used" {
  numbering = Numbering { first: 999_999_999, seed: 5 }
  sealed = [Bag { number: 999_999_999_999, contents: :core(Span { from: 100, to: 200 }) }]
  loaded = Sheet.new(Record { ..logged_sheet().record, numbering, sealed })
  expect loaded.bags.last() == sealed[0]
}

// Has two zones. The lower one's samples are sealed, and no check is.
fn lower_zone_sealed(seed: u32) -> Sheet {
  var current =
    basalt_hole(seed).after(new_entry(:zone, 0, 1400)).after(new_entry(:zone, 2000, 3000))
  for depth in 2000..3000 by 100 { current = current.with_sealed(current.bag_from(depth)) }
  current
}

const delete_upper_zone = Change.remove_entry(:zone, Span { from: 0, to: 1400 })

test "checks stay with their block's sealed samples when the zone above is deleted" (seed: u32) {
  before = lower_zone_sealed(seed)
  edited = before.after(delete_upper_zone)
  expect edited.bags.size == 16 and edited.record.sealed.size == 10
  expect edited.bags.filter(bag => bag.kind() is :core) == before.record.sealed

  block = edited.bags.filter(bag => bag.number <= 1020)
  expect block.map(bag => "{bag.kind()}").sorted()
    == ["blank", "core", "core", "core", "duplicate", "reference"]
  expect block[0].number >= 1012
  expect runs_of(block).all(run => run.any(bag => bag.kind() is :core))
  expect edited.bags[6..] == before.bags.filter(bag => 1021 <= bag.number <= 1030)
}

test "checks that have moved can be sealed in any order, and are sent among samples" (
  seed: u32,
  order: u32,
) {
  edited = lower_zone_sealed(seed).after(delete_upper_zone)
  var checks = edited.bags.filter(bag => bag.kind() is not :core), rng = random.new(order)
  rng.shuffle(edit checks)
  var current = edited
  for check in checks {
    current = current.with_sealed(check)
    expect current.bags == edited.bags
  }

  rows = lists.dispatch_list(current).lines().map(line => "{line}")
  sent = current.bags.filter(bag => rows.has("{bag.number}"))
  expect rows.size == 1 + 16 and sent.size == 16
  expect runs_of(sent).all(run => run.any(bag => bag.kind() is :core))
}

test "a short last block keeps its three checks" (seed: u32) {
  short = basalt_hole(seed).after(new_entry(:zone, 0, 1800))
  expect short.bags.map(bag => Int(bag.number)) == List.filled_by(24, at => 1001 + at)
  expect short.bags[20..].filter_map(bag => bag.sample()) == [Span { from: 1700, to: 1800 }]
}

test "a sealed check stays where it is, even if it's left alone" {
  blank = Bag { number: 1002, contents: :blank }
  sample = Bag { number: 1018, contents: :core(Span { from: 2000, to: 2100 }) }
  current = Sheet.new(Record { ..basalt_hole(5).record, sealed: [blank, sample] })
  expect current.bags.map(bag => bag.number) == [1002, 1016, 1017, 1018]
  expect current.bags[0] == blank
}

test "checks that are held through 34 zones of a meter end up scattered" {
  expect_scattered_checks(seed => {
    var current = basalt_hole(seed)
    for top in 0..34 {
      current =
        current.after(new_entry(:zone, top * 100, top * 100 + 100)).after(:seal_and_hold(1, 1040))
    }

    current
  })
}
