// The sample sheet of one hole: what the geologist has entered, and the plan that follows from it.
import json { Json }
import time
import ./bags { Bag, Number, count_numbered, times_bagged }
import ./blocks
import ./changes
import ./cuts { Piece, is_justified }
import ./depth { Span }
import ./log { Entry, Layer, Log, Obstacle, Track }
import ./numbering { BlockSize, FirstNumber, Numbering, is_in_run_with_sample, number_bags }
import ./shipments { Contradiction, Sent, Shipment, ShipmentNumber }
import ./stretch { Limits }

// All that's entered. `sealed` and `shipments` are in order of number.
pub data Record {
  hole: Text,
  limits: Limits = Limits {},
  numbering: Numbering,
  log: Log = Log {},
  sealed: List<Bag> = [],
  shipments: List<Shipment> = [],
}

// A new field has to be added to `SavedSheet` in sheet_file.stet too, which reads this back.
pub Record is Json

pub data Preferences { hole: Text, limits: Limits, first: FirstNumber, block_size: BlockSize }

pub type Change =
  | put_entry(layer: Layer, replaced: Span?, entry: Entry)
  | remove_entry(layer: Layer, span: Span)
  | set_preferences(Preferences)
  | seal(first: Number, last: Number)
  // The same, but a check stays open if its block isn't full.
  | seal_and_hold(first: Number, last: Number)
  | reopen(Number)
  | ship(laboratory: Text, date: time.Date)
  | cancel(ShipmentNumber)

pub type Refusal =
  | overlap(layer: Layer, existing: Span)
  | spoils_sealed(bag: Number, span: Span, obstacle: Obstacle)
  | spoils_sent(bag: Number, span: Span, obstacle: Obstacle, shipment: ShipmentNumber)
  | reopens_sent(bag: Number, shipment: ShipmentNumber)
  | numbering_is_fixed
  | nothing_ready
  // Only a file that was edited by hand has these.
  | out_of_order(bag: Number)
  | sampled_twice(Span)
  | no_original(bag: Number)
  | contradiction(Contradiction)

table harm_of(obstacle: Obstacle) -> Str {
  :rock_boundary => "cross a rock boundary"
  :lost_core     => "include lost core"
}

pub fn Refusal.message(self) -> Text {
  match self {
    :overlap(layer, existing) => "That overlaps the {layer.title} at {existing.text()}."
    :spoils_sealed(bag, span, obstacle) =>
      "Sealed bag {bag}, {span.text()}, would {harm_of(obstacle)}."
    :spoils_sent(bag, span, obstacle, shipment) =>
      "Bag {bag} of shipment {shipment}, {span.text()}, would {harm_of(obstacle)}."
    :reopens_sent(bag, shipment) =>
      "Bag {bag} was sent in shipment {shipment}, so it can't be reopened."
    :numbering_is_fixed => "The numbering can't change while a bag is sealed."
    :nothing_ready => "No block is ready to ship."
    :out_of_order(bag) => "Sealed bag {bag} is out of order."
    :sampled_twice(span) => "The core at {span.text()} overlaps another sealed sample."
    :no_original(bag) => "Sealed bag {bag} isn't a duplicate of a sealed sample."
    :contradiction(found) => found.message()
  }
}

pub Refusal is Shown {
  fn text(self) -> Text { @message() }
}

// `pieces` is in order of depth. `bags` has every bag, sealed or not, in order of number.
pub type Sheet {
  pub readonly record: Record,
  pub readonly pieces: List<Piece>,
  pub readonly bags: List<Bag>,
  pub readonly sent: Sent,
}
  // No sample or duplicate crosses a rock boundary or includes lost core.
  claim every bag in @bags { is_sound(bag, @record.log) }
  // No centimeter is in two samples.
  claim every depth: Int { times_bagged(@bags, depth) <= 1 }
  // Every selected centimeter that wasn't lost is sampled once, or reported as too short.
  claim every depth: Int {
    if @record.log.zones.covers(depth) and not @record.log.lost.covers(depth) {
      times_bagged(@bags, depth) + cuts.times(:too_short, @pieces, depth) == 1
    }
  }
  claim every piece in @pieces {
    if piece.fate is :too_short { piece.span.to - piece.span.from < @record.limits.shortest }
  }
  // What's reported as lost was lost, and what's reported as too short couldn't have been sampled.
  claim any sealed_core: Track {
    holds_samples(sealed_core, @record.sealed) and every piece in @pieces {
      is_justified(piece, @record.log, sealed_core, @record.limits)
    }
  }
  // A sample that isn't sealed yet is within a zone, and within the limits.
  claim every bag in @bags { @record.sealed.has(bag) or is_as_ordered(bag, @record) }
  // The order of the sealed bags says nothing but their numbers.
  claim bags.is_ascending(@record.sealed)
  // Every sealed bag is there as it was sealed, and no other bag has its number.
  claim every bag in @record.sealed { @bags.has(bag) }
  claim every number: Int { count_numbered(@bags, number) <= 1 }
  // The bags are in order of number, from the first one up.
  claim bags.is_ascending(@bags) and every bag in @bags { bag.number >= @record.numbering.first }
  // A duplicate names the bag that holds the same core, and isn't sealed without it.
  claim every bag in @bags { bags.has_original(bag, @bags) }
  claim every bag in @record.sealed { bags.has_original(bag, @record.sealed) }
  // No open check is cut off from all the samples of its block by unused numbers.
  claim every bag in @bags {
    @record.sealed.has(bag) or is_in_run_with_sample(bag, @bags, @record.numbering)
  }
  // Shipments are numbered from 1, and a bag is in at most one that isn't canceled.
  claim shipments.are_numbered_in_order(@record.shipments)
  claim shipments.share_no_bag(@record.shipments)
  claim shipments.is_index_of(@sent, @record.shipments)
  // A sent bag is sealed. All of its block went with it, and that has a sample and all three
  // checks.
  claim shipments.carry_only(@record.shipments, @record.sealed)
  claim shipments.carry_whole_blocks(@record.shipments, @bags, @record.numbering)

spec fn is_sound(bag: Bag, log: Log) -> Bool {
  match bag.contents {
    :core(span) | :duplicate(_, span) => log.is_sound(span)
    :blank | :reference => true
  }
}

spec fn is_as_ordered(bag: Bag, record: Record) -> Bool {
  :core(span) = bag.contents else return true
  cuts.is_within(record.log.zones, span)
    and record.limits.shortest <= span.to - span.from <= record.limits.longest
}

// Whether the track's entries are the samples in these bags, and nothing else.
spec fn holds_samples(track: Track, sealed: [Bag]) -> Bool {
  every span: Span {
    (any entry in track.entries { entry.span == span })
      == any bag in sealed { bag.contents == :core(span) }
  }
}

// Whether this is a true reason why the record can't be a sheet.
spec fn is_fault_of(record: Record, refusal: Refusal) -> Bool {
  sealed = record.sealed
  match refusal {
    :out_of_order(_) => not bags.is_ascending(sealed)
      or any bag in sealed { bag.number < record.numbering.first }
    :sampled_twice(_) => any depth: Int { times_bagged(sealed, depth) > 1 }
    :no_original(_) => any bag in sealed { not bags.has_original(bag, sealed) }
    :spoils_sealed(number, span, obstacle) => record.log.has_obstacle(span, obstacle)
      and any bag in sealed { bag.number == number and bag.source() == span }
    :spoils_sent(number, span, obstacle, shipment) => record.log.has_obstacle(span, obstacle)
      and (any bag in sealed { bag.number == number and bag.source() == span })
      and shipments.is_sent_in(shipment, number, record.shipments)
    :contradiction(_) => not shipments.are_consistent(record.shipments, sealed, record.numbering)
    :overlap(_, _) | :reopens_sent(_, _) | :numbering_is_fixed | :nothing_ready => false
  }
}

fn check_order(sealed: [Bag], first: FirstNumber) {
  claim if succeeds {
    bags.is_ascending(sealed) and every bag in sealed { bag.number >= first }
  }

  claim if fails refusal {
    refusal is :out_of_order(_)
      and not (bags.is_ascending(sealed) and every bag in sealed { bag.number >= first })
  }

  var next: Int = first
  for bag in sealed {
    if bag.number < next { fail Refusal.out_of_order(bag.number) }
    next = bag.number + 1
  }
}

// This comes before `check_sealed`, or the geologist would reopen a bag for an edit that a sent one
// rules out anyway.
fn check_sent(record: Record, sent: Sent) {
  proved require shipments.is_index_of(sent, record.shipments)
  claim if fails refusal { is_fault_of(record, refusal) }

  for bag in record.sealed {
    shipment = sent.get(bag.number) else continue
    span = bag.source() else continue
    if record.log.obstacle_in(span) is some(obstacle) {
      fail Refusal.spoils_sent(bag.number, span, obstacle, shipment)
    }
  }
}

fn check_sealed(record: Record) {
  proved require bags.is_ascending(record.sealed)
  claim if succeeds {
    every bag in record.sealed {
      is_sound(bag, record.log) and bags.has_original(bag, record.sealed)
    }
  }

  claim if fails refusal { is_fault_of(record, refusal) }

  for bag in record.sealed {
    span = bag.source() else continue
    if record.log.obstacle_in(span) is some(obstacle) {
      fail Refusal.spoils_sealed(bag.number, span, obstacle)
    }

    if bag.contents is :duplicate(original, _)
        and bags.find_bag(record.sealed, original)?.contents != :core(span) {
      fail Refusal.no_original(bag.number)
    }
  }
}

fn sealed_samples(sealed: [Bag]) -> Track {
  claim if succeeds {
    every depth: Int {
      times_bagged(sealed, depth) == if result.covers(depth) { 1 } else { 0 }
    }
  }

  claim if succeeds { holds_samples(result, sealed) }
  claim if fails refusal {
    refusal is :sampled_twice(_) and any depth: Int { times_bagged(sealed, depth) > 1 }
  }

  // In order of depth, each one is added at the end.
  by_depth = sealed.sorted_by(bag => bag.sample()?.from else 0)
  var track = Track.new()
  for at, bag in by_depth {
    invariant every depth: Int {
      times_bagged(by_depth[..at], depth) == if track.covers(depth) { 1 } else { 0 }
    }

    invariant holds_samples(track, by_depth[..at])

    span = bag.sample() else continue
    track.add(Entry { span }) catch e {
      // This centimeter is in an earlier sample, and in this one.
      spec both = max(e.existing.span.from, span.from)
      prove times_bagged(by_depth[..at], both) == 1
      fail Refusal.sampled_twice(span)
    }
  }

  track
}

// Works out the plan. Every sheet is made here, whether it's new, changed or read from a file.
pub fn Sheet.new(take record: Record) -> Sheet {
  claim if succeeds { result.record == record }
  claim if fails refusal { is_fault_of(record, refusal) }

  check_order(record.sealed, record.numbering.first)
  sent = shipments.check(record.shipments, record.sealed, record.numbering) catch found {
    fail Refusal.contradiction(found)
  }

  check_sent(record, sent)
  check_sealed(record)
  pieces = cuts.plan(record.log, sealed_samples(record.sealed), record.limits)
  prove every depth: Int {
    cuts.times(:sample, pieces, depth) + cuts.times(:too_short, pieces, depth) <= 1
  }

  samples = cuts.samples_in(pieces)
  numbered = number_bags(samples, record.sealed, record.numbering, sent)

  // Closed blocks get no new bags, so they're still as they were sent.
  proof shipments.blocks_stay_whole(record.shipments, record.sealed, numbered, record.numbering)
  Sheet { record, pieces, bags: numbered, sent }
}

pub fn Sheet.is_sealed(self, number: Number) -> Bool {
  claim result == any bag in @record.sealed { bag.number == number }

  bags.find_bag(@record.sealed, number) is not none
}

// How many bags are sealed and not sent.
pub fn Sheet.unsent_count(self) -> Int { @record.sealed.size - @sent.size }

// Returns the bags from `first` to `last` that aren't sealed yet. A duplicate brings its original
// with it, or a later edit could move the sample that it repeats.
pub fn Sheet.bags_to_seal(self, first: Number, last: Number) -> List<Bag> {
  claim every bag: Bag {
    result.has(bag)
      == (changes.should_be_sealed(bag, @record, @bags, :seal(first, last))
        and not @record.sealed.has(bag))
  }

  claim every number: Int {
    count_numbered(result, number) + count_numbered(@record.sealed, number) <= 1
  }

  proof bags.ascending_has_no_repeats(@record.sealed)
  var originals = Set<Number>()
  for at, bag in @bags {
    invariant every number: Number {
      originals.has(number) == any other in @bags[..at] {
        first <= other.number <= last
          and other.contents is :duplicate(original, _)
          and original == number
      }
    }

    if first <= bag.number <= last and bag.contents is :duplicate(original, _) {
      originals.add(original)
    }
  }

  prove every bag in @bags { @is_sealed(bag.number) == @record.sealed.has(bag) }
  @bags.filter(bag => {
    (first <= bag.number <= last or originals.has(bag.number)) and not @is_sealed(bag.number)
  })
}

// Whether this is a check in a block that isn't full. Sealing it would keep it among the block's
// first numbers, however many samples came later.
pub fn Sheet.is_early_check(self, bag: Bag) -> Bool {
  bag.kind() is not :core and not blocks.is_in_full_block(bag, @bags, @record.numbering)
}

// Reopening a sample reopens its duplicate too.
pub fn is_reopened_with(bag: Bag, number: Number) -> Bool {
  bag.number == number or (bag.contents is :duplicate(original, _) and original == number)
}

pub fn Sheet.refusal_to_reopen(self, number: Number) -> Refusal? {
  claim if result is some(refusal) { changes.is_fair(refusal, @record, @bags, :reopen(number)) }
  claim if result is none {
    every bag in @record.sealed {
      not (is_reopened_with(bag, number) and @sent.has(bag.number))
    }
  }

  if @sent.get(number) is some(shipment) { return :reopens_sent(number, shipment) }

  // Only a file that was edited by hand has a duplicate that was sent without its original.
  for bag in @record.sealed {
    if is_reopened_with(bag, number) and @sent.get(bag.number) is some(shipment) {
      return :reopens_sent(bag.number, shipment)
    }
  }

  none
}

fn Sheet.is_ready(self, block: [Bag]) -> Bool {
  proved require blocks.is_block_of(block, @bags, @record.numbering)
  claim every bag in block { result == changes.is_ready(bag, @record, @bags) }

  prove every bag in block { @is_sealed(bag.number) == @record.sealed.has(bag) }
  prove every bag in block {
    blocks.has_every_kind(block) == blocks.is_in_complete_block(bag, @bags, @record.numbering)
  }

  block.all(bag => @is_sealed(bag.number) and not @sent.has(bag.number))
    and blocks.is_complete(block)
}

// Returns the numbers of the bags that the next shipment would take, in order.
pub fn Sheet.bags_to_ship(self) -> List<Number> {
  claim changes.are_ready_numbers(result, @record, @bags)

  var numbers = List<Number>()
  all_blocks = blocks.divide(@bags, @record.numbering)
  for at, block in all_blocks {
    invariant every number in numbers {
      any bag in @bags {
        bag.number == number and changes.is_ready(bag, @record, @bags)
      }
    }

    invariant every earlier in all_blocks[..at] {
      every bag in earlier {
        if changes.is_ready(bag, @record, @bags) { numbers.has(bag.number) }
      }
    }

    if @is_ready(block) { numbers.append(block.map(bag => bag.number)) }
  }

  numbers
}

fn Record.set_preferences(edit self, preferences: Preferences) {
  numbering = Numbering {
    ..@numbering,
    first: preferences.first,
    block_size: preferences.block_size,
  }

  if numbering != @numbering and not @sealed.is_empty() { fail Refusal.numbering_is_fixed }
  (@hole, @limits, @numbering) = (preferences.hole, preferences.limits, numbering)
}

// Returns the sheet as it is after this change, or fails with a Refusal.
pub fn Sheet.after(self, change: Change) -> Sheet {
  // A sealed bag keeps its number and its contents, and stays sealed, unless it's reopened.
  claim if succeeds {
    every bag in @record.sealed {
      (result.record.sealed.has(bag) and result.bags.has(bag))
        or (change is :reopen(number)
          and (bag.number == number
            or (bag.contents is :duplicate(original, _) and original == number)))
    }
  }

  // Until a shipment is canceled, nothing changes it, its bags or what they hold.
  claim if succeeds {
    every shipment in @record.shipments {
      change == :cancel(shipment.number)
        or (result.record.shipments.has(shipment) and every bag in @bags {
          if shipment.carries(bag.number) { result.record.sealed.has(bag) and result.bags.has(bag) }
        })
    }
  }

  // The change that was asked for is made, and nothing else is.
  claim if succeeds {
    changes.is_log_as_asked(@record.log, change, result.record.log)
  }

  claim if changes.would_log_twice(@record.log, change) { fails }
  claim if succeeds {
    changes.are_preferences_as_asked(@record, change, result.record)
  }

  claim if succeeds {
    every bag: Bag {
      result.record.sealed.has(bag) == changes.should_be_sealed(bag, @record, @bags, change)
    }
  }

  claim if succeeds {
    changes.are_shipments_as_asked(@record, @bags, change, result.record.shipments)
  }

  claim if succeeds and not @record.sealed.is_empty() {
    result.record.numbering == @record.numbering
  }

  // A change to the log leaves the rest of the record exactly as it was.
  claim if succeeds and change is :put_entry(_, _, _) | :remove_entry(_, _) {
    result.record == Record { ..@record, log: result.record.log }
  }

  // A change is refused only for a reason that's true.
  claim if fails refusal { changes.is_fair(refusal, @record, @bags, change) }

  var record = copy @record
  match change {
    :put_entry(layer, replaced, entry) => {
      edit track = record.log.track(layer)
      if replaced is some(span) { track.remove(span) }
      track.add(entry) catch e { fail Refusal.overlap(layer, e.existing.span) }
    }
    :remove_entry(layer, span) => record.log.track(layer).remove(span)
    :set_preferences(preferences) => record.set_preferences(preferences)
    :seal(first, last) | :seal_and_hold(first, last) => {
      var chosen = @bags_to_seal(first, last)
      if change is :seal_and_hold(_, _) { chosen.retain(bag => not @is_early_check(bag)) }
      record.sealed.append(chosen)
      record.sealed.sort_by_int(bag => bag.number)
      proof bags.sorted_without_repeats_is_ascending(record.sealed)
    }
    :reopen(number) => {
      if @refusal_to_reopen(number) is some(refusal) { fail refusal }
      record.sealed.retain(bag => not is_reopened_with(bag, number))
    }
    :ship(laboratory, date) => {
      going = @bags_to_ship()
      if going.is_empty() { fail Refusal.nothing_ready }
      number = record.shipments.size + 1
      record.shipments.push(Shipment { number, hole: record.hole, laboratory, date, bags: going })
    }
    :cancel(number) => if edit record.shipments.get(number - 1) is some(shipment) {
      shipment.is_canceled = true
    }
  }

  proof sealed_bags_stay_consistent(self, change, record.sealed)
  proof shipments_stay_consistent(self, change, record)
  proof changes.obstacles_were_asked_for(@record.log, change, record.log)
  Sheet.new(record)
}

// The bags that are sealed after a change can't contradict each other, as a file's might.
proof fn sealed_bags_stay_consistent(before: Sheet, change: Change, sealed: [Bag]) {
  require bags.is_ascending(sealed)
  require every bag: Bag {
    sealed.has(bag) == changes.should_be_sealed(bag, before.record, before.bags, change)
  }

  claim every bag in sealed { before.bags.has(bag) }
  claim every bag in sealed { bags.has_original(bag, sealed) }
  claim every depth: Int { times_bagged(sealed, depth) <= 1 }

  bags.some_bags_share_no_core(sealed, before.bags)
  prove every bag in sealed { bags.has_original(bag, sealed) } by {
    if bag.contents is :duplicate(number, span) {
      original = Bag { number, contents: :core(span) }
      prove before.bags.has(original)
    }
  }
}

// Nor can the shipments.
proof fn shipments_stay_consistent(before: Sheet, change: Change, after: Record) {
  require changes.are_shipments_as_asked(before.record, before.bags, change, after.shipments)
  require every bag in after.sealed { before.bags.has(bag) }
  require before.record.sealed.is_empty() or after.numbering == before.record.numbering
  require every bag in before.record.sealed {
    if before.sent.has(bag.number) or change is :ship(_, _) { after.sealed.has(bag) }
  }

  claim shipments.are_consistent(after.shipments, after.sealed, after.numbering)

  numbering = before.record.numbering
  prove every bag in before.bags {
    if shipments.is_sent(bag.number, after.shipments) {
      before.record.sealed.has(bag) and after.sealed.has(bag)
    }
  }

  prove shipments.carry_only(after.shipments, after.sealed)
  prove shipments.carry_whole_blocks(after.shipments, before.bags, numbering)
  shipments.blocks_stay_whole(after.shipments, before.bags, after.sealed, numbering)
}
