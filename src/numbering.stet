// Gives each sample a numbered bag, and slips the quality checks in among them.
import random
import ./bags {
  Bag, Contents, Kind, Number, count_numbered, find_bag, has_original, is_ascending, times_bagged,
}
import ./blocks {
  block_holds_its_numbers, block_of, is_block_start, later_block_starts, share_block,
}
import ./depth { Span }
import ./shipments { Sent }

pub const max_typed_number = 999_999_999

// A block needs room for the three checks and a sample.
pub const min_block_size = 4

pub type FirstNumber = Int where 1 <= it <= max_typed_number
pub type BlockSize = Int where min_block_size <= it <= max_typed_number

// The numbers are taken in blocks, and each block has one check of each kind. `seed` decides where
// they go, and never leaves the geologist's own file.
pub data Numbering { first: FirstNumber = 1001, block_size: BlockSize = 20, seed: u32 }

const check_kinds: [Kind; 3] = [:duplicate, :blank, :reference]

// A check goes to the number that draws the lowest lot. Taking the other numbers away doesn't
// change which that is, so sealing a bag doesn't move the checks around it.
//
// Don't change how lots are drawn, or the order of `Kind` or `check_kinds`. Open checks aren't
// saved, so a saved hole's would move, and its printed cutting list would be wrong.
fn Numbering.lot(self, number: Number, kind: Kind) -> Int {
  // There are 4 kinds, so each number and kind has an index of its own. The large prime spreads
  // those out, so that two holes with nearby seeds don't draw the same lots a few bags apart.
  var rng = random.new((number * 4 + Int(kind)) * 4_194_301 + @seed)
  rng.below(1 << 62)
}

pub spec fn times_cut(samples: [Span], depth: Int) -> Int {
  samples.count(span => span.from <= depth < span.to)
}

// Whether any rock in this bag is one of these samples, or the sample of one of these other bags.
pub spec fn is_drawn_from(bag: Bag, samples: [Span], others: [Bag]) -> Bool {
  match bag.contents {
    :core(span) => samples.has(span)
    :duplicate(_, span) => samples.has(span)
      or any other in others { other.contents is :core(same) and same == span }
    :blank | :reference => true
  }
}

// Whether these bags have both numbers, and every one between them.
spec fn are_in_one_run(one: Int, other: Int, bags: [Bag]) -> Bool {
  every number in min(one, other)..=max(one, other) { count_numbered(bags, number) > 0 }
}

// Whether these bags have a sample in this one's block, with no unused number between the two.
pub spec fn is_in_run_with_sample(bag: Bag, bags: [Bag], numbering: Numbering) -> Bool {
  any sample in bags {
    sample.contents is :core(_)
      and block_of(sample.number, numbering) == block_of(bag.number, numbering)
      and are_in_one_run(sample.number, bag.number, bags)
  }
}

proof fn run_has_sample(start: Int, anchor: Int, block: [Bag], numbering: Numbering) {
  require is_block_start(start, numbering)
  require every bag in block { start <= bag.number < start + numbering.block_size }
  require any sample in block {
    sample.contents is :core(_) and are_in_one_run(anchor, sample.number, block)
  }

  claim every bag in block {
    if are_in_one_run(anchor, bag.number, block) { is_in_run_with_sample(bag, block, numbering) }
  }
}

proof fn more_bags_break_no_run(fewer: [Bag], more: [Bag], numbering: Numbering) {
  require every bag in fewer { more.has(bag) }
  claim every bag: Bag {
    if is_in_run_with_sample(bag, fewer, numbering) { is_in_run_with_sample(bag, more, numbering) }
  }
}

// Whether every number from `low` to `high` is one of these, or else is sealed.
spec fn skips_none(low: Int, high: Int, numbers: [Number], sealed: [Bag]) -> Bool {
  every number in low..=high {
    numbers.count(each => each == number) + count_numbered(sealed, number) > 0
  }
}

// Returns up to `count` numbers from the bottom of `start..end`, passing over the sealed ones.
fn lowest_free(start: Int, end: Int, sealed: [Bag], count: Size) -> List<Number> {
  proved require is_ascending(sealed)
  claim every free in result {
    start <= free < end and every bag in sealed { bag.number != free }
  }

  claim every free: Int { result.count(each => each == free) <= 1 }
  claim every free in result { skips_none(start, free, result, sealed) }
  claim result.size == count or skips_none(start, end - 1, result, sealed)

  var numbers = List<Number>(), passed = sealed.partition_point(bag => bag.number < start)
  for number in start..end {
    invariant every i in 0..sealed.size { (i < passed) == (sealed[i].number < number) }
    invariant every free in numbers {
      start <= free < number and every bag in sealed { bag.number != free }
    }

    invariant skips_none(start, number - 1, numbers, sealed)

    if numbers.size == count { break }
    if sealed.get(passed)?.number == number { passed += 1 } else { numbers.push(number) }
  }

  numbers
}

// The same, from the top.
fn highest_free(start: Int, end: Int, sealed: [Bag], count: Size) -> List<Number> {
  proved require is_ascending(sealed)
  claim every free in result {
    start <= free < end and every bag in sealed { bag.number != free }
  }

  claim every free: Int { result.count(each => each == free) <= 1 }
  claim every free in result { skips_none(free, end - 1, result, sealed) }

  var numbers = List<Number>()
  for number in reverse start..end {
    invariant skips_none(number, end - 1, numbers, sealed)
    invariant every free in numbers {
      number <= free < end and every bag in sealed { bag.number != free }
    }

    if numbers.size == count { break }
    if find_bag(sealed, number) is none { numbers.push(number) }
  }

  numbers
}

spec fn reaches(anchor: Int, number: Int, numbers: [Number], sealed: [Bag]) -> Bool {
  skips_none(min(anchor, number), max(anchor, number), numbers, sealed)
}

// Returns up to `count` free numbers of the block: those just below `anchor`, and then the rest.
fn free_numbers(start: Int, anchor: Int, end: Int, sealed: [Bag], count: Size) -> List<Number> {
  proved require is_ascending(sealed)
  proved require anchor == start or (start <= anchor < end and count_numbered(sealed, anchor) > 0)
  claim every free in result {
    start <= free < end and every bag in sealed { bag.number != free }
  }

  claim every free: Int { result.count(each => each == free) <= 1 }
  claim every free in result { reaches(anchor, free, result, sealed) }
  claim if anchor == start and result.size != count { skips_none(start, end - 1, result, sealed) }

  below = highest_free(start, anchor, sealed, count)
  below + lowest_free(anchor, end, sealed, count - below.size)
}

proof fn filling_joins(anchor: Int, free: [Number], sealed: [Bag], added: [Bag]) {
  require every number: Int {
    count_numbered(added, number) == free.count(each => each == number)
  }

  claim every number: Int {
    if reaches(anchor, number, free, sealed) { are_in_one_run(anchor, number, sealed + added) }
  }
}

// Duplicates the nearest sample before this number, or else the first one after it.
fn duplicate_at(number: Number, block: [Bag]) -> Contents? {
  claim if result is none {
    every bag in block { bag.contents is not :core(_) }
  }

  claim if result is some(contents) {
    contents is :duplicate(original, span)
      and any bag in block { bag.number == original and bag.contents == :core(span) }
  }

  samples = block.filter(bag => bag.sample() is not none)
  original = try samples.min_by(bag => (bag.number > number, (bag.number - number).abs()))
  :duplicate(original.number, try original.sample())
}

// Takes a number out of `numbers` for each kind of check, as far as they go.
fn place_checks(
  edit numbers: List<Number>,
  kinds: [Kind],
  numbering: Numbering,
) -> List<(Number, Kind)> {
  claim every number: Int {
    numbers.count(each => each == number) + result.count(check => check.0 == number)
      == (old numbers).count(each => each == number)
  }

  var checks = List<(Number, Kind)>()
  for kind in kinds {
    at = numbers.find_min_by(number => numbering.lot(number, kind)) else break
    checks.push((numbers.remove(at), kind))
  }

  checks
}

fn sample_bags(numbers: [Number], samples: [Span]) -> List<Bag> {
  require numbers.size == samples.size
  claim every number: Int {
    count_numbered(result, number) == numbers.count(each => each == number)
  }

  claim every depth: Int { times_bagged(result, depth) == times_cut(samples, depth) }
  claim every bag in result { bag.contents is :core(span) and samples.has(span) }

  var bags = List<Bag>()
  for at, number in numbers { bags.push(Bag { number, contents: :core(samples[at]) }) }

  bags
}

// `block` has the block's other bags.
fn check_bags(checks: [(Number, Kind)], block: [Bag]) -> List<Bag> {
  proved require any bag in block { bag.contents is :core(_) }
  claim every number: Int {
    count_numbered(result, number) == checks.count(check => check.0 == number)
  }

  claim every bag in result {
    bag.contents is not :core(_) and is_drawn_from(bag, [], block) and has_original(bag, block)
  }

  var bags = List<Bag>()
  for (number, kind) in checks {
    contents: Contents = match kind {
      :duplicate => duplicate_at(number, block) else panic("the block has a sample")
      :blank => :blank
      :reference => :reference
      :core => panic("a sample isn't a check")
    }

    bags.push(Bag { number, contents })
  }

  bags
}

// Fills the block that begins at `start` with the checks that it lacks and the first of `waiting`.
// `sealed` has its sealed bags. Returns the new bags, and how many samples they took.
fn fill_block(
  start: Int,
  sealed: [Bag],
  waiting: [Span],
  numbering: Numbering,
) -> (List<Bag>, Size) {
  proved require is_ascending(sealed), is_block_start(start, numbering)
  proved require every bag in sealed { start <= bag.number < start + numbering.block_size }
  claim result.1 <= waiting.size
  claim every depth: Int {
    times_bagged(result.0, depth) == times_cut(waiting[..result.1], depth)
  }

  claim every bag in result.0 { is_drawn_from(bag, waiting, sealed) }
  claim every bag in result.0 { has_original(bag, sealed) or has_original(bag, result.0) }
  claim every number: Int { count_numbered(result.0, number) <= 1 }
  claim every bag in result.0 {
    start <= bag.number < start + numbering.block_size
      and every other in sealed { other.number != bag.number }
  }

  claim every bag in result.0 { is_in_run_with_sample(bag, sealed + result.0, numbering) }

  // New samples fill the block from its start, with the checks among them. If there are none, the
  // checks gather just below the first sealed sample, and go past it once there's no room there.
  first_sealed_sample = sealed.first_where(bag => bag.kind() is :core)?.number
  anchor: Int = if waiting.is_empty() { first_sealed_sample else return ([], 0) } else { start }
  lacking = check_kinds.filter(kind => not sealed.any(bag => bag.kind() == kind))

  // Only a file that was edited by hand has a block that reaches past the highest number.
  end = min(start + numbering.block_size, bags.max_number + 1)
  var numbers = free_numbers(start, anchor, end, sealed, waiting.size + lacking.size)
  spec free = numbers
  checks = place_checks(edit numbers, lacking, numbering)

  // Only a file that was edited by hand can crowd every sample out of a block.
  if numbers.is_empty() and first_sealed_sample is none { return ([], 0) }

  filled = sample_bags(numbers, waiting[..numbers.size])
  added = filled + check_bags(checks, sealed + filled)

  // Every new bag has one of the free numbers. Without these steps, the search is very slow.
  prove every number: Int {
    count_numbered(added, number) == free.count(each => each == number)
  }

  prove every bag in added { free.has(bag.number) } by {
    prove count_numbered(added, bag.number) >= 1
  }

  // The anchor's run has every new bag, and a sample.
  spec block = sealed + added
  proof filling_joins(anchor, free, sealed, added)
  prove every bag in added { are_in_one_run(anchor, bag.number, block) }
  prove any sample in block {
    sample.contents is :core(_) and are_in_one_run(anchor, sample.number, block)
  } by {
    if not numbers.is_empty() { prove added[0].contents is :core(_) and block.has(added[0]) }
  }

  proof run_has_sample(start, anchor, block, numbering)
  (added, numbers.size)
}

// Whether this bag is in no block that has a sent one.
pub spec fn avoids_sent(bag: Bag, sealed: [Bag], sent: Sent, numbering: Numbering) -> Bool {
  every other in sealed {
    not (sent.has(other.number) and share_block(bag, other, numbering))
  }
}

// Returns every bag in order of number: the sealed ones as they are, and new ones for `samples` and
// the checks. A block with a bag that's `sent` is closed, and gets no new one.
pub fn number_bags(samples: [Span], sealed: [Bag], numbering: Numbering, sent: Sent) -> List<Bag> {
  proved require is_ascending(sealed), every bag in sealed { bag.number >= numbering.first }
  claim is_ascending(result) and every bag in sealed { result.has(bag) }
  claim every bag in result { sealed.has(bag) or is_drawn_from(bag, samples, sealed) }
  claim every bag in result { sealed.has(bag) or has_original(bag, result) }
  claim every bag in result {
    sealed.has(bag) or is_in_run_with_sample(bag, result, numbering)
  }

  claim every bag in result { sealed.has(bag) or avoids_sent(bag, sealed, sent, numbering) }
  claim every bag in result { bag.number >= numbering.first }
  claim every number: Int { count_numbered(result, number) <= 1 }
  claim every depth: Int {
    times_bagged(result, depth) == times_bagged(sealed, depth) + times_cut(samples, depth)
  }

  var added = List<Bag>(), start: Int = numbering.first, samples_done = 0, sealed_done = 0
  while samples_done < samples.size or sealed_done < sealed.size {
    invariant 0 <= samples_done <= samples.size and 0 <= sealed_done <= sealed.size
    invariant every i in 0..sealed.size { (i < sealed_done) == (sealed[i].number < start) }
    invariant every bag in added { is_drawn_from(bag, samples, sealed) }
    invariant every bag in added { has_original(bag, sealed) or has_original(bag, added) }
    invariant every bag in added { is_in_run_with_sample(bag, sealed + added, numbering) }
    invariant every bag in added { avoids_sent(bag, sealed, sent, numbering) }
    invariant is_block_start(start, numbering)
    invariant every bag in added { bag.number >= numbering.first }
    invariant every bag in added {
      bag.number < start and every other in sealed { other.number != bag.number }
    }

    invariant every number: Int { count_numbered(added, number) <= 1 }
    invariant every depth: Int {
      times_bagged(added, depth) == times_cut(samples[..samples_done], depth)
    }

    if samples_done == samples.size {
      // Skip the blocks that have nothing in them.
      empty_blocks = (sealed[sealed_done].number - start) / numbering.block_size
      proof later_block_starts(start, empty_blocks, numbering)
      start += empty_blocks * numbering.block_size
    }

    end = start + numbering.block_size
    sealed_end = sealed.partition_point(bag => bag.number < end)
    block = sealed[sealed_done..sealed_end]
    proof later_block_starts(start, 1, numbering)
    if block.any(bag => sent.has(bag.number)) {
      (start, sealed_done) = (end, sealed_end)
      continue
    }

    (new_bags, taken) = fill_block(start, block, samples[samples_done..], numbering)
    proof more_bags_break_no_run(sealed + added, sealed + (added + new_bags), numbering)
    proof more_bags_break_no_run(block + new_bags, sealed + (added + new_bags), numbering)
    proof block_holds_its_numbers(start, numbering)
    prove every bag in new_bags { avoids_sent(bag, sealed, sent, numbering) }
    added.append(new_bags)
    (start, samples_done, sealed_done) = (end, samples_done + taken, sealed_end)
  }

  proof bags.ascending_has_no_repeats(sealed)
  spec unsorted = sealed + added
  added.extend(sealed)
  added.sort_by_int(bag => bag.number)
  proof bags.sorted_without_repeats_is_ascending(added)
  proof more_bags_break_no_run(unsorted, added, numbering)
  added
}
