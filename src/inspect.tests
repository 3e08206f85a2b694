// Plain ways for tests to look at a sheet's bags and its log, which share no logic with the code.
import ./bags { Bag, Kind, Number }
import ./log { Track }
import ./numbering { Numbering }
import ./sheet { Record, Sheet }

// Returns the position of the entry that has this centimeter.
pub fn position_at(track: Track, depth: Int) -> Int? {
  track.entries.find_where(entry => entry.span.from <= depth and depth < entry.span.to)
}

// Returns the number of the shipment that has this bag and isn't canceled, by a plain search.
pub fn shipment_with(record: Record, bag: Number) -> Int? {
  record.shipments.first_where(each => not each.is_canceled and each.bags.has(bag))?.number
}

// Returns the bags of this one's block.
pub fn block_with(current: Sheet, bag: Bag) -> List<Bag> {
  Numbering { first, block_size, .. } = current.record.numbering
  start = bag.number - (bag.number - first) % block_size
  current.bags.filter(other => start <= other.number < start + block_size)
}

pub fn is_check_in_short_block(current: Sheet, bag: Bag) -> Bool {
  bag.kind() is not :core and block_with(current, bag).size < current.record.numbering.block_size
}

// Divides the bags wherever a number is unused.
pub fn runs_of(bags: [Bag]) -> List<List<Bag>> {
  var runs = List<List<Bag>>()
  for at, bag in bags {
    if at == 0 or bag.number != bags[at - 1].number + 1 { runs.push([]) }
    runs[runs.size - 1].push(bag)
  }

  runs
}

// Whether an open bag is in a run that has none of this block's samples.
pub fn has_lone_checks(block: [Bag], sealed: [Bag]) -> Bool {
  runs_of(block)
    .any(run => run.all(bag => bag.kind() is not :core) and run.any(bag => not sealed.has(bag)))
}

// For each of 100 seeds, `sealed_hole` has to seal two full blocks of 20 bags. About half of those
// 600 checks should be in the second half of a block.
pub fn expect_scattered_checks<E>(sealed_hole: fn(u32) -> Sheet fails E) {
  var late_checks = 0
  for seed in 0..100 {
    sealed = sealed_hole(u32(seed)).record.sealed
    expect sealed.map(bag => Int(bag.number)) == List.filled_by(40, at => 1001 + at)
    for block in sealed.chunks(20) {
      expect Kind.all.map(kind => block.count(bag => bag.kind() == kind)) == [17, 1, 1, 1]
      late_checks += block[10..].count(bag => bag.kind() is not :core)
    }
  }

  expect 240 <= late_checks <= 360
}
