// A block is `block_size` numbers in a row, counted from a hole's first. It has its own checks, and
// is shipped whole. There are two questions to ask of one:
// - It's *full* if its bags use all its numbers. Until then, sealing its checks would bunch them.
// - It's *complete* if it has a sample and all three checks. Only then can it be shipped.
//
// So a hole's short last block is complete, though it isn't full.
import ./bags { Bag, Kind, Number, count_numbered, is_ascending }
import ./numbering { Numbering }

pub spec fn block_of(number: Int, numbering: Numbering) -> Int {
  (number - numbering.first) / numbering.block_size
}

pub spec fn share_block(one: Bag, other: Bag, numbering: Numbering) -> Bool {
  block_of(one.number, numbering) == block_of(other.number, numbering)
}

// Whether `block` is all of `bags` that are in one block.
pub spec fn is_block_of(block: [Bag], bags: [Bag], numbering: Numbering) -> Bool {
  (every bag in block { bags.has(bag) }) and every bag in block {
    every other in bags { block.has(other) == share_block(bag, other, numbering) }
  }
}

pub spec fn is_block_start(number: Int, numbering: Numbering) -> Bool {
  number >= numbering.first and (number - numbering.first) % numbering.block_size == 0
}

pub proof fn later_block_starts(start: Int, blocks: Int, numbering: Numbering) {
  require is_block_start(start, numbering), blocks >= 0
  claim is_block_start(start + blocks * numbering.block_size, numbering)
}

pub proof fn block_holds_its_numbers(start: Int, numbering: Numbering) {
  require is_block_start(start, numbering)
  claim every number: Number {
    if number >= numbering.first {
      (block_of(number, numbering) == block_of(start, numbering))
        == (start <= number < start + numbering.block_size)
    }
  }
}

// Divides bags that are in order of number into their blocks.
pub fn divide(sorted: [Bag], numbering: Numbering) -> List<[Bag]> {
  proved require is_ascending(sorted)
  claim every block in result { block.size > 0 and is_block_of(block, sorted, numbering) }
  claim every bag in sorted {
    any block in result { block.has(bag) }
  }

  proof runs_are_blocks(sorted, numbering)
  sorted.chunks_by(bag => (bag.number - numbering.first) / numbering.block_size)
}

proof fn runs_are_blocks(sorted: [Bag], numbering: Numbering) {
  require is_ascending(sorted)
  claim every run in sorted.chunks_by(bag => block_of(bag.number, numbering)) {
    is_block_of(run, sorted, numbering)
  }

  runs = sorted.chunks_by(bag => block_of(bag.number, numbering))
  if sorted.size > 0 {
    size = runs[0].size
    rest = sorted[size..]
    runs_are_blocks(rest, numbering)
    prove runs[0] == sorted[..size]
    prove runs[1..] == rest.chunks_by(bag => block_of(bag.number, numbering))
    prove every i in 0..size { share_block(sorted[0], sorted[i], numbering) }
    prove every i in size..sorted.size { not share_block(sorted[0], sorted[i], numbering) }
    prove is_block_of(runs[0], sorted, numbering)
    prove every run in runs[1..] { is_block_of(run, sorted, numbering) }
  }
}

// Whether these bags use all the numbers of this one's block.
pub spec fn is_every_number_used(bag: Bag, bags: [Bag], numbering: Numbering) -> Bool {
  start = numbering.first + block_of(bag.number, numbering) * numbering.block_size
  uses_all(start, start + numbering.block_size, bags)
}

spec fn uses_all(start: Int, end: Int, bags: [Bag]) -> Bool {
  every number in start..end { count_numbered(bags, number) > 0 }
}

pub fn is_in_full_block(bag: Bag, sorted: [Bag], numbering: Numbering) -> Bool {
  proved require is_ascending(sorted)
  claim result == is_every_number_used(bag, sorted, numbering)

  size = numbering.block_size
  start = numbering.first + (bag.number - numbering.first) / size * size
  at = sorted.partition_point(each => each.number < start)
  proof last_number_decides_run(sorted, at, start, size)
  sorted.get(at + size - 1)?.number == start + size - 1
}

// `at` is the position of the first bag from `start` up.
proof fn last_number_decides_run(sorted: [Bag], at: Size, start: Int, size: Int) {
  require is_ascending(sorted), size >= 1, at <= sorted.size
  require every i in 0..sorted.size { (i < at) == (sorted[i].number < start) }
  claim if at + size <= sorted.size { sorted[at + size - 1].number >= start + size - 1 }
  claim uses_all(start, start + size, sorted)
    == (at + size <= sorted.size and sorted[at + size - 1].number == start + size - 1)

  if size > 1 { last_number_decides_run(sorted, at, start, size - 1) }
}

// Whether these bags have a sample, a duplicate, a blank and a reference in this one's block.
pub spec fn is_in_complete_block(bag: Bag, bags: [Bag], numbering: Numbering) -> Bool {
  (any other in bags {
    share_block(bag, other, numbering) and other.contents is :core(_)
  })
    and (any other in bags {
      share_block(bag, other, numbering) and other.contents is :duplicate(_, _)
    })
    and (any other in bags {
      share_block(bag, other, numbering) and other.contents is :blank
    })
    and any other in bags {
      share_block(bag, other, numbering) and other.contents is :reference
    }
}

pub spec fn has_every_kind(block: [Bag]) -> Bool {
  (any bag in block { bag.contents is :core(_) })
    and (any bag in block { bag.contents is :duplicate(_, _) })
    and (any bag in block { bag.contents is :blank })
    and any bag in block { bag.contents is :reference }
}

// Whether a block has a sample and all three checks.
pub fn is_complete(block: [Bag]) -> Bool {
  claim result == has_every_kind(block)

  Kind.all.all(kind => block.any(bag => bag.kind() == kind))
}
