// What a bag is, and what can be said of a list of them.
import ./depth { Span }

pub const max_number = 999_999_999_999

pub type Number = Int where 1 <= it <= max_number

// The checks' places depend on this order (see `Numbering.lot`).
pub type Kind = core | duplicate | blank | reference

// A duplicate is a second piece of the sample that's in the bag `original`.
pub type Contents = core(span: Span) | duplicate(original: Number, span: Span) | blank | reference

pub data Bag { number: Number, contents: Contents }

pub fn Bag.kind(self) -> Kind {
  match @contents {
    :core(_) => :core
    :duplicate(_, _) => :duplicate
    :blank => :blank
    :reference => :reference
  }
}

pub fn Bag.description(self) -> Text {
  if @contents is :duplicate(original, _) { "duplicate of {original}" } else { @kind().name }
}

// Returns the core that this bag is the one sample of. A check has none.
pub fn Bag.sample(self) -> Span? {
  if @contents is :core(span) { span } else { none }
}

// Returns where the bag's rock was cut from, if it's from this hole.
pub fn Bag.source(self) -> Span? {
  if @contents is :core(span) | :duplicate(_, span) { span } else { none }
}

pub spec fn is_ascending(bags: [Bag]) -> Bool {
  every j in 0..bags.size {
    every i in 0..j { bags[i].number < bags[j].number }
  }
}

pub spec fn count_numbered(bags: [Bag], number: Int) -> Int {
  bags.count(bag => bag.number == number)
}

// How many bags have this centimeter as part of their sample. A duplicate doesn't count.
pub spec fn times_bagged(bags: [Bag], depth: Int) -> Int {
  bags.count(bag => bag.contents is :core(span) and span.from <= depth < span.to)
}

// Whether this bag, if it's a duplicate, names one of these bags that holds the same core.
pub spec fn has_original(bag: Bag, others: [Bag]) -> Bool {
  :duplicate(original, span) = bag.contents else return true
  any other in others { other.number == original and other.contents == :core(span) }
}

pub fn find_bag(sorted: [Bag], number: Number) -> Bag? {
  proved require is_ascending(sorted)
  claim if result is some(found) { found.number == number and sorted.has(found) }
  claim every bag in sorted {
    if bag.number == number { result == bag }
  }

  bag = try sorted.get(sorted.partition_point(each => each.number < number))
  if bag.number == number { bag } else { none }
}

pub proof fn ascending_has_no_repeats(bags: [Bag]) {
  require is_ascending(bags)
  claim every number: Int { count_numbered(bags, number) <= 1 }

  if bags.size > 0 { ascending_has_no_repeats(bags[..bags.size - 1]) }
}

pub proof fn sorted_without_repeats_is_ascending(bags: [Bag]) {
  require every number: Int { count_numbered(bags, number) <= 1 }
  require every j in 0..bags.size {
    every i in 0..j { bags[i].number <= bags[j].number }
  }

  claim is_ascending(bags)

  if bags.size > 0 {
    earlier = bags[..bags.size - 1]
    sorted_without_repeats_is_ascending(earlier)
    prove count_numbered(earlier, bags[bags.size - 1].number) == 0
  }
}

pub proof fn some_bags_share_no_core(chosen: [Bag], all: [Bag]) {
  require is_ascending(chosen), every bag in chosen { all.has(bag) }
  require every depth: Int { times_bagged(all, depth) <= 1 }
  claim every depth: Int { times_bagged(chosen, depth) <= 1 }

  if chosen.size > 0 { some_bags_share_no_core(chosen[..chosen.size - 1], all) }
}
