// Gives each sample a numbered bag, and slips the quality checks in among them.
import random
import ./depth { Span }

pub const max_typed_number = 999_999_999

// A block needs room for the three checks and a sample.
pub const min_block_size = 4

pub type Number = Int where 1 <= it <= 999_999_999_999
pub type FirstNumber = Int where 1 <= it <= max_typed_number

pub type BlockSize = Int where min_block_size <= it <= max_typed_number

// The numbers are taken in blocks, and each block has one check of each kind. `seed` decides where
// they go, and never leaves the geologist's own file.
pub data Numbering { first: FirstNumber = 1001, block_size: BlockSize = 20, seed: u32 }

pub type Kind = core | duplicate | blank | reference

const check_kinds: [Kind; 3] = [:duplicate, :blank, :reference]

// A duplicate is a second piece of the sample that's in the bag `original`.
pub type Contents = core(span: Span) | duplicate(original: Number, span: Span) | blank | reference

pub data Bag { number: Number, contents: Contents }

pub fn Bag.kind(self) -> Kind {
  match @contents {
    :core(_) => :core
    :duplicate(_, _) => :duplicate
    :blank => :blank
    :reference => :reference
  }
}

pub fn Bag.description(self) -> Text {
  if @contents is :duplicate(original, _) { "duplicate of {original}" } else { @kind().name }
}

// Returns the core that this bag is the one sample of. A check has none.
pub fn Bag.sample(self) -> Span? {
  if @contents is :core(span) { span } else { none }
}

// Returns where the bag's rock was cut from, if it's from this hole.
pub fn Bag.source(self) -> Span? {
  if @contents is :core(span) | :duplicate(_, span) { span } else { none }
}

// A check goes to the number that draws the lowest lot. Taking the other numbers away doesn't
// change which that is, so sealing a bag doesn't move the checks around it.
fn Numbering.lot(self, number: Number, kind: Kind) -> Int {
  var rng = random.new((number * 4 + Int(kind)) * 4_194_301 + @seed)
  rng.below(1 << 62)
}

// Returns up to `count` numbers of the block, passing over the sealed ones.
fn free_numbers(start: Int, end: Int, sealed: [Bag], count: Size) -> List<Number> {
  var numbers = List<Number>(), passed = 0
  for number in start..end {
    if numbers.size == count { break }
    if sealed.get(passed)?.number == number { passed += 1 } else { numbers.push(number) }
  }

  numbers
}

// Duplicates the nearest sample before this number, or else the first one after it.
fn duplicate_at(number: Number, block: [Bag]) -> Contents? {
  samples = block.filter(bag => bag.sample() is not none)
  original = try samples.min_by(bag => (bag.number > number, (bag.number - number).abs()))
  :duplicate(original.number, try original.sample())
}

// Fills the block that begins at `start` with the checks that it lacks and the first of `waiting`.
// `sealed` has its sealed bags. Returns the new bags, and how many samples they took.
fn fill_block(
  start: Int,
  sealed: [Bag],
  waiting: [Span],
  numbering: Numbering,
) -> (List<Bag>, Size) {
  if waiting.is_empty() and sealed.all(bag => bag.sample() is none) { return ([], 0) }

  lacking = check_kinds.filter(kind => not sealed.any(bag => bag.kind() == kind))
  end = start + numbering.block_size
  var numbers = free_numbers(start, end, sealed, waiting.size + lacking.size)
  var checks = List<(Number, Kind)>()
  for kind in lacking {
    at = numbers.find_min_by(number => numbering.lot(number, kind)) else break
    checks.push((numbers.remove(at), kind))
  }

  var bags = List<Bag>()
  for at, number in numbers { bags.push(Bag { number, contents: :core(waiting[at]) }) }
  block = sealed + bags
  for (number, kind) in checks {
    contents: Contents = match kind {
      // Only a file that was edited by hand can crowd every sample out of a block.
      :duplicate => duplicate_at(number, block) else continue
      :blank => :blank
      :reference => :reference
      :core => panic("a sample isn't a check")
    }

    bags.push(Bag { number, contents })
  }

  (bags, numbers.size)
}

// Returns every bag in order of number: the sealed ones as they are, and new ones for `samples` and
// the checks. `sealed` has to be in order of number, with none before the first.
pub fn number_bags(samples: [Span], sealed: [Bag], numbering: Numbering) -> List<Bag> {
  var bags = copy sealed, start: Int = numbering.first, samples_done = 0, sealed_done = 0
  while samples_done < samples.size or sealed_done < sealed.size {
    if samples_done == samples.size {
      // Skip the blocks that have nothing in them.
      start += (sealed[sealed_done].number - start) / numbering.block_size * numbering.block_size
    }

    end = start + numbering.block_size
    sealed_end = sealed_done + sealed[sealed_done..].partition_point(bag => bag.number < end)
    (new_bags, taken) =
      fill_block(start, sealed[sealed_done..sealed_end], samples[samples_done..], numbering)
    bags.append(new_bags)
    (start, samples_done, sealed_done) = (end, samples_done + taken, sealed_end)
  }

  bags.sort_by_int(bag => bag.number)
  bags
}
