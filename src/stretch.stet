// How one unbroken stretch of core is divided into samples.
import ./depth { Depth, Length, Span }

// The limits on a sample's length.
pub data Limits { shortest: Length = 30, preferred: Length = 100, longest: Length = 150 }
  where shortest <= preferred <= longest

// Whether no number of samples that would fit in this length could take more of it than `used`.
pub spec fn is_most_usable(used: Int, length: Int, limits: Limits) -> Bool {
  every count: Int {
    if count * limits.shortest <= length { count * limits.longest <= used }
  }
}

// Returns the most of a stretch that can be cut into samples. What's left is too short for one.
pub fn usable_length(length: Length, limits: Limits) -> Int {
  claim 0 <= result <= length and length - result < limits.shortest
  claim result <= result / limits.shortest * limits.longest
  claim result == length or is_most_usable(result, length, limits)

  min(length, length / limits.shortest * limits.longest)
}

// How far `count` even samples are from the preferred length, as a sum of squares.
fn misfit(length: Length, count: Length, preferred: Length) -> Int {
  miss = length / count - preferred
  longer_count = length % count
  longer_count * (miss + 1) * (miss + 1) + (count - longer_count) * miss * miss
}

// Returns the number of samples that fits best, or the smaller number if two fit equally well.
//
// The misfit is a sum over the samples, so any run of them is also the best way to cut its own part
// of the stretch. That's why sealing one sample doesn't move the cuts around it.
fn sample_count(length: Length, limits: Limits) -> Length {
  require length <= length / limits.shortest * limits.longest
  claim result * limits.shortest <= length <= result * limits.longest

  fewest = length.ceil_div(limits.longest)
  most = length / limits.shortest
  fewer = max(length / limits.preferred, fewest)
  if fewer >= most { return fewer }
  is_more_better =
    misfit(length, fewer + 1, limits.preferred) < misfit(length, fewer, limits.preferred)
  if is_more_better { fewer + 1 } else { fewer }
}

// The depth that the samples of this stretch reach.
pub fn end_of(samples: [Span], stretch: Span) -> Depth { samples.last()?.to else stretch.from }

// Cuts samples from the top of the stretch down, as even as whole centimeters allow, with the
// longer ones first. They reach the bottom unless the limits rule that out.
pub fn divide(stretch: Span, limits: Limits) -> List<Span> {
  claim every sample in result { limits.shortest <= sample.to - sample.from <= limits.longest }
  claim every sample in result { stretch.from <= sample.from and sample.to <= stretch.to }
  claim every j in 0..result.size {
    every i in 0..j { result[i].to <= result[j].from }
  }

  claim every depth in stretch.from..end_of(result, stretch) {
    any sample in result { sample.from <= depth < sample.to }
  }

  claim every sample in result { sample.to <= end_of(result, stretch) }
  claim stretch.to - end_of(result, stretch) < limits.shortest
  claim end_of(result, stretch) == stretch.to
    or is_most_usable(end_of(result, stretch) - stretch.from, stretch.to - stretch.from, limits)

  usable = usable_length(stretch.length(), limits)
  if usable == 0 { return [] }

  end = stretch.from + usable
  var samples = List<Span>(), from = stretch.from
  var samples_left: Int = sample_count(usable, limits)
  while samples_left > 0 {
    invariant samples_left >= 0 and from == end_of(samples, stretch) and stretch.from <= from <= end
    invariant samples_left * limits.shortest <= end - from <= samples_left * limits.longest

    to = from + (end - from).ceil_div(samples_left)
    samples.push(Span { from, to })
    from = to
    samples_left -= 1
  }

  samples
}
