// How one unbroken stretch of core is divided into samples.
import ./depth { Length, Span }

// The limits on a sample's length.
pub data Limits { shortest: Length = 30, preferred: Length = 100, longest: Length = 150 }
  where shortest <= preferred <= longest

// Returns the most of a stretch that can be cut into samples. What's left is too short for one.
pub fn usable_length(length: Length, limits: Limits) -> Int {
  min(length, length / limits.shortest * limits.longest)
}

// How far `count` even samples are from the preferred length, as a sum of squares.
fn misfit(length: Length, count: Length, preferred: Length) -> Int {
  miss = length / count - preferred
  longer_count = length % count
  longer_count * (miss + 1) * (miss + 1) + (count - longer_count) * miss * miss
}

// Returns the number of samples that fits best, or the smaller number if two fit equally well.
//
// The misfit is a sum over the samples, so any run of them is also the best way to cut its own part
// of the stretch. That's why sealing one sample doesn't move the cuts around it.
fn sample_count(length: Length, limits: Limits) -> Length {
  fewest = length.ceil_div(limits.longest)
  most = length / limits.shortest
  fewer = max(length / limits.preferred, fewest)
  if fewer >= most { return fewer }
  is_more_better =
    misfit(length, fewer + 1, limits.preferred) < misfit(length, fewer, limits.preferred)
  if is_more_better { fewer + 1 } else { fewer }
}

// Cuts samples from the top of the stretch down, as even as whole centimeters allow, with the
// longer ones first. They reach the bottom unless the limits rule that out.
pub fn divide(stretch: Span, limits: Limits) -> List<Span> {
  usable = usable_length(stretch.length(), limits)
  if usable == 0 { return [] }

  end = stretch.from + usable
  var samples = List<Span>(), from = stretch.from, samples_left = sample_count(usable, limits)
  while samples_left > 0 {
    to = from + (end - from).ceil_div(samples_left)
    samples.push(Span { from, to })
    from = to
    samples_left -= 1
  }

  samples
}
