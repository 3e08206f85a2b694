# Notes

## Open questions about the spec
- **What if an edit would put a rock boundary or lost core inside a sealed sample?** The bag can't
  change and the sample can't cross, so the edit is refused, and the message names the bag. The
  geologist can reopen that bag on purpose, and then make the edit.
- **Does the dispatch list have bags that aren't sealed?** No. Their numbers can still change, so
  the laboratory could be told of a bag that ends up holding something else.
- **Is a zone sampled where no rock has been logged?** Yes, since every selected centimeter has to
  be. The gap counts as a rock of its own, and its samples are marked "rock not logged".
- **How deep can a hole be?** The spec doesn't say. A depth past 20,000 m, which is deeper than any
  hole ever drilled, is refused as a slip of the finger.

## Rules that must always hold
1. No sample crosses a rock boundary or includes lost core.
2. Every selected centimeter that wasn't lost is sampled once, or reported as too short to sample.
3. A new sample is never shorter or longer than the limits that I set.
4. Editing the log never renumbers a sealed bag or changes what it holds.
5. No two bags have the same number.
6. The laboratory can't tell from the dispatch list which bags are checks.
7. A change that I can see on the screen has been saved.
