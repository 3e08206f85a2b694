# Notes

## Open questions about the spec
None.

## Rules that must always hold
1. No sample crosses a rock boundary or includes lost core.
2. Every selected centimeter that wasn't lost is sampled once, or reported as too short to sample.
   It's reported only if no way of cutting its stretch would leave less.
3. A new sample is never shorter or longer than the limits that I set.
4. Editing the log never renumbers a sealed bag or changes what it holds.
5. No two bags have the same number.
6. The laboratory can't tell from the dispatch list or a shipment's list which bags are checks. They
   depend only on the bags' numbers and the shipments' details, and never on what the bags hold.
   README.md says what it could still guess.
7. No open check is cut off from all the samples of its block by unused numbers.
8. If I hold checks until their block is full, they can fall anywhere in it, however short my zones
   are.
9. Sealing a bag changes no other bag, so a cutting list that's been printed stays right.
10. A bag is in at most one shipment that isn't canceled. Until a shipment is canceled, nothing
    changes its bags, what they hold, or its list.
11. Every sample travels with its block's blank, duplicate and reference, and no check travels
    without a sample of its block.
12. A change does what I asked and nothing else, or is refused for a reason that's true.
13. Once a change is taken back, the log is exactly as it was before that change, notes and all. If
    I take it straight back, `w` writes the same lists as it would have before.
14. A change that I can see on the screen has been saved.
15. A window doesn't write over a sheet that was put in the folder while it was open.
16. A hole that has never written a list never replaces a list that has rows.

## Other rules
### The log and the cuts
- Entries of one kind can touch but not overlap. Entries of different kinds can overlap.
- A depth that's finer than a centimeter, or past 20,000 m, is refused, and not rounded.
- There's a cut even where two rocks with the same name meet. Touching zones don't share a sample,
  even if each is too short by itself, since the geologist drew that line on purpose.
- A zone is sampled where no rock is logged. The gap counts as a rock of its own, and its samples
  are marked "rock not logged".
- A stretch between two cuts is divided evenly, with the longer samples first. It gets the number of
  samples with the least squared distance from the preferred length, and the fewer in a tie.
- If the limits can't use a whole stretch, its samples have the longest length, and the sliver is at
  its bottom.

### Bags
- Blocks are counted from the first bag number. That and the block size are each at most
  999,999,999, and a block has at least 4 bags.
- Open samples take their numbers in order of depth, including any that a reopened bag has freed. So
  after an edit, the numbers may be out of order of depth around sealed bags, or have gaps.
- A duplicate repeats the nearest sample before it in its block, or else the first one after it.
- `h` seals the original of a held duplicate, even if that's below the selected bag. A held check is
  an ordinary open one, and nothing records that it was held.

### Shipments
- If no block is ready, `x` says so, and names the lowest open bag, if any.
- An empty Laboratory means the last shipment's, even if that was canceled, and is refused for the
  first. The Date is any real day, past or future, written as 2027-01-07. Empty means the day on
  which the form is saved, by the local clock, and is refused if the time zone isn't known.
- A refusal to spoil or reopen a sent bag names its shipment.
- Canceling a shipment frees its blocks' unused numbers, so open bags may be renumbered. That can't
  be undone, and its number is never used again.

### The lists
- A shipment's list has a row for each bag in order of number. A canceled shipment's has only its
  headings.
- The cutting list's last column has a sent bag's shipment number, and is otherwise empty.
- A row of the cutting list has the note of the zone at its top, or none if that isn't in a zone.
- A name that looks like a date or a number, such as 24-01 or 007, gets no apostrophe. A tab or a
  line break in a cell counts as a semicolon, in README.md's rule on which text does get one.
- The screen says when the lists are out of date, even if the log has been emptied since. A hole
  opens that way if it was saved before there were shipments, since its cutting list lacks a column,
  or with open checks cut off from their samples, since those move.

### The folder
- A new hole is named after its folder, and a hole can be open in only one window on a machine.
- If a change can't be saved, the screen says why. If the disk fails so late that the change is in
  the file, and the old sheet can't be put back, it warns of that too.
- If sheet.json is no longer the sheet on the screen, changes and `w` are refused. If it's gone, the
  next change or `w` saves it. If `w` can't, it writes no list, and says why.
- A saved sheet is refused unless each of its shipments, even a canceled one, has some bags, in
  order.
- A sheet.json with a field or a kind of bag that this version doesn't know is refused as one that a
  newer version may have saved, with no advice to move it. It's called damaged if it's cut short, or
  has a wrong value before that name.
- A list counts as an earlier hole's (rule 16) if it can't be read, or has any row but its headings.
  That includes a shipment's list of any number. Blank lines, quotes, line endings and a cutting
  list's lack of the Shipment heading make no difference. Beside such a list, a folder with no
  sheet.json is refused, with exit code 1 and no file changed. If one arrives after a new hole is
  opened, `w` is refused, and so is a change if there's no sheet.json.
- That a hole has written a list is saved just after its first cutting list, and before any other
  list. If the program is killed between the two, or that save fails and I quit without another `w`,
  the hole's own cutting list has to be moved away.

### The screen
- The picture has every sample, even a sealed one outside the zones. A depth or a length that
  doesn't fit there is left out.
- If the tabs' counts leave no room for the state of the lists, it goes on the next line.
