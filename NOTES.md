# Notes

## Open questions about the spec
- **Should a block go without checks where its numbers would hint at them?** Today each block with a
  sample gets all three, so a laboratory that knows the program can sometimes guess. A last block of
  four bags has three checks, and once they're sealed, the bags that are added to it later have none.
  And if a zone above sealed samples is deleted, checks take its numbers, so the list may read 1001,
  1002, 1017, 1018, where the first two are checks. Leaving such checks out would test the
  laboratory less.
- **What if an edit would put a rock boundary or lost core inside a sealed sample?** The bag can't
  change and the sample can't cross, so the edit is refused, and the message names the bag. The
  geologist can reopen that bag on purpose, and then make the edit.
- **Does the dispatch list have bags that aren't sealed?** No. Their numbers can still change, so
  the laboratory could be told of a bag that ends up holding something else.
- **Is there one dispatch for each hole?** The list has every sealed bag, even those sent earlier,
  and doesn't name the hole. Each hole starts at 1001 unless that's changed, so two holes that are
  sent together can share numbers. The alternative is a list for each shipment, with a Hole column.
- **Should a hole named 24-01 or 007 be marked as text in the cutting list?** It's written as it is,
  and a spreadsheet may show it as a date or a number. Marking it would show as '24-01 in Excel.
- **Should the lists be watched while a hole is open?** They aren't, so one that another program
  alters or deletes still shows as up to date. Pressing `w` before sending one puts it right.
- **Should a folder with lists but no sheet.json be refused?** It opens as a new hole, so `w` then
  replaces what may be the last record of the old bags.
- **Is a zone sampled where no rock has been logged?** Yes, since every selected centimeter has to
  be. The gap counts as a rock of its own, and its samples are marked "rock not logged".
- **Should two touching zones share a sample?** They don't, since each end of a zone is a cut. So two
  0.20 m zones that touch in one rock are both too short, where one 0.40 m zone would be sampled.
- **How deep can a hole be?** The spec doesn't say. A depth past 20,000 m, which is deeper than any
  hole ever drilled, is refused as a slip of the finger.

## Rules that must always hold
1. No sample crosses a rock boundary or includes lost core.
2. Every selected centimeter that wasn't lost is sampled once, or reported as too short to sample.
3. A new sample is never shorter or longer than the limits that I set.
4. Editing the log never renumbers a sealed bag or changes what it holds.
5. No two bags have the same number.
6. The laboratory can't tell from the dispatch list which bags are checks. The first open question
   has the cases where it can guess.
7. A change that I can see on the screen has been saved.
8. A change does what I asked and nothing else, or is refused for a reason that's true.
9. Core is reported as too short only if no way of cutting its stretch would leave less.
10. A window doesn't write over a sheet that was put in the folder while it was open.

## Other rules
- Entries of one kind can touch but not overlap. Entries of different kinds can overlap.
- Both ends of every rock and zone are cuts, even where two rocks with the same name meet.
- A stretch between two cuts is divided evenly, with the longer samples first. It gets the number of
  samples with the least squared distance from the preferred length, and the fewer in a tie.
- If the limits can't use a whole stretch, its samples have the longest length, and the sliver at
  its bottom is reported as too short.
- A depth finer than a centimeter is refused, and not rounded.
- Bags that aren't sealed take the lowest free numbers in order of depth. So after an edit, the
  numbers may be out of order of depth around sealed bags, or have gaps.
- Numbers are taken in blocks from the first one. Every block that has a sample has a blank, a
  duplicate and a reference, even a short last block. Each sheet draws its own places for them.
- A duplicate repeats the nearest sample before it in its block, or else the first one after it.
- Sealing a duplicate seals its original, and reopening a sample reopens its duplicate.
- Sealing a bag changes no other bag, so a cutting list that's been printed stays right.
- A sealed bag stays when its zone is deleted or the length limits change.
- A row of the cutting list has the note of the zone at its top, or none if that isn't in a zone.
- A reopened bag's number is free again, and can go to another sample.
- The first number and the block size can't change while any bag is sealed. Each is at most
  999,999,999, and a block has at least 4 bags.
- A change that can't be saved isn't made, and the screen says why. If the disk fails so late that
  the change is in the file, and the old sheet can't be put back, the screen warns of that too.
- A hole can be open in only one window on a machine at a time.
- If sheet.json is no longer the sheet on the screen, as after the folder is synced or restored,
  changes and `w` are refused, and the file is left alone. If it's gone, the next change saves it.
- A new hole is named after its folder.
- The picture has every sample, even a sealed one outside the zones. A depth or a length that
  doesn't fit there is left out.
- The lists are written only by `w`. The screen says when they're out of date, even if the log
  has been emptied since. A list that another program alters is noticed when the hole is next opened.
