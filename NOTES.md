# Notes

## Open questions about the spec
None.

## Rules that must always hold
1. No sample crosses a rock boundary or includes lost core.
2. Every selected centimeter that wasn't lost is sampled once, or reported as too short to sample.
3. A new sample is never shorter or longer than the limits that I set.
4. Editing the log never renumbers a sealed bag or changes what it holds.
5. No two bags have the same number.
6. The laboratory can't tell from the dispatch list or a shipment's list which bags are checks.
   README.md says what it could still guess.
7. A change that I can see on the screen has been saved.
8. A change does what I asked and nothing else, or is refused for a reason that's true.
9. Core is reported as too short only if no way of cutting its stretch would leave less.
10. A window doesn't write over a sheet that was put in the folder while it was open.
11. A hole that has never written a list never replaces a list that has rows.
12. No open check is cut off from all the samples of its block by unused numbers.
13. Sealing a bag changes no other bag, so a cutting list that's been printed stays right.
14. A bag is in at most one shipment that isn't canceled. Until a shipment is canceled, nothing
    changes its bags, what they hold, or its list.
15. Every sample travels with its block's blank, duplicate and reference, and no check travels
    without a sample of its block.
16. A shipment's list depends only on its bags' numbers and its own details, and never on what the
    bags hold.
17. Once a change is taken back, the log is exactly as it was before that change, notes and all.
18. If I change the log and take that straight back, `w` writes the same lists as it would have
    before.
19. If I hold checks until their block is full, they can fall anywhere in it, however short my zones
    are.

## Other rules
- Entries of one kind can touch but not overlap. Entries of different kinds can overlap.
- Both ends of every rock and zone are cuts, even where two rocks with the same name meet.
- Touching zones don't share a sample, even if each is too short by itself, since the geologist drew
  that line on purpose.
- A zone is sampled where no rock is logged. The gap counts as a rock of its own, and its samples
  are marked "rock not logged".
- A stretch between two cuts is divided evenly, with the longer samples first. It gets the number of
  samples with the least squared distance from the preferred length, and the fewer in a tie.
- If the limits can't use a whole stretch, its samples have the longest length, and the sliver at
  its bottom is reported as too short.
- A depth finer than a centimeter is refused, and not rounded.
- No depth is past 20,000 m. A deeper one is refused.
- Bags that aren't sealed take the lowest free numbers in order of depth, in blocks that aren't
  sent. So after an edit, the numbers may be out of order of depth around sealed bags, or have gaps.
- Numbers are taken in blocks from the first one. Every block that has a sample has a blank, a
  duplicate and a reference. Each sheet draws its own places for them.
- Where the lowest free numbers would cut a block's open checks off from its samples, they take the
  free numbers just below its first sample instead. A hole that was saved with such checks opens
  with them moved, and its lists out of date. A sealed check never moves, even if it's left alone.
- A short last block keeps all three checks, since testing the laboratory matters more than what it
  might guess.
- A duplicate repeats the nearest sample before it in its block, or else the first one after it.
- Sealing a duplicate seals its original, and reopening a sample reopens its duplicate.
- `h` seals all that `y` would, except the checks in blocks that aren't full. So it seals the
  original of a held duplicate, even if that's below the selected bag. A held check is an ordinary
  open one, and nothing records that it was held.
- An edit that would put a rock boundary or lost core inside a sealed sample is refused, and the
  message names the bag. The geologist can reopen that bag, and then make the edit. If the edit
  would spoil a sent bag, the message names that one and its shipment, ahead of any that's merely
  sealed.
- A sealed bag stays when its zone is deleted or the length limits change.
- `u`, on page 1 only, takes back the latest entry that was added, edited or deleted since the hole
  was opened, and then the one before. Nothing else counts as such a change or makes it forget one,
  and nor does an edit that was refused, wasn't saved or left its entry the same. There's no redo.
- Taking back changes only the log. The preferences, sealed bags and shipments stay as they are now,
  so samples and numbers go back only as far as those allow (rules 4 and 14).
- Taking back is refused, like an edit, if it would put a rock boundary or lost core inside a sealed
  or sent sample (rule 1). If it's refused or can't be saved, that change is still the next to be
  taken back, and earlier ones wait behind it.
- A shipment takes every ready block whole, even a short one. A block is ready if it isn't already
  sent, has a sample and all three checks, and has no open bag. If none is, `x` says so, and names
  the lowest open bag, if any. Shipping changes no bag's number or contents.
- Shipments are numbered from 1, and a canceled one's number is never used again.
- An empty Laboratory means the last shipment's, even if that was canceled, and is refused for the
  first. The Date is any real day, past or future, written as 2027-01-07. Empty means the day on
  which the form is saved, by the local clock, and is refused if the time zone isn't known.
- A sent bag is still sealed. It can't be reopened, and the refusal names its shipment.
- A sent block is closed, so no bag takes its unused numbers.
- Canceling a shipment leaves its bags merely sealed and its blocks no longer closed, so open bags
  may be renumbered. Its row stays as it was, marked canceled. That can't be undone.
- A saved sheet is refused, and left as it is, unless its shipments are numbered in order from 1,
  and each has some bags, in order. Those that aren't canceled must also share no bag, and have only
  whole blocks of sealed bags, each with a sample and all three checks.
- A shipment's list has the hole's name at the time of shipping, and a row for each bag in order of
  number. A canceled shipment's has only its headings.
- The dispatch list has the sealed bags that aren't sent, and no others.
- The cutting list's last column has a sent bag's shipment number, and is otherwise empty.
- A hole's or a laboratory's name, such as 24-01 or 007, is written as typed, with no apostrophe,
  since the lists are also read into databases. README.md says which text does get one. A tab or a
  line break in a cell counts as a semicolon there.
- A row of the cutting list has the note of the zone at its top, or none if that isn't in a zone.
- A reopened bag's number is free again, and can go to another sample.
- The first number and the block size can't change while any bag is sealed. Each is at most
  999,999,999, and a block has at least 4 bags.
- A change that can't be saved isn't made, and the screen says why. If the disk fails so late that
  the change is in the file, and the old sheet can't be put back, the screen warns of that too.
- A hole can be open in only one window on a machine at a time.
- If sheet.json is no longer the sheet on the screen, as after the folder is synced or restored,
  changes and `w` are refused, and the file is left alone. If it's gone, the next change saves it.
- A sheet.json with a field or a kind of bag that this version doesn't know is refused as one that a
  newer version may have saved, with no advice to move it. It's called damaged if it's cut short, or
  has a wrong value before that name.
- `w` first saves sheet.json if it's missing. If that fails, it writes no list, and says why.
- A folder with no sheet.json is refused, with exit code 1 and no file changed, if any list
  can't be read or has any row but its headings. That includes a shipment's list, of any number. The
  message says to put sheet.json back, or to move the lists away. Blank lines, quotes and line
  endings make no difference, and nor does a cutting list's lack of the Shipment heading.
- Such lists may also arrive after a new hole is opened, as when a folder is still syncing. So until
  the hole has written a list, however often it's opened, `w` is refused until they're moved away.
  So is a change, if there's no sheet.json. A `w` that wrote no list doesn't count.
- sheet.json says whether the hole has written a list, and one that doesn't say counts as having
  done so. That's saved just after the first cutting list, and before any other list. If the
  program is killed between the two, or that save fails and I quit without another `w`, the hole's
  own cutting list has to be moved away. So do its lists if a sheet from before then is restored.
- A shipment's list that sheet.json doesn't know of, as after an older sheet is restored, doesn't
  stop the hole from opening. It's left alone, until a new shipment takes its number and `w`
  replaces it.
- A new hole is named after its folder.
- The picture has every sample, even a sealed one outside the zones. A depth or a length that
  doesn't fit there is left out.
- The lists are written only by `w`. The screen says when they're out of date, even if the log
  has been emptied since. A hole that was saved before there were shipments opens with its lists out
  of date, since its cutting list lacks a column.
- The tabs, the state of the lists and the line of keys fit 80 columns. If the tabs' counts leave no
  room for the state of the lists, it goes on the next line.
- The lists aren't watched while a hole is open. One that another program alters or deletes is
  noticed when the hole is next opened, and `w` puts it right.
