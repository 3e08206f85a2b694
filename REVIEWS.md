# Reviews

## 2027-01-08, at fe93aa3
Two bugs were seen, one rare and one small. None was seen in the cuts, the numbers, the shipments or
taking back.

### What was tried
All of it was on the built program, in a terminal.
- 200 random sessions of up to 150 steps: adding, editing, deleting, `u`, sealing, reopening,
  shipping, canceling, new limits and restarts, with blocks of 4 to 20. After each step, the saved
  log and the cutting and dispatch lists were compared with a separate model. They all agreed.
- 180,000 random keys, pastes and clicks, with the window resized, and sizes down to 1 by 1. There
  was no panic, and every sheet opened again.
- Odd notes, depths, dates, time zones and folder names, and bag numbers that gain a digit.
- A sheet.json that's cut short, empty, missing, replaced or a link, a folder that's a link, deleted
  or inside another hole, a second window, and pipes.
- The largest hole (slow/every_centimeter.sh). It passes, and no step took over 13 s.

### Bugs
**1. After a `w` that's refused, a new hole replaces an earlier hole's lists.** It's rare, since it
needs a folder that's still syncing, but it loses the record of the bags with no warning.
- Input: in hole A, mark the zone 0–5, seal all 8 bags, press `w` and quit. Open a new hole in an
  empty folder B, and leave it open. Then:
  1. Put the first 200 bytes of A/sheet.json in B/sheet.json, as a broken sync might.
  2. Press `w`. It writes nothing, and says "sheet.json is damaged. Move it away, and then make a
     change here to save this copy."
  3. Copy A's two lists into B, and move B/sheet.json away, as it says.
  4. Log the rock 0–9 Basalt, and press `w`.
- Right answer: the rock and `w` are both refused, because the folder has an earlier hole's lists.
  That's rule 11 in NOTES.md, and this hole has never saved a sheet or written a list. It's also
  what the program does if step 2 is left out.
- What it did: it saved the rock, and said "Wrote cutting-list.csv (0 bags) and dispatch-list.csv
  (the 0 sealed)." Both lists went from 8 bags to just their headings. The same loss follows a `w`
  that's refused with "sheet.json has changed", if that sheet then goes and the lists come.

**2. The lists put an apostrophe in the middle of some names and notes.** The sheet keeps the right
text.
- Input: log the rock 0–9 `Basalt,+/-olivine` and the zone 0–1 `py,+/-cpy`. Seal all, ship to
  `ALS,@Perth`, and press `w`.
- Right answer: each is written as typed. NOTES.md says that the lists are read into databases, and
  that only a cell that a spreadsheet would run as a formula gets an apostrophe. These cells start
  with a letter, and are in quotes.
- What it did: the cutting list has `"Basalt,'+/-olivine"` and `"py,'+/-cpy"`, and shipment-1.csv
  has `"ALS,'@Perth"`. With a space after the comma, the text is left alone. `qtz;-carb` becomes
  `qtz;'-carb` too, though that one may be wanted, for spreadsheets that split at semicolons.

### For the owner to decide
README.md or NOTES.md allows each of these. All were tried, and could hurt.
1. **Should the refusal to replace an earlier hole's lists outlast quitting?** Log a rock in a new
   hole, and then let an earlier hole's lists arrive. `w` is refused, and suggests quitting. Quit and
   open the hole again without moving anything, and `w` empties those lists with no warning.
2. **Should the warning about an older sheet cover bag numbers too?** Ship bags 1001–1008 from the
   zone 0–5, restore the sheet from before they were sealed, and put the zone 10–11 in its place.
   1001 then goes to other core, so the laboratory can get two bags with that number. README.md
   warns only of shipment numbers and lists.
3. **Should the screen notice a list that's gone?** Delete shipment-1.csv while the hole is open, and
   it still says "lists are up to date", until the hole is next opened.
4. **Is it acceptable that a sheet.json which arrives during a save is lost?** On a hole of 470,590
   sealed bags, one that was put there in mid-save was replaced with no warning. On an ordinary hole,
   that moment is very short.
5. **Should a sent bag's row on the cutting list keep its names?** After shipping, rename the rock
   and the hole, and press `w`. The sent bags' rows have the new names, while their shipment's list
   keeps the old hole's name, so the two no longer match by hole.

### Seen, but not counted as a bug
Set "Bags per 3 checks" to 999999999, and 1,000 times over, mark a 1 m zone, seal it and ship it.
That uses up the bag numbers, and the next zone hangs the program at full CPU. It was stopped after
90 s, and nothing that was saved was lost. No real hole would have that setting and so many shipments.

## 2027-01-08, second review, at fbbb202
One new bug was seen, in how well the checks are hidden. The code hasn't changed since the review
above, so its bugs and questions are still open.

### What was tried
All of it was on the built program, in a terminal, and where the first review didn't look.
- Where the checks fall in a hole that's sealed as it's logged, with zones of 1 to 40 m.
- Holes saved by three earlier versions. Each kept its bags and rows, and the last version before
  shipments refuses a sheet of today's.
- 17 sheets that were altered by hand, with missing, misspelled or repeated names, other encodings,
  control characters, and values that break the rules. None caused a panic.
- 100 kills at random moments of saving, shipping and `w`. Every hole opened again. Also a closed
  terminal, four signals, Ctrl-C, Ctrl-Z with a form open, and a limit on the size of files.
- A list that's a folder, a pipe or a link, and a hole's folder that's renamed or restored while open.
- Keys pressed under a question or a form, pastes of several lines, depths such as `1e999999999`,
  ten-digit bag numbers in 80 columns, and a `u` that a sent bag blocks.
- A log of 59,999 entries, and a hole with 300 shipments. No step took a second.

### Bugs
**1. In a hole that's sealed as it's logged, the checks bunch at the start of every block.** A
laboratory can then tell from the numbers which bags are likely checks, and that most can't be.
Nothing is lost, but this is an ordinary way to work, and nothing warns of it.
- Input: in a new hole with the default preferences, log the rock 0–60 Basalt. Mark the zones 0–1,
  1–18 and 18–34, and after each, seal every bag with `2`, End, `a` and `y`. Then ship, and press `w`.
  shipment-1.csv has 1001–1040, which is two full blocks with no gap.
- Right answer: any of those bags could be a check. SPEC.md says that the list conceals the checks,
  and rule 6 in NOTES.md allows only the guesses that README.md names. Those are about a short block
  or a gap, and this list has neither. README.md also says that each block's checks are "in places
  that are scattered", and it advises sealing the cut bags before an edit.
- What it did: in 20 new holes out of 20, the six checks were among 1001–1004 and 1021–1024.
  Longer holes do the same. Each row below is five holes of about 340 m, with touching zones and one
  shipment at the end, and counts the checks in their full blocks.

  | Zones | Sealed | Checks in a block's first 6 bags | In its last 10 |
  |-|-|-|-|
  | 3 m | at the end | 78 of 300 | 159 |
  | 20 to 40 m | after each zone | 133 of 306 | 109 |
  | 2 to 8 m | after each zone | 268 of 300 | 0 |
  | 3 m | after each zone | 300 of 300 | 0 |
  | 1 m | after each zone | 300 of 300 | 0 |

  An even scatter would give about 90 and 150.
- The owner has ruled that a short last block keeps its three checks, and that a sealed check never
  moves. Neither ruling mentions this effect on full blocks. If it's an acceptable price, README.md
  should say so under "What a laboratory could still guess".

### For the owner to decide
1. **Should a new hole warn that its bags start at 1001, like every other's?** Mark the zone 0–5 in
   DH-7 and in DH-8, and seal and ship both to one laboratory. Both lists have 1001–1008, and only
   the Hole column tells them apart. README.md mentions this only under "What's proved".
2. **Should a newer version's sheet be called damaged?** While a hole is open, add an unknown name
   to its sheet.json, as a sync from a newer version might. `w` says "sheet.json is damaged. Move it
   away, and then make a change here to save this copy." That advice would set aside the newer work.
   Opening such a sheet says, rightly, that a newer version may have saved it.

### Seen, but not counted as a bug
- If an open hole's folder is renamed, and a copy is put in its place, a second window can open the
  copy. Once that one saved a change, the first was refused, so nothing was lost.
- A list that's a link isn't written, and `w` says only "access is denied".
- The title mixes two styles of number, as in "20,000 samples · 3,531 checks · 0 of 23531 sealed".
