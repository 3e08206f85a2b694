# Reviews

## 2027-01-08, at fe93aa3
Two bugs were seen, one rare and one small. None was seen in the cuts, the numbers, the shipments or
taking back.

### What was tried
All of it was on the built program, in a terminal.
- 200 random sessions of up to 150 steps: adding, editing, deleting, `u`, sealing, reopening,
  shipping, canceling, new limits and restarts, with blocks of 4 to 20. After each step, the saved
  log and the cutting and dispatch lists were compared with a separate model. They all agreed.
- 180,000 random keys, pastes and clicks, with the window resized, and sizes down to 1 by 1. There
  was no panic, and every sheet opened again.
- Odd notes, depths, dates, time zones and folder names, and bag numbers that gain a digit.
- A sheet.json that's cut short, empty, missing, replaced or a link, a folder that's a link, deleted
  or inside another hole, a second window, and pipes.
- The largest hole (slow/every_centimeter.sh). It passes, and no step took over 13 s.

### Bugs
**1. After a `w` that's refused, a new hole replaces an earlier hole's lists.** It's rare, since it
needs a folder that's still syncing, but it loses the record of the bags with no warning.
- Input: in hole A, mark the zone 0–5, seal all 8 bags, press `w` and quit. Open a new hole in an
  empty folder B, and leave it open. Then:
  1. Put the first 200 bytes of A/sheet.json in B/sheet.json, as a broken sync might.
  2. Press `w`. It writes nothing, and says "sheet.json is damaged. Move it away, and then make a
     change here to save this copy."
  3. Copy A's two lists into B, and move B/sheet.json away, as it says.
  4. Log the rock 0–9 Basalt, and press `w`.
- Right answer: the rock and `w` are both refused, because the folder has an earlier hole's lists.
  That's rule 11 in NOTES.md, and this hole has never saved a sheet or written a list. It's also
  what the program does if step 2 is left out.
- What it did: it saved the rock, and said "Wrote cutting-list.csv (0 bags) and dispatch-list.csv
  (the 0 sealed)." Both lists went from 8 bags to just their headings. The same loss follows a `w`
  that's refused with "sheet.json has changed", if that sheet then goes and the lists come.

**2. The lists put an apostrophe in the middle of some names and notes.** The sheet keeps the right
text.
- Input: log the rock 0–9 `Basalt,+/-olivine` and the zone 0–1 `py,+/-cpy`. Seal all, ship to
  `ALS,@Perth`, and press `w`.
- Right answer: each is written as typed. NOTES.md says that the lists are read into databases, and
  that only a cell that a spreadsheet would run as a formula gets an apostrophe. These cells start
  with a letter, and are in quotes.
- What it did: the cutting list has `"Basalt,'+/-olivine"` and `"py,'+/-cpy"`, and shipment-1.csv
  has `"ALS,'@Perth"`. With a space after the comma, the text is left alone. `qtz;-carb` becomes
  `qtz;'-carb` too, though that one may be wanted, for spreadsheets that split at semicolons.

### For the owner to decide
README.md or NOTES.md allows each of these. All were tried, and could hurt.
1. **Should the refusal to replace an earlier hole's lists outlast quitting?** Log a rock in a new
   hole, and then let an earlier hole's lists arrive. `w` is refused, and suggests quitting. Quit and
   open the hole again without moving anything, and `w` empties those lists with no warning.
2. **Should the warning about an older sheet cover bag numbers too?** Ship bags 1001–1008 from the
   zone 0–5, restore the sheet from before they were sealed, and put the zone 10–11 in its place.
   1001 then goes to other core, so the laboratory can get two bags with that number. README.md
   warns only of shipment numbers and lists.
3. **Should the screen notice a list that's gone?** Delete shipment-1.csv while the hole is open, and
   it still says "lists are up to date", until the hole is next opened.
4. **Is it acceptable that a sheet.json which arrives during a save is lost?** On a hole of 470,590
   sealed bags, one that was put there in mid-save was replaced with no warning. On an ordinary hole,
   that moment is very short.
5. **Should a sent bag's row on the cutting list keep its names?** After shipping, rename the rock
   and the hole, and press `w`. The sent bags' rows have the new names, while their shipment's list
   keeps the old hole's name, so the two no longer match by hole.

### Seen, but not counted as a bug
Set "Bags per 3 checks" to 999999999, and 1,000 times over, mark a 1 m zone, seal it and ship it.
That uses up the bag numbers, and the next zone hangs the program at full CPU. It was stopped after
90 s, and nothing that was saved was lost. No real hole would have that setting and so many shipments.
