# Drill Core Sample Sheet

This is a logging form for an exploration geologist, and it runs in a terminal. You describe a drill
hole by depth: its rocks, the zones that you want sampled, and any core that was lost. The program
divides those zones into laboratory samples along the rock's own boundaries, and gives each a
numbered bag. It writes a cutting list for the shed and a list for each shipment to the laboratory,
and it records which bags went, and when.

## Checks, blocks and sealing
A **check** is a bag that tests the laboratory. There are three kinds. A *blank* is barren rock, a
*reference* has a known grade, and a *duplicate* is a second piece of one of your samples, which is
called its original. Checks are numbered among the samples, so that the laboratory can't pick them
out.

A **block** is a run of bag numbers, which is 20 long unless you change that. Every block with a
sample gets one check of each kind, in places that are drawn at random for each hole. A block is
**full** when all its numbers are used. Bags are shipped in whole blocks, full or not, so that
samples travel with their checks.

**Sealing** a bag tells the program that the shed has filled and closed it. Until then the bag is
**open**, and editing the log can change its number or what goes in it. A sealed bag keeps both, so
seal the ones that are cut before you edit.

## A first hole
Build the program, and open a hole called DH-7:

    stet build
    tmp/main DH-7

DH-7 is the hole's folder, which is made if it's missing. Every change is saved there at once, in
sheet.json. In a form, Enter goes to the next field, and saves after the last. Depths are in meters.

1. Press `p` for the preferences, and press Enter four times to reach "First bag number". Clear it
   with Ctrl-U, type `7001`, and press Enter twice. Every hole starts at bag 1001, so give each one
   numbers that no other hole uses. Do that first, since it can't change while a bag is sealed.
2. Press `r` to log a rock, and enter `0`, `3` and `Basalt`. Log two more in the same way: `3`,
   `3.2` and `Quartz vein`, and then `3.2`, `9` and `Schist`.
3. Press `z` to mark a zone for sampling, and enter `1`, `7` and `Pyrite`.
4. Press `l` to note lost core, and enter `4.2`, `5` and `Washed out`.
5. Press `2` to see five samples and three checks, and `3` to see that the vein is too short.
6. Press `w`, and take DH-7/cutting-list.csv to the shed. It will look like this, except that
   **your checks will be in other places,** so the samples' numbers and the duplicate's original
   can differ too.

       Hole,Bag,Contents,From (m),To (m),Length (m),Rock,Zone,Sealed,Shipment
       DH-7,7001,core,1.00,2.00,1.00,Basalt,Pyrite,no,
       DH-7,7002,core,2.00,3.00,1.00,Basalt,Pyrite,no,
       DH-7,7003,core,3.20,4.20,1.00,Schist,Pyrite,no,
       DH-7,7004,duplicate of 7003,3.20,4.20,1.00,Schist,Pyrite,no,
       DH-7,7005,blank,,,,,,no,
       DH-7,7006,core,5.00,6.00,1.00,Schist,Pyrite,no,
       DH-7,7007,core,6.00,7.00,1.00,Schist,Pyrite,no,
       DH-7,7008,reference,,,,,,no,
       DH-7,,too short to sample,3.00,3.20,0.20,Quartz vein,Pyrite,,
       DH-7,,lost core,4.20,5.00,0.80,Schist,Pyrite,,

7. Press `2`, and then `s` as each of the eight bags is closed. That seals the selected bag, and
   moves to the next. The checks bring a warning, which matters only if more core is coming (see
   "Sealing as you log").
8. Press `x` to ship the bags. Enter `Assay North`, and leave the Date empty for today.
9. Press `w` again, and send **DH-7/shipment-1.csv** to the laboratory with the bags. Yours will
   have today's date.

       Hole,Shipment,Laboratory,Date,Sample
       DH-7,1,Assay North,2027-01-08,7001
       DH-7,1,Assay North,2027-01-08,7002
       DH-7,1,Assay North,2027-01-08,7003
       DH-7,1,Assay North,2027-01-08,7004
       DH-7,1,Assay North,2027-01-08,7005
       DH-7,1,Assay North,2027-01-08,7006
       DH-7,1,Assay North,2027-01-08,7007
       DH-7,1,Assay North,2027-01-08,7008

10. Press `q` to quit.

`w` also writes dispatch-list.csv, which has the numbers of the sealed bags that are still waiting,
so it doesn't go with the truck. Here every bag has gone, so it has only its heading:

    Sample

**Keep sheet.json and the cutting list from the laboratory,** since both say which bags are checks.

## The keys
| Key | What it does |
|-|-|
| `1` `2` `3` `4`, Tab, ← → | Show the log, the bags, the parts of zones that are left out, or the shipments |
| ↑ ↓, Page Up, Page Down, Home, End | Select a row |
| `r` `z` `l` | Add a rock, a zone or lost core |
| `e` or Enter, `d` or Delete | Edit or delete the selected entry of the log |
| `u`, on page 1 | Take back the latest change to the log |
| `s`, `a` | Seal the selected bag, or it and all above it |
| `h`, if `a` offers it | Seal the same bags, but hold open the checks of a block that isn't full |
| `o` | Reopen a bag that was sealed by mistake, unless it's sent |
| `x` | Ship every block that's ready |
| `d` or Delete, on page 4 | Cancel the selected shipment |
| `p` | Set the hole's name, the sample lengths, the first number and how often checks come |
| `w` | Write the cutting list, the dispatch list and each shipment's list |
| `q` | Quit |

At first, samples are 0.30 to 1.50 m long, with 1.00 m preferred. If a new rock's From is left
empty, it starts where the deepest one ends. The picture under the table shows the core around the
selected row, where `x` is lost core and `!` is too short to sample.

## Sealing as you log
Until a block is full, its checks are among its few bags. Sealing them keeps them there, so they'll
bunch at the start of the block if it fills later. `a` and `s` warn of that.

**If more core is coming, answer `a` with `h`.** That holds those checks open, seals the rest, and
names the ones held. **The shed must leave held bags unfilled,** since their numbers can change, and
go to samples, as you log more. Press `w` for a new cutting list each time. Once the block is full,
`a` seals its checks with no warning.

Holding has two costs. Bag numbers can end up out of order of depth, since a deeper sample can take
a number that a held check had. And a held duplicate usually repeats a sample that's already sealed,
so **the shed must keep that core at hand** until the block's checks are sealed.

A block can't be shipped while its checks are held. So at the end of the hole, or if the truck can't
wait, answer `y`, which seals everything.

## Shipping
A block waits until all its bags are sealed, and once it's sent, later samples pass over its unused
numbers. If the truck doesn't leave, cancel the shipment on page 4, and press `w`. The cutting list
has today's names for the hole, rocks and zones, even for sent bags, so match it to a shipment by
bag number.

## Taking back a slip
On page 1, `u` says which entry you last added, edited or deleted, and `y` puts the log back as it
was. The samples and their numbers go back with it. That's saved at once, and then the lists need
writing. Each further `u` goes back one more change, as far as when the hole was opened. There's no
redo.

Only the log goes back. The preferences, sealed bags and shipments stay as they are now, so if those
have changed since, the samples and numbers may differ. Like an edit, taking back is refused if it
would put a rock boundary or lost core in a sealed bag. Whenever it fails, the screen says why, and
that change is still the next to be taken back.

## Restoring or syncing a folder
If a hole's sheet.json is gone and its lists still have bags in them, the folder is refused. Put
sheet.json back, or move the lists away to start a new hole. Until a hole has written a list, any
that has rows is taken for an earlier hole's, and `w` is refused until it's moved away.

**Copy the lists elsewhere before you restore an older sheet.json.** An older sheet forgets later
shipments. The hole still opens, but new shipments take those numbers again, and `w` then replaces
their lists. It also forgets later seals, so a sent bag's number can go to other core. And if it's
from before the hole's first `w`, the lists have to be moved away before `w` will write any.

The lists aren't watched while a hole is open, so one that's altered or deleted is noticed only when
the hole is next opened. A sheet.json that's synced or copied in during a save can be lost.

## Text in the lists
Names and notes are written as typed, with one limit. If a spreadsheet could run what's at the start
of a cell or after a semicolon as a formula, that gets an apostrophe, which a database will keep. So
`=1+1` becomes `'=1+1`, and `qtz;-carb` becomes `qtz;'-carb`. A comma never brings one, so
`py,+/-cpy` stays as it is.

## What a laboratory could still guess
A shipment's list says nothing of its bags but their numbers, though a laboratory that knows this
program can reason from them:
- Every block with a sample has three checks, however few bags it has. So if a list runs from 1001
  to 1024, three of the last four bags are checks, though the list doesn't say which.
- If you seal checks before their block is full, they're among the numbers that it had then. Do that
  after every short zone, and the first few bags of each block are the likely checks.
- If you hold them until it's full, they can be anywhere in it, so its numbers give no hint. A block
  that never fills is still a short one, as above.
- Open checks stay beside their block's samples, but a sealed check never moves. So one can stand
  apart from the rest of its block if the open samples around it are deleted.
- If a zone above sealed samples is deleted, that block's open checks may gather just below its
  first sample. So the first bags after a gap in the numbers are likelier to be checks.

The dispatch list can have part of a block, so a check that's sealed before its neighbors stands
apart there, as a sample would. Held checks leave gaps in it, and some may end up at those numbers,
so don't show it to the laboratory while you hold any.

## What's proved
The proofs are about one hole's sheet. Two holes, or a sheet and an older copy that's put in its
place, can give one number to different bags. The proofs start at a change, and end at the sheet or
the call that saves a file, so they leave out how keys become a change and how a sheet becomes text.
Nor do they rule out a hang or a panic.

**Every sheet** keeps these rules, whether it was typed in or read from a file:
- No sample or duplicate crosses a rock boundary or includes lost core. An open sample is inside a
  zone and within the length limits.
- No two samples overlap. Each centimeter of a zone that wasn't lost is sampled, or is reported in a
  sliver that's under the shortest length. Core that's reported as lost was logged as lost.
- Each end of a rock, a zone, lost core or a sealed sample forces a cut. Between two such cuts
  there's at most one sliver, and no other samples within the limits would leave less. Slivers on
  either side of a cut can still touch.
- No two bags share a number, and no open check is cut off from all its block's samples by unused
  numbers. A duplicate names an original with the same core, and is sealed only if that is.
- Shipments are numbered in order from 1. A bag is in at most one that isn't canceled. It's then
  sealed, and is there with its whole block, which has a sample and all three checks.
- The dispatch list depends only on which numbers are sealed and sent. A shipment's list is made
  from the shipment alone, which has nothing of its bags but their numbers.

**Every change** keeps these:
- It does what was asked to the log and the preferences, and nothing else to them.
- Only sealing seals a bag, and it seals just the chosen bags and their originals. Holding does the
  same, but leaves open every check whose block isn't full.
- A sealed bag keeps its number, kind and depths until it or its original is reopened. Meanwhile,
  the first number and the block size are fixed.
- Only shipping adds a shipment, with the hole's name and the given laboratory and date. It takes
  just the ready blocks, which are unsent and have a sample, all three checks and no open bag.
- Nothing alters a shipment or its bags until it's canceled, which only marks it, and leaves them
  sealed.
- If it can be saved, it's refused only if it would overlap another entry, put a rock boundary or
  lost core in a sealed bag, reopen a sent bag, alter fixed numbering, or ship with no block ready.
  Whatever a refusal names really is in the way.

**Taking back** is such a change. Just the changes that alter the log are remembered, and no other
change makes it forget one. Taking one back restores the log exactly, leaves the preferences, sealed
bags and shipments alone, and makes the one before it the next. If that fails, the sheet on the
screen and the next change stay the same.

**In the folder,** these hold:
- A change is shown only after it has been saved to sheet.json. If the last save that a key makes
  succeeds, that sheet is the one on the screen.
- Each list goes only to its own file, and only once sheet.json has been found to hold the sheet on
  the screen, or has been saved with it. After the sheet changes, the lists aren't marked up to date
  until all have been written again.
- A new hole starts only if each list was found missing, or was read and judged to have no rows. The
  same look comes before its `w` writes a list, until it has written its cutting list, or has found
  that list in place.
- Each new hole draws one of some four billion seeds for its checks' places, and no change alters
  it.

## What's only tested
Tests check the following, and try most of the first five on random holes, after random changes:
- That cuts are as close to the preferred length as they can be, and that all the lost core in a
  zone is reported.
- That each block of numbers has its three checks, in places that are scattered and differ from hole
  to hole, and that a duplicate repeats the nearest sample.
- That checks which are held until their block is full fall just where they would if the hole were
  sealed at the end, and that `a` and `s` warn just when they'd seal one sooner.
- That sealing, holding or shipping changes nothing else in the plan, and that open bags take the
  lowest free numbers outside sent blocks, unless that would cut checks off.
- The rows of the lists, including their apostrophes, and those of pages 2 to 4.
- The rest of the screen, that it fits 80 columns, the forms, and the wording of a refusal. That
  includes what an empty Laboratory or Date means, and that a refusal names a sent bag ahead of one
  that's merely sealed.
- That a change to the log is never refused when it's taken straight back, unless saving fails, and
  that the lists are then the same byte for byte. Also what `u` asks, and which entry it selects.
- That only `w` writes the lists, that it doesn't affect what `u` takes back, and that all the lists
  are compared with the sheet when a hole is opened.
- Judging that a list has no rows, and telling which files are shipments' lists.
- That a hole still knows whether it has written a list when it's opened again. Once it has, or if
  an earlier version saved it, any lists in its folder are taken for its own.
- That a saved sheet reads back the same, and what a full disk, a failing disk or a power cut
  leaves.
- That a second window is kept out of a hole, and that a sheet.json which another program has
  replaced isn't written over. One that's replaced during a save can still be lost.
- That a sheet which a newer version may have saved is told apart from a damaged one.

## What's checked at run time
A sheet.json whose entries overlap, or whose sealed bags or shipments break these rules, is refused
when it's read, and left as it is. Sealed bags are checked against the log at every change, which is
how an edit that would spoil one is refused.
