# Drill Core Sample Sheet

A logging form for the terminal. Describe a drill hole by depth, and it divides the promising zones
into laboratory samples along the rock's own boundaries, numbers the bags, and slips blanks,
duplicates and reference samples in among them. It also records which bags went to the laboratory,
and when.

    stet build
    tmp/main DH-7

DH-7 is the hole's folder, which is made if it's missing. Every change is saved there at once.
If its sheet.json is gone and its lists still have bags in them, the folder is refused. Put
sheet.json back, or move the lists away to start a new hole. Until a hole has written a list, any
that has rows is taken for an earlier hole's, and `w` is refused until it's moved away.

**Copy the lists elsewhere before you restore an older sheet.json.** An older sheet forgets later
shipments. The hole still opens, but new shipments take those numbers again, and `w` then replaces
their lists. It also forgets later seals, so a sent bag's number can go to other core. And if it's
from before the hole's first `w`, the lists have to be moved away before `w` will write any.

The lists aren't watched while a hole is open, so one that's altered or deleted is noticed only when
the hole is next opened. A sheet.json that's synced or copied in during a save can be lost.

## A first hole
In a form, Enter goes to the next field, and saves after the last. Depths are in meters.

1. Every hole starts at bag 1001, so press `p`, and set a first bag number that no other hole uses.
   Do that before sealing, since it can't change while a bag is sealed.
2. Press `r` to log a rock: `0`, `3`, `Basalt`. Log two more: `3`, `3.2`, `Quartz vein`, and `3.2`,
   `9`, `Schist`. If From is left empty, a rock starts where the deepest one ends.
3. Press `z` to mark a zone for sampling: `1`, `7`, `Pyrite`.
4. Press `l` to note lost core: `4.2`, `5`, `Washed out`.
5. Press `2` to see five samples and three checks, and `3` to see that the vein is too short.
6. Press `w`, and take DH-7/cutting-list.csv to the shed.
7. As each bag is closed, select it on page 2 and press `s`. The checks bring a warning, which
   matters only if more core is coming (see "Sealing as you log").
8. When all eight are sealed, press `x` to ship them: `Assay North`, and an empty Date for today.
9. Press `w` again, and send **DH-7/shipment-1.csv** to the laboratory with the bags.

A shipment takes whole blocks of numbers, so that samples travel with their checks. A block waits
until all its bags are sealed, and once it's sent, later samples pass over its unused numbers.
dispatch-list.csv has the sealed bags that are still waiting, so it doesn't go with the truck. If
the truck doesn't leave, cancel the shipment on page 4, and press `w`.

Keep sheet.json and the cutting list from the laboratory, since both say which bags are checks.
Editing the log can renumber bags that aren't sealed, so seal the ones that are cut before you edit.
The cutting list has today's names, even for sent bags, so match it to a shipment by bag number.

| Key | What it does |
|-|-|
| `1` `2` `3` `4`, Tab, ← → | Show the log, the bags, the parts of zones that are left out, or the shipments |
| ↑ ↓, Page Up, Page Down, Home, End | Select a row |
| `r` `z` `l` | Add a rock, a zone or lost core |
| `e` or Enter, `d` or Delete | Edit or delete the selected entry of the log |
| `u`, on page 1 | Take back the latest change to the log |
| `s`, `a` | Seal the selected bag, or it and all above it |
| `h`, if `a` offers it | Seal the same bags, but hold open the checks of a block that isn't full |
| `o` | Reopen a bag that was sealed by mistake, unless it's sent |
| `x` | Ship every block that's ready |
| `d` or Delete, on page 4 | Cancel the selected shipment |
| `p` | Set the hole's name, the sample lengths, the first number and how often checks come |
| `w` | Write the cutting list, the dispatch list and each shipment's list |
| `q` | Quit |

At first, samples are 0.30 to 1.50 m long, with 1.00 m preferred, bags start at 1001, and every 20
bags have one check of each kind. The picture under the table shows the core around the selected
row, where `x` is lost core and `!` is too short to sample.

## Sealing as you log
A block is full when all its numbers are used. Until then its checks are among its few bags, and
sealing them keeps them there, so they'll bunch at the start of the block if it fills later. `a` and
`s` warn of that.

**If more core is coming, answer `a` with `h`.** That holds those checks open, seals the rest, and
names the ones held. **The shed must leave held bags unfilled,** since their numbers can change, and
go to samples, as you log more. Press `w` for a new cutting list each time. Once the block is full,
`a` seals its checks with no warning.

A block can't be shipped while its checks are held. So at the end of the hole, or if the truck can't
wait, answer `y`, which seals everything.

## Taking back a slip
On page 1, `u` says which entry you last added, edited or deleted, and `y` puts the log back as it
was. The samples and their numbers go back with it. That's saved at once, and then the lists need
writing. Each further `u` goes back one more change, as far as when the hole was opened. There's no
redo.

Only the log goes back. The preferences, sealed bags and shipments stay as they are now, so if those
have changed since, the samples and numbers may differ. Like an edit, taking back is refused if it
would put a rock boundary or lost core in a sealed bag. Whenever it fails, the screen says why, and
that change is still the next to be taken back.

## Text in the lists
Names and notes are written as typed, with one limit. If a spreadsheet could run what's at the start
of a cell or after a semicolon as a formula, that gets an apostrophe, which a database will keep. So
`=1+1` becomes `'=1+1`, and `qtz;-carb` becomes `qtz;'-carb`. A comma never brings one, so
`py,+/-cpy` stays as it is.

## What a laboratory could still guess
A shipment's list says nothing of its bags but their numbers, though a laboratory that knows this
program can reason from them:
- Every block with a sample has three checks, however few bags it has. So if a list runs from 1001
  to 1024, three of the last four bags are checks, though the list doesn't say which.
- If you seal checks before their block is full, they're among the numbers that it had then. Do that
  after every short zone, and the first few bags of each block are the likely checks.
- If you hold them until it's full, they can be anywhere in it, so its numbers give no hint. A block
  that never fills is still a short one, as above.
- Open checks stay beside their block's samples, but a sealed check never moves. So one can stand
  apart from the rest of its block if the open samples around it are deleted.
- If a zone above sealed samples is deleted, that block's open checks may gather just below its
  first sample. So the first bags after a gap in the numbers are likelier to be checks.

The dispatch list can have part of a block, so a check that's sealed before its neighbors stands
apart there, as a sample would. Held checks leave gaps in it, and some may end up at those numbers,
so don't show it to the laboratory while you hold any.

## What's proved
Each rule is about one hole's sheet, and what this program does to it. None compares two holes, or a
sheet with an older copy that's put in its place, so those can give one number to different bags.

These hold for every sheet, whether it was typed in or read from a file:
- No sample or duplicate crosses a rock boundary or includes lost core.
- No centimeter is in two samples, apart from duplicates. Every selected centimeter that wasn't lost
  is in a sample, or else in a piece that's reported as too short and is under the shortest length.
- Core is reported as too short only if it has to be. A cut has to be made at each end of a rock, a
  zone, lost core or a sealed sample. Between two such cuts there's at most one sliver, and no other
  samples within the limits would leave less. Slivers on either side of such a cut can still touch.
- Core that's reported as lost was logged as lost.
- A sample that isn't sealed yet is inside a zone, and within the length limits.
- No two bags have the same number.
- No open check is cut off from all the samples of its block by unused numbers.
- A duplicate names a bag that holds the same core, and is never sealed unless that bag is.
- Shipments are numbered in order from 1. A bag is in at most one that isn't canceled, and is then
  sealed.
- A sent bag's whole block is in the same shipment, and has a sample, a blank, a duplicate and a
  reference. So no later bag takes a sent block's unused numbers.
- The dispatch list depends only on which numbers are sealed and sent, and not on what the bags
  hold. A shipment's list is made from the shipment alone, which has nothing of its bags but their
  numbers. The numbers themselves can still hint at the checks, as described above.

These hold for every change:
- It does what was asked to the log and the preferences, and leaves the rest of them as they were.
- Only sealing seals a bag, and it seals just the chosen bags and the originals of their duplicates.
  Holding seals the same bags, except that it leaves open every check whose block isn't full.
- A sealed bag keeps its number and what it holds, until it's reopened. A duplicate is also reopened
  with its original. What a bag holds means its depths, or which check it is. The names of its hole,
  rock and zone can still be edited, and the cutting list then has the new ones.
- The first number and the block size can't change while a bag is sealed. Open bags can still be
  renumbered.
- Only shipping adds a shipment, with the hole's name and the laboratory and date that were given.
  It takes all the ready blocks and no other bag. A block is ready if it isn't sent yet, has a
  sample and all three checks, and has no open bag.
- Until a shipment is canceled, nothing changes it, its bags or what they hold. Canceling it only
  marks it as canceled, and leaves its bags sealed.
- A change that can be saved is refused only if it would overlap another entry, put a rock boundary
  or lost core in a sealed bag, reopen a sent bag, alter the first number or block size while a bag
  is sealed, or ship when no block is ready. The entry, bag or shipment that a refusal names really
  is in the way.

Taking back is such a change, so all of those hold for it, and so do these:
- Every change that alters the log is remembered. Sealing, reopening, shipping, canceling and setting
  the preferences don't count, or make it forget one. That `w` doesn't either is only tested.
- Once a change is taken back, the log is exactly as it was before that change, notes and all, and
  the change before it is the next. The preferences, sealed bags and shipments stay as they are.
- If taking back fails, the sheet on the screen is the same, and that change is still the next.
- A change that's taken straight back leaves the same log, preferences, sealed bags and shipments as
  before. That those give the same lists again is only tested.

And of the program as it runs:
- A change is shown only after it has been saved to sheet.json.
- Once the sheet changes, the lists aren't marked up to date until all have been written again.
- Only the dispatch list is written to dispatch-list.csv, only the cutting list to cutting-list.csv,
  and only shipment 1's list to shipment-1.csv, and so on.
- No list is written until sheet.json has been found to hold the sheet on the screen, or has been
  found missing and then saved.
- A new hole counts as having written no list, and only writing its cutting list changes that, or
  finding that list in place after its save has failed. Until then, `w` writes nothing unless it has
  just looked at the folder's lists and judged that none has rows.
- A folder is taken for a new hole only if each list was found to be missing, or was read and judged
  to have nothing but headings. That judgment is only tested, as is telling which files are
  shipments' lists.
- Each new hole draws a random seed, one of some four billion, and no change alters it. That the
  seed scatters the checks among the numbers is only tested.

The proofs start at a change and end at the sheet, or at the call that saves a file. They don't
cover how keys become a change, or how a sheet becomes text. They also don't rule out a hang, or a
panic: an index or a sum that couldn't be proved safe is checked at run time.

## What's only tested
Most of the first five are checked on random holes, after random changes.
- That cuts are as close to the preferred length as they can be, and that all the lost core in a
  zone is reported.
- That each block of numbers has its three checks, in places that are scattered and differ from hole
  to hole, and that a duplicate repeats the nearest sample.
- That checks which are held until their block is full fall just where they would if the hole were
  sealed at the end, and that `a` and `s` warn just when they'd seal one sooner.
- That sealing, holding or shipping changes nothing else in the plan, and that open bags take the
  lowest free numbers outside sent blocks, unless that would cut checks off.
- The rows of the lists, including their apostrophes, and those of pages 2 to 4.
- The rest of the screen, that it fits 80 columns, the forms, and the wording of a refusal. That
  includes what an empty Laboratory or Date means, and that a refusal names a sent bag ahead of one
  that's merely sealed.
- That a change to the log is never refused when it's taken straight back, unless saving fails, and
  that the lists are then the same byte for byte. Also what `u` asks, and which entry it selects.
- That only `w` writes the lists, and that all are compared with the sheet when a hole is opened.
- That a hole still knows whether it has written a list when it's opened again. Once it has, or if
  an earlier version saved it, any lists in its folder are taken for its own.
- That a saved sheet reads back the same, and what a full disk, a failing disk or a power cut leaves.
- That a second window is kept out of a hole, and that a sheet.json which another program has
  replaced isn't written over. One that's replaced during a save can still be lost.
- That a sheet which a newer version may have saved is told apart from a damaged one.

## What's checked at run time
A sheet.json whose entries overlap, or whose sealed bags or shipments break these rules, is refused
when it's read, and left as it is. Sealed bags are checked against the log at every change, which is
how an edit that would spoil one is refused.
