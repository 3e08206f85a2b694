# Drill Core Sample Sheet

A logging form for the terminal. Describe a drill hole by depth, and it divides the promising zones
into laboratory samples along the rock's own boundaries, numbers the bags, and slips blanks,
duplicates and reference samples in among them.

    stet build
    tmp/main DH-7

DH-7 is the hole's folder, which is made if it's missing. Every change is saved there at once.
If its sheet.json is gone and its lists still have bags in them, the folder is refused. Put
sheet.json back, or move the lists away to start a new hole.

## A first hole
In a form, Enter goes to the next field, and saves after the last. Depths are in meters.

1. Press `r` to log a rock: `0`, `3`, `Basalt`. Log two more: `3`, `3.2`, `Quartz vein`, and `3.2`,
   `9`, `Schist`. If From is left empty, a rock starts where the deepest one ends.
2. Press `z` to mark a zone for sampling: `1`, `7`, `Pyrite`.
3. Press `l` to note lost core: `4.2`, `5`, `Washed out`.
4. Press `2` to see five samples and three checks, and `3` to see that the vein is too short.
5. Press `w`, and take DH-7/cutting-list.csv to the shed.
6. As each bag is closed, select it on page 2 and press `s`. Press `w` again, and send
   DH-7/dispatch-list.csv to the laboratory with the bags. It lists **only the sealed bags**.

Keep sheet.json and the cutting list from the laboratory, since both say which bags are checks.
Editing the log can renumber bags that aren't sealed, so seal the ones that are cut before you edit.

| Key | What it does |
|-|-|
| `1` `2` `3`, Tab, ← → | Show the log, the bags, or the parts of zones that are left out |
| ↑ ↓, Page Up, Page Down, Home, End | Select a row |
| `r` `z` `l` | Add a rock, a zone or lost core |
| `e` or Enter, `d` or Delete | Edit or delete the selected entry of the log |
| `s`, `a` | Seal the selected bag, or it and all above it |
| `o` | Reopen a bag that was sealed by mistake |
| `p` | Set the hole's name, the sample lengths, the first number and how often checks come |
| `w` | Write both lists |
| `q` | Quit |

At first, samples are 0.30 to 1.50 m long, with 1.00 m preferred, bags start at 1001, and every 20
bags have one check of each kind. The picture under the table shows the core around the selected
row, where `x` is lost core and `!` is too short to sample.

## What a laboratory could still guess
The dispatch list has only numbers, but a laboratory that knows this program can reason from them:
- Every block with a sample has three checks, however few bags it has. So if a list runs from 1001
  to 1024, three of the last four bags are checks, though the list doesn't say which.
- Once a short block has been sent, the bags that are added to it later are all samples.
- Open checks stay beside their block's samples, but a sealed check never moves. So one can be left
  alone if the open samples around it are deleted.
- If a zone above sealed samples is deleted, that block's open checks may gather just below its
  first sample. So the first bags after a gap in the numbers are likelier to be checks.
- Open bags are left out, so a check that's sealed before its neighbors stands apart on the list,
  as a sample would. Seal a block's bags together if you can.

## What's proved
These hold for every sheet, whether it was typed in or read from a file:
- No sample or duplicate crosses a rock boundary or includes lost core.
- No centimeter is in two samples, apart from duplicates. Every selected centimeter that wasn't lost
  is in a sample, or else in a piece that's reported as too short and is under the shortest length.
- Core is reported as too short only if it has to be. A cut has to be made at each end of a rock, a
  zone, lost core or a sealed sample. Between two such cuts there's at most one sliver, and no other
  samples within the limits would leave less. Slivers on either side of such a cut can still touch.
- Core that's reported as lost was logged as lost.
- A sample that isn't sealed yet is inside a zone, and within the length limits.
- No two bags have the same number.
- No open check is cut off from all the samples of its block by unused numbers.
- A duplicate names a bag that holds the same core, and is never sealed unless that bag is.
- The dispatch list depends only on which numbers are sealed, and not on what the bags hold. The
  numbers themselves can still hint at the checks, as described above.

These hold for every change:
- It does what was asked to the log and the preferences, and leaves the rest of them as they were.
- Only sealing seals a bag, and it seals just the chosen bags and the originals of their duplicates.
- No change but reopening it, or its original, alters a sealed bag's number or contents. The
  numbering can't change while a bag is sealed.
- It's refused only for a reason that's true: it overlaps the entry that's named, it puts a rock
  boundary or lost core in the sealed bag that's named, or it changes the numbering while a bag is
  sealed. So the sheet never refuses to seal, reopen or delete, though saving may fail.

And of the program as it runs:
- A change is shown only after it has been saved to sheet.json.
- Once the sheet changes, the lists aren't marked up to date until both have been written again.
- Only the dispatch list is written to dispatch-list.csv, and only the cutting list to
  cutting-list.csv.
- No list is written until sheet.json has been found to hold the sheet on the screen, or has been
  found missing and then saved.
- A folder is taken for a new hole only if each list was found to be missing, or was read and judged
  to have nothing but headings. That judgment is only tested.
- Each new hole draws the seed that places its checks at random, from some four billion, and no
  change alters it.

The proofs start at a change and end at the sheet, or at the call that saves a file. They don't
cover how keys become a change, or how a sheet becomes text. They also don't rule out a panic: an
index or a sum that couldn't be proved safe is checked at run time.

## What's only tested
Most of the first four are checked on random holes, after random changes.
- That cuts are as close to the preferred length as they can be, and that all the lost core in a
  zone is reported.
- That each block of numbers has its three checks, in places that are scattered and differ from hole
  to hole, and that a duplicate repeats the nearest sample.
- That sealing a bag changes nothing else in the plan, and that open bags take the lowest free
  numbers unless that would cut checks off.
- The rows of the two lists, and of pages 2 and 3.
- The rest of the screen, the forms, and the wording of a refusal.
- That only `w` writes the lists, and that both are compared with the sheet when a hole is opened.
- That a new hole leaves alone an earlier hole's lists that arrive before its first `w`. Lists that
  arrive later, or are beside a sheet.json when it's opened, are taken for that hole's own.
- That a saved sheet reads back the same, and what a full disk, a failing disk or a power cut leaves.
- That a second window is kept out of a hole, and that a sheet.json which another program has
  replaced isn't written over. One that's replaced during a save can still be lost.

## What's checked at run time
A sheet.json whose entries overlap, or whose sealed bags break these rules, is refused when it's
read, and left as it is. Sealed bags are checked against the log at every change, which is how an
edit that would spoil one is refused.
