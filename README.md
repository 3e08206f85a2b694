# Drill Core Sample Sheet

A logging form for the terminal. Describe a drill hole by depth, and it divides the promising zones
into laboratory samples along the rock's own boundaries, numbers the bags, and slips blanks,
duplicates and reference samples in among them.

    stet build
    tmp/main DH-7

DH-7 is the hole's folder, which is made if it's missing. Every change is saved there at once.

## A first hole
In a form, Enter goes to the next field, and saves after the last. Depths are in meters.

1. Press `r` to log a rock: `0`, `3`, `Basalt`. Log two more: `3`, `3.2`, `Quartz vein`, and `3.2`,
   `9`, `Schist`. If From is left empty, a rock starts where the deepest one ends.
2. Press `z` to mark a zone for sampling: `1`, `7`, `Pyrite`.
3. Press `l` to note lost core: `4.2`, `5`, `Washed out`.
4. Press `2` to see five samples and three checks, and `3` to see that the vein is too short.
5. Press `w`, and take DH-7/cutting-list.csv to the shed.
6. As each bag is closed, select it on page 2 and press `s`. Press `w` again, and send
   DH-7/dispatch-list.csv to the laboratory with the bags. It lists **only the sealed bags**.

Keep sheet.json and the cutting list from the laboratory, since both say which bags are checks.
Editing the log can renumber bags that aren't sealed, so seal the ones that are cut before you edit.

| Key | What it does |
|-|-|
| `1` `2` `3`, Tab, ← → | Show the log, the bags, or the parts of zones that are left out |
| ↑ ↓, Page Up, Page Down, Home, End | Select a row |
| `r` `z` `l` | Add a rock, a zone or lost core |
| `e` or Enter, `d` or Delete | Edit or delete the selected entry of the log |
| `s`, `a` | Seal the selected bag, or it and all above it |
| `o` | Reopen a bag that was sealed by mistake |
| `p` | Set the hole's name, the sample lengths, the first number and how often checks come |
| `w` | Write both lists |
| `q` | Quit |

At first, samples are 0.30 to 1.50 m long, with 1.00 m preferred, bags start at 1001, and every 20
bags have one check of each kind. The picture under the table shows the core around the selected
row, where `x` is lost core and `!` is too short to sample.

## What's proved
These hold for every sheet, whether it was typed in or read from a file:
- No sample or duplicate crosses a rock boundary or includes lost core.
- No centimeter is in two samples, apart from duplicates. Every selected centimeter that wasn't lost
  is in a sample, or else in a piece that's reported as too short and is under the shortest length.
- A sample that isn't sealed yet is inside a zone, and within the length limits.
- No two bags have the same number.
- No change but reopening it, or its original, alters a sealed bag's number or contents.
- The dispatch list depends only on which numbers are sealed, and not on what the bags hold.

## What's only tested
- That cuts are as close to the preferred length as they can be, and leave as little as possible.
- That each block of numbers has its three checks, in scattered places, and that a duplicate names
  the right bag.
- That fair edits are accepted, and that sealing a bag changes nothing else in the plan.
- The screen, the forms, what's written in the two lists, and saving and loading, including a full
  disk and a power cut.

A sheet.json whose entries overlap, or whose sealed bags break these rules, is refused when it's
read, and left as it is.
