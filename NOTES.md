# Notes

## Open questions
None.

## Rules that must always hold
1. After a run succeeds, each of its catalog numbers is in exactly one caption among the folder's untouched plates, and in one row of its index, unchanged.
2. A rim that can't give a reliable diameter is drawn as a wall section alone. It gets no diameter, share or reconstructed line, and its rejected diameter never changes a plate's scale. That goes for a rim that's too short or irregular, has more than half of its arc in one gap, or has an unrounded ± of over 10% of its diameter, with credit for a dozen points at most. Joining can overcome only the last of these, and the vessel's ± is then held to the same 10%.
3. A joined figure has all the usable sherds of one vessel, and none of the four reasons against joining applies to it. No other sherd is in it, or changes its diameter, ±, share or wall.
4. A rim whose widest gap is over twice the next widest never counts as complete because its first point was repeated.
5. Every line but the measured section is reconstructed, and is dashed. That includes the whole rim line, however much of it survives.
6. A pot's right half reaches as far from the axis as its measured outer face does.
7. A turn of 30° or more that's in plain view has its level line, unless it's within 4 mm of another on its half.
8. All the fragments on a plate have its shape, and are drawn at the scale that's printed on it. No drawing overlaps another or runs off the plate.
9. Every warning of a reduced scale names a fragment whose figure needs that scale.
10. A plate's file name, its heading and its rows in the index give the same number.
11. A run replaces or removes none of the user's files but the untouched plates of an earlier run, and none of those that's numbered below its first.

## Other rules
### The file of measurements
- Columns may come in any order, others are ignored, and semicolons or tabs may separate them. No two may have the same name, and every line that isn't empty needs a cell for each. A file with no measurements is refused.
- Spaces around a cell aren't part of it.
- A quoted note may have several lines, but is refused if it seems to hold a row of measurements, as it does between two ditto marks (").
- A catalog number or shape can't be blank. A cell that shows nothing, such as a no-break space, is blank, in the vessel column too.
- None of those three labels can hold control characters, which include line separators and those that override, embed or isolate the direction of text. The invisible left-to-right and right-to-left marks are allowed.
- A coordinate has to be within 1,000,000 mm of zero. A comma in a number is always a decimal comma, and a row can't have both kinds of decimal mark.
- The rows for one part of a fragment have to be together. A second batch is refused as a number that was used twice.
- A fragment needs two points on each face, but no rim points. A section that crosses itself, is inside out or has no thickness is refused, but one may touch itself, as a folded rim does. Such faults are reported once every row can be read.

### Order, scale and captions
- Shapes and catalog numbers are sorted as people count, so A9 is before A10. Within a shape, lone sections come last.
- Numbers that sort alike, such as 7 and 007, are listed by shape, then with those whose own rim is in doubt last, and then in the file's order. Vessels whose names sort alike are warned of in the order of their figures.
- Sections are compared for height over both faces, to a millionth of a millimeter, so that the choice of origin can't break a tie.
- A shape that has to be reduced gets the first of 1:2, 3, 4, 5, 6, 8, 10, 15, 20 and so on at which it fits.
- A very long label is set smaller, and never cut.
- A joined caption's numbers have a dot between neighbors, and take the fewest lines that the page's width allows. Beyond 25 lines they're set smaller, in the same space.

### Level lines
- A turn is measured between points at least 3 mm before and after it, so there's none in a face's last 3 mm. The right half shows the turns that are seen from outside, and the cut-open half those of the lip and the inner face.
- A turn's level line runs to the axis, or stops where the section is in the way, as a raised boss is. Where the outline or a level edge of the section runs along such a line, only that is drawn. So a flat floor's line starts at its break, and one that reaches the axis has none.
- Of two level lines within 4 mm of each other on one half, only one is drawn. The rim's is kept first, and then the bottom's. On the cut-open half, a line that's under 3 mm long gives way to a longer one.
- The right half is closed at the bottom if the outer face ends, or leaves its greatest depth, at least 3 mm nearer the axis than where it first reached that depth. Ending over halfway from there to the axis is enough too. Otherwise it's open, unless a turn has its line there.

### The folder
- A plate that's edited during a run stops it only when that plate's turn comes. So does a file such as Plate-001.svg, on a disk that ignores case.
- If a run has numbers that are already below `--first`, and an edited plate in its way too, only the numbers are reported.
