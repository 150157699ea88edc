# Notes

## Open questions
None.

## Rules that must always hold
1. After a run succeeds, each of its catalog numbers is in exactly one caption among the folder's untouched plates, and in one row of its index, unchanged.
2. A rim too short or irregular to give a reliable diameter, by itself or joined to others of its vessel, is drawn as a wall section alone, and no diameter is given for it.
3. Reconstructed lines are always dashed.
4. All drawings on a plate share one scale, which is the one printed on it.
5. Every fragment on a plate has that plate's shape.
6. No drawing overlaps another or runs off its plate.
7. No file of mine is replaced or removed, apart from the plates of an earlier run.
8. A rim with more than half of its arc in one gap never gets a diameter, a share or a reconstructed line, and a rejected diameter never changes a plate's scale.
9. A rim whose widest gap is over twice the next widest never counts as complete because its first point was repeated.
10. No rim gets a diameter if its unrounded ±, with credit for a dozen points at most, is over 10% of it. For joined sherds, that's the vessel's ±.
11. Every warning of a reduced scale names a fragment whose figure needs that scale.
12. A joined figure has all the usable sherds of one vessel and no others, and none of the four reasons against joining applies to it.
13. A sherd that isn't usable stays a lone section, and never changes a vessel's diameter, ±, share or wall.
14. A plate's file name, its heading and its rows in the index give the same number.
15. A run never changes or removes a plate that's numbered below its first.
16. A pot's right half reaches as far from the axis as its measured outer face does.
17. A turn of 30° or more that's in plain view has its dashed level line, unless it's within 4 mm of another.

## Other rules
- Spaces around a cell aren't part of it.
- A catalog number or shape can't be blank. Neither they nor a vessel's name can hold control characters, which include line separators and those that override, embed or isolate the direction of text. The invisible left-to-right and right-to-left marks are allowed. A very long one is set smaller, and never cut.
- A vessel cell that shows nothing, such as a no-break space, is blank.
- The rows for one part of a fragment have to be together. A second batch is refused as a number that was used twice.
- A fragment needs two points on each face, but no rim points. A section that crosses itself, is inside out or has no thickness is refused, but one may touch itself, as a folded rim does. Such faults are reported once every row can be read.
- No rim point is ever corrected, or dropped as a suspected slip.
- A coordinate has to be within 1,000,000 mm of zero. A comma in a number is always a decimal comma, and a row can't have both kinds of decimal mark.
- Columns may come in any order, others are ignored, and semicolons or tabs may separate them. No two may have the same name, and every line that isn't empty needs a cell for each. A file with no measurements is refused.
- A quoted note may have several lines, but is refused if it seems to hold a row of measurements, as it does between two ditto marks (").
- Shapes and catalog numbers are sorted as people count, so A9 is before A10. Within a shape, lone sections come last.
- Numbers that sort alike, such as 7 and 007, are listed by shape, then with those whose own rim is in doubt last, and then in the file's order. Joining never changes that. Vessels whose names sort alike are warned of in the order of their figures.
- Sections are compared for height over both faces, to a millionth of a millimeter, so that the choice of origin can't break a tie.
- A joined caption's numbers have a dot between neighbors, and take the fewest lines that the page's width allows. Beyond 25 lines they're set smaller, in the same space. The extra lines count toward whether the figure fits the page.
- A shape that has to be reduced gets the first of 1:2, 3, 4, 5, 6, 8, 10, 15, 20 and so on at which it fits.
- Everything but the measured section is dashed, including the whole rim line, however much of it survives.
- A turn is measured between points at least 3 mm before and after it, so there's none in a face's last 3 mm. The right half shows the turns that are seen from outside, and the cut-open half those of the lip and the inner face.
- A turn's level line runs to the axis, or stops where the section is in the way, as a raised boss is. Where the outline or a level edge of the section runs along such a line, only that is drawn. So a flat floor's line starts at its break, and one that reaches the axis has none.
- A level line within 4 mm of another on its half is left out. The rim's line is kept first, and then the bottom's. On the cut-open half, a line that's under 3 mm long gives way to a longer one.
- The right half is closed at the bottom if the outer face ends, or leaves its greatest depth, at least 3 mm nearer the axis than where it first reached that depth. Ending over halfway from there to the axis is enough too. Otherwise it's open, unless a turn has its line there.
- A plate that's edited during a run stops it when that plate's turn comes, and is left as it is. So does a file such as Plate-001.svg, on a disk that ignores case.
- If a run has numbers that are already below `--first`, and an edited plate in its way too, only the numbers are reported.
