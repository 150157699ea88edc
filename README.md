# Pottery Profile Plates

This command draws pots from the broken pieces of their rims. It's for the finds registrar at a dig, who has hundreds of rim fragments, or sherds, to illustrate.

You give it a CSV file of points that you measured along each fragment's rim and down its wall. It estimates the pot's diameter, and the fragment's *share*, which is the percentage of the whole rim that survives on it. It then draws the pots on A4 plates in SVG, grouped by shape, and prints an index of them.

A pot's left half is cut open, with the measured wall in black, and its right half is seen from outside. Every reconstructed line is dashed. If a rim can't give a reliable diameter, its wall is drawn alone, as a *lone section*.

## Drawing plates
Build the command once, from the top of this project.

    stet build -o tmp/plates

Then give it a file of measurements, and a folder for the plates. In this guide, a line that starts with `$` is one to type, and the lines below it are what it prints. The finds in examples/ are made up.

    $ tmp/plates examples/finds.csv tmp/season
    catalog  shape  plate  diameter (mm)  rim  note
    27/002   Jars       3        149 ± 3  27%
    27/004   Bowls      1        178 ± 5  24%
    27/006   Cups       2         90 ± 2  33%
    27/008   Jars       3        110 ± 1  39%
    27/011   Bowls      1        224 ± 6  17%
    27/012   Bowls      1        160 ± 2  31%
    27/015   Jars       3        142 ± 6  18%
    27/019   Bowls      1        213 ± 7  15%
    27/023   Bowls      1        200 ± 1  42%
    27/027   Jars       3       198 ± 10  13%
    27/030   Bowls      1        142 ± 7  19%
    27/031a  Bowls      1              -    -  section only: rim too short
    27/031b  Bowls      1              -    -  section only: rim irregular
    27/035   Jars       3              -    -  section only: rim too short
    27/040   Bowls      1              -    -  section only: diameter uncertain
    $ ls -1 tmp/season
    plate-001.svg
    plate-002.svg
    plate-003.svg

Each row of the index says which plate has a fragment, and gives its pot's diameter with a ± for how sure that is. The `rim` column is the share. Print the plates at 100%, so that their scale is true.

The scale is 1:3 unless you choose another with `--scale`. If a pot won't fit the page, all the plates of its shape are drawn smaller, with one warning for the shape.

    $ tmp/plates examples/finds.csv tmp/season --scale 1 > tmp/index.txt
    plates: Bowls is drawn at 1:2 to fit 27/011 on the page
    plates: Jars is drawn at 1:2 to fit 27/002 on the page

A warning names the first figure in the index that by itself, with its caption, would need that scale. A wall is drawn as typed, whatever its size, so if the scale is a surprise, look there for a slip such as 3000 for 30.00.

Running again replaces the folder's plates, and removes any that are left over. It only does that to *untouched* plates, which are those that it made and nobody has changed. If you've edited one, even while the run is under way, the run stops until you move or rename it.

## The measurements
The input is a UTF-8 CSV file with a row for each point, in millimeters.

    catalog,shape,part,x,y
    007,bowl,rim,65,0
    007,bowl,rim,60,25
    007,bowl,rim,52,39
    007,bowl,rim,25,60
    007,bowl,rim,0,65
    007,bowl,outer,0,0
    007,bowl,outer,-12,40
    007,bowl,inner,-6,0
    007,bowl,inner,-18,38

- **rim** points follow the outer edge of the lip from break to break, as seen from above, from any origin. Spread them evenly along the rim, closer together than the lost part is long. For a complete rim, go all the way round and repeat the first point.
- **outer** and **inner** points run down each face from the lip to the break, with the fragment held as the pot stood. x grows outward and y downward, from any origin that both faces share.
- The first outer point is on the edge that the rim points follow, which is where the diameter is taken. Give the top of a rounded lip as the first inner points. Points are joined by straight lines.
- Shapes that differ only in case are one shape, under its first spelling. In shapes alone, i, I, ı and İ are one letter, so `Kapaklı` and `KAPAKLI` are one. Any other accent makes another shape, so `Κύλιξ` and `ΚΥΛΙΞ` are two.
- An optional **vessel** column joins the sherds of one pot. See "Vessels" below.

A file with mistakes is refused whole, with their line numbers, and the exit code is 1. It's 2 for a wrong option, a file that can't be read or written, or a number that's already on an earlier plate.

## The share and the ±
A fragment's share is the part of the fitted circle that its rim points cover. A repeated first point makes it 100% only if they cover over half of the circle, and their widest gap is at most twice the next widest, by angle. Otherwise the repeat changes nothing. So a complete rim needs points all the way round, and a few points round most of a rim can still pass as whole: five even points over 240° or more do.

The ± is two standard errors, taking the points to be no better than 0.2 mm, and is rounded up. It gives credit for a dozen points at most: for N different points, with N over 12, it's multiplied by the square root of N/12 before it's rounded. That wider ± also decides `diameter uncertain` and `wall crosses axis`, so a short sherd can be drawn alone however densely it was scanned. Every point still counts in the circle, the share, the gaps and how irregular the rim is.

The ± assumes a round pot: a short piece of an oval one can't be told from a piece of a circle.

## When a section is drawn alone
| The caption says | Because |
|-|-|
| too few rim points | There are fewer than five different ones. |
| rim too short | Under 5% of the rim survives, or the points show no curve. |
| rim irregular | The points typically miss the best circle by over 2% of its radius. |
| diameter uncertain | The ± is over 10% of the diameter. |
| wall crosses axis | The wall reaches further in than the radius and its margin allow. |
| gap in rim points | One gap between neighboring points takes up more than half of their arc, by angle. |

The first reason that applies is given. The points are taken in order round the fitted circle, however they were listed, and their arc is the circle less its widest gap, even for a complete rim.

If you see `gap in rim points`, look for a mistyped point, such as 940 for 94.0 or a wrong sign. One stray point can fit a very different pot, and the command never corrects or drops a point, since it can't tell which is wrong. If they're all right, measure points that are spread along the rim.

## Vessels
A *vessel* is a pot that you have several sherds of. To draw them as one, give them the same name in the `vessel` column, on every one of their rows. Leave it blank for the other fragments. Names follow the rules for catalog numbers, so `V1` and `v1` are two vessels. A vessel has one shape, and each sherd keeps its own origin. A fragment that's alone in its vessel is treated as if it had none.

    $ tmp/plates examples/trench-b.csv tmp/vessels
    catalog  shape  plate  diameter (mm)  rim  note
    321      Bowls      1        200 ± 3  25%  vessel V4
    322      Bowls      1        200 ± 3  10%  vessel V4
    323      Bowls      1              -    -  section only: rim too short; apart from vessel V4
    324      Bowls      1        160 ± 2  28%

Only *usable* sherds are joined, and it takes at least two. A sherd is usable if nothing in the table above applies to it, apart from `diameter uncertain`. So sherds that are each uncertain can make a pot together. But that reason comes before a wall that crosses the axis, and before a gap, so look for those if an uncertain sherd is left out with no warning.

A usable sherd of diameter d ± m has the weight w = d⁴/m². The vessel's diameter is D = Σw / Σ(w/d), and its ± is M = D² / √Σw. Each sherd's share becomes its own times d/D. Nothing is rounded until it's printed, and no share is printed as over 100%.

| None is joined, and the warning says | If, of the usable sherds |
|-|-|
| diameter uncertain | M is over 10% of D. |
| diameters differ | Some d differs from D by more than both 2m and 10% of D. |
| too much rim | The shares add up to over 105%. |
| wall crosses axis | Some wall reaches further in than (D + M)/2. |

The first reason that applies is given, and the exit code stays 0. A sherd that isn't joined is drawn by itself, and listed as `apart from` its vessel.

    plates: vessel V6 is not joined: diameters differ

Joined sherds make one figure, with the wall of the one whose section is tallest, or the first in the index if they tie. The figure goes by that sherd's number. Its caption gives that number, the others in the index's order, the vessel's name, and then D and the sum of the shares. It takes more lines as it needs them.

## Numbering a report's plates
To number a report straight through in one folder, give each run its first plate with `--first N`, from 1 to 9999. It's 1 by default. Say that plates 1 to 11 are maps. The first trench takes three plates, so the second starts at 15.

    $ tmp/plates examples/finds.csv tmp/report --first 12 > tmp/index-a.txt
    $ tmp/plates examples/trench-b.csv tmp/report --first 15 > tmp/index-b.txt
    $ ls -1 tmp/report
    plate-012.svg
    plate-013.svg
    plate-014.svg
    plate-015.svg

The report's first plate of pots is saved as plate-012.svg, is headed "Plate 12", and is 12 in the index. The rest follow, past 9999 if need be. Each index lists only its own run's fragments.

Plates below N stay as they are, even if they were edited or made elsewhere, and they needn't all be there. From N upward, untouched plates are replaced, and one that was edited or made elsewhere stops the run. All those beyond the run's last are removed, including another trench's. **So after redoing one trench, run the later ones again,** in order, each from the number after the last plate so far.

If one of a run's catalog numbers is already on an untouched plate below N, the run changes nothing and prints no index, and the exit code is 2. There's a line for each such number, in the index's order, with the lowest plate that has it.

    $ tmp/plates examples/trench-b.csv tmp/report --first 16
    plates: 321 is already on plate-015.svg
    plates: 322 is already on plate-015.svg
    plates: 323 is already on plate-015.svg
    plates: 324 is already on plate-015.svg

Every sherd in a joined caption counts. A lower plate that was edited, was made elsewhere, can't be read or isn't a file is passed over, so **a fragment on such a plate can still appear twice.**

**To move a trench's plates up,** first delete those of its old plates that are below its new first, or move them out of the folder. Then run it from there, and run the later trenches again. This frees plate 12 for another map.

    $ rm tmp/report/plate-012.svg
    $ tmp/plates examples/finds.csv tmp/report --first 13 > tmp/index-a.txt
    $ tmp/plates examples/trench-b.csv tmp/report --first 16 > tmp/index-b.txt
    $ ls -1 tmp/report
    plate-013.svg
    plate-014.svg
    plate-015.svg
    plate-016.svg

## Limits
Most of these happen with no warning, so check the index and the plates.

**Labels**
- Catalog numbers are compared exactly, even if they look alike. `7`, `007`, `a1` and `A1` are four fragments. A no-break space after a number, or another way of encoding `é`, makes another.
- Sorting the sheet can merge two fragments that share a number. Their rows are then together, so they're read as one fragment's.
- A doubled or no-break space inside a shape's name makes another shape.
- `-` in the vessel column is a name like any other, so sherds that are marked with it can be joined.
- The vessel column has to be headed `vessel`. One with a heading such as `vessel no` is ignored, and then nothing is joined.

**Rims and vessels**
- The widest gap is taken to be the lost part, in whatever order the points are listed. So five even points over 92% of a rim give 77%.
- A mistyped rim point that lands near the other points can pass unnoticed. Along the rim, near can be as far off as the sherd is long.
- A sherd of another pot can be joined unnoticed if its diameter is similar or uncertain.
- A run doesn't join a vessel's sherds from two files.

**Drawings**
- A wall that's measured with x inward and y upward is drawn upside down.
- The break is taken to be the straight line between the ends of the two faces. So if one face is much longer than the other, part of the pot's hollow can be filled with black.
- Noise of 0.2 mm or more in a scanned wall can be drawn as turns, each with a level line. So can the break of a shoulder that rises from the neck.
- Lines keep their widths at every scale, so very fine detail can run together and hide its dashes. That can happen to a flange that's under 0.35 mm thick on paper, or to level lines beyond 1:20.
- A long label of characters that your fixed-width font lacks, such as Ⅷ, can be wider than its space.

**The folder**
- An untouched plate that this command made counts as the folder's own, even if it was renamed or copied in from another folder.
- Plates go by their names. If one below `--first` is only a symbolic link to a later plate, the link is kept, and counts as showing that plate's numbers. But the later plate is still replaced or removed, and what replaces it shows under both names.
- A plate below `--first` that links to a file outside the folder is passed over, with a notice, so its numbers aren't checked.
- A symbolic link among the plates to be replaced can stop a run partway. Remove the link, and run it again.
- An interrupted run is mended by running it again. Each plate is saved whole, but until then old and new plates may be mixed, with a fragment on none or on two.

## What's proved
The compiler proves the rules in this section for every input. **They don't cover the measuring of a rim, the form of a drawing or the final printing,** though many of them rest on those. Nor do they say that a good file is accepted. "What's only tested" has all of that, and the rest of each topic, under the same headings.

The rules on which files may be replaced or removed hold even if a run crashes. The others are about runs that don't.

**Every fragment appears once**
- If a file is accepted, it was read to its end and only blank rows were skipped. Each catalog number that was read from it becomes one fragment, made from all of that number's points and no others, and in the vessel that its rows give.
- Each fragment is placed on the plates exactly once, with its own number, vessel, shape and wall, and is judged by its own rim.
- A plate's markup has the section of each of its figures, and the catalog number of each sherd.
- A run succeeds only if it has tried each plate that the folder lists below its first, and found none of its sherds' numbers there. A number is reported as a repeat just when it was found.
- The index has one row for each fragment, with its number, shape and plate unchanged.

**A doubtful rim is drawn alone**
- The reason is `too few rim points` exactly when there aren't five different ones.
- A sherd's own diameter is never accepted if it misses the 5%, 2% or 10% limit above, or has more than half of its arc in one gap. A gap is given as the reason only when there's no other.
- When a sherd's own diameter is accepted, its ± is two standard errors, widened as above for over a dozen different points. That's the ± that's held to 10%.
- A lone section has no diameter or share in the index.
- A drawing has reconstructed lines exactly when its sherd's diameter was accepted, or it's of joined sherds.
- A lone section's drawing depends on nothing but its wall. A plate is at the scale that you asked for, or is reduced no further than a figure of its own shape needs. So a rejected diameter never changes a scale.

**Half a rim isn't called whole**
- When a sherd's own diameter is accepted, its share is the arc that its points cover, unless the rim is complete. Then it's 100%.
- Such a rim is complete just when its first point is repeated, its points cover over half of the circle, and their widest gap is at most twice the next.

**Vessels**
- In a file that's accepted, all the sherds of a vessel have one shape.
- A joined figure has all the usable sherds of one vessel and no others. There are at least two, and none of the four reasons applies to them. Sherds that meet those conditions are always joined.
- Its diameter, ± and share come from those sherds alone, and it's drawn from that diameter and just one of their walls.
- A usable sherd has none of the faults that make a lone section, except perhaps an uncertain diameter. A sherd with a diameter of its own is always usable, and one that isn't usable is always a lone section.

**Dashes and scale**
- Every reconstructed line is written with a pattern of dashes and gaps.
- The scale that's printed on a plate is the one that its points are divided by, and the one that its scale bar is made for.
- Each scale warning gives the scale of a reduced plate, and names a figure of that shape which, with its caption, needs that scale.

**Layout**
- Every fragment on a plate has that plate's shape, including each sherd of a joined pot.
- The spaces set aside for a plate's figures are on the page and don't overlap.
- Every point of a drawing falls at least 2 mm inside its space, with room for the caption's lines below it.
- The size that's chosen for a line of catalog numbers is small enough for its space, provided that a character's width is at most 0.609 of the font size, or twice that for a wide one such as 陶.

**Plate numbers**
- A run's plates are numbered from `--first` with no gaps. Each has the same number in its file's name, in the heading in its markup, and in its rows of the index.
- A run saves, replaces and removes only the names of plates from its first upward, and no two numbers share a name. It never stops at the start for an edited plate below its first.

**Your files**
- Apart from the hidden leftovers of an interrupted save, a file is replaced or removed only if a check just beforehand takes it for an untouched plate. An edit that's saved in the instant after that check can still be lost.
- A run that succeeds has saved every plate under its number, and removed the higher-numbered plates that it found. It removes no others.
- A run that stops at the start, for an edited plate or a repeated number, has saved and removed no plate.

## What's only tested
Nothing in this section is proved. The tests try each of these on many inputs, but not on all.

**What the proofs rest on**
- Good files are accepted.
- A rim is measured correctly. That means fitting the circle, and working out its arc, gaps, standard error and how irregular it is.
- A drawing has the right form. The black section is the wall that you measured, at the fitted distance from the axis. The outline mirrors it and reaches as far, and the level lines are in the right places, including the one along the bottom.
- The diameter, ±, share and warnings are printed correctly, and a plate's markup is written correctly as its SVG file.

**Every fragment appears once**
- A row's cells are turned into the right labels and numbers, and the right spellings count as one shape.
- A plate's markup doesn't repeat a number.
- The numbers on a lower plate are read correctly, and the right plates are passed over. Repeats are reported in order, each with the right plate.
- Each row of the index is on one line, in its columns.

**A doubtful rim is drawn alone**
- A lone section's caption has no diameter or share.

**Half a rim isn't called whole**
- Repeating the first point never puts a rim in doubt.

**Vessels**
- An uncertain sherd is usable when it has no other fault, and brings its own diameter, ± and share to its vessel.
- D, M and the shares follow the formulas above, and the tallest wall is the one that's drawn.
- The caption is in the right order, the right reason is given for not joining, and the index has the right notes.

**Dashes and scale**
- The gaps in a dashed line show, and no other line fills them, at scales down to 1:10. A figure has no lines but its section and the dashed ones.
- The points are written correctly as decimals, and the scale bar has the right length.
- Each reduced shape has one warning, which names the first figure in the index that needs its scale.

**Layout**
- The shape is printed at the top of its plate.
- The SVG uses the positions and sizes that were chosen. The numbers on a line stay apart, and the caption's other lines fit.

**Plate numbers**
- `--first` has the range and default given above, and nothing else on a plate depends on its number.
- An unreadable plate below the first doesn't stop a run.

**Your files**
- An untouched plate is told from any other file, by its name and the checksum at its end.

## Running the checks
`stet prove --thorough` checks the proofs, and `stet test --thorough --scripts` runs the tests.

Each module in src/ has its tests beside it, and src/scenes/ has those that run the whole command, in a file for each topic. They also try crashes, failing disks, two runs at once, an edit during a run, series of runs into one folder, and hundreds of walls with shoulders, feet, hooks and bosses.

The scripts in test/ run the built program.
- test/readme.py runs the `$` commands on this page, and compares what they print.
- test/run.sh tries a named pipe in a plate's place.
- test/season.py measures the plates and index of some 2,700 fragments at three scales, including hooked rims, bases, lids, very long catalog numbers and mistyped rim points.
- test/vessels.py compares some 600 vessels with a plain model of the rules above, and measures their captions, which have up to 401 numbers.

The last two can only estimate the width of text, since that depends on your fonts.
