# Reviews

## 2027-01-08, of commit 7465e57
I found two small bugs, and no panic or lost file. Nothing was wrong with `--first`.

I ran the built program on:
- 20,000 arcs of known size, 60,000 with one mistyped point, and 2,500 random walls. I looked at the plates of 15 awkward profiles, and of labels in several scripts.
- CSV files with each separator and line ending, ditto marks, odd numbers, markup in labels and repeated rows.
- `--first` at its edges, with links, cut-off plates, names like a plate's, six runs at once and runs killed halfway.
- 60,000 sherds in 20,000 vessels (8 s), a rim of a million points (1 s) and a flat base of 80,000 (6 s).

### Bugs
Both use these rim points: (100, 0), (92.4, 38.3), (70.7, 70.7), (38.3, 92.4), (0, 100).

1. **A Turkish shape's name in capitals becomes a second shape.**
   - Input: fragment A of shape `Kapaklı` and B of shape `KAPAKLI`, each with outer (0, 0), (-12, 40) and inner (-6, 0), (-18, 38).
   - Right: one plate, headed `Kapaklı`. NOTES.md says that shapes that differ only in case are one shape.
   - Seen: B is on plate 1 and A on plate 2, with no warning. If they share a vessel, the file is refused: `vessel V is KAPAKLI here, but Kapaklı on line 2`. `Testi` and `TESTİ` are split too, while `Gefäß` and `GEFÄSS` are one.
2. **A bowl with a raised boss in its floor loses the level line of a turn in its inner face.**
   - Input: outer (0, 0), (-5, 40), (-50, 60), (-70, 60), (-90, 30), (-100, 30), and inner (-5, 0), (-10, 37), (-51, 55), (-68, 55), (-87, 25), (-100, 25).
   - Right: a level line on the cut-open half at depth 37, where the inner face turns by 59°. NOTES.md says that a turn of 30° or more is carried to the axis, and this one is in plain view between the wall and the boss.
   - Seen: no line there. It's drawn if the floor is flat, with the faces ending (-50, 60), (-100, 60) and (-51, 55), (-100, 55).

### For the owner to decide
An owner could want these as they are, but each exits with 0 and no warning.

Not in README.md:
- **Sorting the sheet by catalog number and part can hide a number that was used twice.** The two fragments' rows are then together, and are read as one fragment. It's usually refused because the section crosses itself, but 24 of 450 random pairs passed, most with two points on a face.
- **Noise in a scanned wall is drawn as turns.** Of 100 straight walls with a point every 0.5 mm, none got a false level line with 0.1 mm of noise, 16 did with 0.2 mm, and all did with 0.3 mm.
- **A turn within 4 mm of another level line gets none of its own.** NOTES.md doesn't give that exception.
- **`-` in the vessel column is a name.** Two bowls of one size that are marked so are joined as `vessel -`.
- **"Made elsewhere" doesn't cover this command's own plates.** One that's copied in from another folder as plate-040.svg is removed by a run with `--first 10`.

Limits that README.md already names, and that are still there:
- The rim (0, 0), (-11.5, -2.4), (-22.3, -7), (-32.1, -13.7), (-40.3, -22) gives 121 ± 11 and 12%. Without the minus sign of -32.1, it gives 95 ± 8 and 28%. Of the 60,000 slips, 18 gave a diameter that was out by over a fifth.
- Two quarters of one 200 by 220 mm oval give 187 ± 2 and 236 ± 3.
- Five even points over 92% of a rim give 77%. Over 67%, with the first repeated, they give 100%.
- Sherds of a 200 mm pot and a 224 mm pot are joined as 201 ± 3, if they're given one vessel.
- An earlier plate that's only a link to a later one is left pointing at nothing.
- A label of fourteen Ⅷ prints over its neighbors' numbers.

## 2027-01-08, second review, of commit 05b3606
I found two bugs in the drawing, both where a wall ends on an exactly level stretch. I found no panic, lost file or wrong diameter. The code hasn't changed since the review above, so its two bugs are still open.

I ran the built program on:
- Some 20 profiles that end in a shoulder, a foot, a flange or part of a base, and looked at their plates.
- 40,000 walls on a small grid, where sides often touch. None that's inside out or encloses a part twice was accepted, and the 6,285 that were accepted were all drawn.
- 3,000 rims, each moved nearly a kilometer, turned and shuffled. No diameter, ±, share or reason changed.
- Blank and repeated headings, a byte order mark before `vessel`, UTF-16, Latin-1, two files run together, a file cut short, ditto marks with each separator, and input from a pipe.
- A later plate that's a symbolic or hard link to an earlier one, a folder or pipe with a plate's name, hidden files, and a full disk for the index. No plate below `--first` changed.
- 11,000 plates (6 s, and 10 s to replace them), a wall of 400,000 points (9 s) and a fold that touches at 20,000 (6 s).

### Bugs
Both use the rim points of the review above, which give 200 mm. Both exit with 0 and no warning.

1. **A jar's level shoulder is left off its right half.**
   - Input: outer (0, 0), (0, 30), (40, 30), and inner (-6, 0), (-6, 36), (40, 36). That's a neck, and 40 mm of flat shoulder.
   - Right: the outline goes down the neck and out along the shoulder to 140 mm from the axis, with a level line at the 90° turn. SPEC.md says that the wall is mirrored, and NOTES.md that a turn of 30° or more is carried to the axis.
   - Seen: the outline is just the neck, from (100, 0) to (100, 30), with no level line. So the pot reaches 140 mm on the left and 100 mm on the right. With the last outer point at (40, 30.1), both the shoulder and the line are drawn.
2. **A dish's flat base isn't drawn on its right half, unless over half of its radius survives.**
   - Input: outer (0, 0), (-20, 40), (-55, 40), and inner (-6, 0), (-24, 34), (-55, 34). That's 35 mm of a base whose radius is 80 mm.
   - Right: a line along the bottom at depth 40, since the base was measured and the wall turns into it by 63°. NOTES.md leaves the bottom open only where the base doesn't survive, and gives no limit of a half. The inner face's 62° turn at depth 34 should have its level line too.
   - Seen: the outline stops at (80, 40) and the bottom is open, as if the wall had broken off above the base. There's no level line on either half but the rim's. With the last outer point at (-55, 40.1), the bottom is closed. With both faces going on to x = -60 it's closed too, but the inner line is still missing.

### For the owner to decide
Each exits with 0 and no warning, unless it says otherwise.

Not in README.md:
- **A wall that's measured with x inward and y upward is drawn upside down.** That's how a left-hand section lies on graph paper. Either mistake alone is refused, but outer (0, 0), (12, -40) with inner (6, 0), (18, -38) gives a pot with its lip at the bottom and its break as the rim.
- **If one face is measured much further down than the other, the straight line between their ends is taken as the break.** Outer (0, 0), (-4, 30), (-20, 55), (-45, 70) with inner (-6, 0), (-8, 15) fills part of the bowl's hollow with black, as measured wall. A bowl with the longer face inside can be refused as crossing itself.
- **A whole foot ring can be left open at the bottom.** It is for outer (0, 0), (-40, 40), (-40, 50), (-48, 50), (-48, 43), (-65, 43) with inner (-7, 0), (-43, 35), (-65, 37). It's closed if both go on to x = -75.
- **On a shoulder that rises from the neck, the break is drawn as a turn of the pot.** Outer (0, 0), (0, 30), (40, 20) with inner (-6, 0), (-6, 36), (42, 26) gets a level line at the break, and an outline that comes back along the inner face.
- **A doubled or no-break space inside a shape's name makes another shape.** `cooking pot` typed in those three ways gives three plates.
- **A vessel column with a slightly different heading is ignored,** so nothing is joined. That goes for `vessel no`, and for `vessel` with a no-break space after it.
- **A symbolic link among the plates to be replaced can stop a run partway.** With plate-002.svg a link to plate-001.svg, plate 1 is saved, and then the run exits with 2. Running again doesn't help until the link is removed.

Limits that README.md already names, and that the review above didn't list:
- `12`, and `12` with a no-break space after it, are two fragments whose numbers look the same.
- A catalog number that's in two trenches' files is on two plates of one report.
