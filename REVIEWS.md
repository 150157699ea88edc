# Reviews

## 2027-01-08, of commit 7465e57
I found two small bugs, and no panic or lost file. Nothing was wrong with `--first`.

I ran the built program on:
- 20,000 arcs of known size, 60,000 with one mistyped point, and 2,500 random walls. I looked at the plates of 15 awkward profiles, and of labels in several scripts.
- CSV files with each separator and line ending, ditto marks, odd numbers, markup in labels and repeated rows.
- `--first` at its edges, with links, cut-off plates, names like a plate's, six runs at once and runs killed halfway.
- 60,000 sherds in 20,000 vessels (8 s), a rim of a million points (1 s) and a flat base of 80,000 (6 s).

### Bugs
Both use these rim points: (100, 0), (92.4, 38.3), (70.7, 70.7), (38.3, 92.4), (0, 100).

1. **A Turkish shape's name in capitals becomes a second shape.**
   - Input: fragment A of shape `Kapaklı` and B of shape `KAPAKLI`, each with outer (0, 0), (-12, 40) and inner (-6, 0), (-18, 38).
   - Right: one plate, headed `Kapaklı`. NOTES.md says that shapes that differ only in case are one shape.
   - Seen: B is on plate 1 and A on plate 2, with no warning. If they share a vessel, the file is refused: `vessel V is KAPAKLI here, but Kapaklı on line 2`. `Testi` and `TESTİ` are split too, while `Gefäß` and `GEFÄSS` are one.
2. **A bowl with a raised boss in its floor loses the level line of a turn in its inner face.**
   - Input: outer (0, 0), (-5, 40), (-50, 60), (-70, 60), (-90, 30), (-100, 30), and inner (-5, 0), (-10, 37), (-51, 55), (-68, 55), (-87, 25), (-100, 25).
   - Right: a level line on the cut-open half at depth 37, where the inner face turns by 59°. NOTES.md says that a turn of 30° or more is carried to the axis, and this one is in plain view between the wall and the boss.
   - Seen: no line there. It's drawn if the floor is flat, with the faces ending (-50, 60), (-100, 60) and (-51, 55), (-100, 55).

### For the owner to decide
An owner could want these as they are, but each exits with 0 and no warning.

Not in README.md:
- **Sorting the sheet by catalog number and part can hide a number that was used twice.** The two fragments' rows are then together, and are read as one fragment. It's usually refused because the section crosses itself, but 24 of 450 random pairs passed, most with two points on a face.
- **Noise in a scanned wall is drawn as turns.** Of 100 straight walls with a point every 0.5 mm, none got a false level line with 0.1 mm of noise, 16 did with 0.2 mm, and all did with 0.3 mm.
- **A turn within 4 mm of another level line gets none of its own.** NOTES.md doesn't give that exception.
- **`-` in the vessel column is a name.** Two bowls of one size that are marked so are joined as `vessel -`.
- **"Made elsewhere" doesn't cover this command's own plates.** One that's copied in from another folder as plate-040.svg is removed by a run with `--first 10`.

Limits that README.md already names, and that are still there:
- The rim (0, 0), (-11.5, -2.4), (-22.3, -7), (-32.1, -13.7), (-40.3, -22) gives 121 ± 11 and 12%. Without the minus sign of -32.1, it gives 95 ± 8 and 28%. Of the 60,000 slips, 18 gave a diameter that was out by over a fifth.
- Two quarters of one 200 by 220 mm oval give 187 ± 2 and 236 ± 3.
- Five even points over 92% of a rim give 77%. Over 67%, with the first repeated, they give 100%.
- Sherds of a 200 mm pot and a 224 mm pot are joined as 201 ± 3, if they're given one vessel.
- An earlier plate that's only a link to a later one is left pointing at nothing.
- A label of fourteen Ⅷ prints over its neighbors' numbers.
