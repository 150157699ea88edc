# Notes

## Open questions
- **When is a rim too short or irregular?** The spec gives no numbers. README.md lists the ones that were chosen, which are constants at the top of src/rim.stet.
- **Which lines count as reconstructed?** Taken to be all but the measured wall section, so the mirrored outline and the whole rim line are dashed, however much of the rim survives.
- **Is the scale common to all plates, or only within one?** All plates get the same scale, except that a shape with a pot too large for the page is drawn smaller, with a warning.

## Rules that must always hold
1. Every fragment appears exactly once, under its unchanged catalog number.
2. A rim too short or irregular to give a reliable diameter is drawn as a wall section alone, and no diameter is given for it.
3. Reconstructed lines are always dashed.
4. All drawings on a plate share one scale, which is the one printed on it.
5. A plate holds pots of one shape.
6. No drawing overlaps another or runs off its plate.
7. No file of mine is replaced or removed, apart from the plates of an earlier run.
