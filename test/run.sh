#!/bin/sh
# Runs the built program, $PROGRAM, on a quarter of a rim with a radius of 65 mm.
set -eu

cat > finds.csv <<END
catalog,shape,part,x,y
007,bowl,rim,65,0
007,bowl,rim,60,25
007,bowl,rim,52,39
007,bowl,rim,25,60
007,bowl,rim,0,65
007,bowl,outer,0,0
007,bowl,outer,-12,40
007,bowl,inner,-6,0
007,bowl,inner,-18,38
END
"$PROGRAM" finds.csv site/plates > table
grep -q '^007 .* 130 ± 3  25%' table
grep -q '>007<' site/plates/plate-001.svg

# A pipe with a plate's name is passed over without being read, and the plate beyond it counts.
mv site/plates/plate-001.svg site/plates/plate-002.svg
mkfifo site/plates/plate-001.svg
status=0
"$PROGRAM" finds.csv site/plates --first 3 > table 2> errors || status=$?
[ "$status" = 2 ]
[ ! -s table ]
[ "$(cat errors)" = "plates: 007 is already on plate-002.svg" ]
