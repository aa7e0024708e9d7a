#!/bin/sh
# Runs the built program, $PROGRAM, in an empty folder.
set -e

cat > bullseye.cane <<'END'
color red #ff0000
color white #ffffff
a = rod red 16mm
wrap a in white 2mm
stretch a to 10mm
keep 100mm of a
END
"$PROGRAM" bullseye.cane pictures > worksheet
grep -q 'Total  *11,000  *7,858  *3,142  *0$' worksheet
test "$(ls pictures | wc -l)" -eq 6

code=0
"$PROGRAM" missing pictures 2> complaint || code=$?
test "$code" = 2
grep -q 'no such file or folder' complaint
