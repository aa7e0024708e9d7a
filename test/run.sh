#!/bin/sh
# Runs the built program, $PROGRAM, in an empty folder.
set -e

cat > bullseye.cane <<'END'
color red #ff0000
color white #ffffff
a = rod red 16mm
wrap a in white 2mm
stretch a to 10mm
keep 100mm of a
END
"$PROGRAM" bullseye.cane pictures > worksheet
grep -q 'Total  *11,000  *7,858  *3,142  *0$' worksheet
test "$(ls pictures | wc -l)" -eq 6

# A shorter recipe clears away the two extra stages, and nothing that only has such a name.
echo mine > pictures/stage-05.svg
ln -s slice.svg pictures/stage-06.svg
mkdir pictures/stage-07.svg
mkfifo pictures/stage-08.svg
printf 'color red #ff0000\na = rod red 9mm\nkeep 1mm of a\n' > pictures/stage-09.svg
ln -s pictures shortcut
"$PROGRAM" pictures/stage-09.svg shortcut > worksheet
test "$(ls pictures | tr -cd 1-9)" = 1256789

code=0
"$PROGRAM" missing pictures 2> complaint || code=$?
test "$code" = 2
grep -q 'no such file or folder' complaint
