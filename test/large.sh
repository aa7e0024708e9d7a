#!/bin/sh
# Runs the built program on recipes at its limits.
set -e

palette='color red #ff0000
color white #ffffff'

# This has 40,000 blends, which is close to the most that can be drawn.
cat > intricate.cane <<END
$palette
a = blend red to white 10mm
cut a into 1000
a = ring 1000 a
stretch a to 10mm
cut a into 40
a = ring 40 a
keep 100mm of a
END
"$PROGRAM" intricate.cane intricate > worksheet
test "$(grep -c ' 50.0% ' worksheet)" -eq 2
rm -r intricate

printf '%s\na = rod red 10000mm\nkeep 1000000mm of a\n' "$palette" > bulky.cane
"$PROGRAM" bulky.cane bulky | grep -q 'Total  78,567,864,991,135  78,567,864,991,135 '

# This would have a trillion parts.
printf '%s\na = rod red 10mm\n' "$palette" > doubling.cane
for _ in $(seq 40); do
  printf 'cut a into 2\na = stack 2 a\npress a into square\nstretch a to 9mm\n' >> doubling.cane
done
echo 'keep 1mm of a' >> doubling.cane
code=0
"$PROGRAM" doubling.cane doubling 2> complaint || code=$?
test "$code" = 1
grep -q 'too many parts to draw' complaint

# Each of these rods is within the limits, but together they're more units than 64 bits can count.
{
  printf '%s\nends 499999mm\n' "$palette"
  seq 118000 | sed 's/.*/a& = rod red 10000mm\npress a& into square\nstretch a& to 0.02mm/'
  echo "b = row $(seq 118000 | sed 's/^/a/' | paste -sd,)"
  echo 'keep 1mm of b'
} > countless.cane
code=0
"$PROGRAM" countless.cane countless 2> complaint || code=$?
test "$code" = 1
grep -q 'more than a cubic kilometer of clay' complaint
