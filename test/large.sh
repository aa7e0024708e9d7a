#!/bin/sh
# Runs the built program on recipes at its limits.
set -e

palette='color red #ff0000
color white #ffffff'

# This has 40,000 blends, which is close to the most that can be drawn.
cat > intricate.cane <<END
$palette
a = blend red to white 10mm
cut a into 1000
a = ring 1000 a
stretch a to 10mm
cut a into 40
a = ring 40 a
keep 100mm of a
END
"$PROGRAM" intricate.cane intricate > worksheet
test "$(grep -c ' 50.0% ' worksheet)" -eq 2
rm -r intricate

printf '%s\na = rod red 10000mm\nkeep 1000000mm of a\n' "$palette" > bulky.cane
"$PROGRAM" bulky.cane bulky | grep -q 'Total  78,567,864,991,135  78,567,864,991,135 '

# This would have a trillion parts.
printf '%s\na = rod red 10mm\n' "$palette" > doubling.cane
for _ in $(seq 40); do
  printf 'cut a into 2\na = stack 2 a\npress a into square\nstretch a to 9mm\n' >> doubling.cane
done
echo 'keep 1mm of a' >> doubling.cane
code=0
"$PROGRAM" doubling.cane doubling 2> complaint || code=$?
test "$code" = 1
grep -q 'too many parts to draw' complaint

# Each of these rods is within the limits, but together they're more units than 64 bits can count.
{
  printf '%s\nends 499999mm\n' "$palette"
  seq 118000 | sed 's/.*/a& = rod red 10000mm\npress a& into square\nstretch a& to 0.02mm/'
  echo "b = row $(seq 118000 | sed 's/^/a/' | paste -sd,)"
  echo 'keep 1mm of b'
} > countless.cane
code=0
"$PROGRAM" countless.cane countless 2> complaint || code=$?
test "$code" = 1
grep -q 'more than a cubic kilometer of clay' complaint

# A little under a cubic kilometer of the densest clay can still be weighed and mixed.
{
  printf '%s\nends 499999mm\ndensity 20\n' "$palette"
  printf 'color pink #ec6f9a\nmix pink from 1000 white, 999 red\nhave 1000000g of red\n'
  seq 12700 | sed 's/.*/a& = rod pink 10000mm\npress a& into square\nstretch a& to 0.02mm/'
  echo "b = row $(seq 12700 | sed 's/^/a/' | paste -sd,)"
  echo 'keep most of b'
} > heavy.cane
code=0
"$PROGRAM" heavy.cane heavy 2> complaint || code=$?
test "$code" = 1
grep -q 'even 1 mm would run short of red$' complaint

# So it can on the coarsest scale.
{ echo 'scale 10g'; cat heavy.cane; } > coarse.cane
code=0
"$PROGRAM" coarse.cane heavy 2> complaint || code=$?
test "$code" = 1
grep -q 'even 1 mm would run short of red$' complaint

# Each of these colors is mixed from the one before.
{
  printf '%s\ncolor c0 #ff0000\nhave 1000000g of white\n' "$palette"
  seq 5000 | awk '{ print "color c" $1 " #ff0000\nmix c" $1 " from 1000 c" $1 - 1 ", 1 white" }'
  printf 'a = rod c5000 100mm\nkeep most of a\n'
} > chain.cane
"$PROGRAM" chain.cane chain > worksheet
test "$(grep -c ' g white makes ' worksheet)" -eq 5000
grep -q '^A millimeter more would run short of white.$' worksheet

# On the coarsest scale, each of those batches is 10 kg and 10 g, and has 10 g to spare.
{ echo 'scale 10g'; sed 's/keep most/keep 1mm/' chain.cane; } > coarse.cane
"$PROGRAM" coarse.cane chain > worksheet
test "$(grep -c ': 10,000.00 g c[0-9]* + 10.00 g white makes 10,010.00 g' worksheet)" -eq 5000
grep -q '^  white: 50,000.00 g of 1,000,000.00 g, which leaves 950,000.00 g.$' worksheet
