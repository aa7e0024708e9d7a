// Whole worksheets and refusals, for recipes that end with `keep most`.
import server/scenarios
import ./checks { check_refusal, check_worksheet }

test "`keep most` keeps what the shelf will make" with scenarios {
  check_worksheet(
    [:white, :red, :pink],
    """
      mix pink from 3 white, 1 red
      have 57g of white
      have 5g of red
      petal = blend white to pink 20mm
      wrap petal in red 0.5mm
      stretch petal to 10mm
      cut petal into 6
      flower = ring 6 petal
      stretch flower to 8mm
      keep most of flower
      """,
    """
      196 mm of flower, 8 mm across

      Clay, in units of 1 cubic mm (1,000 units are 1 ml)
        Color   Start   Cane  Scrap  Leftovers  Of the slice  As a ball
        white   8,329  4,470  3,710        149         45.4%    25.2 mm
        red     1,708    917    760         31          9.3%    14.9 mm
        pink    8,329  4,470  3,710        149         45.4%    25.2 mm
        Total  18,366  9,857  8,180        329

      From the shelf, at 1.30 g per ml
        white: 18.96 g of 57.00 g, which leaves 38.04 g.
        red: 4.94 g of 5.00 g, which leaves 0.06 g.

      Mixes
        pink: 8.13 g white + 2.71 g red makes 10.84 g, with 0.01 g to spare.

      Steps
         1. petal = blend white to pink 20mm
            Blend 8,329 white (10.83 g) and 8,329 pink (10.83 g), and roll it up 20 mm across and 53 mm long.
         2. wrap petal in red 0.5mm
            Use 1,708 red (2.23 g), as a sheet 64.5 by 53 mm. That makes it 21 mm across and 53 mm long.
         3. stretch petal to 10mm
            Stretch 53 mm to about 234 mm, and cut out the middle 186 mm.
         4. cut petal into 6
            Cut 186 mm into 6 of 31 mm for step 5.
         5. flower = ring 6 petal
            Squeeze the pieces together until they're 24.49 mm across and 31 mm long.
         6. stretch flower to 8mm
            Stretch 31 mm to about 291 mm, and cut out the middle 196 mm.
         7. keep most of flower
            The finished cane is 8 mm across and 196 mm long.

      Details that get thinner than 0.1 mm
        Step 6 (line 12) makes the red wrap of step 2 too thin: 0.061 mm.

      A millimeter more would run short of red.
      """,
  )
}

test "`keep most` can use just the mixed clay that's on the shelf" with scenarios {
  check_worksheet(
    [:white, :red, :pink],
    """
      mix pink from 3 white, 1 red
      have 10.22g of pink
      have 0g of red
      have 0g of white
      mix = rod pink 10mm
      keep most of mix
      """,
    """
      100 mm of mix, 10 mm across

      Clay, in units of 1 cubic mm (1,000 units are 1 ml)
        Color  Start   Cane  Scrap  Leftovers  Of the slice  As a ball
        pink   7,857  7,857      0          0        100.0%    24.7 mm
        Total  7,857  7,857      0          0

      From the shelf, at 1.30 g per ml
        pink: 10.22 g of 10.22 g, which leaves 0.00 g.

      Steps
         1. mix = rod pink 10mm
            Roll 7,857 pink (10.22 g) into a rod 10 mm across and 100 mm long.
         2. keep most of mix
            The finished cane is 10 mm across and 100 mm long.

      No detail gets thinner than 0.1 mm.

      A millimeter more would run short of white, red.
      """,
  )
}

test "`keep most` goes by the rounded weights" with scenarios {
  check_worksheet(
    [:white, :red],
    """
      scale 1g
      have 57g of white
      have 20g of red
      a = rod red 10mm
      wrap a in white 1mm
      wrap a in red 1mm
      keep most of a
      """,
    """
      127 mm of a, 14 mm across

      Clay, in units of 1 cubic mm (1,000 units are 1 ml)
        Color   Start    Cane  Scrap  Leftovers  Of the slice  As a ball
        white   4,391   4,391      0          0         22.4%    20.4 mm
        red    15,168  15,168      0          0         77.6%    30.8 mm
        Total  19,559  19,559      0          0

      From the shelf, at 1.30 g per ml, weighed to 1.00 g
        white: 6.00 g of 57.00 g, which leaves 51.00 g.
        red: 20.00 g of 20.00 g, which leaves 0.00 g.

      Steps
         1. a = rod red 10mm
            Roll 9,979 red (13.00 g) into a rod 10 mm across and 127 mm long.
         2. wrap a in white 1mm
            Use 4,391 white (6.00 g), as a sheet 34.6 by 127 mm. That makes it 12 mm across and 127 mm long.
         3. wrap a in red 1mm
            Use 5,189 red (7.00 g), as a sheet 40.9 by 127 mm. That makes it 14 mm across and 127 mm long.
         4. keep most of a
            The finished cane is 14 mm across and 127 mm long.

      No detail gets thinner than 0.1 mm.

      A millimeter more would run short of red.
      """,
  )
}

test "`keep most` makes as much of a mix that's written in large numbers" with scenarios {
  check_worksheet(
    [:white, :red, :pink],
    """
      scale 0.1g
      have 2.6g of red
      mix pink from 75 white, 25 red
      a = rod pink 10mm
      keep most of a
      """,
    """
      101 mm of a, 10 mm across

      Clay, in units of 1 cubic mm (1,000 units are 1 ml)
        Color  Start   Cane  Scrap  Leftovers  Of the slice  As a ball
        pink   7,936  7,936      0          0        100.0%    24.8 mm
        Total  7,936  7,936      0          0

      From the shelf, at 1.30 g per ml, weighed to 0.10 g
        white: 7.80 g.
        red: 2.60 g of 2.60 g, which leaves 0.00 g.

      Mixes
        pink: 7.80 g white + 2.60 g red makes 10.40 g, with 0.00 g to spare.

      Steps
         1. a = rod pink 10mm
            Roll 7,936 pink (10.40 g) into a rod 10 mm across and 101 mm long.
         2. keep most of a
            The finished cane is 10 mm across and 101 mm long.

      No detail gets thinner than 0.1 mm.

      A millimeter more would run short of red.
      """,
  )
}

test "`keep most` stops at a limit, and then names no color" with scenarios {
  check_worksheet(
    [:white],
    """
      have 2000g of white
      a = rod white 1mm
      cut a into 3
      b = ring 3 a
      keep most of b
      """,
    """
      333333 mm of b, 1.73 mm across

      Clay, in units of 1 cubic mm (1,000 units are 1 ml)
        Color    Start     Cane  Scrap  Leftovers  Of the slice  As a ball
        white  785,678  785,678      0          0        100.0%   114.5 mm
        Total  785,678  785,678      0          0

      From the shelf, at 1.30 g per ml
        white: 1,021.39 g of 2,000.00 g, which leaves 978.61 g.

      Steps
         1. a = rod white 1mm
            Roll 785,678 white (1,021.39 g) into a rod 1 mm across and 999999 mm long.
         2. cut a into 3
            Cut 999999 mm into 3 of 333333 mm for step 3.
         3. b = ring 3 a
            Squeeze the pieces together until they're 1.73 mm across and 333333 mm long.
         4. keep most of b
            The finished cane is 1.73 mm across and 333333 mm long.

      No detail gets thinner than 0.1 mm.
      """,
  )
}

test "`keep most` exits with 1 if nothing can run out" with scenarios {
  check_refusal(
    [:white, :red, :pink],
    "mix pink from 3 white, 1 red\nhave 20g of pink\na = rod pink 10mm\nkeep most of a\n",
    "7: `keep most` needs a `have` line for an unmixed color that's in the cane",
  )
}

test "`keep most` exits with 1 if even 1 mm is short" with scenarios {
  check_refusal(
    [:ochre],
    "have 4g of ochre\na = rod ochre 20mm\nstretch a to 10mm\nkeep most of a\n",
    "5: even 1 mm would run short of ochre",
  )
}
