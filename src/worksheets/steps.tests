// Whole worksheets and refusals, for pressing, cutting, bundling and stretching.
import server/scenarios
import ./checks { check_refusal, check_worksheet }

test "a stack can repeat, and be pressed and stretched with no scrap" with scenarios {
  check_worksheet(
    [:white, :red],
    """
      ends 0mm
      r = rod red 10mm
      w = rod white 10mm
      cut r into 3
      cut w into 3
      a = stack r, w flipped 3 times
      press a into hexagon
      stretch a to 12mm
      keep 100mm of a
      """,
    """
      100 mm of a, 12 mm across

      Clay, in units of 1 cubic mm (1,000 units are 1 ml)
        Color  Start   Cane  Scrap  Leftovers  Of the slice  As a ball
        white  4,715  4,677      0         38         50.0%    20.9 mm
        red    4,715  4,677      0         38         50.0%    20.9 mm
        Total  9,430  9,354      0         76

      Steps
         1. r = rod red 10mm
            Roll 4,715 red into a rod 10 mm across and 60 mm long.
         2. w = rod white 10mm
            Roll 4,715 white into a rod 10 mm across and 60 mm long.
         3. cut r into 3
            Cut 60 mm into 3 of 20 mm for step 5.
         4. cut w into 3
            Cut 60 mm into 3 of 20 mm for step 5.
         5. a = stack r, w flipped 3 times
            Squeeze the pieces together until they're 53.18 mm across and 20 mm long.
         6. press a into hexagon
            Press it until it's 26.94 mm across and 20 mm long.
         7. stretch a to 12mm
            Stretch 20 mm to about 101 mm, and cut out the middle 100 mm.
         8. keep 100mm of a
            The finished cane is 12 mm across and 100 mm long.

      No detail gets thinner than 0.1 mm.
      """,
  )
}

test "a blend of one color can be made into a ring of wedges, and is weighed once" with scenarios {
  check_worksheet(
    [:white, :red],
    """
      density 1
      a = blend red to red 10mm
      press a into wedge 4
      cut a into 4
      b = ring 4 a
      press b into triangle
      keep 50mm of b
      """,
    """
      50 mm of b, 26.94 mm across

      Clay, in units of 1 cubic mm (1,000 units are 1 ml)
        Color   Start    Cane  Scrap  Leftovers  Of the slice  As a ball
        red    15,714  15,714      0          0        100.0%    31.1 mm
        Total  15,714  15,714      0          0

      From the shelf, at 1.00 g per ml
        red: 15.72 g.

      Steps
         1. a = blend red to red 10mm
            Blend 15,714 red (15.72 g), and roll it up 10 mm across and 200 mm long.
         2. press a into wedge 4
            Press it until it's 14.15 mm across and 200 mm long.
         3. cut a into 4
            Cut 200 mm into 4 of 50 mm for step 4.
         4. b = ring 4 a
            Squeeze the pieces together until they're 20 mm across and 50 mm long.
         5. press b into triangle
            Press it until it's 26.94 mm across and 50 mm long.
         6. keep 50mm of b
            The finished cane is 26.94 mm across and 50 mm long.

      No detail gets thinner than 0.1 mm.
      """,
  )
}

test "turning a piece before it's pressed changes no amounts" with scenarios {
  check_worksheet(
    [:white, :red, :pink],
    """
      r = rod red 10mm
      w = rod white 10mm
      cut r into 4
      cut w into 4
      a = row 4 r, 4 w
      press a turned 15 into round
      keep 100mm of a
      """,
    """
      100 mm of a, 28.28 mm across

      Clay, in units of 1 cubic mm (1,000 units are 1 ml)
        Color   Start    Cane  Scrap  Leftovers  Of the slice  As a ball
        white  31,428  31,428      0          0         50.0%    39.2 mm
        red    31,428  31,428      0          0         50.0%    39.2 mm
        Total  62,856  62,856      0          0

      Steps
         1. r = rod red 10mm
            Roll 31,428 red into a rod 10 mm across and 400 mm long.
         2. w = rod white 10mm
            Roll 31,428 white into a rod 10 mm across and 400 mm long.
         3. cut r into 4
            Cut 400 mm into 4 of 100 mm for step 5.
         4. cut w into 4
            Cut 400 mm into 4 of 100 mm for step 5.
         5. a = row 4 r, 4 w
            Squeeze the pieces together until they're 70.91 mm across and 100 mm long.
         6. press a turned 15 into round
            Press it until it's 28.28 mm across and 100 mm long.
         7. keep 100mm of a
            The finished cane is 28.28 mm across and 100 mm long.

      No detail gets thinner than 0.1 mm.
      """,
  )
}

test "a spare piece is short even if a long one is used first" with scenarios {
  check_worksheet(
    [:red],
    """
      a = rod red 10mm
      cut a into 3
      p = press a into square
      s = stretch a to 2mm
      b = row p, s
      keep 200mm of b
      """,
    """
      200 mm of b, 9.51 mm across

      Clay, in units of 1 cubic mm (1,000 units are 1 ml)
        Color   Start    Cane  Scrap  Leftovers  Of the slice  As a ball
        red    18,543  16,343    786      1,414        100.0%    32.9 mm
        Total  18,543  16,343    786      1,414

      Steps
         1. a = rod red 10mm
            Roll 18,543 red into a rod 10 mm across and 236 mm long.
         2. cut a into 3
            Cut 236 mm into 1 of 200 mm for step 3, 1 of 18 mm for step 4, 1 of 18 mm to spare.
         3. p = press a into square
            Press it until it's 8.86 mm across and 200 mm long.
         4. s = stretch a to 2mm
            Stretch 18 mm to about 450 mm, and cut out the middle 200 mm.
         5. b = row p, s
            Squeeze the pieces together until they're 9.51 mm across and 200 mm long.
         6. keep 200mm of b
            The finished cane is 9.51 mm across and 200 mm long.

      No detail gets thinner than 0.1 mm.
      """,
  )
}

test "each thin detail has its own step, and what's short comes after them" with scenarios {
  check_worksheet(
    [:white, :red],
    """
      finest 0.5mm
      ends 8mm
      have 20g of red
      have 1g of white
      a = rod red 16mm
      wrap a in white 2mm
      stretch a to 5mm
      stretch a to 4mm
      stretch a to 0.5mm
      keep 640mm of a
      """,
    """
      640 mm of a, 0.5 mm across

      Clay, in units of 1 cubic mm (1,000 units are 1 ml)
        Color  Start  Cane  Scrap  Leftovers  Of the slice  As a ball
        white  2,150    45  1,996        109         36.0%    16.1 mm
        red    3,822    80  3,549        193         64.0%    19.4 mm
        Total  5,972   125  5,545        302

      From the shelf, at 1.30 g per ml
        white: 2.80 g of 1.00 g, which is 1.80 g short.
        red: 4.97 g of 20.00 g, which leaves 15.03 g.

      Steps
         1. a = rod red 16mm
            Roll 3,822 red (4.97 g) into a rod 16 mm across and 19 mm long.
         2. wrap a in white 2mm
            Use 2,150 white (2.80 g), as a sheet 56.6 by 19 mm. That makes it 20 mm across and 19 mm long.
         3. stretch a to 5mm
            Stretch 19 mm to about 304 mm, and cut out the middle 33 mm.
         4. stretch a to 4mm
            Stretch 33 mm to about 52 mm, and cut out the middle 26 mm.
         5. stretch a to 0.5mm
            Stretch 26 mm to about 1664 mm, and cut out the middle 640 mm.
         6. keep 640mm of a
            The finished cane is 0.5 mm across and 640 mm long.

      Details that get thinner than 0.5 mm
        Step 4 (line 10) makes the white wrap of step 2 too thin: 0.4 mm.
        Step 5 (line 11) makes the red rod of step 1 too thin: 0.4 mm.

      Not enough clay: white.
      """,
  )
}

test "too few pieces, a forgotten cane or too long a cane exits with 1" with scenarios {
  (lines, complaint) = each(
    (
      "cut a into 4\nb = ring 2 a 2 times around a\nkeep 10mm of b",
      "5: the recipe needs 5 pieces of a by now, but line 4 only makes 4",
    ),
    ("b = rod white 10mm\nkeep 10mm of b", "3: a never goes into the cane that's kept"),
    ("cut a into 2\nkeep 500001mm of a", "4: this step would need more than a kilometer of cane"),
  )

  check_refusal([:white, :red], "a = rod red 10mm\n{lines}\n", complaint)
}
