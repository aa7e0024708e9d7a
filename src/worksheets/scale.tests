// Whole worksheets and refusals, for recipes with a `scale` line.
import server/scenarios
import ./checks { check_refusal, check_worksheet }

test "a `scale` is enough to put weights on the worksheet, and rounds them up" with scenarios {
  check_worksheet(
    [:pink],
    """
      scale 0.1g
      a = rod pink 10mm
      keep 100mm of a
      """,
    """
      100 mm of a, 10 mm across

      Clay, in units of 1 cubic mm (1,000 units are 1 ml)
        Color  Start   Cane  Scrap  Leftovers  Of the slice  As a ball
        pink   7,857  7,857      0          0        100.0%    24.7 mm
        Total  7,857  7,857      0          0

      From the shelf, at 1.30 g per ml, weighed to 0.10 g
        pink: 10.30 g.

      Steps
         1. a = rod pink 10mm
            Roll 7,857 pink (10.30 g) into a rod 10 mm across and 100 mm long.
         2. keep 100mm of a
            The finished cane is 10 mm across and 100 mm long.

      No detail gets thinner than 0.1 mm.
      """,
  )
}

test "the finest scale is named too, and a cane can be called scale" with scenarios {
  check_worksheet(
    [:pink],
    """
      scale 0.01g
      scale = rod pink 10mm
      keep 100mm of scale
      """,
    """
      100 mm of scale, 10 mm across

      Clay, in units of 1 cubic mm (1,000 units are 1 ml)
        Color  Start   Cane  Scrap  Leftovers  Of the slice  As a ball
        pink   7,857  7,857      0          0        100.0%    24.7 mm
        Total  7,857  7,857      0          0

      From the shelf, at 1.30 g per ml, weighed to 0.01 g
        pink: 10.22 g.

      Steps
         1. scale = rod pink 10mm
            Roll 7,857 pink (10.22 g) into a rod 10 mm across and 100 mm long.
         2. keep 100mm of scale
            The finished cane is 10 mm across and 100 mm long.

      No detail gets thinner than 0.1 mm.
      """,
  )
}

test "the coarsest scale can take all that there is" with scenarios {
  check_worksheet(
    [:pink],
    """
      scale 10g
      have 10g of pink
      a = rod pink 10mm
      keep 97mm of a
      """,
    """
      97 mm of a, 10 mm across

      Clay, in units of 1 cubic mm (1,000 units are 1 ml)
        Color  Start   Cane  Scrap  Leftovers  Of the slice  As a ball
        pink   7,622  7,622      0          0        100.0%    24.5 mm
        Total  7,622  7,622      0          0

      From the shelf, at 1.30 g per ml, weighed to 10.00 g
        pink: 10.00 g of 10.00 g, which leaves 0.00 g.

      Steps
         1. a = rod pink 10mm
            Roll 7,622 pink (10.00 g) into a rod 10 mm across and 97 mm long.
         2. keep 97mm of a
            The finished cane is 10 mm across and 97 mm long.

      No detail gets thinner than 0.1 mm.
      """,
  )
}

test "a mix's ingredients, and what's short of them, go by the scale" with scenarios {
  check_worksheet(
    [:white, :red, :pink],
    """
      scale 0.1g
      mix pink from 3 white, 1 red
      have 57g of white
      have 2g of red
      a = rod pink 10mm
      keep 100mm of a
      """,
    """
      100 mm of a, 10 mm across

      Clay, in units of 1 cubic mm (1,000 units are 1 ml)
        Color  Start   Cane  Scrap  Leftovers  Of the slice  As a ball
        pink   7,857  7,857      0          0        100.0%    24.7 mm
        Total  7,857  7,857      0          0

      From the shelf, at 1.30 g per ml, weighed to 0.10 g
        white: 7.80 g of 57.00 g, which leaves 49.20 g.
        red: 2.60 g of 2.00 g, which is 0.60 g short.

      Mixes
        pink: 7.80 g white + 2.60 g red makes 10.40 g, with 0.10 g to spare.

      Steps
         1. a = rod pink 10mm
            Roll 7,857 pink (10.30 g) into a rod 10 mm across and 100 mm long.
         2. keep 100mm of a
            The finished cane is 10 mm across and 100 mm long.

      No detail gets thinner than 0.1 mm.

      Not enough clay: red.
      """,
  )
}

test "a `scale` can come last, and rounds a blend, a wrap, packing and a mix" with scenarios {
  check_worksheet(
    [:white, :red, :pink, :gold],
    """
      density 1.25
      have 57g of white
      have 1.5g of pink
      mix pink from 1 white, 1 red
      a = blend white to red 12mm
      wrap a in pink 1mm
      cut a into 6
      eye = rod gold 8mm
      flower = ring 5 a around eye packed with white
      stretch flower to 20mm
      scale 0.5g
      keep 60mm of flower
      """,
    """
      60 mm of flower, 20 mm across

      Clay, in units of 1 cubic mm (1,000 units are 1 ml)
        Color   Start    Cane   Scrap  Leftovers  Of the slice  As a ball
        white  17,383   9,846   5,873      1,664         52.2%    32.2 mm
        red     9,165   4,743   2,829      1,593         25.2%    26.0 mm
        pink    6,619   3,425   2,043      1,151         18.2%    23.3 mm
        gold    1,358     843     503         12          4.5%    13.8 mm
        Total  34,525  18,857  11,248      4,420

      From the shelf, at 1.25 g per ml, weighed to 0.50 g
        white: 25.50 g of 57.00 g, which leaves 31.50 g.
        red: 15.00 g.
        pink: 1.50 g of 1.50 g, which leaves 0.00 g.
        gold: 2.00 g.

      Mixes
        pink: 3.50 g white + 3.50 g red makes 7.00 g, with 0.00 g to spare.

      Steps
         1. a = blend white to red 12mm
            Blend 9,165 white (11.50 g) and 9,165 red (11.50 g), and roll it up 12 mm across and 162 mm long.
         2. wrap a in pink 1mm
            Use 6,619 pink (8.50 g), as a sheet 40.9 by 162 mm. That makes it 14 mm across and 162 mm long.
         3. cut a into 6
            Cut 162 mm into 5 of 27 mm for step 5, 1 of 27 mm to spare.
         4. eye = rod gold 8mm
            Roll 1,358 gold (85% of 2.00 g) into a rod 8 mm across and 27 mm long.
         5. flower = ring 5 a around eye packed with white
            Pack the gaps with 8,218 white (10.50 g). That makes it 37.83 mm across and 27 mm long.
         6. stretch flower to 20mm
            Stretch 27 mm to about 97 mm, and cut out the middle 60 mm.
         7. keep 60mm of flower
            The finished cane is 20 mm across and 60 mm long.

      No detail gets thinner than 0.1 mm.
      """,
  )
}

test "a step says what share of a rounded weight to use" with scenarios {
  check_worksheet(
    [:white, :red, :pink],
    """
      scale 1g
      a = rod pink 5mm
      wrap a in red 0.5mm
      keep 30mm of a
      """,
    """
      30 mm of a, 6 mm across

      Clay, in units of 1 cubic mm (1,000 units are 1 ml)
        Color  Start  Cane  Scrap  Leftovers  Of the slice  As a ball
        red      260   260      0          0         30.6%     8.0 mm
        pink     590   590      0          0         69.4%    10.5 mm
        Total    850   850      0          0

      From the shelf, at 1.30 g per ml, weighed to 1.00 g
        red: 1.00 g.
        pink: 1.00 g.

      Steps
         1. a = rod pink 5mm
            Roll 590 pink (77% of 1.00 g) into a rod 5 mm across and 30 mm long.
         2. wrap a in red 0.5mm
            Use 260 red (34% of 1.00 g), as a sheet 17.3 by 30 mm. That makes it 6 mm across and 30 mm long.
         3. keep 30mm of a
            The finished cane is 6 mm across and 30 mm long.

      No detail gets thinner than 0.1 mm.
      """,
  )
}

test "a blend and packing have their shares too, and a batch has none" with scenarios {
  check_worksheet(
    [:white, :red, :pink],
    """
      scale 1g
      mix pink from 670 white, 330 red
      a = blend white to pink 4mm
      cut a into 7
      b = ring 6 a around a packed with red
      keep 20mm of b
      """,
    """
      20 mm of b, 12 mm across

      Clay, in units of 1 cubic mm (1,000 units are 1 ml)
        Color  Start   Cane  Scrap  Leftovers  Of the slice  As a ball
        white    880    880      0          0         38.9%    11.9 mm
        red      504    504      0          0         22.3%     9.9 mm
        pink     880    880      0          0         38.9%    11.9 mm
        Total  2,264  2,264      0          0

      From the shelf, at 1.30 g per ml, weighed to 1.00 g
        white: 69.00 g.
        red: 34.00 g.

      Mixes
        pink: 67.00 g white + 33.00 g red makes 100.00 g, with 98.00 g to spare.

      Steps
         1. a = blend white to pink 4mm
            Blend 880 white (58% of 2.00 g) and 880 pink (58% of 2.00 g), and roll it up 4 mm across and 140 mm long.
         2. cut a into 7
            Cut 140 mm into 7 of 20 mm for step 3.
         3. b = ring 6 a around a packed with red
            Pack the gaps with 504 red (66% of 1.00 g). That makes it 12 mm across and 20 mm long.
         4. keep 20mm of b
            The finished cane is 12 mm across and 20 mm long.

      No detail gets thinner than 0.1 mm.
      """,
  )
}

test "a share is given at 90%, but not at 91%" with scenarios {
  check_worksheet(
    [:white, :red, :pink],
    """
      scale 1g
      density 1
      a = rod white 6.51mm
      b = rod red 6.52mm
      c = row a, b
      keep 27mm of c
      """,
    """
      27 mm of c, 11.55 mm across

      Clay, in units of 1 cubic mm (1,000 units are 1 ml)
        Color  Start   Cane  Scrap  Leftovers  Of the slice  As a ball
        white    900    900      0          0         49.9%    12.0 mm
        red      902    902      0          0         50.1%    12.0 mm
        Total  1,802  1,802      0          0

      From the shelf, at 1.00 g per ml, weighed to 1.00 g
        white: 1.00 g.
        red: 1.00 g.

      Steps
         1. a = rod white 6.51mm
            Roll 900 white (90% of 1.00 g) into a rod 6.51 mm across and 27 mm long.
         2. b = rod red 6.52mm
            Roll 902 red (1.00 g) into a rod 6.52 mm across and 27 mm long.
         3. c = row a, b
            Squeeze the pieces together until they're 11.55 mm across and 27 mm long.
         4. keep 27mm of c
            The finished cane is 11.55 mm across and 27 mm long.

      No detail gets thinner than 0.1 mm.
      """,
  )
}

test "a second `scale`, or one of nothing, exits with 1" with scenarios {
  (lines, complaint) = each(
    ("scale 0.1g\na = rod pink 10mm\nscale 0.1g", "4: `scale` is already set"),
    (
      "scale 0g\na = rod pink 10mm",
      "2: expected a weight from 0.01g to 10g, with up to two decimals, but found `0g`",
    ),
  )

  check_refusal([:pink], "{lines}\nkeep 100mm of a\n", complaint)
}
