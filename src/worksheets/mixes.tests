// Whole worksheets and refusals, for colors that are mixed.
import server/scenarios
import ./checks { check_refusal, check_worksheet }

test "a mix that's short of an ingredient is only a warning" with scenarios {
  check_worksheet(
    [:white, :red, :pink],
    """
      mix pink from 3 white, 1 red
      have 57g of white
      have 2g of red
      a = rod pink 10mm
      keep 100mm of a
      """,
    """
      100 mm of a, 10 mm across

      Clay, in units of 1 cubic mm (1,000 units are 1 ml)
        Color  Start   Cane  Scrap  Leftovers  Of the slice  As a ball
        pink   7,857  7,857      0          0        100.0%    24.7 mm
        Total  7,857  7,857      0          0

      From the shelf, at 1.30 g per ml
        white: 7.68 g of 57.00 g, which leaves 49.32 g.
        red: 2.56 g of 2.00 g, which is 0.56 g short.

      Mixes
        pink: 7.68 g white + 2.56 g red makes 10.24 g, with 0.02 g to spare.

      Steps
         1. a = rod pink 10mm
            Roll 7,857 pink (10.22 g) into a rod 10 mm across and 100 mm long.
         2. keep 100mm of a
            The finished cane is 10 mm across and 100 mm long.

      No detail gets thinner than 0.1 mm.

      Not enough clay: red.
      """,
  )
}

test "a mix can go into another, and be partly on the shelf" with scenarios {
  check_worksheet(
    [:white, :red, :pink, :gold, :peach],
    """
      density 1.25
      mix pink from 3 white, 1 red
      mix peach from 2 gold, 5 pink
      have 1.5g of pink
      a = blend white to peach 12mm
      wrap a in pink 1mm
      cut a into 6
      eye = rod gold 8mm
      flower = ring 5 a around eye packed with white
      stretch flower to 20mm
      keep 60mm of flower
      """,
    """
      60 mm of flower, 20 mm across

      Clay, in units of 1 cubic mm (1,000 units are 1 ml)
        Color   Start    Cane   Scrap  Leftovers  Of the slice  As a ball
        white  17,383   9,846   5,873      1,664         52.2%    32.2 mm
        pink    6,619   3,425   2,043      1,151         18.2%    23.3 mm
        gold    1,358     843     503         12          4.5%    13.8 mm
        peach   9,165   4,743   2,829      1,593         25.2%    26.0 mm
        Total  34,525  18,857  11,248      4,420

      From the shelf, at 1.25 g per ml
        white: 32.99 g.
        red: 3.75 g.
        pink: 1.50 g of 1.50 g, which leaves 0.00 g.
        gold: 4.98 g.

      Mixes
        pink: 11.25 g white + 3.75 g red makes 15.00 g, with 0.02 g to spare.
        peach: 3.28 g gold + 8.20 g pink makes 11.48 g, with 0.02 g to spare.

      Steps
         1. a = blend white to peach 12mm
            Blend 9,165 white (11.46 g) and 9,165 peach (11.46 g), and roll it up 12 mm across and 162 mm long.
         2. wrap a in pink 1mm
            Use 6,619 pink (8.28 g), as a sheet 40.9 by 162 mm. That makes it 14 mm across and 162 mm long.
         3. cut a into 6
            Cut 162 mm into 5 of 27 mm for step 5, 1 of 27 mm to spare.
         4. eye = rod gold 8mm
            Roll 1,358 gold (1.70 g) into a rod 8 mm across and 27 mm long.
         5. flower = ring 5 a around eye packed with white
            Pack the gaps with 8,218 white (10.28 g). That makes it 37.83 mm across and 27 mm long.
         6. stretch flower to 20mm
            Stretch 27 mm to about 97 mm, and cut out the middle 60 mm.
         7. keep 60mm of flower
            The finished cane is 20 mm across and 60 mm long.

      No detail gets thinner than 0.1 mm.
      """,
  )
}

test "mixes in large numbers have the smallest batches with no scale" with scenarios {
  check_worksheet(
    [:white, :red, :pink, :gold, :peach],
    """
      mix pink from 750 white, 250 red
      mix peach from 60 gold, 100 pink, 150 white
      a = rod peach 10mm
      keep 100mm of a
      """,
    """
      100 mm of a, 10 mm across

      Clay, in units of 1 cubic mm (1,000 units are 1 ml)
        Color  Start   Cane  Scrap  Leftovers  Of the slice  As a ball
        peach  7,857  7,857      0          0        100.0%    24.7 mm
        Total  7,857  7,857      0          0

      From the shelf, at 1.30 g per ml
        white: 7.44 g.
        red: 0.83 g.
        gold: 1.98 g.

      Mixes
        pink: 2.49 g white + 0.83 g red makes 3.32 g, with 0.02 g to spare.
        peach: 1.98 g gold + 3.30 g pink + 4.95 g white makes 10.23 g, with 0.01 g to spare.

      Steps
         1. a = rod peach 10mm
            Roll 7,857 peach (10.22 g) into a rod 10 mm across and 100 mm long.
         2. keep 100mm of a
            The finished cane is 10 mm across and 100 mm long.

      No detail gets thinner than 0.1 mm.
      """,
  )
}

test "a color that's mixed after it's an ingredient exits with 1" with scenarios {
  mixes = "mix pink from 3 white, 1 red\nmix red from 1 pink, 1 white\n"
  check_refusal(
    [:white, :red, :pink],
    "{mixes}a = rod pink 10mm\nkeep 100mm of a\n",
    "5: red is already an ingredient of pink, so mix it before that",
  )
}
