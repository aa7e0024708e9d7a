# Clay Cane Recipes

`cane` follows a recipe for a clay cane, a rod with a picture running through it. It draws the cross section after every step, warns of details that get too thin, and works backward from the length you want to the clay you need of each color.

    stet build -o tmp/cane
    tmp/cane examples/blossom.cane tmp/blossom

That prints a worksheet, and writes `stage-01.svg` and so on, `slice.svg` and `overview.svg` in the folder. It exits with 1 for a mistake in the recipe, 2 for a wrong command or an unreadable recipe, and 3 if it can't write. Warnings are at the end of the worksheet, and aren't failures: try examples/kaleidoscope.cane.

## Recipes

    color white #fffaf3
    color pink  #ec6f9a
    color gold  #f6bd3c

    petal = blend white to pink 20mm   // white in the middle
    wrap petal in white 1mm
    press petal into wedge 6
    stretch petal to 10mm
    cut petal into 6
    eye = rod gold 5mm
    flower = ring 6 petal around eye
    stretch flower to 12mm
    keep 100mm of flower

You give sizes across the cane, and only one length: how much to keep.

| Line | What it does |
|-|-|
| `color pink #ec6f9a` | Names a color, before it's used. |
| `finest 0.1mm` | Sets the thinnest detail that still shows. This is the default. |
| `ends 5mm` | Sets how much of each end a stretch ruins, measured before the stretch. This is the default. |
| `a = rod pink 10mm` | Rolls a plain rod. |
| `a = blend white to pink 10mm` | Rolls a Skinner blend, shaded from the middle out. It's half of each color. |
| `wrap a in pink 1mm` | Wraps it in a sheet that thick. |
| `press a into square` | Also `round`, `triangle`, `hexagon`, `petal`, `leaf`, or `wedge 6` for a sixth of a circle. Tips point down. |
| `stretch a to 5mm` | Stretches it until the larger of its width and height is that. |
| `cut a into 6` | Cuts it into pieces, each as long as the step that uses it needs. |
| `b = row a, c` | Squeezes pieces into a block, from left to right. `stack` goes from top to bottom. |
| `b = ring 6 a` | Squeezes pieces into a circle, clockwise from the top, with their bottoms facing in. Add `around c` for a middle. Then add `packed with pink` to keep their shapes and fill the gaps. |
| `keep 100mm of b` | Ends the recipe. |

- A step uses up the pieces that it names. Its result keeps the name, or you can give a new one, as in `small = stretch a to 3mm`, which you need if `a` has other pieces left.
- Any piece can be `flipped` left to right, and then `turned` clockwise: `press a flipped turned 90 into leaf`.
- A bundle's list can have counts, and can repeat: `b = ring 2 a, c flipped 4 times`.

Clay is counted in units of one cubic millimeter. *Scrap* is the ruined ends. *Leftovers* are spare pieces, and the good cane that's over because lengths are rounded up to whole millimeters.

## What's proved, and what's tested

Proved, for every recipe that gets a worksheet:
- For each color, the units that you start with equal those in the cane, the scrap and the leftovers, and none of those is negative (src/ledger.stet).
- Each step's length covers its ruined ends and all the pieces cut from it, and a millimeter less wouldn't (src/lengths.stet). How much a stretch lengthens a cane comes from the geometry, which is only tested.
- Each detail that's measured as too thin gets exactly one warning, which names the first step where it was (src/blame.stet). Measuring it is only tested.
- Taking pieces from a cut never takes more than are left (src/bench.stet). That each step takes the right ones is only tested.

Only tested, on examples and on generated shapes and recipes:
- Pressing, stretching and bundling keep each color's share of the cross section, to a millionth. A bundle's pieces don't overlap or leave air.
- The units that reach the cane match the slice's colors, apart from rounding to whole units.

Reading recipes, the worksheet's words and the SVG files are tested on examples. How real clay flows is only approximated: it's squeezed evenly toward and away from the middle of each piece.
