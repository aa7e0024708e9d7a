# Clay Cane Recipes

`cane` follows a recipe for a clay cane, a rod with a picture running through it. It draws the cross section after every step, warns of details that get too thin, and works backward from the length you want to the clay you need of each color.

    stet build -o tmp/cane
    tmp/cane examples/blossom.cane tmp/blossom

That prints a worksheet, and writes `stage-01.svg` and so on, `slice.svg` and `overview.svg` in the folder. It exits with 1 for a mistake in the recipe, 2 for a wrong command or an unreadable recipe, and 3 if it can't write. Warnings are at the end of the worksheet, and aren't failures: try examples/kaleidoscope.cane.

Each picture begins with an invisible mark, `data-drawn-by="clay-cane-recipes"`. A run removes the later stages that a longer recipe left in the folder, but only those with that mark. There are some limits:
- Anything else with a later stage's name is left alone, and the run carries on. That goes for your own drawing, a link, a folder, a file that can't be read and the recipe itself. It also goes for an older picture with no mark, which you'll have to remove yourself.
- A picture that you've copied or edited still counts as the program's, so long as it begins with the mark. To keep it, give it a name that isn't a stage's.
- The pictures that a run writes replace any files with their names, marked or not, even your own. Only the recipe is spared: the run stops there, and exits with 2.

## Recipes

    color white #fffaf3
    color pink  #ec6f9a
    color gold  #f6bd3c

    petal = blend white to pink 20mm   // white in the middle
    wrap petal in white 1mm
    press petal into wedge 6
    stretch petal to 10mm
    cut petal into 6
    eye = rod gold 5mm
    flower = ring 6 petal around eye
    stretch flower to 12mm
    keep 100mm of flower

You give sizes across the cane, and only one length: how much to keep.

| Line | What it does |
|-|-|
| `color pink #ec6f9a` | Names a color, before it's used. |
| `finest 0.1mm` | Sets the thinnest detail that still shows. This is the default. |
| `ends 5mm` | Sets how much of each end a stretch ruins, measured before the stretch. This is the default. |
| `density 1.3` | Sets the grams per ml, from 0.1 to 20. This is the default. |
| `scale 0.1g` | Says how finely your scale reads, from 0.01g to 10g. |
| `have 57g of white` | Says what's on the shelf, up to 1000000g. Without it, an unmixed color is unlimited, and there's none of a mixed one. |
| `mix pink from 3 white, 1 red` | Mixes a color from two or more others, each with 1 to 1,000 parts. An ingredient may be mixed by an earlier line. Pink is still drawn by its `color` line. |
| `a = rod pink 10mm` | Rolls a plain rod. |
| `a = blend white to pink 10mm` | Rolls a Skinner blend, shaded from the middle out. It's half of each color. |
| `wrap a in pink 1mm` | Wraps it in a sheet that thick. |
| `press a into square` | Also `round`, `triangle`, `hexagon`, `petal`, `leaf`, or `wedge 6` for a sixth of a circle. Tips point down. |
| `stretch a to 5mm` | Stretches it until the larger of its width and height is that. |
| `cut a into 6` | Cuts it into pieces, each as long as the step that uses it needs. A spare piece is as long as the shortest that's used. |
| `b = row a, c` | Squeezes pieces into a block, from left to right. `stack` goes from top to bottom. |
| `b = ring 6 a` | Squeezes pieces into a circle, clockwise from the top, with their bottoms facing in. Add `around c` for a middle. Then add `packed with pink` to keep their shapes and fill the gaps. |
| `keep 100mm of b` | Ends the recipe. |
| `keep most of b` | Ends it with the greatest whole length for which no color is short and no limit is passed. |

- A step uses up the pieces that it names. Its result keeps the name, or you can give a new one, as in `small = stretch a to 3mm`, which you need if `a` has other pieces left.
- Any piece can be `flipped` left to right, and then `turned` clockwise: `press a flipped turned 90 into leaf`.
- A bundle's list can have counts, and can repeat: `b = ring 2 a, c flipped 4 times`.

Clay is counted in units of one cubic millimeter. *Scrap* is the ruined ends. *Leftovers* are spare pieces, and the good cane that's over because lengths are rounded up to whole millimeters.

## Weighing and mixing

With a `density`, `scale`, `have` or `mix` line, the worksheet also gives each amount in grams, rounded up to 0.01 g, and lists what to take from the shelf. These lines go anywhere before `keep`, after the colors that they name. Being short of a color is only a warning.

A mixed color comes from the shelf as far as that goes, and the rest is mixed in one batch. Make the batches in the order printed. Each is the smallest that's enough and has exactly your proportions in whole hundredths of a gram, so it can have a little to spare. `75 white, 25 red` is the same mix as `3 white, 1 red`.

With a `scale` line, each amount in a step, each ingredient and each amount taken from the shelf is a multiple of what your scale reads, and what's left, what's short and `keep most` go by those weights. They're rounded up, but for two things:
- A batch keeps its exact proportions. If rounding up each ingredient would change them, it grows to the next size that your scale can show. On a coarse scale, a mix such as `100 white, 1 red` can leave a lot to spare.
- If there's too little of a mixed color on the shelf, you take as much as your scale can show, and the odd bit stays there.

With a `scale` line, a step also tells you if it needs only 90% or less of a rounded weight. For `Use 260 red (34% of 1.00 g)`, weigh out 1 g and use 34% of it, since all of it would spoil the pattern. The percentage is rounded up.

`keep most` needs a `have` line for at least one unmixed color that goes into the cane, directly or through a mix, and enough clay for 1 mm. The worksheet ends with the colors that a millimeter more would run short of, unless that would pass a limit.

## What's proved, and what's tested

The proofs are about the plan that the worksheet and the pictures are made from (`make` in src/plan.stet), and hold for every recipe that gets one. That plan is proved to have one stage for each step that was read, in order.

For every rule, reading the recipe, accepting a good one, printing the worksheet and saving the files are only tested. Generated worksheets are read back and weighed out, line by line.

1. **Reshaping keeps each color's share.** Only tested, to a millionth, on generated shapes and recipes. So is that a bundle's pieces don't overlap or leave air.
2. **Every unit is accounted for.** This counts the clay that the steps need. It leaves out a mix's spare, and the extra that you weigh out because weights are rounded up, which can be a lot on a coarse scale.
   - Proved: each color starts with the units that its steps add, and those equal its units in the cane, the scrap and the leftovers, none of which is negative. With `ends 0mm` there's no scrap. All the colors together are at most a cubic kilometer.
   - Only tested: turning a step's area and length into units, and how many of them go to each of the three. Both are compared with the volumes of cane in generated recipes.
3. **You never run short.**
   - Proved: if the recipe gives a length to keep, the last length is that one. A stretch starts with enough for the cane that's taken from it, after losing the recipe's `ends` at each end. A millimeter less would be short, or have under a millionth to spare. Every other step is exactly as long as the pieces that are cut from it.
   - Only tested: measuring how wide a cane is before a stretch, which is done to a billionth of a millimeter. The proof takes that width as given. That each ball and sheet on the worksheet has enough clay is only tested too.
4. **A thin detail is blamed on the first step.** A detail is a rod, a blend or a wrap. Packing and a blend's bands never get a warning.
   - Proved: each detail that's measured as thinner than the recipe's `finest`, at any stage, gets exactly one warning, which names the first such stage. No other detail gets one.
   - Only tested: finding every copy of every detail in a cross section, and measuring it. A wrap's thinnest spot is compared with a plain search. A rod's thickness is an estimate that errs on the thin side, and a plain search checks that a circle of that size fits inside it.
5. **No piece is used twice.**
   - Proved: each step takes just the pieces that it names, from the latest cane of each name. Each piece that's made goes to one later step, or is spare.
   - Only tested: that those pieces are the ones drawn, flipped and turned as the step says.
6. **The pictures show the cane that the amounts are for.** Only tested, on generated recipes. Each stage's SVG and the slice's are read back, and their corners, colors and sizes compared with that stage's cross section. The pixels on seams are worked out as a viewer would smooth them. The units that reach the cane match the slice's colors, apart from rounding to whole units.
7. **What's taken from the shelf is the steps' weights plus the mixes' spare.**
   - Proved, exactly. So is that a color's weight in a step is its units there times the density, rounded up to a multiple of the `scale`, or of 0.01 g.
8. **Unless you're warned, you can weigh everything out.**
   - Proved: what's taken from the shelf is enough for each batch in its turn, and then for all the steps. A color is listed as short just when more is taken than its `have` line gives. A mixed color is never short, though its ingredients can be. It comes from the shelf as far as the scale can show, and its batch makes the rest.
   - Only tested: that a printed batch has exactly your proportions.
9. **`keep most` never needs more than you have, and no longer cane is possible.** That goes by the worksheet's rounded weights and batches.
   - Proved: no color is short. At every greater length, and not just the next, the same calculation finds a color short or passes a limit.
   - Only tested: that a limit is reported only when one is passed, and that you get the same plan and pictures as if you had written the length. So are the list of colors that a millimeter more would run short of, and the cases in which `keep most` is refused.
10. **Your scale can show every weight that you weigh out.**
    - Proved: each amount in a step, each ingredient of a batch and each amount taken from the shelf is a multiple of the `scale`. The percentage that's worked out for an amount is the least whole one that gives it enough clay.
    - Only tested: that the worksheet gives that percentage, and just where it should.
11. **A scale changes no units, lengths or pictures for a given length of cane.** Only tested.
12. **Clearing away old stages never removes a file that the program didn't draw.** That goes by the mark.
    - Proved: the program removes a file only after the check for the mark has just passed for that name.
    - Only tested: the check itself, on drawings, unmarked pictures, links, folders and pipes, and that marked stages do get removed. Nothing guards a file that another program saves there in the instant between the check and the removal.
13. **Turning a piece and pressing it round gives the same pattern in either order.** Only tested, on generated outlines and recipes, and on a ring's middle. So is that clay stays on a line about which both the piece and its new shape are symmetric.
14. **You're asked for the same clay whichever piece of a cut you use first, and whatever numbers you write a mix in.**
    - Proved: a cut allows each spare piece the length of the shortest piece that's used from it. A mix is put in its lowest terms, in the same proportions. One of those parts weighs the least multiple of the `scale`, or of 0.01 g, that makes the batch enough.
    - Only tested: that the units that you start with, and the weights, are the same when a recipe's lines are reordered or a mix's numbers are multiplied. So is that no smaller batch could be weighed, which is compared with a plain search.

The limits in NOTES.md are checked on every run. How real clay flows is only approximated: it's squeezed evenly toward and away from the middle of each piece.
