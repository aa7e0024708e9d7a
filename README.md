# Clay Cane Recipes

A clay cane is a rod with a picture running through it, which shrinks when the rod is stretched. A bead maker builds one by wrapping, pressing, cutting and bundling rods of colored clay.

This program, `cane`, follows a recipe for such a cane. It works backward from the length that you want, and tells you how much clay of each color to start with. It also draws the cross section after every step, and warns you of details that get too thin to see.

## A first recipe

This recipe, which is in examples/bullseye.cane, wraps a red rod in white and stretches it. You give sizes across the cane, and only one length, which is how much to keep.

    color red   #cc2233
    color white #ffffff

    eye = rod red 16mm
    wrap eye in white 2mm
    stretch eye to 10mm
    keep 100mm of eye

Build the program, and run it with the recipe and a folder for the pictures:

    stet build -o tmp/cane
    tmp/cane examples/bullseye.cane tmp/bullseye

It prints this worksheet:

    100 mm of eye, 10 mm across

    Clay, in units of 1 cubic mm (1,000 units are 1 ml)
      Color   Start   Cane  Scrap  Leftovers  Of the slice  As a ball
      red     7,040  5,029  2,011          0         64.0%    23.8 mm
      white   3,960  2,829  1,131          0         36.0%    19.7 mm
      Total  11,000  7,858  3,142          0

    Steps
       1. eye = rod red 16mm
          Roll 7,040 red into a rod 16 mm across and 35 mm long.
       2. wrap eye in white 2mm
          Use 3,960 white, as a sheet 56.6 by 35 mm. That makes it 20 mm across and 35 mm long.
       3. stretch eye to 10mm
          Stretch 35 mm to about 140 mm, and cut out the middle 100 mm.
       4. keep 100mm of eye
          The finished cane is 10 mm across and 100 mm long.

    No detail gets thinner than 0.1 mm.

Clay is counted in units of one cubic millimeter. *Start* is what you need, and each of those units ends up in one of the next three columns. *Scrap* is the ends that stretching ruins. *Leftovers* are spare pieces, and the good cane that's over because lengths are rounded up to whole millimeters.

The folder now has a picture for each step, from `stage-01.svg` to `stage-04.svg`. It also has the finished cane in `slice.svg`, and all the steps together in `overview.svg`.

For flowers, try examples/blossom.cane and examples/dahlia.cane. To see some warnings, try examples/kaleidoscope.cane. Warnings come at the end of the worksheet, and aren't failures. The program exits with 1 for a mistake in the recipe, 2 for a wrong command or an unreadable recipe, and 3 if it can't write.

## Writing a recipe

Each line of a recipe is one of these, and `//` starts a comment.

| Line | What it does |
|-|-|
| `color pink #ec6f9a` | Names a color, before it's used. |
| `finest 0.1mm` | Sets the thinnest detail that still shows. This is the default. |
| `ends 5mm` | Sets how much of each end a stretch ruins, measured before the stretch. This is the default. |
| `density 1.3` | Sets the grams per ml, from 0.1 to 20. This is the default. |
| `scale 0.1g` | Says how finely your scale reads, from 0.01g to 10g. |
| `have 57g of white` | Says what's on the shelf, up to 1000000g. Without it, an unmixed color is unlimited, and there's none of a mixed one. |
| `mix pink from 3 white, 1 red` | Mixes a color from two or more others, each with 1 to 1,000 parts. An ingredient may be mixed by an earlier line. Pink is still drawn by its `color` line. |
| `a = rod pink 10mm` | Rolls a plain rod. |
| `a = blend white to pink 10mm` | Rolls a Skinner blend, shaded from the middle out. It's half of each color. |
| `wrap a in pink 1mm` | Wraps it in a sheet that thick. |
| `press a into square` | Presses it into that shape. The others are `round`, `triangle`, `hexagon`, `petal`, `leaf`, and `wedge 6` for a sixth of a circle. Tips point down. |
| `stretch a to 5mm` | Stretches it until the larger of its width and height is that. |
| `cut a into 6` | Cuts it into pieces, each as long as the step that uses it needs. A spare piece is as long as the shortest that's used. |
| `b = row a, c` | Squeezes pieces into a block, from left to right. `stack` goes from top to bottom. |
| `b = ring 6 a` | Squeezes pieces into a circle, clockwise from the top, with their bottoms facing in. Add `around c` for a middle. Then add `packed with pink` to keep their shapes and fill the gaps. |
| `keep 100mm of b` | Ends the recipe. |
| `keep most of b` | Ends it with the greatest whole length for which no color is short and no limit is passed. |

- A step uses up the pieces that it names. Its result keeps the name, or you can give a new one, as in `small = stretch a to 3mm`, which you need if `a` has other pieces left.
- Any piece can be `flipped` left to right, and then `turned` clockwise: `press a flipped turned 90 into leaf`.
- A bundle's list can have counts, and can repeat: `b = ring 2 a, c flipped 4 times`.

Each rod, blend and wrap is a *detail*, and gets a warning if it becomes thinner than `finest`. Packing and the bands within a blend never get one.

How real clay flows is only approximated: the program squeezes it evenly toward and away from the middle of each piece. NOTES.md has the finer rules, and the limits on sizes and counts.

## Weighing and mixing

With a `density`, `scale`, `have` or `mix` line, the worksheet also gives each amount in grams, rounded up to 0.01 g, and lists what to take from the shelf. These lines go anywhere before `keep`, after the colors that they name. Being short of a color is only a warning.

A mixed color comes from the shelf as far as that goes, and the rest is mixed in one batch. Make the batches in the order printed. Each is the smallest that's enough and has exactly your proportions in whole hundredths of a gram, so it can have a little to spare, which isn't in the table of units. `75 white, 25 red` is the same mix as `3 white, 1 red`.

With a `scale` line, each amount in a step, each ingredient and each amount taken from the shelf is a multiple of what your scale reads, and what's left, what's short and `keep most` go by those weights. They're rounded up, but for two things:
- A batch keeps its exact proportions. If rounding up each ingredient would change them, it grows to the next size that your scale can show. On a coarse scale, a mix such as `100 white, 1 red` can leave a lot to spare.
- If there's too little of a mixed color on the shelf, you take as much as your scale can show, and the odd bit stays there.

A scale changes no units, lengths or pictures for a given length of cane.

With a `scale` line, a step also tells you if it needs only 90% or less of a rounded weight. For `Use 260 red (34% of 1.00 g)`, weigh out 1 g and use 34% of it, since all of it would spoil the pattern. The percentage is rounded up.

`keep most` needs a `have` line for at least one unmixed color that goes into the cane, directly or through a mix, and enough clay for 1 mm. The worksheet ends with the colors that a millimeter more would run short of, unless that would pass a limit.

## Using a folder again

The pictures that a run writes replace any files with their names, even your own. Only the recipe is spared: the run stops there, and exits with 2.

A run also removes the later stages that a longer recipe left in the folder. It knows those by an invisible mark, `data-drawn-by="clay-cane-recipes"`, that each picture begins with. That has two limits:
- A picture that you've copied or edited is still removed, so long as it begins with the mark. To keep it, give it a name that isn't a stage's.
- Anything else with a later stage's name is left alone, and the run carries on. That goes for your own drawing, a link, a folder, a file that can't be read and the recipe itself. It also goes for an older picture with no mark, which you'll have to remove yourself.

## What's proved, and what's only tested

A proof covers every possible input, while a test tries only some, many of them generated at random. `stet prove` runs the proofs, and `stet test --scripts` runs the tests.

Most of the proofs are about the plan that the worksheet and the pictures are made from (`make` in src/plan.stet), and hold for every recipe that gets one. Reading the recipe, accepting a good one, printing the worksheet and saving the files are only tested. The tests read generated worksheets back, and weigh them out line by line. The limits in NOTES.md are checked on every run.

### Steps and lengths
It's proved that the plan has one stage for each step that was read, in order, and that no piece is used twice. Each step takes just the pieces that it names, from the latest cane of each name, and each piece that's made goes to one later step or is spare.

It's also proved that the plan's lengths never leave you short. If the recipe gives a length to keep, the plan ends with that length. A stretch starts with enough for the cane that's taken from it, after losing the recipe's `ends` at each end, and a millimeter less would be short or have under a millionth to spare. Every other step is exactly as long as the pieces that are cut from it, with each spare piece as long as the shortest that's used.

That proof takes a cane's width before a stretch as given, and measuring it is only tested. It's also only tested that each ball and sheet on the worksheet has enough clay.

### Units of clay
It's proved that each color starts with the units that its steps add, and that those equal its units in the cane, the scrap and the leftovers, none of which is negative. The proof also shows that `ends 0mm` leaves no scrap, and that a plan never has more than a cubic kilometer of clay. It leaves out a mix's spare, and the extra that you weigh out because weights are rounded up, which can be a lot on a coarse scale.

Turning an area and a length into units is only tested, as is how many of them go to each of the three places. Tests also check that you start with the same units and weights whichever piece of a cut you use first.

### Warnings
It's proved that each detail that's measured as thinner than `finest`, at any stage, gets exactly one warning, which names the first such stage, and that no other detail gets one.

Finding every copy of a detail and measuring it are only tested. A wrap's thinnest spot is compared with a plain search. A rod's thickness is an estimate that errs on the thin side, and a plain search checks that a circle of that size fits inside it.

### Weights and mixes
These things are proved of the weights in the plan:
- A color's weight in a step is its units there times the density, rounded up to a multiple of the `scale`, or of 0.01 g without one. Each ingredient of a batch and each amount that's taken from the shelf is such a multiple too.
- What's taken from the shelf is exactly the steps' weights plus the mixes' spare. It's enough for each batch in its turn, and then for all the steps.
- A color is listed as short just when more is taken than its `have` line gives. A mixed color is never short, though its ingredients can be. It comes from the shelf as far as the scale can show, and its batch makes the rest.
- A mix is put in its lowest terms, in the same proportions. One of those parts weighs the least that the scale can show and that makes the batch enough.
- The percentage that's worked out for an amount is the least whole one that gives it enough clay.
- After `keep most`, no color is short. At every greater length, and not just the next, the same calculation finds a color short or passes a limit.

These things are only tested:
- A printed batch has exactly your proportions, whatever numbers you write them in, and no smaller batch could be weighed.
- The worksheet gives a percentage just where it should, and a scale changes no units, lengths or pictures.
- `keep most` gives the same plan and pictures as if you had written the length. It names the right colors for a millimeter more, stops at a limit only when one is passed, and is refused only when it should be.

### Shapes and pictures
Nothing about shapes or pictures is proved. The tests check these things on generated shapes and recipes:
- Reshaping keeps each color's share of the cross section, to a millionth, and a bundle's pieces don't overlap or leave air.
- Each piece is drawn flipped and turned as its step says.
- Turning a piece and pressing it round gives the same pattern in either order. Clay stays on a line about which both the piece and its new shape are symmetric.
- The pictures show the cane that the amounts are for. Each stage's SVG and the slice's are read back and compared with their cross sections, and the units that reach the cane match the slice's colors, apart from rounding.

### Removing old pictures
It's proved that the program removes a file only after the check for the mark has just passed for that name. The check itself is only tested, on drawings, unmarked pictures, links, folders and pipes. It's also only tested that marked stages do get removed. Nothing guards a file that another program saves there in the instant between the check and the removal.

## Finding your way in the code

Start with `make` in src/plan.stet, which calls these modules in turn. Then report.stet prints its plan, and pictures.stet draws it.

| Module | What it does |
|-|-|
| recipe.stet | Reads the recipe's text. |
| bench.stet | Follows the steps forward, to find each cross section and where each piece goes. |
| most.stet | Finds the length that `keep most` stands for. |
| procedure.stet | Works backward from the length that's kept, to each step's length and units. |
| ledger.stet | Shares those units among the cane, the scrap and the leftovers. |
| blame.stet | Finds the step that makes each detail too thin. |
| shelf.stet | Weighs the clay, and works out what to mix. |

A module's tests are in the .tests file beside it. Whole worksheets are in src/worksheets/, and the scripts in test/ run the built program.
