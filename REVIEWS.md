# Reviews

## 2027-01-07, at 444a3df

**No bug was found.**

### What was tried
- 3,000 random recipes with scales, shelves and nested mixes, of which 1,951 were accepted. Each of those worksheets was weighed out by a separate script, which checked the multiples, proportions, spare and shares. Each `keep most` was compared with a millimeter more.
- 240 long recipes that press, bundle and stretch one cane over and over, and the three examples mirrored three more times (3.3 s at most). Nothing panicked. The kaleidoscope's overview was looked at in a browser.
- The 16 given cases, the edges of `scale` and `finest`, and odd numbers, spaces and line ends.
- Links, folders and odd names among the pictures, a piped recipe, a full disk for the worksheet, and three runs at once in one folder.

### For the owner to decide
These follow NOTES.md or the ticket, but could hurt a maker. The first two use `a = rod pink 10mm`.

1. **On a coarse scale, exact proportions can waste a whole block.** This is the first open question in NOTES.md, and it hits ordinary mixes. With `scale 1g`, 57 g each of white and red, and `mix pink from 67 white, 33 red`, `keep 100mm` needs 11 g of pink. It's told to mix 100 g, and is 10 g short of white. `keep most` is refused: "even 1 mm would run short of white". Nearly the same color, `2 white, 1 red`, keeps 822 mm. Should a batch be allowed to be slightly off its proportions?
2. **The same proportions in larger numbers can make less cane.** With `scale 0.1g` and `have 2.6g of red`, `keep most` gives 101 mm for `mix pink from 3 white, 1 red`, but 97 mm for `75 white, 25 red`. At 101 mm the second mixes 8.40 g + 2.80 g and is short of red, though 7.80 g + 2.60 g is exact and enough. That follows from "one part is the fewest hundredths of a gram". Should a mix always be treated as its lowest terms?
3. **The clay that's added by rounding up isn't mentioned.** With `scale 1g`, 20 mm of a 2 mm rod is "Roll 63 pink (1.00 g)", with no leftovers. But 1 g is 769 units, twelve times what the rod takes. A maker who uses all of a rounded weight in a wrap or packing changes the pattern. Should the worksheet say what's over?
4. **Packing can vanish with no warning.** Six rods around a seventh, `packed with pink` and stretched to 0.4 mm, give "No detail gets thinner than 0.1 mm". The pink shows only in the gaps between rods that are 0.13 mm across. Should packing be a detail?
5. **A run removes any file that's named like a later stage.** A `stage-12.svg` of the maker's own was removed without a word by a two-step recipe. Should it check that it drew the file?

## 2027-01-07, at 1ca7679

**One small bug was found.** This review looked at shapes, pictures, lengths and warnings, since the last looked mostly at weights.

### Bug: a long piece that's turned and pressed ends up at the wrong angle

    color red #dd2222
    color white #ffffff
    r = rod red 10mm
    w = rod white 10mm
    cut r into 4
    cut w into 4
    a = row 4 r, 4 w
    press a turned 15 into round
    keep 100mm of a

- **The right answer:** the line between red and white leans 15° clockwise. README.md says that clay is only squeezed toward and away from a piece's middle, and both the block and the circle are symmetric about that line, so nothing can twist it. Pressing first, and then `keep 100mm of a turned 15`, does give 15°.
- **What the program did:** in slice.svg the line leans 35°. The amounts are right. `turned 5` gives 16°, `turned 30` gives 42°, and `turned 75` gives 55°. A ring's middle does the same, with `around a turned 15`. A row of four was up to 12° off, and a square or a leaf up to 4°. Turns of 0°, 45° and 90° were right.

### What was tried
- 1,000 random recipes of nested bundles, of which 982 were accepted. A separate script followed each worksheet forward, and compared its lengths and volumes with the slice. Each was also run ten times as wide, and with the kept cane flipped and turned.
- The same 982 on the build from before `scale` (7601311). The worksheets and pictures were identical.
- The pixels of 194 slices, counted in a browser with smoothing off. Each color's share was within 0.7 of a percentage point of the table's. About 50 more pictures were looked at, including one of 40,000 blends.
- 600 wrapped rods, pressed and bundled, and then measured from their SVGs. The warnings agreed with NOTES.md's measures, to 0.001 mm for wraps and 5% for rods. Mirror images of those recipes differed by at most 0.001 mm.
- 4,000 recipes with extreme sizes and wedges, a mosaic of 60 by 60 pieces, and 3,000 wraps on one rod (10 s). Nothing panicked.
- Canes named like keywords, a recipe cut short at each character, one that isn't UTF-8, and a run that was killed before another used its folder.

### For the owner to decide
These follow README.md or NOTES.md, but could hurt a maker.

1. **A stretch can start from a disc.** `a = rod red 40mm`, `stretch a to 5mm` and `keep 60mm of a` say to roll a rod 40 mm across and 11 mm long, and stretch it to 704 mm. All the good cane comes from its middle millimeter, so none is left if each end spoils half a millimeter more. Should `ends` grow with the width, or such a stretch get a warning?
2. **The order of two lines can nearly double the clay.** Cut a 10 mm rod into 3, press one piece, stretch another to 2 mm, and keep 200 mm of a row of those two. The spare piece is 200 mm long, and the recipe takes 32,842 units. Where the stretched piece is taken first, the spare is 18 mm, and it takes 18,543. Should a spare be as long as the shortest piece?
3. **Stripes get kinks when they're pressed round.** `row r, w 4 times`, pressed into `round`, is drawn with rings around its middle and sharp corners in the stripes, where a maker would expect gentle curves. Is that close enough to real clay?
4. **A blend's colors can vanish with no warning.** A white to red blend stretched to 0.1 mm gives "No detail gets thinner than 0.1 mm", though its redder half is a rim 0.015 mm thick. A red wrap like that is reported. Should each half be a detail?
5. **Ordinary Hindi and Thai words can't be names.** `लाल` and `สีแดง`, which both mean red, have combining marks, as does `rosé` when its accent is a separate character. The message says only that it expected a name. Should marks be allowed after the first letter?

## Since those reviews
The bug is fixed, and the owner has decided all ten questions. NOTES.md and README.md have the rules.
