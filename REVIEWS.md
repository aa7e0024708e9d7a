# Reviews

## 2027-01-07, at 444a3df

**No bug was found.**

### What was tried
- 3,000 random recipes with scales, shelves and nested mixes, of which 1,951 were accepted. Each of those worksheets was weighed out by a separate script, which checked the multiples, proportions, spare and shares. Each `keep most` was compared with a millimeter more.
- 240 long recipes that press, bundle and stretch one cane over and over, and the three examples mirrored three more times (3.3 s at most). Nothing panicked. The kaleidoscope's overview was looked at in a browser.
- The 16 given cases, the edges of `scale` and `finest`, and odd numbers, spaces and line ends.
- Links, folders and odd names among the pictures, a piped recipe, a full disk for the worksheet, and three runs at once in one folder.

### For the owner to decide
These follow NOTES.md or the ticket, but could hurt a maker. The first two use `a = rod pink 10mm`.

1. **On a coarse scale, exact proportions can waste a whole block.** This is the first open question in NOTES.md, and it hits ordinary mixes. With `scale 1g`, 57 g each of white and red, and `mix pink from 67 white, 33 red`, `keep 100mm` needs 11 g of pink. It's told to mix 100 g, and is 10 g short of white. `keep most` is refused: "even 1 mm would run short of white". Nearly the same color, `2 white, 1 red`, keeps 822 mm. Should a batch be allowed to be slightly off its proportions?
2. **The same proportions in larger numbers can make less cane.** With `scale 0.1g` and `have 2.6g of red`, `keep most` gives 101 mm for `mix pink from 3 white, 1 red`, but 97 mm for `75 white, 25 red`. At 101 mm the second mixes 8.40 g + 2.80 g and is short of red, though 7.80 g + 2.60 g is exact and enough. That follows from "one part is the fewest hundredths of a gram". Should a mix always be treated as its lowest terms?
3. **The clay that's added by rounding up isn't mentioned.** With `scale 1g`, 20 mm of a 2 mm rod is "Roll 63 pink (1.00 g)", with no leftovers. But 1 g is 769 units, twelve times what the rod takes. A maker who uses all of a rounded weight in a wrap or packing changes the pattern. Should the worksheet say what's over?
4. **Packing can vanish with no warning.** Six rods around a seventh, `packed with pink` and stretched to 0.4 mm, give "No detail gets thinner than 0.1 mm". The pink shows only in the gaps between rods that are 0.13 mm across. Should packing be a detail?
5. **A run removes any file that's named like a later stage.** A `stage-12.svg` of the maker's own was removed without a word by a two-step recipe. Should it check that it drew the file?
