# Notes

## Rules that must always hold
1. Pressing, stretching or squeezing a cane never changes a color's share of its cross section.
2. Every unit of clay that I start with ends up in the cane, the scrap or the leftovers.
3. If I start with the lengths that I'm told, I never run short, even after trimming the ruined ends.
4. A detail that gets too thin is always reported, once, at the first step that makes it so.
5. No piece of cane is used twice.
6. The pictures show the same cane that the amounts are for.
7. I can weigh out every mix and step as printed. My scale can show each weight, each batch has exactly its proportions, and I never run out unless I'm warned. What I take from the shelf equals, exactly, the steps' weights plus the mixes' spare.
8. `keep most` never needs more than I have, and no longer cane is possible.
9. Clearing away old stages never removes a file that the program didn't draw.
10. Turning a piece and pressing it round gives the same pattern in either order, within a degree.
11. I'm asked for the same clay whichever piece of a cut I use first, and whatever numbers I write a mix's proportions in.

## Other rules
These are the ones that neither SPEC.md nor README.md gives.

### Recipes
- A name is a letter of any alphabet, and then letters, digits, `-` and `_`. Combining marks are refused.
- A cane that never goes into the one that's kept is a mistake, since it has no length to work back from. So are a stretch that doesn't narrow a cane, and a bundle of one piece.
- A recipe has at most one `finest`, `ends`, `density` and `scale`, and one `have` and one `mix` for each color. A color can't be mixed from itself, or after it has been an ingredient.
- These limits keep the arithmetic and memory sound, and a recipe that's past one is refused at that line: sizes from 0.01 mm to 10 m, lengths up to 1 km, a cubic kilometer of clay in all, counts up to 1,000, wedges from a half to a 360th of a circle, no piece under a billionth of its bundle, and 20 million corners in all the stages' drawings together.
- If even 1 mm would pass one of those limits, `keep most` is refused as `keep 1mm` would be.

### Shapes and details
- Only stretching ruins the ends, and by the same length however wide the cane is, so a stretch can start from a disc. Pressing keeps a cane's area, and so its length. It can put kinks in straight stripes.
- If a piece, once turned, and the shape that it's pressed or squeezed into are symmetric about the same line, clay on that line stays on it.
- A detail is too thin when its thinnest copy is thinner than the recipe's `finest`, so one of exactly `finest` survives. It's reported even if a later step thickens it, and it stays in the pictures and the amounts. A wrap is a detail even if it lies against its own color.
- A wrap's thickness is the least distance between its inner and outer edges, however short that spot is. A rod or a blend is judged as a whole, and its tips count against it. Its thickness is the short side of a rectangle with its area and perimeter, or its diameter if it's more compact than that, but never more than the largest circle that's found to fit inside it. Both are rounded to 0.001 mm, with halves going down.

### Amounts and weights
- A circle is drawn with 96 sides, so a round rod's amount is 0.04% generous. Each amount is rounded up to a whole unit, and the size of its ball or sheet up to 0.1 mm.
- A cut's units are shared out from its shortest piece to its longest, each to the nearest unit, and the spare gets the rest. Pieces of one length go in the recipe's order, so swapping those can still move an odd unit among the cane, the scrap and the leftovers.
- Each color that a step adds is weighed once, by its units there times the density, over 1,000. A color's need is the sum of its rounded weights in all steps and mixes, even where a step uses only a percentage of one. An unmixed color's whole need is taken from the shelf, even if that's more than I have.
- Weights keep two decimals on any scale, and the shelf's heading names the `scale`. What I have isn't rounded, so what's left or short needn't be a multiple of it.

### Pictures
- Each picture has its own scale, and gives its size. A stretch is drawn inside a dashed line for the size that it was. No seam is drawn between pieces of one color. A wrap or packing that's far thinner than a pixel can still show as a faint line.
- After `keep most`, the pictures are as if I had written the number, even in the last step's caption.
- If a run stops to spare the recipe, or can't write, the folder may hold pictures of two recipes, and no worksheet is printed.
